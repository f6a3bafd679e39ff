// What claims mean by a revision's descent from an adjustment. None of this runs.
import ./totals { Rows, keeps_terms }

// An adjustment descends from itself, and a revision from all that its original does.
pub spec fn descends(rows: Rows, id: Text, ancestor: Text) -> Bool {
  any steps: Size { ancestor_of(rows, id, steps) == ancestor }
}

pub spec fn ancestor_of(rows: Rows, id: Text, steps: Int) -> Text? {
  decreases max(steps, 0)

  if steps <= 0 { return id }
  later = ancestor_of(rows, id, steps - 1) else return none
  row = rows.get(later) else return none
  row.terms.original_id()
}

pub proof fn descent_stays(before: Rows, after: Rows) {
  require keeps_terms(before, after)
  claim every id: Text, ancestor: Text {
    if descends(before, id, ancestor) { descends(after, id, ancestor) }
  }

  prove every id: Text, steps: Size {
    if ancestor_of(before, id, steps) is some(ancestor) {
      ancestor_of(after, id, steps) == ancestor
    }
  } by {
    ancestor_stays(before, after, id, steps)
  }
}

proof fn ancestor_stays(before: Rows, after: Rows, id: Text, steps: Int) {
  require keeps_terms(before, after)
  claim if ancestor_of(before, id, steps) is some(ancestor) {
    ancestor_of(after, id, steps) == ancestor
  }

  decreases max(steps, 0)

  if steps > 0 { ancestor_stays(before, after, id, steps - 1) }
}
