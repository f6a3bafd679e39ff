// What claims mean by a revision's descent from an adjustment. None of this runs.
import ./totals { Rows }

// An adjustment descends from itself, and a revision from all that its original does.
pub spec fn descends(rows: Rows, id: Text, ancestor: Text) -> Bool {
  any steps: Size { ancestor_of(rows, id, steps) == ancestor }
}

pub spec fn ancestor_of(rows: Rows, id: Text, steps: Int) -> Text? {
  decreases max(steps, 0)

  if steps <= 0 { return id }
  later = ancestor_of(rows, id, steps - 1) else return none
  row = rows.get(later) else return none
  row.terms.original_id()
}
