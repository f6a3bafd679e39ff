// What claims mean by the calls that adjustments add to an interval. None of this runs.
import ./adjustment { Adjustment, Terms }

pub type Rows = SpecMap<Text, Adjustment>

// `author` takes the whole of each adjustment that names them. `part` takes no more of a merge than
// they asked for, and has the rows in which to look that up.
pub spec type Whose = everyone | author(Text) | part(Text, Rows)

// What one row adds, if it's applied and is one of theirs.
pub spec fn adds(row: Adjustment?, whose: Whose, interval: Int) -> Int {
  adjustment = row else return 0
  if adjustment.status is not :applied { return 0 }
  share = adjustment.terms.spread.calls_at(interval)
  match whose {
    :everyone => share
    :author(person) => if adjustment.terms.authors.has(person) { share } else { 0 }
    :part(person, rows) =>
      smaller_in_size(share, asked(rows, adjustment.terms, person, interval, max_merge_depth))
  }
}

pub spec fn smaller_in_size(one: Int, other: Int) -> Int {
  if other.abs() < one.abs() { other } else { one }
}

// No store could hold a longer chain of merges. This only gives `asked` an end.
pub const max_merge_depth = 1 << 48

// The shares that a person submitted themselves, of all that went into these terms.
pub spec fn asked(rows: Rows, terms: Terms, person: Text, interval: Int, depth: Int) -> Int {
  decreases depth

  if terms.replaces.is_empty() {
    return if terms.authors.has(person) { terms.spread.calls_at(interval) } else { 0 }
  }

  if depth <= 0 { return 0 }
  terms.replaces.sum(id => {
    if rows.get(id) is some(source) {
      asked(rows, source.terms, person, interval, depth - 1)
    } else {
      0
    }
  })
}

// What these rows add, each exactly once.
pub spec fn added(rows: [MapEntry<Text, Adjustment>], whose: Whose, interval: Int) -> Int {
  rows.sum(row => adds(row.value, whose, interval))
}

// That doesn't depend on the order of the rows, or on those that add nothing.
pub proof fn totals_agree(
  one: SpecMap<Text, Adjustment>,
  other: SpecMap<Text, Adjustment>,
  whose: Whose,
  interval: Int,
) {
  require every id: Text {
    adds(one.get(id), whose, interval) == adds(other.get(id), whose, interval)
  }

  claim added(one.entry_list(), whose, interval) == added(other.entry_list(), whose, interval)
  decreases one.size() + other.size()

  if (one.entry_list() + other.entry_list()).first() is some(row) {
    take_one_out(one, row.key, whose, interval)
    take_one_out(other, row.key, whose, interval)
    totals_agree(one.without(row.key), other.without(row.key), whose, interval)
  }
}

proof fn take_one_out(rows: SpecMap<Text, Adjustment>, id: Text, whose: Whose, interval: Int) {
  claim added(rows.entry_list(), whose, interval)
    == added(rows.without(id).entry_list(), whose, interval) + adds(rows.get(id), whose, interval)
}
