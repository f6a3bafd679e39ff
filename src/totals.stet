// What claims mean by the calls that adjustments add to an interval. None of this runs.
import ./adjustment { Adjustment }

pub type Whose = everyone | author(Text)

// What one row adds, if it's applied and is one of theirs.
pub spec fn adds(row: Adjustment?, whose: Whose, interval: Int) -> Int {
  adjustment = row else return 0
  if adjustment.status is not :applied { return 0 }
  if whose is :author(person) and not adjustment.terms.authors.has(person) { return 0 }
  adjustment.terms.spread.calls_at(interval)
}

// What these rows add, each exactly once.
pub spec fn added(rows: [MapEntry<Text, Adjustment>], whose: Whose, interval: Int) -> Int {
  rows.sum(row => adds(row.value, whose, interval))
}

// That doesn't depend on the order of the rows, or on those that add nothing.
pub proof fn totals_agree(
  one: SpecMap<Text, Adjustment>,
  other: SpecMap<Text, Adjustment>,
  whose: Whose,
  interval: Int,
) {
  require every id: Text {
    adds(one.get(id), whose, interval) == adds(other.get(id), whose, interval)
  }

  claim added(one.entry_list(), whose, interval) == added(other.entry_list(), whose, interval)
  decreases one.size() + other.size()

  if (one.entry_list() + other.entry_list()).first() is some(row) {
    take_one_out(one, row.key, whose, interval)
    take_one_out(other, row.key, whose, interval)
    totals_agree(one.without(row.key), other.without(row.key), whose, interval)
  }
}

proof fn take_one_out(rows: SpecMap<Text, Adjustment>, id: Text, whose: Whose, interval: Int) {
  claim added(rows.entry_list(), whose, interval)
    == added(rows.without(id).entry_list(), whose, interval) + adds(rows.get(id), whose, interval)
}
