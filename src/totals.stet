// What claims mean by the calls that adjustments add to an interval. None of this runs.
import ./adjustment { Adjustment, ByAuthor, Terms, max_merge_depth }

pub type Rows = SpecMap<Text, Adjustment>

// `author` takes the whole of each adjustment that names them. `part` takes no more of it than they
// asked for, and has the rows in which to look that up.
pub spec type Whose = everyone | author(Text) | part(Text, Rows)

// What one row adds, if it's applied and is one of theirs.
pub spec fn adds(row: Adjustment?, whose: Whose, interval: Int) -> Int {
  adjustment = row else return 0
  if adjustment.status is not :applied { return 0 }
  share = adjustment.terms.spread.calls_at(interval)
  match whose {
    :everyone => share
    :author(person) => if adjustment.terms.authors.has(person) { share } else { 0 }
    :part(person, rows) =>
      smaller_in_size(share, asked(rows, adjustment, person, interval, max_merge_depth))
  }
}

// It's 0 if they go opposite ways.
pub spec fn smaller_in_size(one: Int, other: Int) -> Int {
  if one < 0 < other or other < 0 < one { return 0 }
  if other.abs() < one.abs() { other } else { one }
}

pub spec fn calls_of(calls: ByAuthor, author: Text, offset: Int) -> Int {
  if calls.get(author) is some(theirs) and 0 <= offset < theirs.size { theirs[offset] } else { 0 }
}

// What a person has asked for themselves, of all that went into this adjustment.
pub spec fn asked(rows: Rows, row: Adjustment, person: Text, interval: Int, depth: Int) -> Int {
  decreases (max(depth, 0), 2)

  if row.is_merge() {
    return asked_in(rows, row.terms.replaces, person, interval, depth)
  }

  asked_directly(row, person, interval)
}

// The same for one that isn't a merge.
pub spec fn asked_directly(row: Adjustment, person: Text, interval: Int) -> Int {
  if row.is_revision() {
    return calls_of(row.requests, person, interval - row.period().from)
  }

  if row.terms.authors.has(person) { row.terms.spread.calls_at(interval) } else { 0 }
}

pub spec fn asked_in(rows: Rows, ids: [Text], person: Text, interval: Int, depth: Int) -> Int {
  decreases (max(depth, 0), 1)

  if depth <= 0 { return 0 }
  ids.sum(id => asked_by_id(rows, id, person, interval, depth))
}

spec fn asked_by_id(rows: Rows, id: Text, person: Text, interval: Int, depth: Int) -> Int {
  decreases (max(depth, 0), 0)

  if depth > 0 and rows.get(id) is some(row) {
    asked(rows, row, person, interval, depth - 1)
  } else {
    0
  }
}

// What these rows add, each exactly once.
pub spec fn added(rows: [MapEntry<Text, Adjustment>], whose: Whose, interval: Int) -> Int {
  rows.sum(row => adds(row.value, whose, interval))
}

// That doesn't depend on the order of the rows, or on those that add nothing.
pub proof fn totals_agree(
  one: SpecMap<Text, Adjustment>,
  other: SpecMap<Text, Adjustment>,
  whose: Whose,
  interval: Int,
) {
  require every id: Text {
    adds(one.get(id), whose, interval) == adds(other.get(id), whose, interval)
  }

  claim added(one.entry_list(), whose, interval) == added(other.entry_list(), whose, interval)
  decreases one.size() + other.size()

  if (one.entry_list() + other.entry_list()).first() is some(row) {
    take_one_out(one, row.key, whose, interval)
    take_one_out(other, row.key, whose, interval)
    totals_agree(one.without(row.key), other.without(row.key), whose, interval)
  }
}

pub proof fn two_rows_change(
  before: Rows,
  after: Rows,
  one: Text,
  other: Text,
  whose: Whose,
  interval: Int,
) {
  require one != other
  require every id: Text {
    id == one or id == other or identical(after.get(id), before.get(id))
  }

  claim added(after.entry_list(), whose, interval)
      - adds(after.get(one), whose, interval)
      - adds(after.get(other), whose, interval)
    == added(before.entry_list(), whose, interval)
      - adds(before.get(one), whose, interval)
      - adds(before.get(other), whose, interval)

  take_one_out(before, one, whose, interval)
  take_one_out(after, one, whose, interval)
  take_one_out(before.without(one), other, whose, interval)
  take_one_out(after.without(one), other, whose, interval)
  totals_agree(
    before.without(one).without(other),
    after.without(one).without(other),
    whose,
    interval,
  )
}

proof fn take_one_out(rows: SpecMap<Text, Adjustment>, id: Text, whose: Whose, interval: Int) {
  claim added(rows.entry_list(), whose, interval)
    == added(rows.without(id).entry_list(), whose, interval) + adds(rows.get(id), whose, interval)
}

// What a person has asked for once a revision is applied, as README.md defines it.
pub spec fn asked_after(
  rows: Rows,
  original: Adjustment,
  revision: Terms,
  person: Text,
  interval: Int,
) -> Int {
  earlier = asked(rows, original, person, interval, max_merge_depth)
  if revision.changes_from is some(from) and interval < from { return earlier }
  share = revision.spread.calls_at(interval)
  if revision.submission.by == person and revision.authors.has(person) {
    share
  } else {
    smaller_in_size(share, earlier)
  }
}

pub spec fn has_true_requests(
  rows: Rows,
  original: Adjustment,
  revision: Terms,
  requests: ByAuthor,
) -> Bool {
  period = revision.spread.period
  every person: Text {
    every interval in period.from..period.to {
      calls_of(requests, person, interval - period.from)
        == asked_after(rows, original, revision, person, interval)
    }
  }
}

// After someone else's revision, I've asked for no more than before. If it only cuts the share,
// then my part is no larger either.
pub proof fn nobody_else_adds_calls_in_my_name(
  rows: Rows,
  original: Adjustment,
  revision: Terms,
  me: Text,
  interval: Int,
) {
  require revision.submission.by != me

  spec earlier = asked(rows, original, me, interval, max_merge_depth)
  spec later = asked_after(rows, original, revision, me, interval)
  claim min(earlier, 0) <= later <= max(earlier, 0)

  spec old_share = original.terms.spread.calls_at(interval)
  spec share = revision.spread.calls_at(interval)
  claim if min(old_share, 0) <= share <= max(old_share, 0) {
    smaller_in_size(share, later).abs() <= smaller_in_size(old_share, earlier).abs()
  }
}

// It has all the `requests` that it ever will.
pub spec fn is_settled(row: Adjustment) -> Bool { not (row.is_revision() and row.status.is_open) }

pub spec fn has_every_source(rows: Rows) -> Bool {
  every id: Text {
    if rows.get(id) is some(row) { has_sources(rows, row.terms) }
  }
}

pub spec fn has_sources(rows: Rows, terms: Terms) -> Bool {
  every id in terms.replaces { rows.get(id) is some(source) and is_settled(source) }
}

pub spec fn keeps_requests(before: Rows, after: Rows) -> Bool {
  every id: Text {
    if before.get(id) is some(row) and is_settled(row) {
      after.get(id) is some(later) and is_settled(later) and identical(later.requests, row.requests)
    }
  }
}

// Apart from their causes, which no total depends on.
pub spec fn keeps_terms(before: Rows, after: Rows) -> Bool {
  every id: Text {
    if before.get(id) is some(row) {
      after.get(id) is some(later) and later.terms.matches_apart_from_causes(row.terms)
    }
  }
}

pub spec fn has_same_terms(before: Rows, after: Rows) -> Bool {
  every id: Text { after.get(id)?.terms == before.get(id)?.terms }
}

pub spec fn adds_none_applied(before: Rows, after: Rows) -> Bool {
  every id: Text { before.has(id) or after.get(id)?.status != :applied }
}

// Later adjustments and decisions don't change what anyone asked for in the earlier ones.
pub proof fn parts_agree(before: Rows, after: Rows, person: Text, interval: Int) {
  require has_every_source(before), keeps_terms(before, after), keeps_requests(before, after)
  require adds_none_applied(before, after)
  claim added(after.entry_list(), :part(person, after), interval)
    == added(after.entry_list(), :part(person, before), interval)

  prove every row in after.entry_list() {
    adds(row.value, :part(person, after), interval)
      == adds(row.value, :part(person, before), interval)
  } by {
    if row.value.status is :applied {
      requests_agree(before, after, row.value, person, interval, max_merge_depth)
    }
  }
}

proof fn requests_agree(
  before: Rows,
  after: Rows,
  row: Adjustment,
  person: Text,
  interval: Int,
  depth: Int,
) {
  require has_every_source(before), keeps_terms(before, after), keeps_requests(before, after)
  require has_sources(before, row.terms)
  claim asked(after, row, person, interval, depth) == asked(before, row, person, interval, depth)
  decreases depth

  if depth <= 0 { return }
  prove every id in row.terms.replaces {
    asked_by_id(after, id, person, interval, depth)
      == asked_by_id(before, id, person, interval, depth)
  } by {
    if before.get(id) is some(source) {
      requests_agree(before, after, source, person, interval, depth - 1)
    }
  }
}
