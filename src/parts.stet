// Each author's part in the forecast, which is what they're scored on.
import ./adjustment { Adjustment, Terms }
import ./period { Period }
import ./state { State }
import ./totals { added, asked, max_merge_depth }

// By author, a number of calls for each of a period's intervals.
pub type ByAuthor = Map<Text, List<Int>>

pub spec fn calls_of(calls: ByAuthor, author: Text, offset: Int) -> Int {
  if calls.get(author) is some(theirs) and 0 <= offset < theirs.size { theirs[offset] } else { 0 }
}

pub fn parts_by_author(state: State, period: Period) -> ByAuthor {
  claim every _, theirs in result { theirs.size == period.size() }
  claim every author: Text {
    every offset in 0..period.size() {
      calls_of(result, author, offset) == state.part_at(author, period.from + offset)
    }
  }

  var parts = ByAuthor()
  for _, adjustment in state.applied_during(period) {
    add_parts(
      edit parts,
      adjustment.terms,
      asked_by_author(state, adjustment.terms, period),
      period,
    )
  }

  parts
}

// An author answers for no more of an adjustment than they asked for.
fn add_parts(edit parts: ByAuthor, terms: Terms, requests: ByAuthor, period: Period) {
  for author, requested in requests {
    edit theirs = parts.get_or_insert_by(author, () => List.filled(period.size(), 0))
    for offset, calls in requested {
      share = terms.spread.share_at(period.from + offset)
      theirs[offset] += if calls.abs() < share.abs() { calls } else { share }
    }
  }
}

// Goes back through one generation of merges at a time, since a long chain of them could overflow
// the stack.
fn asked_by_author(state: State, terms: Terms, period: Period) -> ByAuthor {
  var requests = ByAuthor(), ids = copy terms.replaces
  if ids.is_empty() { add_for_authors(edit requests, terms, period) }
  for _ in 0..max_merge_depth {
    if ids.is_empty() { break }
    var earlier_ids = List<Text>()
    for id in ids {
      source = state.source_of_merge(id)
      earlier_ids.extend(source.terms.replaces)
      if not source.is_merge() { add_for_authors(edit requests, source.terms, period) }
    }

    ids = earlier_ids
  }

  requests
}

fn add_for_authors(edit requests: ByAuthor, terms: Terms, period: Period) {
  proved require every _, theirs in requests { theirs.size == period.size() }
  claim every _, theirs in requests { theirs.size == period.size() }
  claim every person: Text {
    every offset in 0..period.size() {
      calls_of(requests, person, offset)
        == calls_of(old requests, person, offset)
          + if terms.authors.has(person) { terms.spread.calls_at(period.from + offset) } else { 0 }
    }
  }

  authors = Set.of(terms.authors)
  for author in authors {
    invariant every _, theirs in requests { theirs.size == period.size() }
    invariant every person: Text {
      every offset in 0..period.size() {
        calls_of(requests, person, offset)
          == calls_of(old requests, person, offset)
            + if terms.authors.has(person) and not _rest.has(person) {
              terms.spread.calls_at(period.from + offset)
            } else {
              0
            }
      }
    }

    edit theirs = requests.get_or_insert_by(author, () => List.filled(period.size(), 0))
    terms.spread.add_to(edit theirs, period)
  }
}
