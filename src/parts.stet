// Each author's part in the forecast, which is what they're scored on.
import ./adjustment { Terms }
import ./period { Period }
import ./spread { Spread }
import ./state { State }
import ./totals { added, asked, asked_in, max_merge_depth, smaller_in_size }

// By author, a number of calls for each of a period's intervals.
pub type ByAuthor = Map<Text, List<Int>>

spec fn fits(calls: ByAuthor, period: Period) -> Bool {
  every _, theirs in calls { theirs.size == period.size() }
}

spec fn calls_of(calls: ByAuthor, author: Text, offset: Int) -> Int {
  if calls.get(author) is some(theirs) and 0 <= offset < theirs.size { theirs[offset] } else { 0 }
}

pub fn parts_by_author(state: State, period: Period) -> ByAuthor {
  claim fits(result, period)
  claim every author: Text {
    every offset in 0..period.size() {
      calls_of(result, author, offset) == state.part_at(author, period.from + offset)
    }
  }

  applied = state.applied_during(period)
  var parts = ByAuthor()
  spec var done = 0
  for _, adjustment in applied {
    invariant fits(parts, period)
    invariant every author: Text {
      every offset in 0..period.size() {
        calls_of(parts, author, offset) == added(
          applied.entry_list()[..done],
          :part(author, state.adjustments.contents()),
          period.from + offset,
        )
      }
    }

    requests = asked_by_author(state, adjustment.terms, period)
    add_parts(edit parts, adjustment.terms.spread, requests, period)
    spec done += 1
  }

  parts
}

// An author answers for no more of an adjustment than they asked for.
fn add_parts(edit parts: ByAuthor, spread: Spread, requests: ByAuthor, period: Period) {
  proved require fits(parts, period), fits(requests, period)
  claim fits(parts, period)
  claim every person: Text {
    every offset in 0..period.size() {
      calls_of(parts, person, offset)
        == calls_of(old parts, person, offset) + smaller_in_size(
          spread.calls_at(period.from + offset),
          calls_of(requests, person, offset),
        )
    }
  }

  for author, requested in requests {
    invariant fits(parts, period)
    invariant every person: Text {
      every offset in 0..period.size() {
        calls_of(parts, person, offset)
          == calls_of(old parts, person, offset)
            + if _rest.has(person) {
              0
            } else {
              smaller_in_size(
                spread.calls_at(period.from + offset),
                calls_of(requests, person, offset),
              )
            }
      }
    }

    edit theirs = parts.get_or_insert_by(author, () => List.filled(period.size(), 0))
    add_smaller(edit theirs, spread, requested, period)
  }
}

fn add_smaller(edit part: List<Int>, spread: Spread, requested: [Int], period: Period) {
  require part.size == period.size(), requested.size == period.size()
  claim part.size == period.size()
  claim every offset, sum in part {
    sum
      == (old part)[offset]
        + smaller_in_size(spread.calls_at(period.from + offset), requested[offset])
  }

  for offset, calls in requested {
    share = spread.share_at(period.from + offset)
    part[offset] += if calls.abs() < share.abs() { calls } else { share }
  }
}

// Goes back through one generation of merges at a time, since a long chain of them could overflow
// the stack.
fn asked_by_author(state: State, terms: Terms, period: Period) -> ByAuthor {
  claim fits(result, period)
  claim every person: Text {
    every offset in 0..period.size() {
      calls_of(result, person, offset)
        == asked(state.adjustments.contents(), terms, person, period.from + offset, max_merge_depth)
    }
  }

  spec rows = state.adjustments.contents()
  var requests = ByAuthor(), ids = copy terms.replaces, depth = max_merge_depth
  if ids.is_empty() { add_for_authors(edit requests, terms, period) }
  while depth > 0 and not ids.is_empty() {
    invariant every person: Text {
      every offset in 0..period.size() {
        asked(rows, terms, person, period.from + offset, max_merge_depth)
          == calls_of(requests, person, offset)
            + asked_in(rows, ids, person, period.from + offset, depth)
      }
    }

    ids = add_generation(edit requests, state, ids, period)
    depth -= 1
  }

  requests
}

// Adds up those of these adjustments that aren't merges, and returns the sources of those that are.
fn add_generation(
  edit requests: ByAuthor,
  state: State,
  ids: [Text],
  period: Period,
) -> List<Text> {
  proved require fits(requests, period)
  claim fits(requests, period)
  claim every person: Text, depth: Size {
    every offset in 0..period.size() {
      calls_of(requests, person, offset)
          + asked_in(state.adjustments.contents(), result, person, period.from + offset, depth)
        == calls_of(old requests, person, offset)
          + asked_in(state.adjustments.contents(), ids, person, period.from + offset, depth + 1)
    }
  }

  spec rows = state.adjustments.contents()
  var sources = List<Text>()
  for done, id in ids {
    invariant fits(requests, period)
    invariant every person: Text, depth: Size {
      every offset in 0..period.size() {
        calls_of(requests, person, offset)
            + asked_in(rows, sources, person, period.from + offset, depth)
          == calls_of(old requests, person, offset)
            + asked_in(rows, ids[..done], person, period.from + offset, depth + 1)
      }
    }

    terms = state.source_of_merge(id).terms
    if terms.replaces.is_empty() {
      add_for_authors(edit requests, terms, period)
    } else {
      sources.extend(terms.replaces)
    }
  }

  sources
}

fn add_for_authors(edit requests: ByAuthor, terms: Terms, period: Period) {
  proved require fits(requests, period)
  claim fits(requests, period)
  claim every person: Text {
    every offset in 0..period.size() {
      calls_of(requests, person, offset)
        == calls_of(old requests, person, offset)
          + if terms.authors.has(person) { terms.spread.calls_at(period.from + offset) } else { 0 }
    }
  }

  authors = Set.of(terms.authors)
  for author in authors {
    invariant fits(requests, period)
    invariant every person: Text {
      every offset in 0..period.size() {
        calls_of(requests, person, offset)
          == calls_of(old requests, person, offset)
            + if terms.authors.has(person) and not _rest.has(person) {
              terms.spread.calls_at(period.from + offset)
            } else {
              0
            }
      }
    }

    edit theirs = requests.get_or_insert_by(author, () => List.filled(period.size(), 0))
    terms.spread.add_to(edit theirs, period)
  }
}
