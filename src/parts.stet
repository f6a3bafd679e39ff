// Each author's part in the forecast, which is what they're scored on.
import ./adjustment { Adjustment, ByAuthor, Terms, max_merge_depth }
import ./period { Period }
import ./spread { Spread }
import ./state { State }
import ./totals {
  added, asked, asked_after, asked_directly, asked_in, calls_of, has_true_requests, smaller_in_size,
}

spec fn fits(calls: ByAuthor, period: Period) -> Bool {
  every _, theirs in calls { theirs.size == period.size() }
}

pub fn parts_by_author(state: State, period: Period) -> ByAuthor {
  claim fits(result, period)
  claim every author: Text {
    every offset in 0..period.size() {
      calls_of(result, author, offset) == state.part_at(author, period.from + offset)
    }
  }

  applied = state.applied_during(period)
  var parts = ByAuthor()
  spec var done = 0
  for _, adjustment in applied {
    invariant fits(parts, period)
    invariant every author: Text {
      every offset in 0..period.size() {
        calls_of(parts, author, offset) == added(
          applied.entry_list()[..done],
          :part(author, state.adjustments.contents()),
          period.from + offset,
        )
      }
    }

    requests = asked_by_author(state, adjustment, period)
    add_parts(edit parts, adjustment.terms.spread, requests, period)
    spec done += 1
  }

  parts
}

// An author answers for no more of an adjustment than they asked for.
fn add_parts(edit parts: ByAuthor, spread: Spread, requests: ByAuthor, period: Period) {
  proved require fits(parts, period), fits(requests, period)
  claim fits(parts, period)
  claim every person: Text {
    every offset in 0..period.size() {
      calls_of(parts, person, offset)
        == calls_of(old parts, person, offset) + smaller_in_size(
          spread.calls_at(period.from + offset),
          calls_of(requests, person, offset),
        )
    }
  }

  for author, requested in requests {
    invariant fits(parts, period)
    invariant every person: Text {
      every offset in 0..period.size() {
        calls_of(parts, person, offset)
          == calls_of(old parts, person, offset)
            + if _rest.has(person) {
              0
            } else {
              smaller_in_size(
                spread.calls_at(period.from + offset),
                calls_of(requests, person, offset),
              )
            }
      }
    }

    edit theirs = parts.get_or_insert_by(author, () => List.filled(period.size(), 0))
    add_part_of_one_author(edit theirs, spread, requested, period)
  }
}

fn add_part_of_one_author(edit part: List<Int>, spread: Spread, requested: [Int], period: Period) {
  require part.size == period.size(), requested.size == period.size()
  claim part.size == period.size()
  claim every offset, sum in part {
    sum
      == (old part)[offset]
        + smaller_in_size(spread.calls_at(period.from + offset), requested[offset])
  }

  for offset, calls in requested {
    part[offset] += part_of(spread.share_at(period.from + offset), calls)
  }
}

fn part_of(share: Int, requested: Int) -> Int {
  claim result == smaller_in_size(share, requested)

  if requested.sign() != share.sign() { return 0 }
  if requested.abs() < share.abs() { requested } else { share }
}

// What each author will have asked for, once this revision has replaced the original.
pub fn revised_requests(state: State, original: Adjustment, revision: Adjustment) -> ByAuthor {
  claim has_true_requests(state.adjustments.contents(), original, revision.terms, result)

  (period, submitter) = (revision.period(), revision.terms.submission.by)
  var earlier = asked_by_author(state, original, period)
  if revision.is_by(submitter) and not earlier.has(submitter) {
    panic("each author has asked for something")
  }

  var requests = ByAuthor()
  for author, theirs in earlier {
    invariant every person: Text {
      if earlier.has(person) and not _rest.has(person) {
        every interval in period.from..period.to {
          calls_of(requests, person, interval - period.from)
            == asked_after(state.adjustments.contents(), original, revision.terms, person, interval)
        }
      } else {
        not requests.has(person)
      }
    }

    is_theirs = author == submitter and revision.is_by(author)
    requests[author] = List.filled_by(period.size(), offset => {
      if period.from + offset < revision.first_change() { return theirs[offset] }
      share = revision.terms.spread.shares[offset]
      if is_theirs { share } else { part_of(share, theirs[offset]) }
    })
  }

  requests
}

// Goes back through one generation of merges at a time, since a long chain of them could overflow
// the stack.
fn asked_by_author(state: State, row: Adjustment, period: Period) -> ByAuthor {
  claim fits(result, period)
  claim every person: Text {
    every offset in 0..period.size() {
      calls_of(result, person, offset)
        == asked(state.adjustments.contents(), row, person, period.from + offset, max_merge_depth)
    }
  }

  spec rows = state.adjustments.contents()
  var requests = ByAuthor(), ids = List<Text>(), depth = max_merge_depth
  if row.is_merge() {
    ids = row.terms.replaces
  } else {
    add_requests_of_non_merge(edit requests, row, period)
  }

  while depth > 0 and not ids.is_empty() {
    invariant every person: Text {
      every offset in 0..period.size() {
        asked(rows, row, person, period.from + offset, max_merge_depth)
          == calls_of(requests, person, offset)
            + asked_in(rows, ids, person, period.from + offset, depth)
      }
    }

    ids = add_generation(edit requests, state, ids, period)
    depth -= 1
  }

  requests
}

// Adds up those of these adjustments that aren't merges, and returns the sources of those that are.
fn add_generation(
  edit requests: ByAuthor,
  state: State,
  ids: [Text],
  period: Period,
) -> List<Text> {
  proved require fits(requests, period)
  claim fits(requests, period)
  claim every person: Text, depth: Size {
    every offset in 0..period.size() {
      calls_of(requests, person, offset)
          + asked_in(state.adjustments.contents(), result, person, period.from + offset, depth)
        == calls_of(old requests, person, offset)
          + asked_in(state.adjustments.contents(), ids, person, period.from + offset, depth + 1)
    }
  }

  spec rows = state.adjustments.contents()
  var sources = List<Text>()
  for done, id in ids {
    invariant every person: Text, depth: Size {
      every offset in 0..period.size() {
        calls_of(requests, person, offset)
            + asked_in(rows, sources, person, period.from + offset, depth)
          == calls_of(old requests, person, offset)
            + asked_in(rows, ids[..done], person, period.from + offset, depth + 1)
      }
    }

    row = state.known_adjustment(id)
    if row.is_merge() {
      sources.extend(row.terms.replaces)
    } else {
      add_requests_of_non_merge(edit requests, row, period)
    }
  }

  sources
}

// A revision has saved what each author asked for. In a submission, that's its shares.
fn add_requests_of_non_merge(edit requests: ByAuthor, row: Adjustment, period: Period) {
  proved require fits(requests, period)
  claim fits(requests, period)
  claim every person: Text {
    every offset in 0..period.size() {
      calls_of(requests, person, offset)
        == calls_of(old requests, person, offset)
          + asked_directly(row, person, period.from + offset)
    }
  }

  if not row.is_revision() {
    return add_requests_of_submission(edit requests, row.terms, period)
  }

  from = row.period().from
  for author, requested in row.requests {
    invariant fits(requests, period)
    invariant every person: Text {
      every offset in 0..period.size() {
        calls_of(requests, person, offset)
          == calls_of(old requests, person, offset)
            + if _rest.has(person) {
              0
            } else {
              calls_of(row.requests, person, period.from + offset - from)
            }
      }
    }

    edit theirs = requests.get_or_insert_by(author, () => List.filled(period.size(), 0))
    add_shifted(edit theirs, requested, from - period.from)
  }
}

// Adds `calls` to the sums from index `start` on, leaving out any that fall outside them.
fn add_shifted(edit sums: List<Int>, calls: [Int], start: Int) {
  claim sums.size == (old sums).size
  claim every index, sum in sums {
    sum
      == (old sums)[index] + if 0 <= index - start < calls.size { calls[index - start] } else { 0 }
  }

  for index in max(start, 0)..min(start + calls.size, sums.size) {
    sums[index] += calls[index - start]
  }
}

fn add_requests_of_submission(edit requests: ByAuthor, terms: Terms, period: Period) {
  proved require fits(requests, period)
  claim fits(requests, period)
  claim every person: Text {
    every offset in 0..period.size() {
      calls_of(requests, person, offset)
        == calls_of(old requests, person, offset)
          + if terms.authors.has(person) { terms.spread.calls_at(period.from + offset) } else { 0 }
    }
  }

  authors = Set.of(terms.authors)
  for author in authors {
    invariant fits(requests, period)
    invariant every person: Text {
      every offset in 0..period.size() {
        calls_of(requests, person, offset)
          == calls_of(old requests, person, offset)
            + if terms.authors.has(person) and not _rest.has(person) {
              terms.spread.calls_at(period.from + offset)
            } else {
              0
            }
      }
    }

    edit theirs = requests.get_or_insert_by(author, () => List.filled(period.size(), 0))
    terms.spread.add_to(edit theirs, period)
  }
}
