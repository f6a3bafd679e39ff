// Proposing one adjustment in place of several that overlap. decisions.stet applies it.
import error
import server/saved_state { Tx }
import ./adjustment { Adjustment, Note, Terms, act }
import ./period { period_from }
import ./refusals { live_adjustment, refuse_if_begun, refuse_if_over_quota }
import ./spread { Change, Spread }
import ./state { State }
import ./totals { is_settled }

pub type SourceIds = List<Text> where 2 <= it.size <= 20, "has to have 2 to 20 ids"

pub data Merge { sources: SourceIds, calls: Change, note: Note = "" }

// Proposes one adjustment in place of several that are about the same calls. It's approved like any
// other, and until then they stay as they are.
pub fn merge(edit state: State, tx: Tx, id: Str, proposal: Merge) {
  // Merging hides nothing from the rules about duplicates, limits and one's own adjustments.
  claim if succeeds {
    state.adjustments.row(id) is some(saved)
      and saved.terms.spread.total == proposal.calls
      and saved.terms.replaces == proposal.sources
      and every source_id in proposal.sources {
        (old state).adjustments.row(source_id) is some(source)
          and covers(saved.terms, source.terms)
          and is_settled(source)
      }
  }

  refuse_if_over_quota(state, tx)
  if Set.of(proposal.sources).size < proposal.sources.size { fail bad_merge("one is named twice") }
  sources = proposal.sources.map(source_id => live_adjustment(state, tx, source_id))
  if sources.any(source => source.status.is_open and source.is_replacement()) {
    fail bad_merge("one is itself a merge or a revision that hasn't been applied")
  }

  spread = merged_spread(sources.map(source => source.terms.spread), proposal.calls)
  refuse_if_begun(state, spread.period.from, tx.now)
  terms = Terms {
    authors: all_authors(sources),
    causes: all_causes(sources),
    spread,
    submission: act(tx, proposal.note),
    replaces: proposal.sources,
  }

  prove every index, source in sources {
    identical(state.adjustments.row(proposal.sources[index]), some(source))
  }

  state.adjustments.insert(id, Adjustment { terms })
}

fn all_authors(sources: [Adjustment]) -> List<Text> {
  claim every source in sources {
    every author in source.terms.authors { result.has(author) }
  }

  Set.of(sources.flat_map(source => source.terms.authors)).keys()
}

fn all_causes(sources: [Adjustment]) -> List<Text> {
  claim every source in sources {
    every cause in source.terms.causes { result.has(cause) }
  }

  Set.of(sources.flat_map(source => source.terms.causes)).keys()
}

spec fn covers(merged: Terms, source: Terms) -> Bool {
  merged.spread.period.from <= source.spread.period.from
    and source.spread.period.to <= merged.spread.period.to
    and (every author in source.authors { merged.authors.has(author) })
    and (every cause in source.causes { merged.causes.has(cause) })
}

// The calls follow the sources' own shares and not the baseline, so that a sharp rush isn't
// flattened by being merged with a long, slight one.
fn merged_spread(sources: [Spread], calls: Change) -> Spread {
  require sources.size > 0
  claim if succeeds { result.total == calls }
  claim if succeeds {
    every source in sources {
      result.period.from <= source.period.from and source.period.to <= result.period.to
    }
  }

  first = sources[0].period
  var from = first.from, to = first.to
  for done, source in sources {
    invariant every earlier in sources[..done] {
      from <= earlier.period.from and earlier.period.to <= to
    }

    if not source.period.overlaps(first) { fail bad_merge("each has to overlap the first") }
    if source.total.sign() != calls.sign() { fail bad_merge("all have to go the same way") }
    from = min(from, source.period.from)
    to = max(to, source.period.to)
  }

  // A planner settles what the authors asked for, and can't add to it in their names.
  if calls.abs() > sources.sum(source => source.total.abs()) {
    fail bad_merge("it can't have more calls than they do together")
  }

  period = period_from(from, to - from)
  weights = List.filled_by(period.size(), offset => {
    Size(sources.sum(source => source.share_at(from + offset).abs()))
  })

  Spread(period, calls, weights)
}

fn bad_merge(take reason: error.Sentence) -> error.Error {
  error.conflict(reason, code: "bad_merge")
}
