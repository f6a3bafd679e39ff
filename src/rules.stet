// What every change to the stored data has to follow, whichever route makes it.
part of state

pub State is saved_state.Stored {
  keeps_members = true

  // These run after every change, and if one is broken then nothing is saved. Those that have a
  // `proved require` are also proved of every route.
  fn rules(before: State, after: State, edit tx: Tx) {
    // A new table won't compile until it's listed here.
    State {
      policy,
      causes,
      baselines,
      adjustments,
      rulings,
      actuals,
      records,
      counted_until,
      scored_by,
    } = after

    // ## Roles

    // Whoever makes a change still has their role as it's saved, so that admin remains.
    admin_remains = tx.members.new_roles().all(given => {
      given.role == Role.admin.rank or (acts_as(tx, :admin) and given.id != tx.user_id)
    })

    tx.guard_rule("only another admin gives a role below admin", admin_remains)

    // ## Settings and the baseline

    by_manager = policy == before.policy or acts_as(tx, :manager)
    kept_by_manager = tx.keeps_rule("only a manager sets the policy", by_manager)
    proved require kept_by_manager

    by_planner = causes.all_changes(before.causes, (_, _, _) => acts_as(tx, :planner))
    kept_by_planner = tx.keeps_rule("only a planner adds a cause", by_planner)
    proved require kept_by_planner
    tx.guard_rule("a cause is never changed", causes.all_old_rows(before.causes, _ => false))

    baseline_is_ahead = baselines.all_changes(before.baselines, (interval, _, _) => {
      not before.has_begun(interval, tx.now)
    })

    kept_baseline_is_ahead =
      tx.keeps_rule("a baseline is frozen once its calls have begun", baseline_is_ahead)
    proved require kept_baseline_is_ahead

    may_set_baseline = baselines.all_changes(before.baselines, (interval, earlier, _) => {
      replaces_late = earlier is not none and before.policy.is_late(interval, tx.now)
      acts_as(tx, if replaces_late { :manager } else { :planner })
    })

    kept_may_set_baseline =
      tx.keeps_rule("a baseline takes a planner, or a manager to replace it late", may_set_baseline)
    proved require kept_may_set_baseline

    // `baseline_under_adjustment` relies on this.
    baselines_stay = baselines.all_changes(before.baselines, (_, _, later) => later is not none)
    kept_baselines_stay = tx.keeps_rule("a baseline is never removed", baselines_stay)
    proved require kept_baselines_stay

    baselines_fit =
      periods_with_new_baselines(before, after).all(period => after.is_in_range(period))
    tx.guard_rule("a baseline leaves the forecast in range", baselines_fit)

    // ## Adjustments and rulings

    terms_are_fixed = adjustments.all_changes(before.adjustments, (_, earlier, later) => {
      was = earlier else return true
      later is some(row) and row.terms.matches_apart_from_causes(was.terms)
    })

    kept_terms_are_fixed =
      tx.keeps_rule("an adjustment's terms never change, apart from its causes", terms_are_fixed)
    proved require kept_terms_are_fixed

    shows_corrections = adjustments.all_changes(before.adjustments, (_, earlier, later) => {
      row = later else return true
      was = earlier else return row.corrections.is_empty()
      if row.corrections == was.corrections { return row.terms.causes == was.terms.causes }
      row.corrections.last() is some(correction)
        and may_vouch(correction.act, row, tx, :planner)
        and row == was.corrected(correction)
    })

    kept_shows_corrections =
      tx.keeps_rule("causes change only by another planner's correction", shows_corrections)
    proved require kept_shows_corrections

    has_few_corrections = adjustments.all_changes(before.adjustments, (_, earlier, later) => {
      row = later else return true
      row.corrections.size <= max(earlier?.corrections.size else 0, 10)
    })

    kept_has_few_corrections =
      tx.keeps_rule("an adjustment's corrections don't grow past 10", has_few_corrections)
    proved require kept_has_few_corrections

    drops_no_cause = adjustments.all_changes(before.adjustments, (_, earlier, later) => {
      (none, some(entered)) = (if_applied(earlier), if_applied(later)) else return true
      entered.terms.replaces.all(id => {
        before.adjustments.get(id) is some(source) and entered.accounts_for_causes(source)
      })
    })

    kept_drops_no_cause =
      tx.keeps_rule("a merge or a revision drops a cause only by a correction", drops_no_cause)
    proved require kept_drops_no_cause

    within_quota = adjustments.all_changes(before.adjustments, (_, earlier, later) => {
      (none, some(row)) = (earlier, later) else return true
      after.submissions_in_a_day(row.terms.submission.by, tx.now) <= max_submissions_per_day
    })

    tx.guard_rule("nobody submits more than a day's quota", within_quota)

    moves_ahead = adjustments.all_changes(before.adjustments, (id, earlier, later) => {
      moved = entering_or_leaving(earlier, later) else return true
      not before.has_begun(moved.period().from, tx.now)
        or revises_ahead(before, after, id, tx.now)
        or is_replaced_by_revision(before, after, id, tx.now)
    })

    kept_moves_ahead =
      tx.keeps_rule("an adjustment is frozen once its calls have begun", moves_ahead)
    proved require kept_moves_ahead

    takes_its_place = adjustments.all_changes(before.adjustments, (id, earlier, later) => {
      (none, some(entered)) = (if_applied(earlier), if_applied(later)) else return true
      not entered.is_revision() or revises_ahead(before, after, id, tx.now)
    })

    kept_takes_its_place =
      tx.keeps_rule("a revision replaces its original, and keeps its past", takes_its_place)
    proved require kept_takes_its_place

    stays_revised = adjustments.all_old_rows(before.adjustments, row => row.status is not :revised)
    kept_stays_revised = tx.keeps_rule("what's revised stays revised", stays_revised)
    proved require kept_stays_revised

    by_someone_else = adjustments.all_changes(before.adjustments, (_, earlier, later) => {
      moved = entering_or_leaving(earlier, later) else return true
      not moved.is_by(tx.user_id)
    })

    kept_by_someone_else = tx.keeps_rule("nobody decides on their own adjustment", by_someone_else)
    proved require kept_by_someone_else

    moved_by_planner = adjustments.all_changes(before.adjustments, (_, earlier, later) => {
      entering_or_leaving(earlier, later) is none or acts_as(tx, :planner)
    })

    kept_moved_by_planner = tx.keeps_rule("only a planner changes the forecast", moved_by_planner)
    proved require kept_moved_by_planner

    is_vouched_for = adjustments.all_changes(before.adjustments, (_, earlier, later) => {
      row = later else return true
      (row.approval == earlier?.approval or may_vouch(row.approval, row, tx, :planner))
        and (row.signature == earlier?.signature or may_vouch(row.signature, row, tx, :manager))
    })

    kept_is_vouched_for =
      tx.keeps_rule("another planner approves, and another manager signs", is_vouched_for)
    proved require kept_is_vouched_for

    stays_in_range = adjustments.all_changes(before.adjustments, (_, earlier, later) => {
      moved = entering_or_leaving(earlier, later) else return true
      after.is_in_range(moved.period())
    })

    tx.guard_rule("an adjustment leaves the forecast in range", stays_in_range)

    signed_stays = adjustments.all_changes(before.adjustments, (_, earlier, later) => {
      moved = if_applied(earlier) else return true
      moved.signature is none or later?.status == :applied or acts_as(tx, :manager)
    })

    kept_signed_stays = tx.keeps_rule("only a manager takes out what was signed", signed_stays)
    proved require kept_signed_stays

    is_authorized = adjustments.all_changes(before.adjustments, (id, earlier, later) => {
      moved = entering_or_leaving(earlier, later) else return true
      if is_replaced_by_merge(before, after, id)
          or is_replaced_by_revision(before, after, id, tx.now) {
        return true  // What replaces it is assessed instead.
      }

      step: Step = if earlier?.status == :applied { :cancel } else { :apply }
      acts_as(tx, :manager)
        or (assess(before, moved, step, tx.now) is some(effect) and not effect.needs_manager())
    })

    tx.guard_rule("a large or late change takes a manager", is_authorized)

    no_duplicates = adjustments.all_changes(before.adjustments, (id, _, later) => {
      applied = if_applied(later) else return true
      replaced: Status = if applied.is_revision() { :revised } else { :merged }
      after.unruled_duplicates(id, applied).is_empty()
        and applied.terms.replaces.all(source_id => adjustments.get(source_id)?.status == replaced)
    })

    tx.guard_rule("the same calls are never counted twice", no_duplicates)

    by_submitter = adjustments.all_changes(before.adjustments, (_, earlier, later) => {
      row = later else return true
      is_withdrawal = row.status is :withdrawn and earlier?.status != :withdrawn
      not is_withdrawal or row.terms.submission.by == tx.user_id
    })

    kept_by_submitter = tx.keeps_rule("only its submitter withdraws an adjustment", by_submitter)
    proved require kept_by_submitter

    is_impartial = rulings.all_changes(before.rulings, ((id, other_id), earlier, _) => {
      earlier is none
        and before.is_by_others(id, tx.user_id)
        and before.is_by_others(other_id, tx.user_id)
    })

    kept_is_impartial = tx.keeps_rule("a ruling is final, and isn't by either author", is_impartial)
    proved require kept_is_impartial

    ruled_by_planner = rulings.all_changes(before.rulings, (_, _, later) => {
      later is some(ruling) and is_own_act(ruling, tx, :planner)
    })

    kept_ruled_by_planner =
      tx.keeps_rule("only a planner makes a ruling, in their own name", ruled_by_planner)
    proved require kept_ruled_by_planner

    // ## Counts and records

    counts_are_past = actuals.all_changes(before.actuals, (interval, _, later) => {
      later is none or (interval < current_interval(tx.now) and interval < counted_until)
    })

    kept_counts_are_past =
      tx.keeps_rule("what's counted has ended, and stays frozen", counts_are_past)
    proved require kept_counts_are_past

    discards_ahead = actuals.all_changes(before.actuals, (interval, _, later) => {
      later is not none or (acts_as(tx, :admin) and interval >= current_interval(tx.now))
    })

    kept_discards_ahead =
      tx.keeps_rule("only an admin removes a count, and only before it has ended", discards_ahead)
    proved require kept_discards_ahead

    has_new_counts =
      not actuals.all_changes(before.actuals, (_, earlier, later) => earlier == later)

    // Nothing stays frozen once no count calls for it, and nothing thaws while one does.
    freezes_to_last_count = counted_until
      == if has_new_counts { after.end_of_counts() } else { before.counted_until }
    tx.guard_rule("the forecast is frozen just as far as it's counted", freezes_to_last_count)

    counted_by_planner = actuals.all_changes(before.actuals, (_, _, _) => acts_as(tx, :planner))
    kept_counted_by_planner = tx.keeps_rule("only a planner reports the calls", counted_by_planner)
    proved require kept_counted_by_planner

    shows_recounts = actuals.all_changes(before.actuals, (_, earlier, later) => {
      count = later else return true
      count.calls != earlier?.calls
        and count.by == tx.user_id
        and count.at == tx.now
        and count.first_calls() == (earlier?.first_calls() else count.calls)
    })

    kept_shows_recounts =
      tx.keeps_rule("a new count keeps the first, and shows who set it when", shows_recounts)
    proved require kept_shows_recounts

    scores_others = records.all_changes(before.records, (author, _, _) => author != tx.user_id)
    kept_scores_others = tx.keeps_rule("nobody changes their own record", scores_others)
    proved require kept_scores_others

    is_rescored = before.scored_by < scored_by and scored_by == scoring_version
    follows_counts = is_rescored
      or (scored_by == before.scored_by
        and records.all_changes(before.records, (_, _, _) => has_new_counts))
    tx.guard_rule("a record changes only when the counts do, or the scoring", follows_counts)

    // ## The whole state

    // This is left out only for tests that break a rule on purpose.
    if not tx.skips_proof {
      proof rulings_keep_their_cover(before, after)
      proved require if before.counts_nothing_twice() { after.counts_nothing_twice() }

      proof frozen_rows_keep_the_past(before, after, tx.now)
      proved require keeps_the_past(before, after, tx.now)

      proof fixed_terms_keep_the_parts(before, after, tx.now)
      proved require if has_every_source(before.adjustments.contents()) {
        has_every_source(adjustments.contents()) and keeps_the_parts(before, after, tx.now)
      }

      // A revision's `requests` are right as it's applied, and never change after that.
      proved require keeps_requests(before.adjustments.contents(), adjustments.contents())
      proved require every id: Text {
        if before.adjustments.row(id)?.status != :applied
            and adjustments.row(id) is some(row)
            and row.status is :applied
            and row.terms.original_id() is some(original_id) {
          before.adjustments.row(original_id) is some(original)
            and has_true_requests(before.adjustments.contents(), original, row.terms, row.requests)
        }
      }

      proof the_past_keeps_its_scores(before, after, tx.now)
      proved require if before.scores_fairly() { after.scores_fairly() }

      // Nobody takes away a cause that an adjustment shares with one of theirs.
      proved require every id: Text, cause: Text {
        if before.adjustments.row(id) is some(was)
            and was.terms.causes.has(cause)
            and adjustments.row(id) is some(row)
            and not row.terms.causes.has(cause) {
          before.has_no_stake(tx.user_id, id, cause, was.period(), tx.now)
        }
      }

      // Nobody reports or corrects a count that they have a stake in, or removes one that they're
      // scored on.
      proved require every interval: Interval {
        actuals.row(interval) == before.actuals.row(interval)
          or before.is_impartial(tx.user_id, interval)
          or (actuals.row(interval) is none and before.part_at(tx.user_id, interval) == 0)
      }
    }
  }
}

// Two adjustments for the same cause and period are never both applied without a ruling. This is
// about every pair of rows, so it doesn't rest on the index that the routes search.
pub spec fn State.counts_nothing_twice(self) -> Bool {
  every id: Text, other_id: Text {
    if id != other_id
        and @adjustments.row(id) is some(one)
        and one.status is :applied
        and @adjustments.row(other_id) is some(other)
        and other.status is :applied
        and one.duplicates(other) {
      @is_ruled(id, other_id)
    }
  }
}

pub proof fn a_new_server_counts_nothing_twice() { claim State {}.counts_nothing_twice() }

// Two adjustments that a ruling covers stay covered, in either order.
pub proof fn rulings_keep_their_cover(before: State, after: State) {
  spec keeps_rows = keeps_terms(before.adjustments.contents(), after.adjustments.contents())
    and every pair: (Text, Text) {
      before.rulings.row(pair) is none or after.rulings.row(pair) is not none
    }

  claim if keeps_rows {
    every id: Text, other_id: Text {
      if before.is_ruled(id, other_id) {
        after.is_ruled(id, other_id) and after.is_ruled(other_id, id)
      }
    }
  }

  if keeps_rows {
    descent_stays(before.adjustments.contents(), after.adjustments.contents())
  }
}

// Once an interval has begun, its baseline and its forecast stay as they stood, and so does what
// each author's adjustments add to it.
pub spec fn keeps_the_past(before: State, after: State, now: Moment) -> Bool {
  every interval: Interval {
    if before.has_begun(interval, now) {
      after.baselines.row(interval) == before.baselines.row(interval)
        and after.calls_at(interval) == before.calls_at(interval)
        and every person: Text {
          after.added_at(:author(person), interval) == before.added_at(:author(person), interval)
            and after.added_at(:part(person, before.adjustments.contents()), interval)
              == before.part_at(person, interval)
        }
    }
  }
}

// So does the part that each author is scored on, whatever is merged or submitted later.
pub spec fn keeps_the_parts(before: State, after: State, now: Moment) -> Bool {
  every interval: Interval, author: Text {
    if before.has_begun(interval, now) {
      after.part_at(author, interval) == before.part_at(author, interval)
    }
  }
}

// The same row by row, which is what each route shows.
pub spec fn has_frozen_rows(before: State, after: State, now: Moment) -> Bool {
  baselines = every interval: Interval {
    if before.has_begun(interval, now) {
      after.baselines.row(interval) == before.baselines.row(interval)
    }
  }

  baselines and every id: Text {
    identical(
      frozen_row(before, before.adjustments.row(id), now),
      frozen_row(before, after.adjustments.row(id), now),
    )
  }
}

// Returns an adjustment that's applied and has begun, without what a correction may still change.
spec fn frozen_row(state: State, row: Adjustment?, now: Moment) -> Adjustment? {
  if row is some(applied)
      and applied.status is :applied
      and state.has_begun(applied.period().from, now) {
    Adjustment { ..applied, terms: Terms { ..applied.terms, causes: [] }, corrections: [] }
  } else {
    none
  }
}

proof fn frozen_rows_keep_the_past(before: State, after: State, now: Moment) {
  claim if has_frozen_rows(before, after, now) { keeps_the_past(before, after, now) }

  if has_frozen_rows(before, after, now) {
    prove every interval: Interval, whose: Whose {
      if before.has_begun(interval, now) {
        after.added_at(whose, interval) == before.added_at(whose, interval)
      }
    } by {
      totals_agree(after.adjustments.contents(), before.adjustments.contents(), whose, interval)
    }
  }
}

// In each interval that has begun, a revision adds just what its original did.
pub proof fn a_revision_keeps_the_past(
  before: State,
  after: State,
  original_id: Text,
  id: Text,
  now: Moment,
) {
  require identical(after.baselines, before.baselines)
  require every other: Text {
    other == id
      or other == original_id
      or identical(after.adjustments.row(other), before.adjustments.row(other))
  }

  require before.adjustments.row(id)?.status != :applied,
    after.adjustments.row(original_id)?.status != :applied
  require before.adjustments.row(original_id) is some(original)
    and original.status is :applied
    and after.adjustments.row(id) is some(revision)
    and revision.status is :applied
    and revision.terms.changes_from is some(from)
    and not before.has_begun(from, now)
    and revision.terms.authors == original.terms.authors
    and (every interval in 0..from {
      revision.terms.spread.calls_at(interval) == original.terms.spread.calls_at(interval)
    })
    and has_true_requests(
      before.adjustments.contents(),
      original,
      revision.terms,
      revision.requests,
    )
  claim keeps_the_past(before, after, now)

  spec rows = before.adjustments.contents()
  spec later_rows = after.adjustments.contents()
  prove every interval: Interval {
    if before.has_begun(interval, now) {
      after.added_at(:everyone, interval) == before.added_at(:everyone, interval)
    }
  } by {
    two_rows_change(rows, later_rows, original_id, id, :everyone, interval)
  }

  prove every interval: Interval, person: Text {
    if before.has_begun(interval, now) {
      after.added_at(:author(person), interval) == before.added_at(:author(person), interval)
        and after.added_at(:part(person, rows), interval) == before.part_at(person, interval)
    }
  } by {
    two_rows_change(rows, later_rows, original_id, id, :author(person), interval)
    two_rows_change(rows, later_rows, original_id, id, :part(person, rows), interval)
  }
}

proof fn fixed_terms_keep_the_parts(before: State, after: State, now: Moment) {
  spec rows = before.adjustments.contents()
  spec later_rows = after.adjustments.contents()
  spec is_fixed = keeps_the_past(before, after, now)
    and has_every_source(rows)
    and keeps_terms(rows, later_rows)
    and keeps_requests(rows, later_rows)
    and adds_none_applied(rows, later_rows)
  claim if is_fixed { keeps_the_parts(before, after, now) }

  if is_fixed {
    prove every interval: Interval, author: Text {
      if before.has_begun(interval, now) {
        after.part_at(author, interval) == before.part_at(author, interval)
      }
    } by {
      parts_agree(rows, later_rows, author, interval)
    }
  }
}

// A few periods that cover every changed baseline. Adding up a forecast reads all the adjustments
// near it, so doing that for each half hour of a month would be too slow.
fn periods_with_new_baselines(before: State, after: State) -> List<Period> {
  var changed = List<Interval>()
  _ = after.baselines.all_changes(before.baselines, (interval, _, _) => {
    changed.push(interval)
    true
  })

  changed.sort()
  changed
    .chunks_by(interval => interval / max_intervals)
    .map(run => Period { from: run[0], to: run[run.size - 1] + 1 })
}

fn is_own_act(act: Act, tx: Tx, role: Role) -> Bool { act.by == tx.user_id and acts_as(tx, role) }

// Whether the person making this change may put that approval, signature or correction on it.
fn may_vouch(act: Act?, adjustment: Adjustment, tx: Tx, role: Role) -> Bool {
  act is some(given) and is_own_act(given, tx, role) and not adjustment.is_by(given.by)
}

fn State.is_by_others(self, id: Str, person: Str) -> Bool {
  @adjustments.get(id) is some(adjustment) and not adjustment.is_by(person)
}

fn is_replaced_by_merge(before: State, after: State, id: Str) -> Bool {
  merge_id = after.adjustments.get(id)?.merged_into else return false
  merge = if_applied(after.adjustments.get(merge_id)) else return false
  merge.terms.replaces.has(id) and if_applied(before.adjustments.get(merge_id)) is none
}

// Whether this change applies a revision as its original comes out, and the two are the same in
// every interval that has begun.
fn revises_ahead(before: State, after: State, id: Str, now: Moment) -> Bool {
  revision = if_applied(after.adjustments.get(id)) else return false
  original_id = revision.terms.original_id() else return false
  original = if_applied(before.adjustments.get(original_id)) else return false
  if_applied(before.adjustments.get(id)) is none
    and after.adjustments.get(original_id) is some(replaced)
    and replaced.status is :revised
    and replaced.revised_into == id
    and revision.terms.continues(original.terms)
    and not before.has_begun(revision.first_change(), now)
}

fn is_replaced_by_revision(before: State, after: State, id: Str, now: Moment) -> Bool {
  revision_id = after.adjustments.get(id)?.revised_into else return false
  revision = after.adjustments.get(revision_id) else return false
  revision.terms.original_id() == id and revises_ahead(before, after, revision_id, now)
}

fn if_applied(row: Adjustment?) -> Adjustment? {
  if row?.status == :applied { row } else { none }
}

// Returns the adjustment if this edit of its row puts it into the forecast or takes it out.
fn entering_or_leaving(earlier: Adjustment?, later: Adjustment?) -> Adjustment? {
  if earlier?.status == later?.status { none } else { if_applied(earlier) else if_applied(later) }
}
