// What every change to the stored data has to follow, whichever route makes it. `rules` lists them,
// and each has a function below, under the same heading.
part of state

pub State is saved_state.Stored {
  keeps_members = true

  // These run after every change, and if one is broken then nothing is saved. Those that have a
  // `proved require` are also proved of every route, and that line works only in this function.
  fn rules(before: State, after: State, edit tx: Tx) {
    // A new table won't compile until it's listed here, as a reminder to give it rules.
    State {
      policy: _,
      causes: _,
      baselines: _,
      adjustments: _,
      rulings: _,
      actuals: _,
      records: _,
      counted_until: _,
      scored_by: _,
    } = after

    // ## Roles, the policy and the causes

    tx.guard_rule("only another admin gives a role below admin", an_admin_remains(tx))

    var kept =
      tx.keeps_rule("only a manager sets the policy", manager_sets_policy(before, after, tx))
    proved require kept

    kept = tx.keeps_rule("only a planner adds a cause", planner_adds_causes(before, after, tx))
    proved require kept

    tx.guard_rule("a cause is never changed", causes_stay(before, after))

    // ## The baseline

    kept = tx.keeps_rule(
      "a baseline is frozen once its calls have begun",
      baselines_are_ahead(before, after, tx),
    )
    proved require kept

    kept = tx.keeps_rule(
      "a baseline takes a planner, or a manager to replace it late",
      may_set_baselines(before, after, tx),
    )
    proved require kept

    kept = tx.keeps_rule("a baseline is never removed", baselines_stay(before, after))
    proved require kept

    tx.guard_rule("a baseline leaves the forecast in range", baselines_keep_range(before, after))

    // ## Terms and corrections

    kept = tx.keeps_rule(
      "an adjustment's terms never change, apart from its causes",
      terms_are_fixed(before, after),
    )
    proved require kept

    kept = tx.keeps_rule(
      "causes change only by another planner's correction",
      shows_corrections(before, after, tx),
    )
    proved require kept

    kept = tx.keeps_rule(
      "an adjustment's corrections don't grow past 10",
      has_few_corrections(before, after),
    )
    proved require kept

    kept = tx.keeps_rule(
      "a merge or a revision drops a cause only by a correction",
      drops_no_cause(before, after),
    )
    proved require kept

    // ## Entering and leaving the forecast

    kept = tx.keeps_rule(
      "an adjustment is frozen once its calls have begun",
      moves_are_ahead(before, after, tx),
    )
    proved require kept

    tx.guard_rule("an adjustment leaves the forecast in range", moves_keep_range(before, after))

    // ## Revisions

    kept = tx.keeps_rule(
      "a revision replaces its original, and keeps its past",
      revision_replaces_original(before, after, tx),
    )
    proved require kept

    kept = tx.keeps_rule("what's revised stays revised", stays_revised(before, after))
    proved require kept

    // ## Approvals and signatures

    kept =
      tx.keeps_rule("nobody decides on their own adjustment", decided_by_others(before, after, tx))
    proved require kept

    kept = tx.keeps_rule("only a planner changes the forecast", moved_by_planner(before, after, tx))
    proved require kept

    kept = tx.keeps_rule(
      "another planner approves, and another manager signs",
      is_vouched_for(before, after, tx),
    )
    proved require kept

    kept =
      tx.keeps_rule("only a manager takes out what was signed", signed_stays(before, after, tx))
    proved require kept

    tx.guard_rule(
      "a large or late change takes a manager",
      large_or_late_by_manager(before, after, tx),
    )

    // ## Duplicates and rulings

    tx.guard_rule("the same calls are never counted twice", has_no_duplicates(before, after))

    kept = tx.keeps_rule(
      "a ruling is final, and isn't by either author",
      rulings_are_final_and_by_others(before, after, tx),
    )
    proved require kept

    kept = tx.keeps_rule(
      "only a planner makes a ruling, in their own name",
      ruled_by_planner(before, after, tx),
    )
    proved require kept

    // ## Submitting and withdrawing

    tx.guard_rule("nobody submits more than a day's quota", within_quota(before, after, tx))

    kept = tx.keeps_rule(
      "only its submitter withdraws an adjustment",
      withdrawn_by_submitter(before, after, tx),
    )
    proved require kept

    // ## Counts

    kept = tx.keeps_rule(
      "what's counted has ended, and stays frozen",
      counts_are_past(before, after, tx),
    )
    proved require kept

    kept = tx.keeps_rule(
      "only an admin removes a count, and only before it has ended",
      discards_are_ahead(before, after, tx),
    )
    proved require kept

    tx.guard_rule(
      "the forecast is frozen just as far as it's counted",
      freezes_to_last_count(before, after),
    )

    kept = tx.keeps_rule("only a planner reports the calls", counted_by_planner(before, after, tx))
    proved require kept

    kept = tx.keeps_rule(
      "a new count keeps the first, and shows who set it when",
      shows_recounts(before, after, tx),
    )
    proved require kept

    // ## Records

    kept = tx.keeps_rule("nobody changes their own record", scores_only_others(before, after, tx))
    proved require kept

    tx.guard_rule(
      "a record changes only when the counts do, or the scoring",
      records_follow_counts(before, after),
    )

    // ## The whole state

    // These never run. They're left out only for tests that break a rule on purpose.
    if not tx.skips_proof {
      proof rulings_keep_their_cover(before, after)
      proved require if before.counts_nothing_twice() { after.counts_nothing_twice() }

      proof frozen_rows_keep_the_past(before, after, tx.now)
      proved require keeps_the_past(before, after, tx.now)

      proof fixed_terms_keep_the_parts(before, after, tx.now)
      proved require if has_every_source(before.adjustments.contents()) {
        has_every_source(after.adjustments.contents()) and keeps_the_parts(before, after, tx.now)
      }

      // A revision's `requests` are right as it's applied, and never change after that.
      proved require keeps_requests(before.adjustments.contents(), after.adjustments.contents())
      proved require every id: Text {
        if before.adjustments.row(id)?.status != :applied
            and after.adjustments.row(id) is some(row)
            and row.status is :applied
            and row.terms.original_id() is some(original_id) {
          before.adjustments.row(original_id) is some(original)
            and has_true_requests(before.adjustments.contents(), original, row.terms, row.requests)
        }
      }

      proof the_past_keeps_its_scores(before, after, tx.now)
      proved require if before.scores_fairly() { after.scores_fairly() }

      // Nobody takes away a cause that an adjustment shares with one of theirs.
      proved require every id: Text, cause: Text {
        if before.adjustments.row(id) is some(was)
            and was.terms.causes.has(cause)
            and after.adjustments.row(id) is some(row)
            and not row.terms.causes.has(cause) {
          before.has_no_stake(tx.user_id, id, cause, was.period(), tx.now)
        }
      }

      // Nobody reports or corrects a count that they have a stake in, or removes one that they're
      // scored on.
      proved require every interval: Interval {
        after.actuals.row(interval) == before.actuals.row(interval)
          or before.is_impartial(tx.user_id, interval)
          or (after.actuals.row(interval) is none and before.part_at(tx.user_id, interval) == 0)
      }
    }
  }
}

// ## Roles, the policy and the causes

// Whoever makes a change still has their role as it's saved, so that admin remains.
fn an_admin_remains(tx: Tx) -> Bool {
  tx.members.new_roles().all(given => {
    given.role == Role.admin.rank or (acts_as(tx, :admin) and given.id != tx.user_id)
  })
}

fn manager_sets_policy(before: State, after: State, tx: Tx) -> Bool {
  after.policy == before.policy or acts_as(tx, :manager)
}

fn planner_adds_causes(before: State, after: State, tx: Tx) -> Bool {
  after.causes.all_changes(before.causes, (_, _, _) => acts_as(tx, :planner))
}

fn causes_stay(before: State, after: State) -> Bool {
  after.causes.all_old_rows(before.causes, _ => false)
}

// ## The baseline

fn baselines_are_ahead(before: State, after: State, tx: Tx) -> Bool {
  after.baselines.all_changes(before.baselines, (interval, _, _) => {
    not before.has_begun(interval, tx.now)
  })
}

// Its proof has to follow the loop in `set_baseline`, which it can only do if this is `inline`.
inline fn may_set_baselines(before: State, after: State, tx: Tx) -> Bool {
  after.baselines.all_changes(before.baselines, (interval, earlier, _) => {
    replaces_late = earlier is not none and before.policy.is_late(interval, tx.now)
    acts_as(tx, if replaces_late { :manager } else { :planner })
  })
}

// `baseline_under_adjustment` relies on this.
fn baselines_stay(before: State, after: State) -> Bool {
  after.baselines.all_changes(before.baselines, (_, _, later) => later is not none)
}

fn baselines_keep_range(before: State, after: State) -> Bool {
  periods_with_new_baselines(before, after).all(period => after.is_in_range(period))
}

// A few periods that cover every changed baseline. Adding up a forecast reads all the adjustments
// near it, so doing that for each half hour of a month would be too slow.
fn periods_with_new_baselines(before: State, after: State) -> List<Period> {
  var changed = List<Interval>()
  _ = after.baselines.all_changes(before.baselines, (interval, _, _) => {
    changed.push(interval)
    true
  })

  changed.sort()
  changed
    .chunks_by(interval => interval / max_intervals)
    .map(run => Period { from: run[0], to: run[run.size - 1] + 1 })
}

// ## Terms and corrections

fn terms_are_fixed(before: State, after: State) -> Bool {
  after.adjustments.all_changes(before.adjustments, (_, earlier, later) => {
    was = earlier else return true
    later is some(row) and row.terms.matches_apart_from_causes(was.terms)
  })
}

fn shows_corrections(before: State, after: State, tx: Tx) -> Bool {
  after.adjustments.all_changes(before.adjustments, (_, earlier, later) => {
    row = later else return true
    was = earlier else return row.corrections.is_empty()
    if row.corrections == was.corrections { return row.terms.causes == was.terms.causes }
    row.corrections.last() is some(correction)
      and may_vouch(correction.act, row, tx, :planner)
      and row == was.corrected(correction)
  })
}

// The 10 is written out. If it were `max_corrections`, a slip there would change this rule along
// with the code that it judges, and the proof would still pass.
fn has_few_corrections(before: State, after: State) -> Bool {
  after.adjustments.all_changes(before.adjustments, (_, earlier, later) => {
    row = later else return true
    row.corrections.size <= max(earlier?.corrections.size else 0, 10)
  })
}

fn drops_no_cause(before: State, after: State) -> Bool {
  after.adjustments.all_changes(before.adjustments, (_, earlier, later) => {
    (none, some(entered)) = (if_applied(earlier), if_applied(later)) else return true
    entered.terms.replaces.all(id => {
      before.adjustments.get(id) is some(source) and entered.accounts_for_causes(source)
    })
  })
}

// ## Entering and leaving the forecast

fn moves_are_ahead(before: State, after: State, tx: Tx) -> Bool {
  after.adjustments.all_changes(before.adjustments, (id, earlier, later) => {
    moved = entering_or_leaving(earlier, later) else return true
    not before.has_begun(moved.period().from, tx.now)
      or revises_ahead(before, after, id, tx.now)
      or is_replaced_by_revision(before, after, id, tx.now)
  })
}

fn moves_keep_range(before: State, after: State) -> Bool {
  after.adjustments.all_changes(before.adjustments, (_, earlier, later) => {
    moved = entering_or_leaving(earlier, later) else return true
    after.is_in_range(moved.period())
  })
}

// ## Revisions

fn revision_replaces_original(before: State, after: State, tx: Tx) -> Bool {
  after.adjustments.all_changes(before.adjustments, (id, earlier, later) => {
    (none, some(entered)) = (if_applied(earlier), if_applied(later)) else return true
    not entered.is_revision() or revises_ahead(before, after, id, tx.now)
  })
}

fn stays_revised(before: State, after: State) -> Bool {
  after.adjustments.all_old_rows(before.adjustments, row => row.status is not :revised)
}

// ## Approvals and signatures

fn decided_by_others(before: State, after: State, tx: Tx) -> Bool {
  after.adjustments.all_changes(before.adjustments, (_, earlier, later) => {
    moved = entering_or_leaving(earlier, later) else return true
    not moved.is_by(tx.user_id)
  })
}

fn moved_by_planner(before: State, after: State, tx: Tx) -> Bool {
  after.adjustments.all_changes(before.adjustments, (_, earlier, later) => {
    entering_or_leaving(earlier, later) is none or acts_as(tx, :planner)
  })
}

fn is_vouched_for(before: State, after: State, tx: Tx) -> Bool {
  after.adjustments.all_changes(before.adjustments, (_, earlier, later) => {
    row = later else return true
    (row.approval == earlier?.approval or may_vouch(row.approval, row, tx, :planner))
      and (row.signature == earlier?.signature or may_vouch(row.signature, row, tx, :manager))
  })
}

fn signed_stays(before: State, after: State, tx: Tx) -> Bool {
  after.adjustments.all_changes(before.adjustments, (_, earlier, later) => {
    moved = if_applied(earlier) else return true
    moved.signature is none or later?.status == :applied or acts_as(tx, :manager)
  })
}

fn large_or_late_by_manager(before: State, after: State, tx: Tx) -> Bool {
  after.adjustments.all_changes(before.adjustments, (id, earlier, later) => {
    moved = entering_or_leaving(earlier, later) else return true
    if is_replaced_by_merge(before, after, id)
        or is_replaced_by_revision(before, after, id, tx.now) {
      return true  // What replaces it is assessed instead.
    }

    step: Step = if earlier?.status == :applied { :cancel } else { :apply }
    acts_as(tx, :manager)
      or (assess(before, moved, step, tx.now) is some(effect) and not effect.needs_manager())
  })
}

fn is_replaced_by_merge(before: State, after: State, id: Str) -> Bool {
  merge_id = after.adjustments.get(id)?.merged_into else return false
  merge = if_applied(after.adjustments.get(merge_id)) else return false
  merge.terms.replaces.has(id) and if_applied(before.adjustments.get(merge_id)) is none
}

// ## Duplicates and rulings

fn has_no_duplicates(before: State, after: State) -> Bool {
  after.adjustments.all_changes(before.adjustments, (id, _, later) => {
    applied = if_applied(later) else return true
    replaced: Status = if applied.is_revision() { :revised } else { :merged }
    after.unruled_duplicates(id, applied).is_empty()
      and applied.terms.replaces.all(
        source_id => after.adjustments.get(source_id)?.status == replaced
      )
  })
}

fn rulings_are_final_and_by_others(before: State, after: State, tx: Tx) -> Bool {
  after.rulings.all_changes(before.rulings, ((id, other_id), earlier, _) => {
    earlier is none
      and before.is_by_others(id, tx.user_id)
      and before.is_by_others(other_id, tx.user_id)
  })
}

fn State.is_by_others(self, id: Str, person: Str) -> Bool {
  @adjustments.get(id) is some(adjustment) and not adjustment.is_by(person)
}

fn ruled_by_planner(before: State, after: State, tx: Tx) -> Bool {
  after.rulings.all_changes(before.rulings, (_, _, later) => {
    later is some(ruling) and is_own_act(ruling, tx, :planner)
  })
}

// ## Submitting and withdrawing

fn within_quota(before: State, after: State, tx: Tx) -> Bool {
  after.adjustments.all_changes(before.adjustments, (_, earlier, later) => {
    (none, some(row)) = (earlier, later) else return true
    after.submissions_in_a_day(row.terms.submission.by, tx.now) <= max_submissions_per_day
  })
}

fn withdrawn_by_submitter(before: State, after: State, tx: Tx) -> Bool {
  after.adjustments.all_changes(before.adjustments, (_, earlier, later) => {
    row = later else return true
    is_withdrawal = row.status is :withdrawn and earlier?.status != :withdrawn
    not is_withdrawal or row.terms.submission.by == tx.user_id
  })
}

// ## Counts

fn counts_are_past(before: State, after: State, tx: Tx) -> Bool {
  after.actuals.all_changes(before.actuals, (interval, _, later) => {
    later is none or (interval < current_interval(tx.now) and interval < after.counted_until)
  })
}

fn discards_are_ahead(before: State, after: State, tx: Tx) -> Bool {
  after.actuals.all_changes(before.actuals, (interval, _, later) => {
    later is not none or (acts_as(tx, :admin) and interval >= current_interval(tx.now))
  })
}

// Nothing stays frozen once no count calls for it, and nothing thaws while one does.
fn freezes_to_last_count(before: State, after: State) -> Bool {
  after.counted_until
    == if has_new_counts(before, after) { after.end_of_counts() } else { before.counted_until }
}

fn counted_by_planner(before: State, after: State, tx: Tx) -> Bool {
  after.actuals.all_changes(before.actuals, (_, _, _) => acts_as(tx, :planner))
}

fn shows_recounts(before: State, after: State, tx: Tx) -> Bool {
  after.actuals.all_changes(before.actuals, (_, earlier, later) => {
    count = later else return true
    count.calls != earlier?.calls
      and count.by == tx.user_id
      and count.at == tx.now
      and count.first_calls() == (earlier?.first_calls() else count.calls)
  })
}

// ## Records

fn scores_only_others(before: State, after: State, tx: Tx) -> Bool {
  after.records.all_changes(before.records, (author, _, _) => author != tx.user_id)
}

fn records_follow_counts(before: State, after: State) -> Bool {
  if before.scored_by < after.scored_by and after.scored_by == scoring_version { return true }
  is_recounted = has_new_counts(before, after)
  after.scored_by == before.scored_by
    and after.records.all_changes(before.records, (_, _, _) => is_recounted)
}

// ## What several rules use

fn has_new_counts(before: State, after: State) -> Bool {
  not after.actuals.all_changes(before.actuals, (_, earlier, later) => earlier == later)
}

fn is_own_act(act: Act, tx: Tx, role: Role) -> Bool { act.by == tx.user_id and acts_as(tx, role) }

// Whether the person making this change may put that approval, signature or correction on it.
fn may_vouch(act: Act?, adjustment: Adjustment, tx: Tx, role: Role) -> Bool {
  act is some(given) and is_own_act(given, tx, role) and not adjustment.is_by(given.by)
}

// Whether this change applies a revision as its original comes out, and the two are the same in
// every interval that has begun.
fn revises_ahead(before: State, after: State, id: Str, now: Moment) -> Bool {
  revision = if_applied(after.adjustments.get(id)) else return false
  original_id = revision.terms.original_id() else return false
  original = if_applied(before.adjustments.get(original_id)) else return false
  if_applied(before.adjustments.get(id)) is none
    and after.adjustments.get(original_id) is some(replaced)
    and replaced.status is :revised
    and replaced.revised_into == id
    and revision.terms.continues(original.terms)
    and not before.has_begun(revision.first_change(), now)
}

fn is_replaced_by_revision(before: State, after: State, id: Str, now: Moment) -> Bool {
  revision_id = after.adjustments.get(id)?.revised_into else return false
  revision = after.adjustments.get(revision_id) else return false
  revision.terms.original_id() == id and revises_ahead(before, after, revision_id, now)
}

fn if_applied(row: Adjustment?) -> Adjustment? {
  if row?.status == :applied { row } else { none }
}

// Returns the adjustment if this edit of its row puts it into the forecast or takes it out.
fn entering_or_leaving(earlier: Adjustment?, later: Adjustment?) -> Adjustment? {
  if earlier?.status == later?.status { none } else { if_applied(earlier) else if_applied(later) }
}
