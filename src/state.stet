// The stored data, and the rules that every change to it has to follow.
import server/saved_state { Tx }
import server/store
import ./access { acts_as }
import ./adjustment { Adjustment, Note }
import ./erlang { Calls }
import ./period { Interval, current_interval }
import ./policy { Policy, first_policy }

// A cause has one spelling, so that two claims about it can't pass as different.
pub type CauseName = Text
  where 1 <= it.size <= 64 and it.bytes.all(byte => byte is 'a'..='z' | '0'..='9' | '-'),
    "must be 1 to 64 lower-case letters, digits and hyphens"

pub const any_status = ""

pub data AdjustmentIndexes {
  status: store.Index<Text>,                    // Each is also under `any_status`.
  open_by_submitter: store.Index<(Text, Int)>,  // and then by first interval
}

pub AdjustmentIndexes is store.Indexes<Text, Adjustment> {
  fn add_keys(edit self, _id: Text, adjustment: Adjustment) {
    from = adjustment.period().from
    @status.add(any_status)
    @status.add(adjustment.status.name)
    if adjustment.status.is_open {
      @open_by_submitter.add((adjustment.terms.submission.by, from))
    }
  }
}

pub type State {
  pub policy: Policy = first_policy,
  pub causes: store.Table<Text, Note> = store.Table(),  // descriptions, by name
  pub baselines: store.Table<Interval, Calls> = store.Table(),
  pub adjustments: store.Table<Text, Adjustment, store.InMemory, AdjustmentIndexes> = store.Table(),
}

pub State is store.Tables

pub const database = saved_state.Database<State>.new()

pub fn State.has_begun(self, interval: Interval, now: Moment) -> Bool {
  claim if interval * 1_800 <= now.seconds() { result }

  interval <= current_interval(now)
}

pub State is saved_state.Stored {
  keeps_members = true

  // These run after every change, and if one is broken then nothing is saved. Those that have a
  // `proved require` are also proved of every route.
  fn rules(before: State, after: State, edit tx: Tx) {
    // A new table won't compile until it's listed here.
    State { policy, causes, baselines, adjustments } = after

    by_manager = policy == before.policy or acts_as(tx, :manager)
    tx.guard_rule("only a manager sets the policy", by_manager)

    by_planner = causes.all_changes(before.causes, (_, _, _) => acts_as(tx, :planner))
    tx.guard_rule("only a planner adds a cause", by_planner)
    tx.guard_rule("a cause is never changed", causes.all_old_rows(before.causes, _ => false))

    baseline_is_ahead = baselines.all_changes(before.baselines, (interval, _, _) => {
      not before.has_begun(interval, tx.now)
    })

    kept_baseline_is_ahead =
      tx.keeps_rule("a baseline is frozen once its calls have begun", baseline_is_ahead)
    proved require kept_baseline_is_ahead

    may_set_baseline = baselines.all_changes(before.baselines, (interval, earlier, _) => {
      replaces_late = earlier is not none and before.policy.is_late(interval, tx.now)
      acts_as(tx, if replaces_late { :manager } else { :planner })
    })

    tx.guard_rule("a baseline takes a planner, or a manager to replace it late", may_set_baseline)

    terms_are_fixed = adjustments.all_changes(before.adjustments, (_, earlier, later) => {
      earlier is none or later?.terms == earlier?.terms
    })

    kept_terms_are_fixed = tx.keeps_rule("an adjustment's terms never change", terms_are_fixed)
    proved require kept_terms_are_fixed
  }
}
