// The stored data, and the rules that every change to it has to follow.
import server/saved_state { Tx }
import server/store
import ./access { acts_as }
import ./policy { Policy, first_policy }

// A cause has one spelling, so that two claims about it can't pass as different.
pub type CauseName = Text
  where 1 <= it.size <= 64 and it.bytes.all(byte => byte is 'a'..='z' | '0'..='9' | '-'),
    "must be 1 to 64 lower-case letters, digits and hyphens"

pub type Note = Text where it.size <= 2_000

pub type State {
  pub policy: Policy = first_policy,
  pub causes: store.Table<Text, Note> = store.Table(),  // descriptions, by name
}

pub State is store.Tables

pub const database = saved_state.Database<State>.new()

pub State is saved_state.Stored {
  keeps_members = true

  fn rules(before: State, after: State, edit tx: Tx) {
    State { policy, causes } = after  // A new table won't compile until it's listed here.

    tx.guard_rule(
      "only a manager sets the policy",
      policy == before.policy or acts_as(tx, :manager),
    )
    tx.guard_rule("a cause is never changed", causes.all_old_rows(before.causes, _ => false))

    by_planner = causes.all_changes(before.causes, (_, _, _) => acts_as(tx, :planner))
    tx.guard_rule("only a planner adds a cause", by_planner)
  }
}
