// Helpers for tests that change a State directly. scene.tests has those that run the server.
import server/saved_state { Tx }
import ./access { Role }
import ./decisions
import ./period { Period }
import ./proposals { Proposal }
import ./state { State }

pub fn as_manager(now: Moment) -> Tx { saved_state.fake_tx("meg", now, Role.manager.rank) }

// Submits 5 calls for one half hour. Ids count up from "0".
pub fn submit_as(
  edit state: State,
  person: Str,
  cause: Str = "bill-run",
  from: Int = 1,
  now: Moment = Moment.epoch(),
) {
  proposal = Proposal { cause, period: Period { from, to: from + 1 }, calls: 5 }
  id = "{state.adjustments.size()}"
  proposals.submit(edit state, saved_state.fake_tx(person, now), id, proposal)
}

pub fn is_applied(state: State, id: Str) -> Bool { state.adjustments.get(id)?.status == :applied }

// Meg approves it, and signs it if need be. It fails if either is refused.
pub fn put_in_forecast(edit state: State, id: Str, now: Moment) {
  if is_applied(state, id) { return }
  decisions.approve(edit state, as_manager(now), id, "")
  if not is_applied(state, id) { decisions.sign(edit state, as_manager(now), id, "") }
}
