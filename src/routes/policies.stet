// The call center's policy, and the agents that a number of calls needs under it.
import json { Json }
import server/http { Request, Response }
import server/verbs { Verbs }
import /src/access { Author, Manager, refuse_unless }
import /src/erlang { Calls }
import /src/policy { Policy }
import /src/state { database }

pub fn add_routes(edit router: http.Router<Text>) {
  router.read("GET /policy", show)

  // allow(mass-assignment): a manager sets every field of the policy.
  router.write("PUT /policy", set)
  router.read("GET /staffing", staffing)
}

fn show(_: Author) -> Policy { database.state().policy }

fn set(manager: Manager, request: Request, policy: Policy) -> Response {
  database.write(request, manager.caller, (state, tx) => {
    refuse_unless(tx, :manager)
    state.policy = policy
    http.json_of(200, policy)
  })
}

data Volume is http.Query { calls: Calls }
data Staffing is Json { calls: Int, agents: Int }

fn staffing(_: Author, volume: Volume) -> Staffing {
  service = database.state().policy.service
  Staffing { calls: volume.calls, agents: erlang.agents_needed(volume.calls, service) }
}
