// The list of causes that an adjustment may name.
import error
import json { Json }
import server/http { Created, Reply, Request, Response, SignedIn }
import server/verbs { Verbs }
import /src/state { CauseName, Note, database }

pub fn add_routes(edit router: http.Router<Text>) { router.write("POST /causes", add) }

data Cause is Json { name: CauseName, description: Note = "" }

fn add(caller: SignedIn<Text>, request: Request, cause: Cause) -> Response {
  database.write(request, caller, (state, _) => {
    if state.causes.has(cause.name) {
      fail error.conflict("there's already a cause with that name", code: "taken")
    }

    state.causes.insert(cause.name, cause.description)
    Created(cause).respond()
  })
}
