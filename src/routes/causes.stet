// The list of causes that an adjustment may name.
import error
import json { Json }
import server/http { Created, Reply, Request, Response }
import server/verbs { Verbs }
import /src/access { Author, Planner, refuse_unless }
import /src/adjustment { Note }
import /src/state { CauseName, database }
import ./paging { Page, Wanted }

pub fn add_routes(edit router: http.Router<Text>) {
  router.read("GET /causes", list)
  router.write("POST /causes", add)
}

data Cause is Json { name: CauseName, description: Note = "" }

fn list(_: Author, request: Request, wanted: Wanted) -> Page<Cause> {
  database.read(request, state => {
    page = state.causes.all()
      .page(wanted.cursor, wanted.limit, (name, description) => { Cause { name, description } })

    Page { items: page.items, next: page.next }
  })
}

fn add(planner: Planner, request: Request, cause: Cause) -> Response {
  database.write(request, planner.caller, (state, tx) => {
    refuse_unless(tx, :planner)
    if state.causes.has(cause.name) {
      fail error.conflict("there's already a cause with that name", code: "taken")
    }

    state.causes.insert(cause.name, cause.description)
    Created(cause).respond()
  })
}
