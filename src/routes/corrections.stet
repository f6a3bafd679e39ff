// Correcting one of an adjustment's causes.
import json { Json }
import server/http { Request, Response }
import server/verbs { Verbs }
import /src/access { Planner }
import /src/adjustment { Note }
import /src/corrections { correct }
import /src/state { CauseName, database }
import ./views { adjustment_reply }

pub fn add_routes(edit router: http.Router<Text>) {
  router.write("POST /adjustments/:id/corrections", add)
}

data NewCorrection { old_cause: CauseName, new_cause: CauseName, note: Note = "" }

NewCorrection is Json {
  old_cause as "old"
  new_cause as "new"
}

fn add(planner: Planner, request: Request, id: Str, asked: NewCorrection) -> Response {
  database.write(request, planner.caller, (state, tx) => {
    correct(edit state, tx, id, asked.old_cause, asked.new_cause, asked.note)
    adjustment_reply(200, state, id, tx.now)
  })
}
