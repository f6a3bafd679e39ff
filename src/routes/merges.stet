// Asking to merge adjustments. The merge is then decided on like any other.
import json { Json }
import server/http { Request, Response }
import server/verbs { Verbs }
import /src/access { Planner }
import /src/adjustment { Note }
import /src/merges { Merge, SourceIds, merge }
import /src/spread { Change }
import /src/state { database }
import ./views { adjustment_reply }

pub fn add_routes(edit router: http.Router<Text>) { router.write("POST /merges", submit) }

data NewMerge is Json { adjustments: SourceIds, calls: Change, note: Note = "" }

fn submit(planner: Planner, request: Request, new: NewMerge) -> Response {
  proposal = Merge { sources: new.adjustments, calls: new.calls, note: new.note }
  database.write(request, planner.caller, (state, tx) => {
    id = tx.new_id()
    merge(edit state, tx, id, proposal)
    adjustment_reply(201, state, id, tx.now)
  })
}
