// Ruling on adjustments that overlap, or merging them.
import json { Json }
import server/http { Request, Response }
import server/verbs { Verbs }
import /src/access { Planner }
import /src/adjustment { Note, act }
import /src/overlaps { Merge, SourceIds }
import /src/spread { Change }
import /src/state { database }
import ./views { act_view, adjustment_reply }

pub fn add_routes(edit router: http.Router<Text>) {
  router.write("POST /adjustments/:id/rulings", rule)
  router.write("POST /merges", merge)
}

type Reason = Note where not it.is_blank(), "has to say why"

data Ruling is Json { distinct_from: Text, note: Reason }

fn rule(planner: Planner, request: Request, id: Str, ruling: Ruling) -> Response {
  database.write(request, planner.caller, (state, tx) => {
    overlaps.rule_distinct(edit state, tx, id, ruling.distinct_from, ruling.note)
    http.json_of(201, act_view(act(tx, ruling.note)))
  })
}

data NewMerge is Json { adjustments: SourceIds, calls: Change, note: Note = "" }

fn merge(planner: Planner, request: Request, new: NewMerge) -> Response {
  proposal = Merge { sources: new.adjustments, calls: new.calls, note: new.note }
  database.write(request, planner.caller, (state, tx) => {
    id = tx.new_id()
    overlaps.merge(edit state, tx, id, proposal)
    adjustment_reply(201, state, id, tx.now)
  })
}
