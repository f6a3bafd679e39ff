// Ruling on two adjustments that have the same cause and period.
import json { Json }
import server/http { Request, Response }
import server/verbs { Verbs }
import /src/access { Planner }
import /src/adjustment { Note, act }
import /src/rulings { rule_distinct }
import /src/state { database }
import ./views { act_view }

pub fn add_routes(edit router: http.Router<Text>) {
  router.write("POST /adjustments/:id/rulings", rule)
}

type Reason = Note where not it.is_blank(), "has to say why"

data Ruling is Json { distinct_from: Text, note: Reason }

fn rule(planner: Planner, request: Request, id: Str, ruling: Ruling) -> Response {
  database.write(request, planner.caller, (state, tx) => {
    rule_distinct(edit state, tx, id, ruling.distinct_from, ruling.note)
    http.json_of(201, act_view(act(tx, ruling.note)))
  })
}
