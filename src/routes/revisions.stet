// Asking to revise an applied adjustment. It's then decided on like any other.
import json { Json }
import time { Timestamp }
import server/http { Request, Response }
import server/verbs { Verbs }
import /src/access { Author }
import /src/adjustment { Note }
import /src/period { checked_interval }
import /src/revisions { Revision, revise }
import /src/spread { Change }
import /src/state { database }
import ./views { adjustment_reply }

pub fn add_routes(edit router: http.Router<Text>) {
  router.write("POST /adjustments/:id/revisions", submit)
}

data NewRevision is Json { from: Timestamp, calls: Change, to: Timestamp?, note: Note = "" }

fn submit(author: Author, request: Request, id: Str, new: NewRevision) -> Response {
  revision = Revision {
    from: checked_interval("from", new.from),
    calls: new.calls,
    to: new.to.map(to => checked_interval("to", to)),
    note: new.note,
  }

  database.write(request, author.caller, (state, tx) => {
    revision_id = tx.new_id()
    revise(edit state, tx, revision_id, id, revision)
    adjustment_reply(201, state, revision_id, tx.now)
  })
}
