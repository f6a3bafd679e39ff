// Submitting adjustments, reading them and deciding on them.
import json { Json }
import time { Timestamp }
import server/http { Request, Response }
import server/verbs { Verbs }
import /src/access { Author, Manager, Planner }
import /src/adjustment { Note, Status }
import /src/decisions
import /src/period { period_between }
import /src/proposals { Proposal }
import /src/spread { Change }
import /src/state { CauseName, any_status, database }
import ./paging { Page, PageSize }
import ./views { AdjustmentView, adjustment_reply, adjustment_view }

pub fn add_routes(edit router: http.Router<Text>) {
  router.write("POST /adjustments", submit)
  router.read("GET /adjustments", list)
  router.read("GET /adjustments/:id", show)
  router.write("POST /adjustments/:id/withdraw", withdraw)
  router.write("POST /adjustments/:id/reject", reject)
  router.write("POST /adjustments/:id/approve", approve)
  router.write("POST /adjustments/:id/sign", sign)
  router.write("POST /adjustments/:id/cancel", cancel)
}

type SomeChange = Change where it != 0, "can't be 0"

data Submission is Json {
  cause: CauseName,
  from: Timestamp,
  to: Timestamp,
  calls: SomeChange,
  note: Note = "",
}

fn submit(author: Author, request: Request, new: Submission) -> Response {
  period = period_between(new.from, new.to)
  proposal = Proposal { cause: new.cause, period, calls: new.calls, note: new.note }
  database.write(request, author.caller, (state, tx) => {
    id = tx.new_id()
    proposals.submit(edit state, tx, id, proposal)
    adjustment_reply(201, state, id, tx.now)
  })
}

data Filter is http.Query { status: Status?, cursor: Text = "", limit: PageSize = 50 }

// The newest come first.
fn list(_: Author, request: Request, filter: Filter) -> Page<AdjustmentView> {
  now = Clock.now()
  database.read(request, state => {
    matching = state.adjustments.all_with_key(it => it.status, filter.status?.name else any_status)
    page = matching.reversed().page(filter.cursor, filter.limit, (id, adjustment) => {
      adjustment_view(state, id, adjustment, now)
    })

    Page { items: page.items, next: page.next }
  })
}

fn show(_: Author, id: Str) -> Response { adjustment_reply(200, database.state(), id, Clock.now()) }

data Remark is Json { note: Note = "" }

fn withdraw(author: Author, request: Request, id: Str, remark: Remark) -> Response {
  database.write(request, author.caller, (state, tx) => {
    proposals.withdraw(edit state, tx, id, remark.note)
    adjustment_reply(200, state, id, tx.now)
  })
}

fn reject(planner: Planner, request: Request, id: Str, remark: Remark) -> Response {
  database.write(request, planner.caller, (state, tx) => {
    proposals.reject(edit state, tx, id, remark.note)
    adjustment_reply(200, state, id, tx.now)
  })
}

fn approve(planner: Planner, request: Request, id: Str, remark: Remark) -> Response {
  database.write(request, planner.caller, (state, tx) => {
    decisions.approve(edit state, tx, id, remark.note)
    adjustment_reply(200, state, id, tx.now)
  })
}

fn sign(manager: Manager, request: Request, id: Str, remark: Remark) -> Response {
  database.write(request, manager.caller, (state, tx) => {
    decisions.sign(edit state, tx, id, remark.note)
    adjustment_reply(200, state, id, tx.now)
  })
}

fn cancel(planner: Planner, request: Request, id: Str, remark: Remark) -> Response {
  database.write(request, planner.caller, (state, tx) => {
    decisions.cancel(edit state, tx, id, remark.note)
    adjustment_reply(200, state, id, tx.now)
  })
}
