// Sends the built server the largest requests that it allows, and then kills it to see that they
// were saved. PROGRAM is its path, PORT a free port, and URL that port's address.
import exec
import json
import settings
import time
import web

const month = 31 * 48

fn start() -> exec.Child {
  program = settings.program("PROGRAM") else panic("PROGRAM isn't set")
  options = exec.Start {
    output: :pipe,
    error: :inherit,
    settings: [
      exec.EnvVar { name: "ADMIN_NAME", value: "root" },
      exec.EnvVar { name: "ADMIN_PASSWORD", value: "root password" },
    ],
    overrides: exec.any_environment(),
  }

  :started(server) = exec.start(program, options) else panic("the server didn't start")
  if Exec.stream(server, :output)?.next() is none { panic("the server didn't start") }
  server
}

fn send(api: web.Client, method: Str, path: Url, body: Str) -> List<u8> {
  api.request(path, web.Request { method, body: :bytes("application/json", body.bytes) }).body
}

fn status_of_post(api: web.Client, path: Url, body: Str) -> Int? {
  api.send(path, web.Request { method: "POST", body: :bytes("application/json", body.bytes) })
    .status()
}

fn text_in(reply: [u8], field: Str) -> Text { json.parse(reply).at(field).text() }

fn credentials(name: Str) -> Text {
  json.object().put("name", name).put("password", "{name} password").finish()
}

fn sign_in(url: Url, name: Str) -> web.Client {
  reply = send(web.Client { site: web.site(url) }, "POST", "/login", credentials(name))
  web.Client { site: web.site(url), auth: web.bearer_from_secret(text_in(reply, "token"), url) }
}

fn counts(from: Moment, calls: Int) -> Text {
  json.object().put("from", from).put("calls", List.filled(month, calls)).finish()
}

fn proposal(cause: Str, from: Moment, to: Moment) -> Text {
  json.object()
    .put("cause", cause)
    .put("from", from)
    .put("to", to)
    .put("calls", 2 * month)
    .put("note", "n".repeat(2_000))
    .finish()
}

fn revise(api: web.Client, id: Str, from: Moment, calls: Int) -> Text {
  revision = json.object().put("from", from).put("calls", calls).finish()
  text_in(send(api, "POST", "/adjustments/{id}/revisions", revision), "id")
}

fn correct(planner: web.Client, id: Str, old_cause: Str, new_cause: Str) {
  correction = json.object()
    .put("old", old_cause)
    .put("new", new_cause)
    .put("note", "n".repeat(2_000))
    .finish()
  _ = send(planner, "POST", "/adjustments/{id}/corrections", correction)
}

fn approve_and_sign(admin: web.Client, id: Str) {
  _ = send(admin, "POST", "/adjustments/{id}/approve", `{}`)
  signed = send(admin, "POST", "/adjustments/{id}/sign", `{}`)
  if text_in(signed, "status") != "applied" { panic("it wasn't applied") }
}

fn main() {
  url = settings.url("URL") else panic("URL isn't set")
  var server = start()
  admin = sign_in(url, "root")
  ann_id = text_in(send(admin, "POST", "/people", credentials("ann")), "id")
  ann = sign_in(url, "ann")
  _ = send(admin, "PUT", "/people/{ann_id}/role", `{"role":"author"}`)

  // This is the service that takes longest to staff.
  policy = `{"service":{"handle_seconds":3600,"answer_percent":99,"answer_seconds":0},`
    + `"notice_hours":48,"starting_limit":3,"highest_limit":20,"calls_per_step":100}`
  _ = send(admin, "PUT", "/policy", policy)

  today = Clock.now().round_down(24h)
  (from, to) = (today + 3 * 24h, today + 34 * 24h)
  _ = send(admin, "PUT", "/baseline", counts(from, 99_000))
  _ = send(admin, "PUT", "/actuals", counts(today - 32 * 24h, 100_000))

  // Each adds 2 calls to every half hour, so together they reach the most that a forecast may have.
  var ids = List<Text>()
  for index in 0..500 {
    cause = "cause-{index}"
    _ = send(admin, "POST", "/causes", json.object().put("name", cause).finish())
    ids.push(text_in(send(ann, "POST", "/adjustments", proposal(cause, from, to)), "id"))
  }

  review = json.parse(ann.get("/adjustments/{ids[0]}/review").body)
  if review.at("intervals").item(month - 1).at("combined").at("agents").int() != 201_064 {
    panic("the combined volume is wrong")
  }

  for id in ids[..5] { approve_and_sign(admin, id) }
  merge = json.object().put("adjustments", copy ids[..20]).put("calls", 9 * month).finish()
  var latest = text_in(send(admin, "POST", "/merges", merge), "id")
  approve_and_sign(admin, latest)

  // A planner cuts the whole month of it, twice.
  for calls_each in [8, 7] {
    latest = revise(admin, latest, from, calls_each * month)
    _ = ann.get("/adjustments/{latest}/review")
    approve_and_sign(admin, latest)
  }

  // It gets all the corrections that it may, and so does each on the largest page of the list.
  for index in 0..10 {
    correct(admin, latest, "cause-{index + 10}", "cause-{index + 290}")
  }

  status_of_eleventh = status_of_post(
    admin,
    "/adjustments/{latest}/corrections",
    `{"old":"cause-0","new":"cause-100"}`,
  )
  if status_of_eleventh != 409 {
    panic("an eleventh correction got {status_of_eleventh else 0}")
  }

  for index in 300..500 {
    for _ in 0..5 {
      correct(admin, ids[index], "cause-{index}", "cause-0")
      correct(admin, ids[index], "cause-0", "cause-{index}")
    }
  }

  _ = ann.get("/adjustments?limit=200")

  // A new baseline is checked against every adjustment that's applied.
  for id in ids[20..40] { approve_and_sign(admin, id) }
  _ = send(admin, "PUT", "/baseline", counts(from, 98_000))

  // That leaves half of Ann's quota for the day, which withdrawing and restarting don't give back.
  for _ in 0..500 {
    id = text_in(send(ann, "POST", "/adjustments", proposal("cause-0", from, to)), "id")
    _ = send(ann, "POST", "/adjustments/{id}/withdraw", `{}`)
  }

  _ = exec.stop(server, :kill, 0s)
  server = start()
  status = status_of_post(ann, "/adjustments", proposal("cause-0", from, to))
  if status != 409 { panic("a submission over the quota got {status else 0}") }

  forecast = json.parse(ann.get("/forecast?from={time.format(from)}&to={time.format(to)}").body)
  if forecast.at("intervals").item(month - 1).at("calls").int() != 98_000 + 7 + 20 * 2 {
    panic("the merge, or a change after it, is lost")
  }

  corrected = json.parse(ann.get("/adjustments/{latest}").body)
  if corrected.at("causes").item(19).text() != "cause-299"
      or corrected.at("corrections").item(9).at("new").text() != "cause-299" {
    panic("a correction is lost")
  }

  if exec.stop(server, :term, 10s) is not :exited(0) { panic("the server didn't stop cleanly") }
}
