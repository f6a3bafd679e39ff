// Helpers for tests that run the real server on a simulated network, disk and clock. A scene begins
// on Monday 2027-03-01, just after 09:00 UTC.
import server/scenarios { Reply, TestClient, anonymous, as_user }
import ./access { Role }
import ./main

pub fn with_server(scene: fn()) {
  scenarios.run(main.main, settings: ["ADMIN_NAME=root", "ADMIN_PASSWORD=root password"], scene)
}

fn credentials(name: Str) -> Text { "name={name}&password={name}+password" }

pub fn logged_in(name: Str) -> TestClient {
  as_user(name).with_login(anonymous().post("/login", credentials(name), :form))
}

pub data Person { id: Text, client: TestClient }

pub fn hire(admin: TestClient, name: Str, role: Role) -> Person {
  joined = anonymous().post("/join", credentials(name), :form)
  id = joined.text_at("id")
  expect admin.put("/people/{id}/role", "\{\"role\":\"{role}\"}").status() == 200
  Person { id, client: as_user(name).with_login(joined) }
}
