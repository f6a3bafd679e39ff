import tasks
import server/scenarios { Reply, TestClient, anonymous, as_user, kill, served_routes, start, wait }
import /src/access { Role }
import /src/scene { hire, logged_in, with_server }

with scenarios

test "a new person sees nothing until the admin gives them a role" {
  with_server(() => {
    admin = logged_in("root")
    ann = hire(admin, "ann", :visitor)
    expect anonymous().get("/people").status() == 401
    expect ann.client.get("/people").status() == 403

    expect admin.put("/people/{ann.id}/role", `{"role":"manager"}`).text_at("role") == "manager"
    expect ann.client.get("/people").int_at("items.size") == 2
    expect ann.client.put("/people/{ann.id}/role", `{"role":"admin"}`).status() == 403

    expect admin.put("/people/{ann.id}/role", `{"role":"visitor"}`).status() == 200
    expect ann.client.get("/people").status() == 403
  })
}

fn add_person(caller: TestClient, name: Str, password: Str) -> Reply {
  caller.post("/people", json.object().put("name", name).put("password", password).finish())
}

test "a stranger can't join" {
  with_server(() => {
    expect anonymous().post("/join", `{"name":"eve","password":"eve password"}`).status() == 404
  })
}

test "an admin creates an account for a visitor, who then logs in" {
  with_server(() => {
    admin = logged_in("root")
    expect add_person(anonymous(), "al", "al password").status() == 401
    expect add_person(hire(admin, "meg", :manager).client, "al", "al password").status() == 403

    added = add_person(admin, "al", "al password")
    expect added.status() == 201
    expect added.body == "\{\"id\":\"{added.text_at("id")}\",\"name\":\"al\",\"role\":\"visitor\"}"
    expect logged_in("al").post("/logout", "").status() == 204

    again = add_person(admin, "al", "another password")
    expect again.status() == 409 and again.text_at("error") == "taken"
  })
}

test "a repeated request doesn't create an account twice" {
  with_server(() => {
    admin = logged_in("root").with_header("idempotency-key", "one")
    expect add_person(admin, "al", "al password").status() == 201
    expect add_person(admin, "al", "al password").status() == 409
    expect admin.get("/people").int_at("items.size") == 2
  })
}

test "a new account needs a valid name and a good password" {
  with_server(() => {
    for (name, password, code) in [
      ("ROOT", "a good password", "taken"),
      (" al", "a good password", "bad_name"),
      ("al", "short", "bad_password"),
      ("al", "password", "bad_password"),
      ("alexandria jones", "alexandria jones", "bad_password"),
    ] {
      expect add_person(logged_in("root"), name, password).text_at("error") == code
    }
  })
}

test "no route creates an account for anyone but an admin" {
  with_server(() => {
    admin = logged_in("root")
    others = Role.all.filter(role => role is not :admin)
    for role in others { _ = hire(admin, role.name, role) }
    for (method, pattern) in served_routes() {
      path = pattern.replace(":id", "eve")
      for caller in others.map(role => logged_in(role.name)) + [anonymous()] {
        _ = caller.call(method, path, `{"name":"eve","password":"eve password"}`)
      }
    }

    expect admin.get("/people").int_at("items.size") == 1 + others.size
  })
}

// Returns the person's new role, or the code that the request was refused with.
fn give_role(caller: TestClient, id: Str, role: Role) -> Text {
  reply = caller.put("/people/{id}/role", "\{\"role\":\"{role}\"}")
  reply.text_at(if reply.status() == 200 { "role" } else { "error" })
}

fn root() -> scene.Person {
  client = logged_in("root")
  scene.Person { id: client.get("/people").text_at("items.0.id"), client }
}

test "an admin lowers another admin, but not themselves" {
  with_server(() => {
    first = root()
    al = hire(first.client, "al", :admin)
    expect give_role(first.client, al.id, :visitor) == "visitor"
    expect al.client.get("/people").status() == 403

    refused = first.client.put("/people/{first.id}/role", `{"role":"manager"}`)
    expect refused.status() == 403 and refused.text_at("error") == "outranked"
  })
}

fn roles_shown_to(client: TestClient) -> List<Text> {
  people = client.get("/people")
  List.filled_by(people.int_at("items.size"), index => people.text_at("items.{index}.role"))
}

test "whomever two admins lower at once, just the one who's lowered first loses their access" {
  targets = [each(0, 1), each(0, 1)]
  role = each(Role.visitor, Role.manager)
  with_server(() => {
    first = root()
    admins = [first, hire(first.client, "al", :admin)]
    watcher = hire(first.client, "ann", :author).client
    outcomes = simulate(only: [], () => {
      tasks.map_index(2, index => give_role(admins[index].client, admins[targets[index]].id, role))
    })

    lowered = outcomes.count(outcome => outcome == role.name)
    expect lowered == if targets == [0, 1] { 0 } else { 1 }
    expect roles_shown_to(watcher).count(shown => shown == "admin") == 2 - lowered
    for index, admin in admins {
      was_lowered = targets[1 - index] == index and outcomes[1 - index] == role.name
      added = add_person(admin.client, "new-{index}", "a good password")
      expect added.status() == if was_lowered { 403 } else { 201 }
    }
  })
}

test "an admin who's lowered while they're creating an account doesn't create it" {
  with_server(() => {
    first = root()
    al = hire(first.client, "al", :admin)
    late = al.client.with_slow_body(2s)
    (added, role) = tasks.all(
      () => add_person(late, "eve", "eve password"),
      () => {
        wait(1s)
        give_role(first.client, al.id, :manager)
      },
    )

    expect role == "manager" and added.status() == 403
    expect roles_shown_to(first.client) == ["admin", "manager"]
  })
}

test "a restart doesn't restore the first admin, but a new name adds one, who can lower the rest" {
  with_server(() => {
    first = root()
    al = hire(first.client, "al", :admin)
    expect give_role(al.client, first.id, :author) == "author"
    kill()
    start([])
    expect roles_shown_to(al.client) == ["author", "admin"]

    kill()
    start(["ADMIN_NAME=rescue", "ADMIN_PASSWORD=rescue password"])
    expect give_role(logged_in("rescue"), al.id, :author) == "author"
    expect roles_shown_to(al.client) == ["author", "author", "admin"]
  })
}

test "a new password ends the old sessions" {
  with_server(() => {
    admin = logged_in("root")
    changed = admin.post("/password", `{"old_password":"root password","password":"a better one"}`)
    expect admin.get("/people").status() == 401
    expect as_user("root").with_login(changed).get("/people").status() == 200
  })
}
