import server/scenarios { anonymous, as_user, served_routes }
import /src/access { Role }
import /src/scene { hire, logged_in, with_server }

with scenarios

test "someone who joins sees nothing until the admin gives them a role" {
  with_server(() => {
    admin = logged_in("root")
    ann = hire(admin, "ann", :visitor)
    expect anonymous().get("/people").status() == 401
    expect ann.client.get("/people").status() == 403

    expect admin.put("/people/{ann.id}/role", `{"role":"manager"}`).text_at("role") == "manager"
    expect ann.client.get("/people").int_at("items.size") == 2
    expect ann.client.put("/people/{ann.id}/role", `{"role":"admin"}`).status() == 403

    expect admin.put("/people/{ann.id}/role", `{"role":"visitor"}`).status() == 200
    expect ann.client.get("/people").status() == 403
  })
}

test "a stranger can't join" {
  with_server(() => {
    expect anonymous().post("/join", `{"name":"eve","password":"eve password"}`).status() == 404
  })
}

test "no route creates an account for anyone but an admin" {
  with_server(() => {
    admin = logged_in("root")
    others = Role.all.filter(role => role is not :admin)
    for role in others { _ = hire(admin, role.name, role) }
    for (method, pattern) in served_routes() {
      path = pattern.replace(":id", "eve")
      for caller in others.map(role => logged_in(role.name)) + [anonymous()] {
        _ = caller.call(method, path, `{"name":"eve","password":"eve password"}`)
      }
    }

    expect admin.get("/people").int_at("items.size") == 1 + others.size
  })
}

test "a new password ends the old sessions" {
  with_server(() => {
    admin = logged_in("root")
    changed = admin.post("/password", `{"old_password":"root password","password":"a better one"}`)
    expect admin.get("/people").status() == 401
    expect as_user("root").with_login(changed).get("/people").status() == 200
  })
}
