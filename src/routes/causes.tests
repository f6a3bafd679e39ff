import server/scenarios { kill, start }
import /src/scene { hire, logged_in, with_server }

test "a planner adds a cause, which has one spelling and survives a crash" with scenarios {
  with_server(() => {
    admin = logged_in("root")
    (ann, pat) = (hire(admin, "ann", :author).client, hire(admin, "pat", :planner).client)
    expect ann.post("/causes", `{"name":"spring-sale"}`).status() == 403
    expect pat.post("/causes", `{"name":"spring-sale"}`).status() == 201
    expect pat.post("/causes", `{"name":"Spring Sale"}`).status() == 400

    kill()
    start([])
    expect pat.post("/causes", `{"name":"spring-sale"}`).status() == 409
    expect ann.get("/causes").json_at("items") == `[{"name":"spring-sale","description":""}]`
  })
}
