// These tests run the real server on a simulated network, disk and clock.
import server/scenarios { TestClient, anonymous, as_user, kill, start }

fn with_server(scene: fn()) { scenarios.run(main, scene) }

fn sign_up(name: Str) -> TestClient {
  as_user(name).with_login(anonymous().post("/join", "name={name}&password={name}+password", :form))
}

test "a cause has one spelling, and survives a crash" with scenarios {
  with_server(() => {
    pat = sign_up("pat")
    expect pat.post("/causes", `{"name":"spring-sale"}`).status() == 201
    expect pat.post("/causes", `{"name":"Spring Sale"}`).status() == 400

    kill()
    start([])
    expect pat.post("/causes", `{"name":"spring-sale"}`).status() == 409
  })
}
