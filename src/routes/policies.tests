import server/scenarios
import /src/scene { hire, logged_in, with_server }

test "a manager sets the policy, which decides the agents needed" with scenarios {
  with_server(() => {
    admin = logged_in("root")
    (pat, meg) = (hire(admin, "pat", :planner).client, hire(admin, "meg", :manager).client)
    expect pat.get("/staffing?calls=100").int_at("agents") == 21
    expect pat.get("/staffing?calls=-1").status() == 400

    quicker = pat.get("/policy").body.replace(`"handle_seconds":300`, `"handle_seconds":180`)
    expect pat.put("/policy", quicker).status() == 403
    expect meg.put("/policy", quicker).status() == 200
    expect pat.get("/staffing?calls=100").int_at("agents") == 14

    upside_down = quicker.replace(`"highest_limit":20`, `"highest_limit":2`)
    expect meg.put("/policy", upside_down).status() == 400
  })
}
