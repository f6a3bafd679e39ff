import server/scenarios
import /src/scene { decide, propose, rule_on, with_center }

with scenarios

test "a ruling lets just its own pair both apply" {
  with_center(center => {
    first = propose(center.ann, "bill-run", 4)
    second = propose(center.bo, "bill-run", 8)
    third = propose(center.ann, "bill-run", 12)
    expect decide(center.pat, "approve", first) == "applied"
    expect decide(center.pat, "approve", second) == "duplicate"
    expect rule_on(center.pat, first, second).status() == 201
    expect center.tuesday() == ["101", "101", "101", "101"]
    expect decide(center.pat, "approve", second) == "applied"

    expect rule_on(center.pat, third, first).status() == 201
    expect decide(center.pat, "approve", third) == "duplicate"
    expect rule_on(center.pat, third, second).status() == 201
    expect decide(center.pat, "approve", third) == "applied"
    expect center.tuesday() == ["106", "106", "106", "106"]
  })
}

test "a ruling takes a reason, two duplicates, and a planner who wrote neither" {
  with_center(center => {
    (by_ann, by_pat) = (propose(center.ann, "bill-run", 4), propose(center.pat, "bill-run", 4))
    unrelated = propose(center.bo, "outage", 4)
    expect rule_on(center.bo, by_ann, by_pat).status() == 403
    expect rule_on(center.pat, by_ann, by_pat).text_at("error") == "own_adjustment"
    expect rule_on(center.quinn, by_ann, by_ann).text_at("error") == "not_duplicates"
    expect rule_on(center.quinn, by_ann, unrelated).text_at("error") == "not_duplicates"
    expect rule_on(center.quinn, by_ann, by_pat, note: " ").status() == 400
    expect rule_on(center.quinn, by_ann, by_pat).status() == 201
    expect rule_on(center.quinn, by_pat, by_ann).text_at("error") == "already_ruled"
  })
}
