// Saving, showing and deleting plans.
import json
import server/scenarios
import /src/voyage_form { ContainerForm }
import ./helpers/layouts { box, layout, loses_support, two_high }
import ./helpers/steps { add_planner, plan_path, ship_path, with_fleet }
import ./helpers/test_ships { sturdy, three_bays }

with scenarios

test "a plan without full support on every leg is refused, with its report" {
  with_fleet(three_bays, (_, ann) => {
    refusal = ann.put(plan_path, loses_support())
    expect refusal.status() == 422 and refusal.text_at("error") == "not_acceptable"
    expect refusal.text_at("report.legs.1.violations.0.kind") == "unsupported"

    expect ann.put(plan_path, two_high()).status() == 201
    expect ann.put("/ships/ghost/plans/v1", two_high()).status() == 404
  })
}

test "a lone container in the air is refused, and nothing is stored" {
  with_fleet(sturdy, (_, ann) => {
    expect ann.put(plan_path, layout([box("S", 1, 2)])).status() == 422
    expect ann.get("{ship_path}/plans").json_at("plans") == "[]"
  })
}

test "a refused plan leaves the saved one as it was" {
  with_fleet(three_bays, (_, ann) => {
    expect ann.put(plan_path, two_high()).status() == 201
    expect ann.put("{ship_path}/plans/{each("v1", "v2")}", loses_support()).status() == 422
    expect ann.get(plan_path).body == two_high()
    expect ann.get("{ship_path}/plans").int_at("plans.size") == 1
  })
}

test "a plan that's only overweight is saved, and the reply says what's wrong" {
  with_fleet(three_bays, (_, ann) => {
    reply = ann.put(plan_path, layout([ContainerForm { ..box("a", 1, 1), kg: 50_001 }]))
    expect reply.status() == 201 and reply.json_at("is_legal") == "false"
    expect reply.json_at("legs.0.violations")
      == `[{"kind":"overweight","stack":{"bay":1,"row":1},"kg":50001,"max_kg":50000}]`
  })
}

test "a plan is replaced by its author or the office, and stays its author's" {
  with_fleet(three_bays, (office, ann) => {
    expect ann.put(plan_path, two_high()).status() == 201
    expect add_planner(office, "bo").put(plan_path, layout([])).status() == 403
    expect office.put(plan_path, layout([])).status() == 200
    expect ann.put(plan_path, two_high()).status() == 200
  })
}

test "plans are listed and shown to every planner, and deleted by their author or the office" {
  with_fleet(three_bays, (office, ann) => {
    bo = add_planner(office, "bo")
    for name in ["v1", "v2"] {
      expect ann.put("{ship_path}/plans/{name}", two_high()).status() == 201
    }

    ann_id = bo.get("/planners").text_at("planners.0.id")
    expect bo.get("{ship_path}/plans").json_at("plans.1")
      == json.object().put("name", "v2").put("author", ann_id).put("containers", 2).finish()
    expect bo.get(plan_path).body == two_high()

    expect bo.delete(plan_path).status() == 403
    expect ann.delete(plan_path).status() == 204
    expect ann.delete(plan_path).status() == 404
    expect ann.get("{plan_path}/report").status() == 404

    // A plan outlasts its author's account.
    expect office.delete("/planners/{ann_id}").status() == 204
    expect office.delete("{ship_path}/plans/v2").status() == 204
    expect office.delete(ship_path).status() == 204
    expect bo.get("{ship_path}/plans").status() == 404
  })
}
