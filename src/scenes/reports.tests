// The reports on layouts and on saved plans.
import json
import server/scenarios
import /src/report
import /src/ship_form { ShipForm }
import /src/voyage_form { ContainerForm, VoyageForm }
import /src/worlds
import ./helpers/layouts { box, layout, loses_support }
import ./helpers/steps { cancel, crash_and_restart, plan_path, ship_path, with_fleet }
import ./helpers/test_ships { TestShip, apart, four_tiers, three_bays }

with scenarios

test "a check reports each leg's violations" {
  with_fleet(three_bays, (_, ann) => {
    report = ann.post("{ship_path}/check", loses_support())
    expect report.status() == 200 and report.json_at("is_acceptable") == "false"
    expect report.json_at("legs.0")
      == `{"from":"Oslo","to":"Kiel","violations":[],"is_complete":true}`
    expect report.json_at("legs.1.violations")
      == `[{"kind":"unsupported","container":"top","slot":{"bay":1,"row":1,"tier":2}}]`
  })
}

test "a check needs a known ship and a layout that makes sense" {
  with_fleet(three_bays, (_, ann) => {
    expect ann.post("/ships/ghost/check", layout([])).status() == 404
    reply = ann.post("{ship_path}/check", layout([ContainerForm { ..box("a", 1, 1), to: "Lima" }]))
    expect reply.status() == 400 and reply.text_at("field") == "containers[0].to"
  })
}

test "a saved plan's report follows the ship's latest table" {
  with_fleet(three_bays, (office, ann) => {
    acid = ContainerForm { ..box("a", 1, 1), cargo: "acid" }
    food = ContainerForm { ..box("b", 3, 1), cargo: "food" }
    expect ann.put(plan_path, layout([acid, food])).json_at("is_legal") == "true"

    stricter = TestShip { ..three_bays, separations: [apart("acid", "food", 3)] }
    expect office.put(ship_path, stricter.json()).status() == 204
    expect ann.get("{plan_path}/report").json_at("legs.1.violations")
      == `[{"kind":"too_close","container":"a","other":"b","distance":2,"required":3}]`
  })
}

test "a misspelled cargo type is legal, but is pointed out for as long as it's in the plan" {
  with_fleet(four_tiers, (_, ann) => {
    acids = ContainerForm { ..box("A", 1, 1), cargo: "acids" }
    food = ContainerForm { ..box("F", 2, 1), cargo: "food" }
    saved = ann.put(plan_path, layout([acids, food]))
    expect saved.status() == 201 and saved.json_at("is_legal") == "true"
    expect saved.json_at("unlisted_cargo") == `["acids"]`

    cancelled = cancel(ann, plan_path, ["A"])
    expect cancelled.status() == 200 and cancelled.json_at("unlisted_cargo") == "[]"
  })
}

// The proofs stop at the JSON and the disk, so this takes random layouts through both.
test "each route gives the report for the ship and the layout that were sent" (seed: u32) {
  (sent_ship, voyage) = worlds.random_layout(seed)
  if sent_ship.hull.stacks.is_empty() { return }
  (body, expected) = (json.encode(VoyageForm.of(voyage)), report.on(sent_ship, voyage))
  with_fleet(three_bays, (office, ann) => {
    path = "/ships/random/plans/v1"
    expect office.put("/ships/random", json.encode(ShipForm.of(sent_ship))).status() == 201
    expect ann.post("/ships/random/check", body).body == json.encode(expected)

    reply = ann.put(path, body)
    if not expected.is_acceptable {
      expect reply.status() == 422 and reply.json_at("report") == json.encode(expected)
      expect ann.get(path).status() == 404
      return
    }

    expect reply.status() == 201 and reply.body == json.encode(expected)
    crash_and_restart()
    expect ann.get(path).body == body
    expect ann.get("{path}/report").body == json.encode(expected)
  })
}
