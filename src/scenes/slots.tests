// The legal slots for an extra container.
import server/scenarios
import /src/voyage_form { ContainerForm }
import ./helpers/layouts { box, extra_box, from_kiel, layout, long_box, to_kiel }
import ./helpers/steps { plan_path, ship_path, with_fleet }
import ./helpers/test_ships { TestShip, three_bays }

with scenarios

test "legal slots are listed for an extra container, cheapest first" {
  with_fleet(three_bays, (_, ann) => {
    leaves = to_kiel(box("leaves", 1, 1))
    comes = from_kiel(box("comes", 1, 1))
    acid = ContainerForm { ..box("acid", 3, 1), cargo: "acid" }
    expect ann.put(plan_path, layout([leaves, comes, acid])).status() == 201

    path = "{plan_path}/slots"
    expect ann.post(path, extra_box).int_at("slots.size") == 3
    expect ann.post(path, extra_box.replace(`"kg"`, `"cargo":"food","kg"`)).body
      == `{"slots":[{"bay":1,"row":1,"tier":2,"extra_moves":1}],"unlisted_cargo":[]}`
    expect ann.post(path, extra_box.replace(`"kg"`, `"cargo":"fod","kg"`)).json_at("unlisted_cargo")
      == `["fod"]`
    expect ann.post(path, extra_box.replace(`"kg"`, `"reefer":true,"kg"`)).json_at("slots") == "[]"

    expect ann.post(path, extra_box.replace(`"kg"`, `"refer":true,"kg"`)).status() == 400
    expect ann.post(path, extra_box.replace("Riga", "Oslo")).text_at("field") == "to"
    expect ann.post("{ship_path}/plans/v2/slots", extra_box).status() == 404
  })
}

test "a long container in bay 99 sticks out of the ship, and is never offered that bay" {
  with_fleet(three_bays, (office, ann) => {
    stern = TestShip { bays: [1, 98, 99] }
    expect office.put(ship_path, stern.json()).status() == 204

    path = plan_path
    refusal = ann.put(path, layout([long_box("a", 99, 1)]))
    expect refusal.status() == 422
    expect refusal.json_at("report.legs.0.violations")
      == `[{"kind":"no_such_slot","container":"a","slot":{"bay":100,"row":1,"tier":1}}]`

    expect ann.put(path, layout([long_box("a", 98, 1)])).status() == 201
    expect ann.post("{path}/slots", extra_box.replace("short", "long")).json_at("slots")
      == `[{"bay":98,"row":1,"tier":2,"extra_moves":0}]`
  })
}
