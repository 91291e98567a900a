// Storing, showing and deleting ships.
import server/scenarios { anonymous }
import ./helpers/layouts { two_high }
import ./helpers/steps { crash_and_restart, log_in, plan_path, ship_path, with_fleet, with_server }
import ./helpers/test_ships { TestShip, one_tier, three_bays }

with scenarios

test "the office saves a ship, which survives a crash" {
  with_server(() => {
    office = log_in("office")
    expect anonymous().put(ship_path, three_bays.json()).status() == 401
    expect office.put(ship_path, three_bays.json()).status() == 201

    crash_and_restart()
    expect office.put(ship_path, three_bays.json()).status() == 204
  })
}

// A ship as the office might type it, with some optional fields given and others left out.
const written_out = `{"stacks":[`
  + `{"bay":1,"row":1,"top_tier":3,"max_kg":50000,"outlet_tiers":[1]},`
  + `{"bay":2,"row":1,"top_tier":3,"max_kg":50000},`
  + `{"bay":3,"row":1,"bottom_tier":1,"top_tier":3,"max_kg":50000}],`
  + `"separations":[{"first":"acid","second":"food","distance":2}]}`

test "a bad ship is refused, with the field at fault" {
  with_server(() => {
    office = log_in("office")
    for (good, bad, field) in [
      (`"bay":2`, `"bay":1`, "stacks[1]"),
      (`"bay":2`, `"bay":0`, "stacks[1].bay"),
      (`"acid"`, `"Acid"`, "separations[0].first"),
      (`"distance":2`, `"distance":1`, "separations[0].distance"),
    ] {
      reply = office.put(ship_path, written_out.replace(good, bad))
      expect reply.status() == 400 and reply.text_at("field") == field
    }
  })
}

test "ships are listed, shown and deleted" {
  with_server(() => {
    office = log_in("office")
    for name in ["ada", "Grace%20H"] {
      expect office.put("/ships/{name}", written_out).status() == 201
    }

    expect office.get("/ships").json_at("ships") == `["Grace H","ada"]`
    expect office.get(ship_path).json_at("stacks.0")
      == `{"bay":1,"row":1,"bottom_tier":1,"top_tier":3,"max_kg":50000,"outlet_tiers":[1]}`

    expect office.delete(ship_path).status() == 204
    expect office.delete(ship_path).status() == 404
    expect office.get(ship_path).status() == 404
  })
}

test "a ship that has plans can get new limits, but keeps its slots" {
  with_fleet(three_bays, (office, ann) => {
    expect ann.put(plan_path, two_high()).status() == 201
    expect office.put(ship_path, TestShip { ..three_bays, max_kg: 15_000 }.json()).status() == 204
    for refusal in [office.put(ship_path, one_tier.json()), office.delete(ship_path)] {
      expect refusal.status() == 409 and refusal.text_at("error") == "has_plans"
    }
  })
}
