// The restows that a planner gives.
import json
import server/scenarios
import /src/vacancies { Vacancy }
import /src/voyage_form { ContainerForm }
import ./helpers/layouts {
  box, extra_box, fault, free_slots, from_kiel, layout, lone_box, long_box, restowed, to_kiel,
}
import ./helpers/steps { crash_and_restart, plan_path, ship_path, with_fleet }
import ./helpers/test_ships { keeps_acids_apart }

with scenarios

test "an overstow is saved once the upper box is restowed, and is shown that way" {
  with_fleet(keeps_acids_apart, (_, ann) => {
    (a, b) = (to_kiel(box("A", 1, 1)), box("B", 1, 2))
    expect ann.put(plan_path, layout([a, b])).status() == 422

    reply = ann.put(plan_path, layout([a, restowed(b, [("Kiel", 1, 1)])]))
    expect reply.status() == 201 and reply.json_at("is_legal") == "true"
    expect reply.int_at("extra_moves") == 1
    expect reply.json_at("ports")
      == `[{"port":"Oslo","extra_moves":0,"moved":[],"restowed":[]},`
        + `{"port":"Kiel","extra_moves":1,"moved":["B"],"restowed":["B"]},`
        + `{"port":"Riga","extra_moves":0,"moved":[],"restowed":[]}]`

    crash_and_restart()
    shown = ann.get(plan_path)
    expect not shown.json_at("containers.0").contains("restows")
    expect shown.json_at("containers.1.restows") == `[{"port":"Kiel","bay":1,"row":1,"tier":1}]`
  })
}

test "restowing a box lifts what's on it, which then needs other support" {
  with_fleet(keeps_acids_apart, (_, ann) => {
    boxes = [restowed(box("A", 1, 1), [("Kiel", 3, 1)]), box("B", 2, 1), long_box("L", 1, 2)]
    reply = ann.put(plan_path, layout(boxes + [from_kiel(box("C", 1, 1))]))
    expect reply.json_at("is_legal") == "true" and reply.int_at("extra_moves") == 2
    expect reply.json_at("ports.1.moved") == `["A","L"]`
    expect reply.json_at("ports.1.restowed") == `["A"]`

    refusal = ann.put(plan_path, layout(boxes))
    expect refusal.status() == 422 and refusal.json_at("report.legs.0.violations") == "[]"
    expect refusal.json_at("report.legs.1.violations") == "[{fault("unsupported", "L", 1, 2)}]"
  })
}

test "power, separation, roofs and weight go by a restowed box's new position" {
  with_fleet(keeps_acids_apart, (_, ann) => {
    acid = ContainerForm { ..long_box("L", 1, 1), reefer: true, cargo: "acid" }
    food = ContainerForm { ..box("F", 4, 1), cargo: "food" }
    too_close = `{"kind":"too_close","container":"L","other":"F","distance":1,"required":2}`
    heavy = ContainerForm { ..box("H", 1, 1), kg: 46_000 }
    overweight = `{"kind":"overweight","stack":{"bay":3,"row":1},"kg":51000,"max_kg":50000}`
    for (boxes, violations) in [
      ([restowed(acid, [("Kiel", 2, 1)]), food], "[{fault("no_power", "L", 2, 1)},{too_close}]"),
      (
        [restowed(heavy, [("Kiel", 3, 2)]), long_box("M", 3, 1)],
        "[{fault("on_roof", "H", 3, 2)},{overweight}]",
      ),
    ] {
      reply = ann.put("{ship_path}/plans/{boxes[0].id}", layout(boxes))
      expect reply.status() == 201 and reply.int_at("extra_moves") == 1
      expect reply.json_at("legs.0.violations") == "[]"
      expect reply.json_at("legs.1.violations") == violations
    }
  })
}

test "two boxes may swap, and an extra one's slots go by their positions and lifts" {
  with_fleet(keeps_acids_apart, (_, ann) => {
    a = restowed(box("A", 1, 1), [("Kiel", 2, 1)])
    reply = ann.put(plan_path, layout([a, restowed(box("B", 2, 1), [("Kiel", 1, 1)])]))
    expect reply.json_at("is_legal") == "true" and reply.int_at("extra_moves") == 2

    path = "{plan_path}/slots"
    expect json.decode<List<Vacancy>>(ann.post(path, extra_box).json_at("slots")) == [
      Vacancy { bay: 3, row: 1, tier: 1, extra_moves: 0 },
      Vacancy { bay: 4, row: 1, tier: 1, extra_moves: 0 },
      Vacancy { bay: 1, row: 1, tier: 2, extra_moves: 1 },
      Vacancy { bay: 2, row: 1, tier: 2, extra_moves: 1 },
    ]

    expect ann.put(plan_path, layout([a])).status() == 200
    expect ann.post(path, extra_box).json_at("slots") == free_slots([(3, 1), (4, 1)])
    expect ann.post(path, extra_box.replace("Oslo", "Kiel")).json_at("slots")
      == free_slots([(1, 1), (2, 2), (3, 1), (4, 1)])

    refusal = ann.post(path, extra_box.replace(`"kg"`, `"restows":[],"kg"`))
    expect refusal.status() == 400 and refusal.text_at("field") == "restows"
  })
}

test "a bad restow is refused, with the field at fault" {
  with_fleet(keeps_acids_apart, (_, ann) => {
    for (body, field) in [
      (lone_box([("Oslo", 1, 1)]), "[0].port"),
      (lone_box([("Riga", 1, 1)]), "[0].port"),
      (lone_box([("Paris", 1, 1)]), "[0].port"),
      (lone_box([("Kiel", 2, 1), ("Kiel", 3, 1)]), "[1].port"),
      (lone_box([("Kiel", 1, 40)]).replace(":40", ":41"), "[0].tier"),
    ] {
      reply = ann.put(plan_path, body)
      expect reply.status() == 400 and reply.text_at("field") == "containers[0].restows{field}"
    }
  })
}

test "a restow has to be within the ship, but may change nothing" {
  with_fleet(keeps_acids_apart, (_, ann) => {
    refusal = ann.put(plan_path, lone_box([("Kiel", 5, 1)]))
    expect refusal.status() == 422 and refusal.json_at("report.legs.0.violations") == "[]"
    expect refusal.json_at("report.legs.1.violations") == "[{fault("no_such_slot", "A", 5, 1)}]"

    in_place = ann.put(plan_path, lone_box([("Kiel", 1, 1)]))
    expect in_place.json_at("is_legal") == "true" and in_place.int_at("extra_moves") == 1
  })
}

test "restows that are empty or null are the same as none" {
  with_fleet(keeps_acids_apart, (_, ann) => {
    plain = layout([box("A", 1, 1)])
    report = ann.post("{ship_path}/check", plain).body
    expect ann.put(plan_path, lone_box([]).replace("[]", each("[]", "null"))).body == report
    expect ann.get(plan_path).body == plain
  })
}
