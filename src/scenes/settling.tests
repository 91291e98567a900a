// The restows that the service works out.
import json
import server/scenarios { anonymous }
import /src/ship { Name }
import /src/voyage_form { ContainerForm, VoyageForm }
import ./helpers/layouts {
  box, fault, from_kiel, layout, lone_box, long_box, restowed, to_kiel, two_high,
}
import ./helpers/steps { plan_path, ship_path, with_fleet }
import ./helpers/test_ships { four_tiers, keeps_acids_apart }

with scenarios

const settle_path = "{ship_path}/settle"

// C and B stand on A, which leaves first.
fn over_a(c: ContainerForm, b: ContainerForm) -> Text {
  ports: List<Name> = ["Oslo", "Kiel", "Riga", "Turku"]
  json.encode(VoyageForm { ports, containers: [c, b, to_kiel(box("A", 1, 1))] })
}

test "settling lowers a stack port by port, and gives a layout that can be saved" {
  with_fleet(keeps_acids_apart, (_, ann) => {
    (c, b) = (ContainerForm { ..box("C", 1, 3), to: "Turku" }, box("B", 1, 2))
    reply = ann.post(settle_path, over_a(c, b))
    settled = reply.json_at("layout")
    expect settled
      == over_a(restowed(c, [("Kiel", 1, 2), ("Riga", 1, 1)]), restowed(b, [("Kiel", 1, 1)]))
    expect reply.json_at("report.is_legal") == "true" and reply.int_at("report.extra_moves") == 3
    expect ann.get("{ship_path}/plans").json_at("plans") == "[]"

    saved = ann.put(plan_path, settled)
    expect saved.status() == 201 and saved.body == reply.json_at("report")
    expect ann.post(settle_path, settled).body == reply.body
  })
}

test "settling keeps the restows that were sent, and goes by them" {
  with_fleet(keeps_acids_apart, (_, ann) => {
    (c, b) = (ContainerForm { ..box("C", 1, 3), to: "Turku" }, box("B", 1, 2))
    aside = restowed(b, [("Kiel", 2, 1)])
    expect ann.post(settle_path, over_a(c, aside)).json_at("layout")
      == over_a(restowed(c, [("Kiel", 1, 1)]), aside)
    expect ann.post(settle_path, over_a(restowed(c, [("Riga", 4, 1)]), b)).json_at("layout")
      == over_a(restowed(c, [("Kiel", 1, 2), ("Riga", 4, 1)]), restowed(b, [("Kiel", 1, 1)]))
  })
}

test "settling lowers a long box only if both ends can go down" {
  with_fleet(keeps_acids_apart, (_, ann) => {
    (a, b, lid) = (to_kiel(box("A", 1, 1)), box("B", 2, 1), long_box("L", 1, 2))
    stuck = ann.post(settle_path, layout([a, b, lid]))
    expect stuck.status() == 200 and stuck.json_at("layout") == layout([a, b, lid])
    expect stuck.json_at("report.is_acceptable") == "false"
    expect ann.post(settle_path, layout([a, to_kiel(b), lid])).json_at("layout")
      == layout([a, to_kiel(b), restowed(lid, [("Kiel", 1, 1)])])
  })
}

test "settling leaves a box that a newly loaded one supports" {
  with_fleet(keeps_acids_apart, (_, ann) => {
    (a, b) = (to_kiel(box("A", 1, 1)), box("B", 1, 2))
    (c, n) = (box("C", 1, 3), from_kiel(box("N", 1, 2)))
    reply = ann.post(settle_path, layout([a, b, c, n]))
    expect reply.json_at("layout") == layout([a, restowed(b, [("Kiel", 1, 1)]), c, n])
    expect reply.json_at("report.is_legal") == "true" and reply.int_at("report.extra_moves") == 2
  })
}

test "settling may take a reefer from its outlet, which the report shows" {
  with_fleet(four_tiers, (_, ann) => {
    (a, reefer) = (to_kiel(box("A", 1, 1)), ContainerForm { ..box("R", 1, 2), reefer: true })
    reply = ann.post(settle_path, layout([a, reefer]))
    expect reply.json_at("layout") == layout([a, restowed(reefer, [("Kiel", 1, 1)])])
    expect reply.json_at("report.legs.0.violations") == "[]"
    expect reply.json_at("report.legs.1.violations") == "[{fault("no_power", "R", 1, 1)}]"
    expect reply.json_at("report.is_acceptable") == "true"
    expect reply.json_at("report.is_legal") == "false" and reply.int_at("report.extra_moves") == 1

    saved = ann.put(plan_path, reply.json_at("layout"))
    expect saved.status() == 201 and saved.body == reply.json_at("report")
  })
}

test "settling leaves a box that has support but whose slot is taken, for the planner to restow" {
  with_fleet(four_tiers, (_, ann) => {
    leaving = [to_kiel(box("A1", 1, 1)), to_kiel(box("A2", 1, 2))]
    (b, c) = (box("B", 1, 3), box("C", 1, 4))
    coming = [from_kiel(box("N1", 1, 3)), from_kiel(box("N2", 1, 4))]
    reply = ann.post(settle_path, layout(leaving + [b, c] + coming))
    lowered_b = restowed(b, [("Kiel", 1, 1)])
    expect reply.json_at("layout") == layout(leaving + [lowered_b, c] + coming)
    expect reply.json_at("report.is_acceptable") == "false"
    expect reply.int_at("report.extra_moves") == 2

    taken = `{"kind":"slot_taken","container":"C","other":"N2","slot":{"bay":1,"row":1,"tier":4}}`
    in_the_air = fault("unsupported", "N1", 1, 3)
    expect reply.json_at("report.legs.1.violations") == "[{taken},{in_the_air}]"

    mended = layout(leaving + [lowered_b, restowed(c, [("Kiel", 1, 2)])] + coming)
    checked = ann.post("{ship_path}/check", mended)
    expect checked.json_at("is_legal") == "true" and checked.int_at("extra_moves") == 2
  })
}

test "settling needs a member, a known ship and a layout that makes sense" {
  with_fleet(keeps_acids_apart, (_, ann) => {
    expect anonymous().post(settle_path, two_high()).status() == 401
    expect ann.post("/ships/ghost/settle", two_high()).status() == 404
    reply = ann.post(settle_path, lone_box([("Paris", 1, 1)]))
    expect reply.status() == 400 and reply.text_at("field") == "containers[0].restows[0].port"
  })
}
