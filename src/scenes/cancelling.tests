// Cancelling containers in a saved plan.
import json
import random
import server/scenarios { anonymous }
import /src/model
import /src/report
import /src/ship { Name }
import /src/ship_form { ShipForm }
import /src/voyage { Voyage }
import /src/voyage_form { ContainerForm, VoyageForm }
import /src/worlds
import ./helpers/layouts {
  box, extra_box, fault, free_slots, from_kiel, layout, long_box, restowed, to_kiel,
}
import ./helpers/steps {
  add_planner, cancel, crash_and_restart, ids, plan_path, ship_path, with_fleet, with_plan,
}
import ./helpers/test_ships { four_bays, three_bays }

with scenarios

test "a cancelled container is gone for good, and the others keep their order" {
  (c, a) = (box("C", 3, 1), box("A", 1, 1))
  with_plan(four_bays, [c, box("B", 1, 2), a], (_, ann) => {
    reply = cancel(ann, plan_path, ["B"])
    expect reply.status() == 200 and reply.json_at("is_legal") == "true"
    expect reply.int_at("extra_moves") == 0

    crash_and_restart()
    expect ann.get(plan_path).body == layout([c, a])
    expect ann.get("{ship_path}/plans").int_at("plans.0.containers") == 2

    again = cancel(ann, plan_path, ["B"])
    expect again.status() == 400 and again.text_at("field") == "ids[0]"
  })
}

test "a cancelled container's restows go with it" {
  with_plan(
    four_bays,
    [to_kiel(box("A", 1, 1)), restowed(box("B", 1, 2), [("Kiel", 1, 1)])],
    (_, ann) => {
      expect ann.get("{plan_path}/report").int_at("extra_moves") == 1
      reply = cancel(ann, plan_path, ["B"])
      expect reply.int_at("extra_moves") == 0
      for port in 0..3 {
        for list in ["moved", "restowed"] { expect reply.json_at("ports.{port}.{list}") == "[]" }
      }

      expect ann.get("{plan_path}/report").body == reply.body
    },
  )
}

test "a cancellation may leave violations, which its report lists" {
  acid = ContainerForm { ..long_box("L", 1, 1), cargo: "acid" }
  food = ContainerForm { ..box("F", 3, 1), cargo: "food" }
  heavy = ContainerForm { ..box("H", 4, 1), kg: 46_000 }
  with_plan(four_bays, [acid, food, heavy, box("J", 4, 2)], (_, ann) => {
    reply = cancel(ann, plan_path, ["F"])
    expect reply.status() == 200 and reply.json_at("is_legal") == "false"
    for leg in 0..2 {
      expect reply.json_at("legs.{leg}.violations")
        == `[{"kind":"overweight","stack":{"bay":4,"row":1},"kg":56000,"max_kg":50000}]`
    }

    expect cancel(ann, plan_path, ["J"]).json_at("is_legal") == "true"
  })
}

test "the other containers keep their restows, and a cancelled one's slot is offered" {
  b = restowed(box("B", 2, 1), [("Kiel", 3, 1)])
  with_plan(four_bays, [box("A", 1, 1), b], (_, ann) => {
    expect cancel(ann, plan_path, ["A"]).int_at("extra_moves") == 1
    expect ann.get(plan_path).body == layout([b])
    expect ann.post("{plan_path}/slots", extra_box).json_at("slots") == free_slots([(1, 1), (4, 1)])
  })
}

test "bad ids cancel nothing, and good ones may empty the plan" {
  boxes = [box("A", 1, 1), box("B", 2, 1)]
  with_plan(four_bays, boxes, (_, ann) => {
    for (body, field) in [
      (`{"ids":["A","Z"]}`, "ids[1]"),
      (`{"ids":["A","A"]}`, "ids[1]"),
      (`{"ids":["a"]}`, "ids[0]"),
      (`{"ids":["Z",""]}`, "ids[0]"),
      (`{"ids":["A",7]}`, "ids[1]"),
      (`{"ids":[]}`, "ids"),
      (`{"ids":null}`, "ids"),
      (`{}`, "ids"),
    ] {
      refusal = ann.post("{plan_path}/cancel", body)
      expect refusal.status() == 400 and refusal.text_at("field") == field
    }

    expect ann.get(plan_path).body == layout(boxes)
    reply = cancel(ann, plan_path, ["B", "A"])
    expect reply.status() == 200 and reply.json_at("is_legal") == "true"
    expect ann.get(plan_path).body == `{"ports":["Oslo","Kiel","Riga"],"containers":[]}`
  })
}

test "only the author or the office cancels, whatever the id, and the author stays" {
  id: Name = each("../x y", " ", "\"\\\n\u{0}", "🚢".repeat(16))
  with_plan(four_bays, [box("A", 1, 1), box(id, 2, 1)], (office, ann) => {
    ann_id = ann.get("/planners").text_at("planners.0.id")
    expect cancel(anonymous(), plan_path, [id]).status() == 401
    bob = add_planner(office, "bob")
    for refusal in [
      cancel(bob, plan_path, [id]),
      cancel(bob, plan_path, ["Z"]),
      cancel(bob, plan_path, []),
    ] {
      expect refusal.status() == 403 and refusal.text_at("error") == "not_author"
    }

    expect office.put("/ships/idle", three_bays.json()).status() == 201
    for path in ["/ships/ghost/plans/v1", "{ship_path}/plans/ghost", "/ships/idle/plans/v1"] {
      for planner in [ann, bob] {
        expect planner.post("{path}/cancel", ids([id])).status() == 404
      }
    }

    expect cancel(office, plan_path, [id]).status() == 200
    expect ann.get(plan_path).body == layout([box("A", 1, 1)])
    expect ann.get("{ship_path}/plans").text_at("plans.0.author") == ann_id
  })
}

test "a container that another stands on, on any leg, is only cancelled along with it" {
  (top, leg) = each(
    (box("B", 1, 2), 0),
    (from_kiel(box("B", 1, 2)), 1),
    (restowed(box("B", 3, 1), [("Kiel", 1, 2)]), 1),
    (long_box("B", 1, 2), 0),
  )

  (beside, far) = (box("C", 2, 1), box("D", 4, 1))
  boxes = [box("A", 1, 1), top, beside, far]
  with_plan(four_bays, boxes, (office, ann) => {
    expect cancel(add_planner(office, "bob"), plan_path, ["A"]).status() == 403
    refusal = cancel(ann, plan_path, ["D", "A"])
    expect refusal.status() == 422 and refusal.text_at("error") == "not_acceptable"
    expect refusal.json_at("report.legs.{leg}.violations") == "[{fault("unsupported", "B", 1, 2)}]"
    expect ann.get(plan_path).body == layout(boxes)

    expect cancel(ann, plan_path, ["A", "B"]).status() == 200
    expect ann.get(plan_path).body == layout([beside, far])
  })
}

test "a random cancellation is made just if the slow model says that the rest can stand" (
  seed: u32,
) {
  var rng = random.new(seed)
  world = worlds.random_world(edit rng)
  sent_ship = world.random_ship(edit rng)
  ports = List.filled_by(world.port_count, i => Name("port {i}"))
  voyage = Voyage { ports, containers: world.random_plan(edit rng, sent_ship) }
  if voyage.containers.is_empty() { return }

  var containers = copy voyage.containers, names = List<Text>()
  for _ in 0..min(containers.size, [1, 3, 200][rng.below(3)]) {
    names.push(containers.remove(rng.below(containers.size)).id)
  }

  rest = Voyage { ports, containers }
  (body, expected) = (json.encode(VoyageForm.of(voyage)), json.encode(report.on(sent_ship, rest)))
  with_fleet(three_bays, (office, ann) => {
    path = "/ships/random/plans/v1"
    expect office.put("/ships/random", json.encode(ShipForm.of(sent_ship))).status() == 201
    expect ann.put(path, body).status() == 201

    reply = cancel(ann, path, names)
    if world.busy_ports.all(leg => model.stands_on(sent_ship, rest.containers, leg)) {
      expect reply.status() == 200 and reply.body == expected
      expect ann.get(path).body == json.encode(VoyageForm.of(rest))
    } else {
      expect reply.status() == 422 and reply.json_at("report") == expected
      expect ann.get(path).body == body
    }
  })
}
