// These tests run the real server on a simulated network, disk and clock.
import json
import random
import tasks
import server/access_test { Customer }
import server/request_search
import server/scenarios { Reply, TestClient, anonymous, as_user, set_disk_fault }
import ./model
import ./report
import ./ship { Name }
import ./ship_form { ShipForm }
import ./voyage { Voyage }
import ./voyage_form { ContainerForm, VoyageForm }
import ./worlds
import ./scenes/helpers/layouts {
  box, extra_box, fault, free_slots, from_kiel, just_legal, layout, long_box, loses_support,
  restowed, three_boxes, to_kiel, two_high,
}
import ./scenes/helpers/steps {
  add_planner, cancel, change_password, crash_and_restart, during, ids, if_match, log_in, plan_path,
  ship_path, shown_tag, usual_password, with_fleet, with_key, with_plan, with_server,
}
import ./scenes/helpers/test_ships { TestShip, four_bays, three_bays }

// The next two tests find each route by themselves. This gives them requests that work.
fn set_up_planner(name: Str) -> Customer {
  office = log_in("office")
  renewal = change_password(add_planner(office, name), usual_password(name), "{name} new password")
  planner = as_user(name).with_login(renewal)
  for ship_name in [name, "{name}-idle"] {
    expect office.put("/ships/{ship_name}", three_bays.json()).status() == 201
  }

  acid = layout([ContainerForm { ..long_box("acid", 2, 1), cargo: "acid" }])
  shifted = layout([restowed(box("shifted", 1, 1), [("Kiel", 2, 1)])])
  for body in [two_high(), acid, shifted] {
    expect planner.post("/ships/{name}/check", body).status() == 200
  }

  for body in [loses_support(), acid, shifted] {
    expect planner.post("/ships/{name}/settle", body).status() == 200
  }

  expect planner.put("/ships/{name}/plans/{name}-acid", acid).status() == 201
  expect planner.put("/ships/{name}/plans/{name}-shifted", shifted).status() == 201
  expect planner.put("/ships/{name}/plans/{name}-plan", two_high()).status() == 201
  expect planner.post("/ships/{name}/plans/{name}-plan/slots", extra_box).status() == 200
  both = ids(["top", "base"])
  expect planner.post("/ships/{name}/plans/{name}-plan/cancel", both).status() == 200
  expect planner.put("/ships/{name}/plans/{name}-plan", two_high()).status() == 200
  Customer {
    people: [planner],
    staff: [office],
    staff_only: [
      "PUT DELETE /ships/:name*",
      "POST /planners",
      "DELETE /planners/:id",
      "POST /planners/:id/password",
    ],
    refused: [(anonymous(), "/* except /login /healthz")],
  }
}

// The fleet is shared, so what this finds is a route that's open to a guest or the wrong role.
test "guests see nothing, and planners can't use the office's routes" with scenarios {
  set_time_limit(5m)
  access_test.run(with_server, set_up_planner, [:shared("/*")])
}

test "no sequence of requests breaks a rule, panics or gets a 500" (seed: request_search.Seed)
    with scenarios {
  request_search.run(with_server, seed, set_up_planner)
}

test "a cancelled container is gone for good, and the others keep their order" with scenarios {
  (c, a) = (box("C", 3, 1), box("A", 1, 1))
  with_plan(four_bays, [c, box("B", 1, 2), a], (_, ann) => {
    reply = cancel(ann, plan_path, ["B"])
    expect reply.status() == 200 and reply.json_at("is_legal") == "true"
    expect reply.int_at("extra_moves") == 0

    crash_and_restart()
    expect ann.get(plan_path).body == layout([c, a])
    expect ann.get("{ship_path}/plans").int_at("plans.0.containers") == 2

    again = cancel(ann, plan_path, ["B"])
    expect again.status() == 400 and again.text_at("field") == "ids[0]"
  })
}

test "a cancelled container's restows go with it" with scenarios {
  with_plan(
    four_bays,
    [to_kiel(box("A", 1, 1)), restowed(box("B", 1, 2), [("Kiel", 1, 1)])],
    (_, ann) => {
      expect ann.get("{plan_path}/report").int_at("extra_moves") == 1
      reply = cancel(ann, plan_path, ["B"])
      expect reply.int_at("extra_moves") == 0
      for port in 0..3 {
        for list in ["moved", "restowed"] { expect reply.json_at("ports.{port}.{list}") == "[]" }
      }

      expect ann.get("{plan_path}/report").body == reply.body
    },
  )
}

test "a cancellation may leave violations, which its report lists" with scenarios {
  acid = ContainerForm { ..long_box("L", 1, 1), cargo: "acid" }
  food = ContainerForm { ..box("F", 3, 1), cargo: "food" }
  heavy = ContainerForm { ..box("H", 4, 1), kg: 46_000 }
  with_plan(four_bays, [acid, food, heavy, box("J", 4, 2)], (_, ann) => {
    reply = cancel(ann, plan_path, ["F"])
    expect reply.status() == 200 and reply.json_at("is_legal") == "false"
    for leg in 0..2 {
      expect reply.json_at("legs.{leg}.violations")
        == `[{"kind":"overweight","stack":{"bay":4,"row":1},"kg":56000,"max_kg":50000}]`
    }

    expect cancel(ann, plan_path, ["J"]).json_at("is_legal") == "true"
  })
}

test "the other containers keep their restows, and a cancelled one's slot is offered"
    with scenarios {
  b = restowed(box("B", 2, 1), [("Kiel", 3, 1)])
  with_plan(four_bays, [box("A", 1, 1), b], (_, ann) => {
    expect cancel(ann, plan_path, ["A"]).int_at("extra_moves") == 1
    expect ann.get(plan_path).body == layout([b])
    expect ann.post("{plan_path}/slots", extra_box).json_at("slots") == free_slots([(1, 1), (4, 1)])
  })
}

test "bad ids cancel nothing, and good ones may empty the plan" with scenarios {
  boxes = [box("A", 1, 1), box("B", 2, 1)]
  with_plan(four_bays, boxes, (_, ann) => {
    for (body, field) in [
      (`{"ids":["A","Z"]}`, "ids[1]"),
      (`{"ids":["A","A"]}`, "ids[1]"),
      (`{"ids":["a"]}`, "ids[0]"),
      (`{"ids":["Z",""]}`, "ids[0]"),
      (`{"ids":["A",7]}`, "ids[1]"),
      (`{"ids":[]}`, "ids"),
      (`{"ids":null}`, "ids"),
      (`{}`, "ids"),
    ] {
      refusal = ann.post("{plan_path}/cancel", body)
      expect refusal.status() == 400 and refusal.text_at("field") == field
    }

    expect ann.get(plan_path).body == layout(boxes)
    reply = cancel(ann, plan_path, ["B", "A"])
    expect reply.status() == 200 and reply.json_at("is_legal") == "true"
    expect ann.get(plan_path).body == `{"ports":["Oslo","Kiel","Riga"],"containers":[]}`
  })
}

test "only the author or the office cancels, whatever the id, and the author stays" with scenarios {
  id: Name = each("../x y", " ", "\"\\\n\u{0}", "🚢".repeat(16))
  with_plan(four_bays, [box("A", 1, 1), box(id, 2, 1)], (office, ann) => {
    ann_id = ann.get("/planners").text_at("planners.0.id")
    expect cancel(anonymous(), plan_path, [id]).status() == 401
    bob = add_planner(office, "bob")
    for refusal in [
      cancel(bob, plan_path, [id]),
      cancel(bob, plan_path, ["Z"]),
      cancel(bob, plan_path, []),
    ] {
      expect refusal.status() == 403 and refusal.text_at("error") == "not_author"
    }

    expect office.put("/ships/idle", three_bays.json()).status() == 201
    for path in ["/ships/ghost/plans/v1", "{ship_path}/plans/ghost", "/ships/idle/plans/v1"] {
      for planner in [ann, bob] {
        expect planner.post("{path}/cancel", ids([id])).status() == 404
      }
    }

    expect cancel(office, plan_path, [id]).status() == 200
    expect ann.get(plan_path).body == layout([box("A", 1, 1)])
    expect ann.get("{ship_path}/plans").text_at("plans.0.author") == ann_id
  })
}

test "a container that another stands on, on any leg, is only cancelled along with it"
    with scenarios {
  (top, leg) = each(
    (box("B", 1, 2), 0),
    (from_kiel(box("B", 1, 2)), 1),
    (restowed(box("B", 3, 1), [("Kiel", 1, 2)]), 1),
    (long_box("B", 1, 2), 0),
  )

  (beside, far) = (box("C", 2, 1), box("D", 4, 1))
  boxes = [box("A", 1, 1), top, beside, far]
  with_plan(four_bays, boxes, (office, ann) => {
    expect cancel(add_planner(office, "bob"), plan_path, ["A"]).status() == 403
    refusal = cancel(ann, plan_path, ["D", "A"])
    expect refusal.status() == 422 and refusal.text_at("error") == "not_acceptable"
    expect refusal.json_at("report.legs.{leg}.violations") == "[{fault("unsupported", "B", 1, 2)}]"
    expect ann.get(plan_path).body == layout(boxes)

    expect cancel(ann, plan_path, ["A", "B"]).status() == 200
    expect ann.get(plan_path).body == layout([beside, far])
  })
}

fn four_abreast() -> List<ContainerForm> {
  [box("A", 1, 1), box("B", 2, 1), box("C", 3, 1), box("D", 4, 1)]
}

test "two cancellations that are sent at once are both made" with scenarios {
  with_plan(four_bays, four_abreast(), (office, ann) => {
    (first, second) = simulate(
      only: [],
      () => tasks.all(() => cancel(ann, plan_path, ["A"]), () => cancel(office, plan_path, ["B"])),
    )
    expect first.status() == 200 and second.status() == 200
    expect ann.get(plan_path).body == layout([box("C", 3, 1), box("D", 4, 1)])
  })
}

test "of two cancellations of one container, one is made and the other changes nothing"
    with scenarios {
  with_plan(four_bays, four_abreast(), (office, ann) => {
    (first, second) = simulate(
      only: [],
      () => tasks.all(
        () => cancel(ann, plan_path, ["A", "B"]),
        () => cancel(office, plan_path, ["C", "B"]),
      ),
    )

    (refusal, kept) = if first.status() == 200 {
      (second, box("C", 3, 1))
    } else {
      (first, box("A", 1, 1))
    }

    expect [first.status(), second.status()].sorted() == [200, 400]
    expect refusal.text_at("field") == "ids[1]"
    expect ann.get(plan_path).body == layout([kept, box("D", 4, 1)])
  })
}

test "many cancellations that wait for a slow disk are all made, each with its own report"
    with scenarios {
  boxes = List.filled_by(4, i => restowed(box("{i}", i + 1, 1), [("Kiel", i + 1, 1)]))
  with_plan(four_bays, boxes, (_, ann) => {
    set_disk_fault(:slow(1s))
    moves = tasks.map_index(4, i => cancel(ann, plan_path, ["{i}"]).int_at("extra_moves"))
    set_disk_fault(:ok)
    expect moves.sorted() == [0, 1, 2, 3]
    expect ann.get(plan_path).body == layout([])
  })
}

test "a cancellation goes by a plan that's saved while it's being checked" with scenarios {
  (a, b, stacked) = (box("A", 1, 1), box("B", 2, 1), box("B", 1, 2))
  (before, saved, status, after) = each(
    (layout([a]), layout([a, b]), 200, layout([b])),
    (layout([b]), layout([a, b]), 200, layout([b])),
    (layout([a, stacked]), layout([a, b]), 200, layout([b])),
    (layout([a, b]), layout([b]), 400, layout([b])),
    (layout([a, b]), layout([a, stacked]), 422, layout([a, stacked])),
  )

  with_plan(four_bays, [], (office, ann) => {
    expect ann.put(plan_path, before).status() == 200
    reply = during(
      () => office.put(plan_path, saved),
      () => cancel(ann, plan_path, ["A"]),
      change_gets: 200,
    )

    expect reply.status() == status
    expect ann.get(plan_path).body == after
  })
}

test "a cancellation's report goes by limits that change while it's being checked" with scenarios {
  with_plan(four_bays, four_abreast(), (office, ann) => {
    weaker = TestShip { ..four_bays, max_kg: 9_999 }
    reply = during(() => office.put(ship_path, weaker.json()), () => cancel(ann, plan_path, ["A"]))
    expect reply.status() == 200 and reply.int_at("legs.0.violations.size") == 3
    expect ann.get("{plan_path}/report").body == reply.body
  })
}

test "a cancellation doesn't bring back a plan that's deleted while it's being checked"
    with scenarios {
  with_plan(four_bays, four_abreast(), (office, ann) => {
    refusal = during(() => office.delete(plan_path), () => cancel(ann, plan_path, ["A"]))
    expect refusal.status() == 404
    expect ann.get("{ship_path}/plans").json_at("plans") == "[]"
  })
}

test "whatever fails, a cancellation is made whole or not at all, and can be sent again"
    with scenarios {
  with_plan(four_bays, four_abreast(), (_, ann) => {
    pairs: List<List<Text>> = [["A", "C"], ["B", "D"]]
    senders = List.filled_by(2, i => with_key(ann, "key-{i}"))
    replies = simulate(() => tasks.map_index(2, i => cancel(senders[i], plan_path, pairs[i])))
    left = json.decode<VoyageForm>(ann.get(plan_path).body).containers
    for i, reply in replies {
      kept = left.count(it => pairs[i].has(it.id))
      again = cancel(senders[i], plan_path, pairs[i])
      expect kept is 0 | 2 and again.status() == 200
      if reply.end is :status(200) { expect kept == 0 and again.body == reply.body }
    }

    expect ann.get(plan_path).body == layout([])
  })
}

test "a random cancellation is made just if the slow model says that the rest can stand" (seed: u32)
    with scenarios {
  var rng = random.new(seed)
  world = worlds.random_world(edit rng)
  sent_ship = world.random_ship(edit rng)
  ports = List.filled_by(world.port_count, i => Name("port {i}"))
  voyage = Voyage { ports, containers: world.random_plan(edit rng, sent_ship) }
  if voyage.containers.is_empty() { return }

  var containers = copy voyage.containers, names = List<Text>()
  for _ in 0..min(containers.size, [1, 3, 200][rng.below(3)]) {
    names.push(containers.remove(rng.below(containers.size)).id)
  }

  rest = Voyage { ports, containers }
  (body, expected) = (json.encode(VoyageForm.of(voyage)), json.encode(report.on(sent_ship, rest)))
  with_fleet(three_bays, (office, ann) => {
    path = "/ships/random/plans/v1"
    expect office.put("/ships/random", json.encode(ShipForm.of(sent_ship))).status() == 201
    expect ann.put(path, body).status() == 201

    reply = cancel(ann, path, names)
    if world.busy_ports.all(leg => model.stands_on(sent_ship, rest.containers, leg)) {
      expect reply.status() == 200 and reply.body == expected
      expect ann.get(path).body == json.encode(VoyageForm.of(rest))
    } else {
      expect reply.status() == 422 and reply.json_at("report") == expected
      expect ann.get(path).body == body
    }
  })
}

test "a save of an older copy doesn't bring back a cancelled container, if it has If-Match"
    with scenarios {
  with_plan(four_bays, three_boxes(), (office, ann) => {
    first = shown_tag(ann, plan_path)
    cancelled = cancel(office, plan_path, ["C"])
    second = cancelled.header("etag")
    expect cancelled.status() == 200 and second != first and shown_tag(ann, plan_path) == second

    with_c = layout([box("B", 1, 1), box("C", 3, 1)])
    refusal = if_match(ann, first).put(plan_path, with_c)
    expect refusal.status() == 412 and refusal.text_at("error") == "plan_changed"
    expect ann.get(plan_path).body == layout([box("A", 1, 1), box("B", 1, 2)])

    saved = if_match(ann, second).put(plan_path, layout([box("B", 1, 1)]))
    expect saved.status() == 200 and not [first, second].has(saved.header("etag"))

    expect ann.put(plan_path, with_c).status() == 200
    expect ann.get(plan_path).body == with_c
  })
}

// The first of these is `three_boxes`, and each of the others differs from it in one thing.
fn close_layouts() -> List<Text> {
  (a, b, c) = (box("A", 1, 1), box("B", 1, 2), box("C", 3, 1))
  variants: List<ContainerForm> = [
    c,
    ContainerForm { ..c, id: "c" },
    ContainerForm { ..c, length: :long },
    ContainerForm { ..c, bay: 4 },
    ContainerForm { ..c, tier: 2 },  // which is refused
    ContainerForm { ..c, kg: 10_001 },
    ContainerForm { ..c, reefer: true },
    ContainerForm { ..c, cargo: "acid" },
    ContainerForm { ..c, to: "Lima" },  // which is bad input
    from_kiel(c),
    to_kiel(c),
    restowed(c, [("Kiel", 3, 1)]),
    restowed(c, [("Kiel", 4, 1)]),
  ]

  variants.map(it => layout([a, b, it]))
    + [layout([c, a, b]), layout([a, b, c]).replace("Kiel", "Visby")]
}

// A request that may change a plan. `suffix` follows the plan's path.
data PlanWrite { method: Text, suffix: Text = "", body: Text = "" }

fn PlanWrite.send(self, client: TestClient, path: Str) -> Reply {
  client.call(@method, "{path}{@suffix}", @body)
}

fn random_write(edit rng: random.Rng) -> PlanWrite {
  layouts = close_layouts()
  id = ["A", "B", "C"][rng.below(3)]
  match rng.below(6) {
    0 => PlanWrite { method: "DELETE" }
    1 | 2 => PlanWrite { method: "POST", suffix: "/cancel", body: ids([id]) }
    else => PlanWrite { method: "PUT", body: layouts[rng.below(layouts.size)] }
  }
}

// Each write also goes to a twin of the plan, with no If-Match, to see what it would otherwise get.
test "a write with If-Match is made just if the plan is as its sender saw it" (seed: u32)
    with scenarios {
  twin = "{ship_path}/plans/twin"
  with_plan(four_bays, three_boxes(), (office, ann) => {
    var rng = random.new(seed)
    var layouts_by_tag = Map.of_pairs([(shown_tag(ann, plan_path), layout(three_boxes()))])
    for _ in 0..20 {
      before = ann.get(plan_path)
      _ = if before.status() == 200 { ann.put(twin, before.body) } else { office.delete(twin) }
      (write, tags) = (random_write(edit rng), layouts_by_tag.keys())
      tag = tags.get(rng.below(tags.size + 1))
      reply = write.send(if tag is some(it) { if_match(ann, it) } else { ann }, plan_path)
      (plain, after) = (write.send(ann, twin), ann.get(plan_path))

      if plain.status() < 300 and tag is some(it) and layouts_by_tag.get(it) != before.body {
        expect reply.status() == 412 and reply.text_at("error") == "plan_changed"
        expect after.body == before.body
      } else {
        expect reply.status() == plain.status() and reply.body == plain.body
        expect after.body == ann.get(twin).body
      }

      if reply.status() is 200 | 201 { expect reply.header("etag") == after.header("etag") }
      if after.status() == 200 {
        expect layouts_by_tag.get_or_insert(after.header("etag"), after.body) == after.body
      }
    }
  })
}

test "a cancellation or a deletion gets 412 only if nothing else refuses it" with scenarios {
  with_plan(four_bays, three_boxes(), (office, ann) => {
    first = shown_tag(ann, plan_path)
    second = cancel(office, plan_path, ["C"]).header("etag")
    (stale, fresh) = (if_match(ann, first), if_match(ann, second))
    expect cancel(stale, plan_path, ["B"]).status() == 412
      and stale.delete(plan_path).status() == 412
    expect cancel(stale, plan_path, ["A"]).status() == 422
      and cancel(stale, plan_path, ["C"]).status() == 400

    bob = add_planner(office, "bob")
    for other in [if_match(bob, first), if_match(bob, second)] {
      for refusal in [
        other.delete(plan_path),
        other.put(plan_path, layout([])),
        cancel(other, plan_path, ["B"]),
      ] {
        expect refusal.status() == 403 and refusal.text_at("error") == "not_author"
      }
    }

    expect fresh.delete(plan_path).status() == 204
    expect cancel(fresh, plan_path, ["B"]).status() == 404
    expect fresh.put(plan_path, layout(three_boxes())).status() == 412
    expect fresh.put("/ships/ghost/plans/v1", layout([])).status() == 404
    expect ann.get(plan_path).status() == 404
  })
}

test "ship_changed and the quota of plans come before a 412" with scenarios {
  with_fleet(three_bays, (office, ann) => {
    stale = if_match(ann, `"stale"`)
    weaker = TestShip { ..three_bays, max_kg: 19_999 }
    refusal =
      during(() => office.put(ship_path, weaker.json()), () => stale.put(plan_path, just_legal()))
    expect refusal.status() == 409 and refusal.text_at("error") == "ship_changed"

    for number in 1..500 {
      expect ann.put("{ship_path}/plans/{number}", layout([])).status() == 201
    }

    expect stale.put("{ship_path}/plans/500", layout([])).status() == 412
    expect ann.put("{ship_path}/plans/500", layout([])).status() == 201
    expect stale.put("{ship_path}/plans/500", layout([])).status() == 412

    over = stale.put("{ship_path}/plans/501", layout([]))
    expect over.status() == 409 and over.body == ann.put("{ship_path}/plans/501", layout([])).body
  })
}

test "a tag goes by its plan's layout, and by nothing else" with scenarios {
  with_plan(four_bays, three_boxes(), (office, ann) => {
    var seen: List<Text> = [shown_tag(ann, plan_path)]
    crash_and_restart()
    expect office.put(ship_path, TestShip { ..four_bays, max_kg: 15_000 }.json()).status() == 204
    expect ann.put("{ship_path}/plans/v2", two_high()).status() == 201
    expect shown_tag(ann, plan_path) == seen[0]

    heavier = ContainerForm { ..box("C", 3, 1), kg: 10_001 }
    for at, c in [heavier, restowed(heavier, [("Kiel", 3, 1)])] {
      saved = if_match(ann, seen[at]).put(plan_path, layout([box("A", 1, 1), box("B", 1, 2), c]))
      expect saved.status() == 200 and not seen.has(saved.header("etag"))
      seen.push(saved.header("etag"))
    }
  })
}

test "If-Match may be * or a list, and a weak or malformed tag matches nothing" with scenarios {
  with_plan(four_bays, three_boxes(), (_, ann) => {
    (tag, same) = (shown_tag(ann, plan_path), layout(three_boxes()))
    for header in ["*", "\"other\", {tag}", "{tag},W/\"other\""] {
      expect if_match(ann, header).put(plan_path, same).status() == 200
      expect if_match(ann, header).put("{ship_path}/plans/v2", same).status() == 412
    }

    for header in [" ", ",", `"a,*,b"`, "W/{tag}", tag.replace("\"", ""), tag.upper_ascii()] {
      expect if_match(ann, header).put(plan_path, same).status() == 412
    }

    // A read ignores it, and every route ignores the other conditions.
    expect if_match(ann, `"other"`).get(plan_path).body == same
    unless_same = if_match(ann, tag).with_header("if-none-match", tag)
    expect unless_same.get(plan_path).body == same
    expect unless_same.put(plan_path, same).status() == 200
  })
}

test "of two writes that race with one tag, one is made, and its repeat gets its first reply"
    with scenarios {
  (rival, left) = each<(PlanWrite, List<ContainerForm>)>(
    (PlanWrite { method: "PUT", body: layout(three_boxes(c_bay: 4)) }, three_boxes(c_bay: 4)),
    (PlanWrite { method: "POST", suffix: "/cancel", body: ids(["A", "B"]) }, [box("C", 3, 1)]),
    (PlanWrite { method: "DELETE" }, []),
  )

  with_plan(four_bays, three_boxes(), (office, ann) => {
    tag = shown_tag(ann, plan_path)
    senders = [ann, office].map(it => with_key(if_match(it, tag), "key"))
    writes = [PlanWrite { method: "PUT", body: layout(three_boxes(c_bay: 2)) }, rival]
    replies =
      simulate(only: [], () => tasks.map_index(2, i => writes[i].send(senders[i], plan_path)))
    winner = if replies[0].status() == 412 { 1 } else { 0 }
    expect replies[1 - winner].status() == 412

    again = writes[winner].send(senders[winner], plan_path)
    expect again.status() == replies[winner].status() and again.body == replies[winner].body
    if writes[winner].method == "DELETE" {
      expect again.status() == 204 and ann.get(plan_path).status() == 404
    } else {
      expect again.status() == 200 and again.header("etag") == shown_tag(ann, plan_path)
      expect ann.get(plan_path).body == if winner == 0 { writes[0].body } else { layout(left) }
    }
  })
}

// Expects each of these cancellations to get the same reply again, when they're sent in some order
// to a plan that starts as `first`, and returns the layout that they leave. The test's reports name
// every container that's left, so a 200 can only be the same at its own place in that order.
fn replay_in_turn(author: TestClient, first: Str, take burst: List<Cancelled>) -> Text {
  var current = copy first
  while not burst.is_empty() {
    var next: Text? = none, later = List<Cancelled>()
    for sent in burst {
      expect author.put(plan_path, current).status() == 200
      if cancel(sent.sender, plan_path, sent.ids).body != sent.reply.body {
        later.push(sent)
      } else if sent.reply.status() == 200 {
        expect next is none
        next = author.get(plan_path).body
      }
    }

    expect later.size < burst.size
    burst = later
    if next is some(rest) { current = rest }
  }

  current
}

data Cancelled { sender: TestClient, ids: List<Text>, reply: Reply }

// The disk is slow enough that a burst takes longer than any one request may.
test "each cancellation in a burst gets the answer that it would in some order" (seed: u32)
    with scenarios {
  nine_bays = TestShip {
    bays: [1, 2, 3, 4, 5, 6, 7, 8, 9],
    top_tier: 2,
    outlet_tiers: [],
    separations: [],
  }

  boxes = List.filled_by(12, i => {
    (bay, tier) = (i % 9 + 1, i / 9 + 1)
    restowed(box("{i}", bay, tier), [("Kiel", bay, tier)])
  })

  var rng = random.new(seed)
  var requests = List.filled_by(12, i => (rng.below(2), List.filled(1, "{i}")))
  for _ in 0..rng.below(5) {
    requests.push((rng.below(3), List.filled_by(rng.below(3), _ => "{rng.below(13)}")))
  }

  rng.shuffle(edit requests)
  with_plan(nine_bays, boxes, (office, ann) => {
    senders = [ann, office, add_planner(office, "bob")].map(it => it.with_timeout(1h))
    set_disk_fault(:slow(5s))
    burst = tasks.map(requests, ((who, ids)) => {
      Cancelled { sender: senders[who], ids, reply: cancel(senders[who], plan_path, ids) }
    })

    set_disk_fault(:ok)
    for sent in burst { expect sent.reply.status() < 500 }
    left = ann.get(plan_path).body
    expect replay_in_turn(ann, layout(boxes), burst) == left
  })
}
