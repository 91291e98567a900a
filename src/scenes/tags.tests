// A plan's ETag, and writes that have If-Match.
import random
import tasks
import server/scenarios { Reply, TestClient }
import /src/voyage_form { ContainerForm }
import ./helpers/layouts {
  box, from_kiel, just_legal, layout, long_box, restowed, three_boxes, to_kiel, two_high,
}
import ./helpers/steps {
  add_planner, cancel, crash_and_restart, during, expect_not_author, ids, if_match, plan_path,
  ship_path, shown_tag, with_fleet, with_key, with_plan,
}
import ./helpers/test_ships { TestShip, four_bays, four_tiers, three_bays }

with scenarios

test "a save of an older copy doesn't bring back a cancelled container, if it has If-Match" {
  with_plan(four_bays, three_boxes(), (office, ann) => {
    first = shown_tag(ann, plan_path)
    cancelled = cancel(office, plan_path, ["C"])
    second = cancelled.header("etag")
    expect cancelled.status() == 200 and second != first and shown_tag(ann, plan_path) == second

    with_c = layout([box("B", 1, 1), box("C", 3, 1)])
    refusal = if_match(ann, first).put(plan_path, with_c)
    expect refusal.status() == 412 and refusal.text_at("error") == "plan_changed"
    expect ann.get(plan_path).body == layout([box("A", 1, 1), box("B", 1, 2)])

    saved = if_match(ann, second).put(plan_path, layout([box("B", 1, 1)]))
    expect saved.status() == 200 and not [first, second].has(saved.header("etag"))

    expect ann.put(plan_path, with_c).status() == 200
    expect ann.get(plan_path).body == with_c
  })
}

test "a tag goes by its plan's layout, and by nothing else" {
  with_plan(four_bays, three_boxes(), (office, ann) => {
    var seen: List<Text> = [shown_tag(ann, plan_path)]
    crash_and_restart()
    expect office.put(ship_path, TestShip { ..four_bays, max_kg: 15_000 }.json()).status() == 204
    expect ann.put("{ship_path}/plans/v2", two_high()).status() == 201
    expect shown_tag(ann, plan_path) == seen[0]

    heavier = ContainerForm { ..box("C", 3, 1), kg: 10_001 }
    for at, c in [heavier, restowed(heavier, [("Kiel", 3, 1)])] {
      saved = if_match(ann, seen[at]).put(plan_path, layout([box("A", 1, 1), box("B", 1, 2), c]))
      expect saved.status() == 200 and not seen.has(saved.header("etag"))
      seen.push(saved.header("etag"))
    }
  })
}

// Planners keep tags while the server is upgraded.
test "a layout has the same tag in every build" {
  acid = restowed(ContainerForm { ..box("A", 1, 1), cargo: "acid" }, [("Kiel", 2, 1)])
  with_plan(four_bays, [acid, long_box("L", 3, 1)], (_, ann) => {
    expect shown_tag(ann, plan_path)
      == `"5e862592f0eb9c5ec4647900b11626eb8ac0252b984d7958c6e88844c5ded4af"`
  })
}

test "If-Match may be * or a list, and a weak or malformed tag matches nothing" {
  with_plan(four_bays, three_boxes(), (_, ann) => {
    (tag, same) = (shown_tag(ann, plan_path), layout(three_boxes()))
    for header in ["*", "\"other\", {tag}", "{tag},W/\"other\""] {
      expect if_match(ann, header).put(plan_path, same).status() == 200
      expect if_match(ann, header).put("{ship_path}/plans/v2", same).status() == 412
    }

    for header in [" ", ",", `"a,*,b"`, "W/{tag}", tag.replace("\"", ""), tag.upper_ascii()] {
      expect if_match(ann, header).put(plan_path, same).status() == 412
    }

    // A read ignores it, and every route ignores the other conditions.
    expect if_match(ann, `"other"`).get(plan_path).body == same
    unless_same = if_match(ann, tag).with_header("if-none-match", tag)
    expect unless_same.get(plan_path).body == same
    expect unless_same.put(plan_path, same).status() == 200
  })
}

test "a cancellation and a deletion take * or a list too, and a ship ignores If-Match" {
  boxes = [box("A", 1, 1), box("C", 3, 1)]
  with_plan(four_tiers, boxes, (office, ann) => {
    first = shown_tag(ann, plan_path)
    cancelled = cancel(if_match(ann, "*"), plan_path, ["C"])
    second = cancelled.header("etag")
    expect cancelled.status() == 200 and second != first
    expect if_match(ann, "{first}, {second}").delete(plan_path).status() == 204

    saved = ann.put(plan_path, layout(boxes))
    expect saved.status() == 201 and saved.header("etag") == first
    expect if_match(office, `"stale"`).put(ship_path, four_tiers.json()).status() == 204
  })
}

test "a cancellation or a deletion gets 412 only if nothing else refuses it" {
  with_plan(four_bays, three_boxes(), (office, ann) => {
    first = shown_tag(ann, plan_path)
    second = cancel(office, plan_path, ["C"]).header("etag")
    (stale, fresh) = (if_match(ann, first), if_match(ann, second))
    expect cancel(stale, plan_path, ["B"]).status() == 412
      and stale.delete(plan_path).status() == 412
    expect cancel(stale, plan_path, ["A"]).status() == 422
      and cancel(stale, plan_path, ["C"]).status() == 400

    bob = add_planner(office, "bob")
    for other in [if_match(bob, first), if_match(bob, second)] {
      expect_not_author(other, plan_path, "B")
    }

    expect fresh.delete(plan_path).status() == 204
    expect cancel(fresh, plan_path, ["B"]).status() == 404
    expect fresh.put(plan_path, layout(three_boxes())).status() == 412
    expect fresh.put("/ships/ghost/plans/v1", layout([])).status() == 404
    expect ann.get(plan_path).status() == 404
  })
}

test "ship_changed and the quota of plans come before a 412" {
  with_fleet(three_bays, (office, ann) => {
    stale = if_match(ann, `"stale"`)
    weaker = TestShip { ..three_bays, max_kg: 19_999 }
    refusal =
      during(() => office.put(ship_path, weaker.json()), () => stale.put(plan_path, just_legal()))
    expect refusal.status() == 409 and refusal.text_at("error") == "ship_changed"

    for number in 1..500 {
      expect ann.put("{ship_path}/plans/{number}", layout([])).status() == 201
    }

    expect stale.put("{ship_path}/plans/500", layout([])).status() == 412
    expect ann.put("{ship_path}/plans/500", layout([])).status() == 201
    expect stale.put("{ship_path}/plans/500", layout([])).status() == 412

    over = stale.put("{ship_path}/plans/501", layout([]))
    expect over.status() == 409 and over.body == ann.put("{ship_path}/plans/501", layout([])).body
  })
}

// A request that may change a plan. `suffix` follows the plan's path.
data PlanWrite { method: Text, suffix: Text = "", body: Text = "" }

fn PlanWrite.send(self, client: TestClient, path: Str) -> Reply {
  client.call(@method, "{path}{@suffix}", @body)
}

test "of two writes that race with one tag, one is made, and its repeat gets its first reply" {
  (rival, left) = each<(PlanWrite, List<ContainerForm>)>(
    (PlanWrite { method: "PUT", body: layout(three_boxes(c_bay: 4)) }, three_boxes(c_bay: 4)),
    (PlanWrite { method: "POST", suffix: "/cancel", body: ids(["A", "B"]) }, [box("C", 3, 1)]),
    (PlanWrite { method: "DELETE" }, []),
  )

  with_plan(four_bays, three_boxes(), (office, ann) => {
    tag = shown_tag(ann, plan_path)
    senders = [ann, office].map(it => with_key(if_match(it, tag), "key"))
    writes = [PlanWrite { method: "PUT", body: layout(three_boxes(c_bay: 2)) }, rival]
    replies =
      simulate(only: [], () => tasks.map_index(2, i => writes[i].send(senders[i], plan_path)))
    winner = if replies[0].status() == 412 { 1 } else { 0 }
    expect replies[1 - winner].status() == 412

    again = writes[winner].send(senders[winner], plan_path)
    expect again.status() == replies[winner].status() and again.body == replies[winner].body
    if writes[winner].method == "DELETE" {
      expect again.status() == 204 and ann.get(plan_path).status() == 404
    } else {
      expect again.status() == 200 and again.header("etag") == shown_tag(ann, plan_path)
      expect ann.get(plan_path).body == if winner == 0 { writes[0].body } else { layout(left) }
    }
  })
}

// The first of these is `three_boxes`, and each of the others differs from it in one thing.
fn close_layouts() -> List<Text> {
  (a, b, c) = (box("A", 1, 1), box("B", 1, 2), box("C", 3, 1))
  variants: List<ContainerForm> = [
    c,
    ContainerForm { ..c, id: "c" },
    ContainerForm { ..c, length: :long },
    ContainerForm { ..c, bay: 4 },
    ContainerForm { ..c, tier: 2 },  // which is refused
    ContainerForm { ..c, kg: 10_001 },
    ContainerForm { ..c, reefer: true },
    ContainerForm { ..c, cargo: "acid" },
    ContainerForm { ..c, to: "Lima" },  // which is bad input
    from_kiel(c),
    to_kiel(c),
    restowed(c, [("Kiel", 3, 1)]),
    restowed(c, [("Kiel", 4, 1)]),
  ]

  variants.map(it => layout([a, b, it]))
    + [layout([c, a, b]), layout([a, b, c]).replace("Kiel", "Visby")]
}

fn random_write(edit rng: random.Rng) -> PlanWrite {
  layouts = close_layouts()
  id = ["A", "B", "C"][rng.below(3)]
  match rng.below(6) {
    0 => PlanWrite { method: "DELETE" }
    1 | 2 => PlanWrite { method: "POST", suffix: "/cancel", body: ids([id]) }
    else => PlanWrite { method: "PUT", body: layouts[rng.below(layouts.size)] }
  }
}

// Each write also goes to a twin of the plan, with no If-Match, to see what it would otherwise get.
test "a write with If-Match is made just if the plan is as its sender saw it" (seed: u32) {
  twin = "{ship_path}/plans/twin"
  with_plan(four_bays, three_boxes(), (office, ann) => {
    var rng = random.new(seed)
    var layouts_by_tag = Map.of_pairs([(shown_tag(ann, plan_path), layout(three_boxes()))])
    for _ in 0..20 {
      before = ann.get(plan_path)
      _ = if before.status() == 200 { ann.put(twin, before.body) } else { office.delete(twin) }
      (write, tags) = (random_write(edit rng), layouts_by_tag.keys())
      tag = tags.get(rng.below(tags.size + 1))
      reply = write.send(if tag is some(it) { if_match(ann, it) } else { ann }, plan_path)
      (plain, after) = (write.send(ann, twin), ann.get(plan_path))

      if plain.status() < 300 and tag is some(it) and layouts_by_tag.get(it) != before.body {
        expect reply.status() == 412 and reply.text_at("error") == "plan_changed"
        expect after.body == before.body
      } else {
        expect reply.status() == plain.status() and reply.body == plain.body
        expect after.body == ann.get(twin).body
      }

      if reply.status() is 200 | 201 { expect reply.header("etag") == after.header("etag") }
      if after.status() == 200 {
        expect layouts_by_tag.get_or_insert(after.header("etag"), after.body) == after.body
      }
    }
  })
}
