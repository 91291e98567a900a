// Saves of plans that race with other writes, or meet crashes and disk faults.
import tasks
import server/scenarios { Reply, TestClient }
import ./helpers/layouts { just_legal, two_high }
import ./helpers/steps { add_planner, during, plan_path, ship_path, with_fleet, with_key }
import ./helpers/test_ships { TestShip, apart, one_tier, three_bays }

with scenarios

// Ships with the slots of `three_bays`, each with the kind of violation that it finds in
// `just_legal`.
fn stricter_ships() -> List<(TestShip, Text)> {
  [
    (TestShip { ..three_bays, max_kg: 19_999 }, "overweight"),
    (TestShip { ..three_bays, outlet_tiers: [2] }, "no_power"),
    (TestShip { ..three_bays, separations: [apart("acid", "food", 3)] }, "too_close"),
  ]
}

test "a plan gets ship_changed if its ship changes while it's being checked" {
  with_fleet(three_bays, (office, ann) => {
    (new_ship, kind) = each(stricter_ships() + [(one_tier, "no_such_slot")])
    refusal =
      during(() => office.put(ship_path, new_ship.json()), () => ann.put(plan_path, just_legal()))
    expect refusal.status() == 409 and refusal.text_at("error") == "ship_changed"
    expect ann.get(plan_path).status() == 404

    again = ann.put(plan_path, just_legal())
    expect again.status() == if kind == "no_such_slot" { 422 } else { 201 }
    expect again.contains(kind)
  })
}

test "a plan is saved if its ship is only saved again as it was" {
  with_fleet(three_bays, (office, ann) => {
    reply =
      during(() => office.put(ship_path, three_bays.json()), () => ann.put(plan_path, just_legal()))
    expect reply.status() == 201 and reply.json_at("is_legal") == "true"
  })
}

test "a plan isn't saved if its ship is deleted while it's being checked" {
  with_fleet(three_bays, (office, ann) => {
    refusal = during(() => office.delete(ship_path), () => ann.put(plan_path, just_legal()))
    expect refusal.status() == 404
    expect office.put(ship_path, three_bays.json()).status() == 201
    expect ann.get("{ship_path}/plans").json_at("plans") == "[]"
  })
}

test "when a plan races with the removal of its slots, only one is saved" {
  with_fleet(three_bays, (office, ann) => {
    statuses = simulate(only: [], () => tasks.map_index(2, i => {
      if i == 0 {
        ann.put(plan_path, two_high()).status()
      } else {
        office.put(ship_path, one_tier.json()).status()
      }
    }))

    expect statuses is [201, 409] | [409, 204] | [422, 204]
  })
}

test "when a plan races with new limits, it's refused, or saved whole and judged by them" {
  with_fleet(three_bays, (office, ann) => {
    (new_ship, kind) = each(stricter_ships())
    (saved, changed) = simulate(
      only: [],
      () => tasks.all(
        () => ann.put(plan_path, just_legal()),
        () => office.put(ship_path, new_ship.json()),
      ),
    )

    expect changed.status() == 204
    if saved.status() == 201 {
      expect ann.get(plan_path).body == just_legal()
      expect ann.get("{plan_path}/report").text_at("legs.0.violations.0.kind") == kind
    } else {
      expect saved.status() == 409 and saved.text_at("error") == "ship_changed"
      expect ann.get(plan_path).status() == 404
    }
  })
}

test "when two planners take the same name at once, one is refused" {
  with_fleet(three_bays, (office, ann) => {
    planners = [ann, add_planner(office, "bo")]
    statuses = simulate(
      only: [],
      () => tasks.map_index(2, i => planners[i].put(plan_path, two_high()).status()),
    )
    expect statuses.sorted() == [201, 403]
  })
}

fn save_plan(planner: TestClient, number: Int) -> Reply {
  with_key(planner, "key-{number}").put("{ship_path}/plans/{number}", two_high())
}

// This runs many times, each with a different crash, power loss or disk fault.
test "whatever fails, an acknowledged plan is kept whole, and a retry gets the same reply" {
  with_fleet(three_bays, (_, ann) => {
    replies = simulate(() => tasks.map_index(2, number => save_plan(ann, number)))
    for number, reply in replies {
      if reply.end is :status(201) {
        expect ann.get("{ship_path}/plans/{number}").body == two_high()
      }

      expect save_plan(ann, number).status() == 201
    }

    expect ann.get("{ship_path}/plans").int_at("plans.size") == 2
  })
}
