import random
import ./model
import ./samples { container_of, long, short, small_ship, voyage_of, voyage_with }
import ./ship { Separation }
import ./violation { TooClose }
import ./worlds

test "a violation is reported on the legs that have it" {
  report = on(small_ship(), voyage_of([short("top", 1, 2, 0, 3), short("base", 1, 1, 1, 2)]))
  expect report.legs.map(leg => "{leg.from}-{leg.to} {leg.violations.size}")
    == ["A-B 1", "B-C 0", "C-D 1"]
  expect not report.is_acceptable and not report.is_legal
}

test "an empty ship is legal" {
  report = on(small_ship(), voyage_of([]))
  expect report.is_acceptable and report.is_legal
}

test "a leg lists its first 1,000 violations, and says if there are more" {
  clashes = each(1_000, 1_001)
  stays = List.filled_by(clashes + 1, i => Stay { ..short("{i}", 1, 1), kg: 1 })
  report = on(small_ship(), voyage_of(stays))
  expect report.legs[0].violations.size == 1_000
  expect report.legs[0].is_complete == (clashes == 1_000)
  expect report.legs[2].is_complete
}

test "containers on roofs count toward a leg's 1,000, after what refuses the plan" {
  pile = List.filled_by(each(500, 501), i => Stay { ..short("{i}", 1, 2), kg: 1 })
  found = on(small_ship(), voyage_of(pile + [long("base", 1, 1)])).legs[0]
  expect found.violations.find_where(it => it is :on_roof(_)) == pile.size - 1
  expect found.violations.size == if pile.size == 500 { 999 } else { 1_000 }
  expect found.is_complete == (pile.size == 500)
}

test "weight and power make a layout illegal, but it can still be saved" {
  heavy_reefer = Stay { ..short("a", 1, 1), kg: 60_000, is_reefer: true }
  report = on(small_ship(), voyage_of([heavy_reefer]))
  expect report.legs[0].violations is [:overweight(_), :no_power(_)]
  expect report.is_acceptable and not report.is_legal
}

test "a leg with too many close pairs to list is incomplete, and no other leg is" {
  ship = small_ship([Separation { first: "acid", second: "acid", distance: 2 }])
  acid = Stay { ..short("a", 1, 1, 0, 1), cargo: "acid" }
  expect on(ship, voyage_of([acid, acid])).legs.all(leg => leg.is_complete)
  expect on(ship, voyage_of(List.filled(200, acid))).legs.map(leg => leg.is_complete)
    == [false, true, true]
}

test "cargo that's crowded on one leg doesn't hide a close pair on another" {
  ship = small_ship([Separation { first: "acid", second: "acid", distance: 2 }])
  crowd = List.filled_by(200, i => short("{i}", 1, 1, 0, 1))
  pair = [short("a", 1, 1, 2, 3), short("b", 2, 1, 2, 3)]
  legs = on(ship, voyage_of((crowd + pair).map(it => Stay { ..it, cargo: "acid" }))).legs
  expect legs[2].violations is [:too_close(_)]
  expect legs.map(leg => leg.is_complete) == [false, true, true]
}

test "extra moves are listed at each port and added up, and aren't violations" {
  bases = [short("a", 1, 1, 0, 1), short("b", 1, 1, 1, 2), short("c", 1, 1, 2, 3)]
  report = on(small_ship(), voyage_of(bases + [short("lid", 1, 2, 0, 3)]))
  expect report.ports.map(call => "{call.port} {call.extra_moves}") == ["A 0", "B 1", "C 1", "D 0"]
  expect report.ports[1].moved == ["lid"]
  expect report.extra_moves == 2 and report.is_legal
}

test "a box that's restowed, and in the way of several, is one move" {
  leaving = [short("a", 1, 1, 0, 1), short("b", 2, 1, 0, 1)].map(it => container_of(it))
  report = on(small_ship(), voyage_with(leaving + [container_of(long("lid", 1, 2), [(1, 1, 1)])]))
  expect report.ports[1]
    == PortReport { port: "B", extra_moves: 1, moved: ["lid"], restowed: ["lid"] }
  expect report.extra_moves == 1 and report.is_legal
}

test "a pair that stays too close through a restow is listed once on each leg, as it then is" {
  ship = small_ship([Separation { first: "acid", second: "acid", distance: 3 }])
  a = container_of(Stay { ..short("a", 1, 1, 0, 3), cargo: "acid" })
  b = container_of(Stay { ..short("b", 2, 1, 0, 3), cargo: "acid" }, [(1, 3, 1), (2, 4, 1)])
  expect on(ship, voyage_with([a, b])).legs.map(leg => leg.violations)
    is [[:too_close(TooClose { distance: 1, .. })], [:too_close(TooClose { distance: 2, .. })], []]
}

fn as_model_line(violation: Violation) -> Text {
  match violation {
    :no_such_slot(it) => "no_such_slot {it.container} {it.slot}"
    :slot_taken(it) => "slot_taken {it.container} {it.other} {it.slot}"
    :unsupported(it) => "unsupported {it.container} {it.slot}"
    :on_roof(it) => "on_roof {it.container} {it.slot}"
    :overweight(it) => "overweight {it.stack} {it.kg} {it.max_kg}"
    :no_power(it) => "no_power {it.container} {it.slot}"
    :too_close(it) => "too_close {[it.container, it.other].sorted()} {it.distance} {it.required}"
  }
}

fn compare_with_model(seed: u32) {
  (ship, voyage) = worlds.random_layout(seed)
  containers = voyage.containers
  report = on(ship, voyage)
  expect report.legs.size == voyage.ports.size - 1 and report.ports.size == voyage.ports.size
  for leg, found in report.legs {
    expect found.violations.map(as_model_line).sorted() == model.violations(ship, containers, leg)
  }

  for port, found in report.ports {
    expect found.moved.sorted() == model.set_aside(containers, port)
    expect found.restowed == model.restowed(containers, port)
  }

  legs = List.filled_by(report.legs.size, leg => leg)
  expect report.is_acceptable == legs.all(leg => model.stands_on(ship, containers, leg))
}

test "a report agrees with the model, on sound layouts and broken ones" (seed: u32) {
  compare_with_model(seed)
}

test "a report agrees with the model, on layouts that are known to reach the extremes" {
  compare_with_model(u32(each(0..worlds.fixed_seeds)))
}

// The random layouts above are too small to fill a leg. These have from none to thousands of close
// pairs on each.
test "a leg lists all that the model finds, or 1,000 of them, however crowded the others are" (
  seed: u32,
) {
  var rng = random.new(seed)
  ship = small_ship([
    Separation { first: "acid", second: "acid", distance: 2 },
    Separation { first: "food", second: "acid", distance: 3 },
  ])

  var stays = List<Stay>()
  for group in 0..4 {
    load = rng.below(3)
    discharge = rng.between(load + 1, 3)
    for number in 0..[2, 20, 40, 70][rng.below(4)] {
      placed = short("{group}-{number}", rng.between(1, 4), rng.between(1, 4), load, discharge)
      stays.push(Stay { ..placed, cargo: if rng.chance(0.7) { "acid" } else { "food" } })
    }
  }

  voyage = voyage_of(stays)
  for leg, found in on(ship, voyage).legs {
    expected = Set.of(model.violations(ship, voyage.containers, leg))
    listed = Set.of(found.violations.map(as_model_line))
    expect expected.has_all(listed) and listed.size == min(expected.size, 1_000)
    expect found.is_complete == (expected.size <= 1_000)
  }
}
