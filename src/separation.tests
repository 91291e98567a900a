import ./samples { long, short, small_ship }

fn acid(stay: Stay) -> Stay { Stay { ..stay, cargo: "acid" } }
fn food(stay: Stay) -> Stay { Stay { ..stay, cargo: "food" } }

fn keeping(take first: Cargo, take second: Cargo, apart: Distance) -> Ship {
  small_ship([Separation { first, second, distance: apart }])
}

fn on_leg(leg: Int, ship: Ship, stays: [Stay]) -> List<Violation> {
  close_pairs(ship, stays).violations(stays, leg)
}

fn are_apart(required: Distance, a: Stay, b: Stay) -> Bool {
  on_leg(0, keeping("acid", "food", required), [acid(a), food(b)]).is_empty()
}

test "a distance of 2 forbids touching in any direction, even at a corner" {
  (bay, row, tier) = (each(1..=3), each(1..=3), each(1..=3))
  other = Stay { ..short("b", bay, tier), row }
  expect are_apart(2, short("a", 1, 1), other) == (bay == 3 or row == 3 or tier == 3)
}

test "cargo may be exactly the required distance apart, along, across or up, and no nearer" {
  (required, shortfall) = (each(2, 3, 39), each(0, 1))
  (corner, far) = (short("a", 1, 1), 1 + required - shortfall)
  other = each(short("b", far, 1), Stay { ..short("b", 1, 1), row: far }, short("b", 1, far))
  expect are_apart(required, corner, other) == (shortfall == 0)
  expect are_apart(required, other, corner) == (shortfall == 0)
}

test "separation is measured from both ends of a long container" {
  expect not are_apart(2, long("a", 2, 1), short("b", each(1, 4), 1))
  expect not are_apart(2, short("a", 4, 1), long("b", 2, 1))
  expect are_apart(2, long("a", 1, 1), short("b", 4, 1))
  expect not are_apart(3, long("a", 1, 1), long("b", 4, 1))
}

test "a pair is reported once, whichever is listed first, and only on legs that both sail" {
  (a, b) = (acid(long("a", 1, 1, 0, 2)), food(long("b", 3, 1, 1, 3)))
  stays: List<Stay> = if each(true, false) { [a, b] } else { [b, a] }
  ship = keeping("acid", "food", 3)
  expect on_leg(1, ship, stays)
    == [:too_close(TooClose { container: "a", other: "b", distance: 1, required: 3 })]
  expect on_leg(each(0, 2), ship, stays) == []
}

test "a type can be kept from itself, but a container isn't too close to itself" {
  ship = keeping("acid", "acid", 2)
  expect on_leg(0, ship, [acid(long("a", 1, 1))]) == []
  expect on_leg(0, ship, [acid(short("a", 1, 1)), acid(short("b", 2, 1))]).size == 1
}

test "cargo that the table doesn't pair may touch, and an unknown type is pointed out" {
  misspelled = Stay { ..short("c", 3, 1), cargo: "fod" }
  stays = [acid(short("a", 1, 1)), acid(short("b", 2, 1)), misspelled, short("d", 2, 2)]
  expect on_leg(0, keeping("acid", "food", 2), stays) == []
  expect unlisted_cargo(keeping("acid", "food", 2), stays.map(it => it.cargo)) == ["fod"]
}

test "the search keeps 1,001 pairs of a crowded leg, and goes on for the others" {
  crowd = List.filled(100, acid(short("a", 1, 1, 0, 3)))
    + List.filled(each(100, 101), food(short("b", 2, 1, 0, 1)))
  stays = crowd + [food(short("late", 2, 1, 2, 3))]
  expect List.filled_by(3, leg => on_leg(leg, keeping("acid", "food", 2), stays).size)
    == [1_001, 0, 100]
}
