import ./samples { long, short, slot_at, small_ship }
import ./ship { Name, Place, Tiers }

fn on_leg(leg: Int, stays: [Stay]) -> List<Violation> { violations(small_ship().hull, stays, leg) }

fn unsupported(take container: Name, bay: Int, tier: Int) -> Violation {
  :unsupported(InSlot { container, slot: slot_at(bay, tier) })
}

fn no_such_slot(take container: Name, bay: Int, tier: Int) -> Violation {
  :no_such_slot(InSlot { container, slot: slot_at(bay, tier) })
}

test "a container stands on the ship or on another, in whatever order they're listed" {
  expect on_leg(0, []) == []
  expect on_leg(0, [short("top", 1, 2), short("base", 1, 1)]) == []
  expect on_leg(0, [short("top", 1, 3), short("base", 1, 1)]) == [unsupported("top", 1, 3)]
}

test "a long container needs support under both ends" {
  expect on_leg(0, [long("top", 1, 2), short("a", 1, 1), short("b", 2, 1)]) == []
  expect on_leg(0, [long("top", 1, 2), short("a", 1, 1)]) == [unsupported("top", 2, 2)]
  expect on_leg(0, [long("top", 1, 2), short("b", 2, 1)]) == [unsupported("top", 1, 2)]
}

test "a long container supports what's on either end" {
  expect on_leg(0, [long("base", 1, 1), short("a", 1, 2), short("b", 2, 2)]) == []
}

test "support that leaves early or comes late is missed on just that leg" {
  stays = [short("top", 1, 2, 0, 3), short("base", 1, 1, 1, 2)]
  expect on_leg(each(0, 2), stays) == [unsupported("top", 1, 2)]
  expect on_leg(1, stays) == []
}

test "the far end of a long container takes its slot" {
  clash = Clash { container: "a", other: "b", slot: slot_at(2, 1) }
  expect on_leg(0, [long("a", 1, 1), short("b", 2, 1)]) == [:slot_taken(clash)]
}

test "of three containers in one slot, the first two are each reported against the last" {
  expect on_leg(0, [long("a", 1, 1), short("b", 2, 1), long("c", 2, 1)]) == [
    :slot_taken(Clash { container: "a", other: "c", slot: slot_at(2, 1) }),
    :slot_taken(Clash { container: "b", other: "c", slot: slot_at(2, 1) }),
  ]
}

test "a slot is free again at the port where its container leaves" {
  expect on_leg(each(0, 1), [short("a", 1, 1, 0, 1), short("b", 1, 1, 1, 2)]) == []
}

test "a container has to be within the ship" {
  expect on_leg(0, [long("a", 4, 1)]) == [no_such_slot("a", 5, 1)]
  expect on_leg(0, [short("a", 1, 5)]) == [no_such_slot("a", 1, 5)]
}

test "a raised floor holds a container, and has no slots beneath it" {
  var hull = small_ship().hull
  hull.stacks[Place { bay: 1, row: 1 }] = Tiers { bottom: 2, top: 4 }
  expect violations(hull, [long("a", 1, 2), short("b", 2, 1)], 0) == []
  expect violations(hull, [short("a", 1, 1)], 0) == [no_such_slot("a", 1, 1)]
}
