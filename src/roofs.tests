import ./samples { long, short, slot_at }
import ./ship { Name }

fn on_roof(take container: Name, bay: Int, tier: Int) -> Violation {
  :on_roof(InSlot { container, slot: slot_at(bay, tier) })
}

test "a short container is on the roof at either end of a long one, and not beside it" {
  bay = each(1, 2, 3, 4)
  expect violations([short("top", bay, 2), long("base", 2, 1)], 0)
    == if bay == 2 or bay == 3 { [on_roof("top", bay, 2)] } else { [] }
}

test "only the tier right above a long container, in its row, is its roof" {
  expect violations([long("base", 1, 1), short("top", 1, each(1, 3))], 0) == []
  expect violations([long("base", 1, 1), Stay { ..short("top", 1, 2), row: 2 }], 0) == []
}

test "a long container isn't hidden by another in its slots, and a slot is reported once" {
  shared = [long("a", 1, 1), long("b", 2, 1), short("c", 2, 1)]
  expect violations(shared + [short("top", 2, 2)], 0) == [on_roof("top", 2, 2)]
  expect violations(shared + [long("top", 2, 2)], 0) == [on_roof("top", 2, 2)]
}

test "a slot outside the ship can be on a roof too" {
  expect violations([long("base", 99, 39), short("top", 99, 40)], 0) == [on_roof("top", 99, 40)]
}
