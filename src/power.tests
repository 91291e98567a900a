import ./samples { long, short, slot_at, small_ship }

// The violations of a refrigerated container, on a ship whose one outlet is at the bottom of bay 2.
fn of_reefer(stay: Stay, leg: Int = 0) -> List<Violation> {
  ship = small_ship(outlets: [slot_at(2, 1)])
  violations(ship, [Stay { ..stay, is_reefer: true }], leg)
}

test "a refrigerated container needs an outlet in its own slot" {
  expect of_reefer(short("a", 2, 1)) == []
  expect of_reefer(short("a", 1, 1)) == [:no_power(InSlot { container: "a", slot: slot_at(1, 1) })]
  expect of_reefer(short("a", 2, 2)).size == 1
}

test "a long one can plug in at either end" {
  expect of_reefer(long("a", each(1, 2), 1)) == []
  expect of_reefer(long("a", 3, 1)).size == 1
}

test "a dry container needs no power, and nor does one that has left" {
  expect violations(small_ship(), [short("a", 1, 1)], 0) == []
  expect of_reefer(short("a", 1, 1), leg: 2) == []
}
