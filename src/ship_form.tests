import error
import ./worlds

const stack = StackForm { bay: 1, row: 2, bottom_tier: 2, top_tier: 4, max_kg: 90_000 }
const acid_and_food = SeparationForm { first: "acid", second: "food", distance: 2 }

// The field that a form is refused for, or none if it's valid.
fn bad_field(take stacks: List<StackForm>, take separations: List<SeparationForm> = []) -> Text? {
  _ = ShipForm { stacks, separations }.to_ship() catch e { return copy error.field_of(e) }
  none
}

test "a stack gives the ship its slots, weight limit and outlets" {
  form = ShipForm { stacks: [StackForm { ..stack, outlet_tiers: [2, 4] }], separations: [] }
  ship = form.to_ship()
  place = Place { bay: 1, row: 2 }
  expect ship.hull.stacks.get(place) == Tiers { bottom: 2, top: 4 }
  expect ship.weight_limits.get(place) == 90_000
  expect ship.outlets.keys() == [Slot { bay: 1, row: 2, tier: 2 }, Slot { bay: 1, row: 2, tier: 4 }]
}

test "stacks that contradict themselves are refused" {
  expect bad_field([]) == "stacks"
  expect bad_field([stack, StackForm { ..stack, max_kg: 1 }]) == "stacks[1]"
  expect bad_field([StackForm { ..stack, top_tier: 1 }]) == "stacks[0].top_tier"
  expect bad_field([StackForm { ..stack, top_tier: 2 }]) is none
  expect bad_field([StackForm { ..stack, outlet_tiers: [each(1, 5)] }]) == "stacks[0].outlet_tiers"
}

test "a pair of cargo types has one distance, in whichever order it's written" {
  reversed = SeparationForm { first: "food", second: "acid", distance: 3 }
  expect bad_field([stack], [acid_and_food, acid_and_food]) == "separations[1]"
  expect bad_field([stack], [acid_and_food, reversed]) == "separations[1]"
  expect bad_field([stack], [acid_and_food, SeparationForm { ..reversed, first: "acid" }]) is none
}

test "the table has at most 500 lines" {
  lines = List.filled_by(501, i => SeparationForm { ..acid_and_food, first: "type{i}" })
  expect bad_field([stack], copy lines[..500]) is none
  expect bad_field([stack], lines) == "separations"
}

test "a ship reads back as it was sent" {
  powered = StackForm { ..stack, bay: 7, outlet_tiers: [2, 4] }
  form = ShipForm { stacks: [powered, stack], separations: [acid_and_food] }
  expect ShipForm.of(form.to_ship()) == form
}

test "a ship that's shown and sent back is the same ship" (seed: u32) {
  (ship, _) = worlds.random_layout(seed)
  if not ship.hull.stacks.is_empty() { expect ShipForm.of(ship).to_ship() == ship }
}
