// The ships that the scenes store.
import json
import /src/ship { Bay, Cargo, Distance, Kg, Tier }
import /src/ship_form { SeparationForm, ShipForm, StackForm }

// A ship with one row, whose stacks all have the same tiers and limit.
pub data TestShip {
  bays: List<Bay>,
  top_tier: Tier = 3,
  max_kg: Kg = 50_000,
  outlet_tiers: List<Tier> = [1],  // in bay 1, since no other has outlets
  separations: List<SeparationForm> = [apart("acid", "food", 2)],
}

pub fn apart(take first: Cargo, take second: Cargo, distance: Distance) -> SeparationForm {
  SeparationForm { first, second, distance }
}

pub fn TestShip.json(self) -> Text {
  stacks = @bays.map(bay => StackForm {
    bay,
    row: 1,
    top_tier: @top_tier,
    max_kg: @max_kg,
    outlet_tiers: if bay == 1 { @outlet_tiers } else { [] },
  })

  json.encode(ShipForm { stacks, separations: @separations })
}

pub const three_bays = TestShip { bays: [1, 2, 3] }
pub const four_bays = TestShip { bays: [1, 2, 3, 4] }
pub const one_tier = TestShip { ..three_bays, top_tier: 1 }
pub const four_tiers = TestShip { ..four_bays, top_tier: 4, outlet_tiers: [2] }

// This is for scenes about positions alone.
pub const sturdy = TestShip { ..four_bays, max_kg: 90_000, outlet_tiers: [], separations: [] }

// A restowed box of acid mustn't be found too close to itself, in its other position.
pub const keeps_acids_apart = TestShip {
  ..four_bays,
  separations: [apart("acid", "food", 2), apart("acid", "acid", 2)],
}
