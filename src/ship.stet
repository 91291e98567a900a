// A ship as the checks see it: a grid of slots, each of which holds one short container.
import server/store

// These are well beyond the largest ships, which have about 50 bays, 25 rows and 25 tiers.
pub type Bay = Int where 1 <= it <= 99
pub type Row = Int where 1 <= it <= 40
pub type Tier = Int where 1 <= it <= 40
pub type Kg = Int where 1 <= it <= 10_000_000

// The name of a ship, a plan, a port or a container.
pub type Name = Text where 1 <= it.size <= 64, "must be 1 to 64 bytes long"

// A cargo type has one spelling, so that "Acid " can't slip past a rule about "acid".
pub type Cargo = Text where is_cargo_name(it), "must be 1 to 32 of a-z, 0-9, '.', '-' and '_'"

fn is_cargo_name(text: Str) -> Bool {
  1 <= text.size <= 32 and text.bytes.all(c => c is 'a'..='z' | '0'..='9' | '.' | '-' | '_')
}

// Where a stack stands. Like a Slot, it may be outside the ship.
pub data Place { bay: Int, row: Int }

pub data Slot { bay: Int, row: Int, tier: Int }

pub fn Slot.place(self) -> Place { Place { bay: @bay, row: @row } }

// The tiers that one stack has. A container in the bottom one stands on the ship itself.
pub data Tiers { bottom: Tier, top: Tier } where bottom <= top

// The ship's slots, which are all that support depends on.
pub data Hull { stacks: Map<Place, Tiers> }

// A distance of 2 means that the boxes may not touch, even at a corner.
pub type Distance = Int where 2 <= it <= 100

// Two cargo types that must be kept apart. They may be the same type.
pub data Separation { first: Cargo, second: Cargo, distance: Distance }

pub spec fn Separation.has_same_pair(self, other: Separation) -> Bool {
  (@first == other.first and @second == other.second)
    or (@first == other.second and @second == other.first)
}

pub type Ship {
  pub readonly hull: Hull,
  pub readonly weight_limits: Map<Place, Kg>,
  pub readonly outlets: Set<Slot>,
  pub readonly separations: List<Separation>,
}
  claim limits_every_stack(@hull, @weight_limits)
  // allow(slow-guard): Only the store reads a Ship, and a saved one has at most 500 lines.
  claim repeats_no_pair(@separations)

pub Ship is store.Row
pub Ship is Equal

pub spec fn limits_every_stack(hull: Hull, weight_limits: Map<Place, Kg>) -> Bool {
  every place, _ in hull.stacks { weight_limits.has(place) }
}

pub spec fn repeats_no_pair(lines: [Separation]) -> Bool {
  every at, line in lines {
    every earlier in 0..at { not line.has_same_pair(lines[earlier]) }
  }
}

pub fn Ship.new(
  take hull: Hull,
  take weight_limits: Map<Place, Kg>,
  take outlets: Set<Slot>,
  take separations: List<Separation>,
) -> Ship {
  proved require limits_every_stack(hull, weight_limits)
  proved require repeats_no_pair(separations)

  Ship { hull, weight_limits, outlets, separations }
}
