// An accepted plan. `accept` is the only way to make one, and only a Plan can be stored.
import server/store
import ./placement
import ./ship { Hull, Slot }
import ./terms { has_slot, occupies, sails, stands }
import ./voyage { Container, Voyage }

// It keeps the hull that it was accepted for, so that `State.rules` can see that it's still the
// ship's.
pub type Plan { pub readonly hull: Hull, pub readonly voyage: Voyage }
pub Plan is store.Row
pub Plan is Equal

pub fn accept(hull: Hull, voyage: Voyage) -> Plan? {
  claim (result is not none) == every leg: Int { stands(hull, voyage.containers, leg) }
  claim if result is some(plan) { identical(plan.hull, hull) and plan.voyage == voyage }

  for leg in 0..voyage.leg_count() {
    if not placement.violations(hull, voyage.containers, leg).is_empty() { return none }
  }

  Plan { hull, voyage }
}

// Nothing in an accepted plan hangs over a gap: each slot beneath a container is filled, all the
// way down to the ship.
pub proof fn is_solid_to_the_floor(
  hull: Hull,
  containers: [Container],
  leg: Int,
  top: Container,
  slot: Slot,
  tier: Int,
) {
  require stands(hull, containers, leg), containers.has(top), sails(top, leg), occupies(top, slot)
  require has_slot(hull, Slot { ..slot, tier }), tier <= slot.tier
  claim any container in containers {
    sails(container, leg) and occupies(container, Slot { ..slot, tier })
  }

  decreases slot.tier - tier

  if tier < slot.tier {
    is_solid_to_the_floor(hull, containers, leg, top, slot, tier + 1)
  }
}
