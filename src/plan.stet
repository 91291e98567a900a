// A plan, and the check that it has to pass before it's stored.
import server/store
import ./placement
import ./ship { Hull, Slot }
import ./terms { has_slot, is_supported, occupies, sails, stands }
import ./trip_terms { could_be_saved, stay_during, stays_of }
import ./trips
import ./voyage { Container, Stay, Voyage, list_stays }

// It keeps the hull that it was accepted for, so that `State.rules` can see that it's still the
// ship's.
pub type Plan { pub readonly hull: Hull, pub readonly voyage: Voyage }
pub Plan is store.Row
pub Plan is Equal

// A change to the store knows only the types of what it's given, so this brings it the fact that a
// plan stands. The claim isn't on Plan itself, where it would be tested at each read of a row.
pub type Accepted { pub readonly plan: Plan }
  claim could_be_saved(@plan.hull, @plan.voyage)

pub fn accept(hull: Hull, voyage: Voyage) -> Accepted? {
  claim (result is not none) == could_be_saved(hull, voyage)
  claim if result is some(it) { identical(it.plan.hull, hull) and it.plan.voyage == voyage }

  stays = list_stays(voyage.containers)
  for leg in 0..voyage.leg_count() {
    if not placement.violations(hull, stays, leg).is_empty() { return none }
  }

  Accepted { plan: Plan { hull, voyage } }
}

// Wherever its restows have put a container, each of its slots is on the ship's floor, or on
// another container that's there on that same leg.
pub proof fn no_restow_leaves_a_box_hanging(
  accepted: Accepted,
  top: Container,
  leg: Int,
  slot: Slot,
) {
  require accepted.plan.voyage.containers.has(top), top.load <= leg < top.discharge
  require occupies(stay_during(top, leg), slot)
  claim accepted.plan.hull.stacks.get(slot.place())?.bottom == slot.tier
    or any below in accepted.plan.voyage.containers {
      below.load <= leg < below.discharge
        and occupies(stay_during(below, leg), Slot { ..slot, tier: slot.tier - 1 })
    }

  containers = accepted.plan.voyage.containers
  trips.stays_that_sail(containers, leg)
  prove is_supported(accepted.plan.hull, stays_of(containers), leg, slot)
}

// Nothing in an accepted plan hangs over a gap: each slot beneath a container is filled, all the
// way down to the ship.
pub proof fn is_solid_to_the_floor(
  hull: Hull,
  stays: [Stay],
  leg: Int,
  top: Stay,
  slot: Slot,
  tier: Int,
) {
  require stands(hull, stays, leg), stays.has(top), sails(top, leg), occupies(top, slot)
  require has_slot(hull, Slot { ..slot, tier }), tier <= slot.tier
  claim any stay in stays { sails(stay, leg) and occupies(stay, Slot { ..slot, tier }) }

  decreases slot.tier - tier

  if tier < slot.tier { is_solid_to_the_floor(hull, stays, leg, top, slot, tier + 1) }
}
