// An accepted plan. `accept` is the only way to make one, and only a Plan can be stored.
import server/store
import ./placement
import ./ship { Hull }
import ./terms { stands }
import ./voyage { Voyage }

// It keeps the hull that it was accepted for, so that `State.rules` can see that it's still the
// ship's.
pub type Plan { pub readonly hull: Hull, pub readonly voyage: Voyage }
pub Plan is store.Row
pub Plan is Equal

pub fn accept(hull: Hull, voyage: Voyage) -> Plan? {
  claim (result is not none) == every leg: Int { stands(hull, voyage.containers, leg) }
  claim if result is some(plan) { identical(plan.hull, hull) and plan.voyage == voyage }

  for leg in 0..voyage.leg_count() {
    if not placement.violations(hull, voyage.containers, leg).is_empty() { return none }
  }

  Plan { hull, voyage }
}
