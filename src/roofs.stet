// What may stand on a long container. It has castings only at its corners, so it bears nothing but
// another long one in the same two bays.
import ./report_terms { is_true_on_roof, lists_each_once, lists_on_roof }
import ./ship { Slot }
import ./terms { is_on_roof, keeps_off_roofs, meets_every_casting, misses_castings, sails }
import ./violation { InSlot, Violation }
import ./voyage { Stay }

// The front slot of each long container that's aboard on one leg, even if it's shared with another
// container or is outside the ship.
pub type LongFronts = Set<Slot>

pub spec fn describes(fronts: LongFronts, stays: [Stay], leg: Int) -> Bool {
  (every slot in fronts {
    any stay in stays {
      sails(stay, leg) and stay.length is :long and stay.front() == slot
    }
  })
    and every stay in stays {
      if sails(stay, leg) and stay.length is :long { fronts.has(stay.front()) }
    }
}

pub fn long_fronts_on(stays: [Stay], leg: Int) -> LongFronts {
  claim describes(result, stays, leg)

  var fronts = LongFronts()
  for stay in stays {
    if stay.is_aboard(leg) and stay.length is :long { fronts.add(stay.front()) }
  }

  fronts
}

// Whether this slot of the upper container is on a roof. A long one beneath the slot starts in its
// bay or the one before.
pub fn has_roof_under(fronts: LongFronts, upper: Stay, slot: Slot) -> Bool {
  has_roof_from(slot.bay - 1, fronts, upper) or has_roof_from(slot.bay, fronts, upper)
}

// Whether a long container starts in this bay, one tier down, and the upper one doesn't match it.
fn has_roof_from(bay: Int, fronts: LongFronts, upper: Stay) -> Bool {
  is_match = upper.length is :long and upper.bay == bay
  not is_match and fronts.has(Slot { bay, row: upper.row, tier: upper.tier - 1 })
}

pub fn violations(stays: [Stay], leg: Int) -> List<Violation> {
  // Every slot that's on a roof is reported, and no other.
  claim result.is_empty() == keeps_off_roofs(stays, leg)
  claim lists_each_once(result, stays, leg)
  claim lists_on_roof(result, stays, leg)
  claim every found in result { found is :on_roof(it) and is_true_on_roof(it, stays, leg) }

  fronts = long_fronts_on(stays, leg)
  var found = List<Violation>()
  for at, stay in stays {
    // No stay so far has been missed.
    invariant every i in 0..at {
      every slot: Slot {
        if sails(stays[i], leg) and is_on_roof(stays[i], slot, stays, leg) {
          found.has(:on_roof(InSlot { container: stays[i].id, slot }))
        }
      }
    }

    invariant every violation in found {
      violation is :on_roof(it)
        and any i in 0..at { sails(stays[i], leg) and it.container == stays[i].id }
    }

    if not stay.is_aboard(leg) { continue }
    if has_roof_under(fronts, stay, stay.front()) {
      found.push(:on_roof(InSlot { container: stay.id, slot: stay.front() }))
    }

    if stay.length is :long and has_roof_under(fronts, stay, stay.back()) {
      found.push(:on_roof(InSlot { container: stay.id, slot: stay.back() }))
    }
  }

  found
}

// The rule about slots rules out just the layouts in which a corner misses its casting.
pub proof fn are_where_castings_are_missed(stays: [Stay], leg: Int) {
  claim keeps_off_roofs(stays, leg) == meets_every_casting(stays, leg)

  prove every upper in stays {
    every below in stays {
      if sails(below, leg) and misses_castings(upper, below) {
        is_on_roof(upper, upper.front(), stays, leg) or is_on_roof(upper, upper.back(), stays, leg)
      }
    }
  }
}
