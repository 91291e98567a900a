// What may stand on a long container. It has castings only at its corners, so it bears nothing but
// another long one in the same two bays.
import ./report_terms { is_true_on_roof, lists_each_once, lists_on_roof }
import ./ship { Slot }
import ./terms { is_on_roof, keeps_off_roofs, meets_every_casting, misses_castings, sails }
import ./violation { InSlot, Violation }
import ./voyage { Container }

// The front slot of each long container that's aboard on one leg, even if it's shared with another
// container or is outside the ship.
pub type LongFronts = Set<Slot>

pub spec fn describes(fronts: LongFronts, containers: [Container], leg: Int) -> Bool {
  (every slot in fronts {
    any container in containers {
      sails(container, leg) and container.length is :long and container.front() == slot
    }
  })
    and every container in containers {
      if sails(container, leg) and container.length is :long { fronts.has(container.front()) }
    }
}

pub fn long_fronts_on(containers: [Container], leg: Int) -> LongFronts {
  claim describes(result, containers, leg)

  var fronts = LongFronts()
  for container in containers {
    if container.is_aboard(leg) and container.length is :long { fronts.add(container.front()) }
  }

  fronts
}

// Whether this slot of the upper container is on a roof. A long one beneath the slot starts in its
// bay or the one before.
pub fn has_roof_under(fronts: LongFronts, upper: Container, slot: Slot) -> Bool {
  has_roof_from(slot.bay - 1, fronts, upper) or has_roof_from(slot.bay, fronts, upper)
}

// Whether a long container starts in this bay, one tier down, and the upper one doesn't match it.
fn has_roof_from(bay: Int, fronts: LongFronts, upper: Container) -> Bool {
  is_match = upper.length is :long and upper.bay == bay
  not is_match and fronts.has(Slot { bay, row: upper.row, tier: upper.tier - 1 })
}

pub fn violations(containers: [Container], leg: Int) -> List<Violation> {
  // Every slot that's on a roof is reported, and no other.
  claim result.is_empty() == keeps_off_roofs(containers, leg)
  claim lists_each_once(result, containers)
  claim lists_on_roof(result, containers, leg)
  claim every found in result {
    found is :on_roof(it) and is_true_on_roof(it, containers, leg)
  }

  fronts = long_fronts_on(containers, leg)
  var found = List<Violation>()
  for at, container in containers {
    invariant every i in 0..at {
      every slot: Slot {
        if sails(containers[i], leg) and is_on_roof(containers[i], slot, containers, leg) {
          found.has(:on_roof(InSlot { container: containers[i].id, slot }))
        }
      }
    }

    invariant every violation in found {
      violation is :on_roof(it) and any i in 0..at { it.container == containers[i].id }
    }

    if not container.is_aboard(leg) { continue }
    if has_roof_under(fronts, container, container.front()) {
      found.push(:on_roof(InSlot { container: container.id, slot: container.front() }))
    }

    if container.length is :long and has_roof_under(fronts, container, container.back()) {
      found.push(:on_roof(InSlot { container: container.id, slot: container.back() }))
    }
  }

  found
}

// The rule about slots rules out just the layouts in which a corner misses its casting.
pub proof fn are_where_castings_are_missed(containers: [Container], leg: Int) {
  claim keeps_off_roofs(containers, leg) == meets_every_casting(containers, leg)

  prove every upper in containers {
    every below in containers {
      if sails(below, leg) and misses_castings(upper, below) {
        is_on_roof(upper, upper.front(), containers, leg)
          or is_on_roof(upper, upper.back(), containers, leg)
      }
    }
  }
}
