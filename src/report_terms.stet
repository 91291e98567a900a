// What a leg's list of violations has to say, for claims. Like terms.stet, none of this is built,
// and none of it may call the code that it judges.
import ./ship { Hull, Name, Place, Ship, Slot }
import ./terms {
  are_within, breaks, half_kg_on, has_slot, is_on_roof, is_overweight, is_supported, is_too_close,
  lacks_power, occupies, sails,
}
import ./violation { Clash, InSlot, Overweight, TooClose, Violation }
import ./voyage { Stay }

// The leg has this violation, with these names and numbers.
pub spec fn is_true(violation: Violation, ship: Ship, stays: [Stay], leg: Int) -> Bool {
  match violation {
    :no_such_slot(_) | :slot_taken(_) | :unsupported(_) =>
      is_true_misplacement(violation, ship.hull, stays, leg)
    :on_roof(it) => is_true_on_roof(it, stays, leg)
    :overweight(it) => is_true_weight(it, ship, stays, leg)
    :no_power(it) => is_true_lack_of_power(it, ship, stays, leg)
    :too_close(it) => is_true_closeness(it, ship, stays, leg)
  }
}

pub spec fn is_true_misplacement(
  violation: Violation,
  hull: Hull,
  stays: [Stay],
  leg: Int,
) -> Bool {
  match violation {
    :no_such_slot(it) => is_there(it, stays, leg) and not has_slot(hull, it.slot)
    :unsupported(it) => is_there(it, stays, leg)
      and has_slot(hull, it.slot)
      and not is_supported(hull, stays, leg, it.slot)
    :slot_taken(it) => is_true_clash(it, stays, leg)
    else => false
  }
}

pub spec fn fills(stay: Stay, slot: Slot, leg: Int) -> Bool {
  sails(stay, leg) and occupies(stay, slot)
}

spec fn is_there(found: InSlot, stays: [Stay], leg: Int) -> Bool {
  any stay in stays { stay.id == found.container and fills(stay, found.slot, leg) }
}

spec fn is_true_clash(found: Clash, stays: [Stay], leg: Int) -> Bool {
  any i, a in stays {
    any j, b in stays {
      i < j
        and a.id == found.container
        and b.id == found.other
        and fills(a, found.slot, leg)
        and fills(b, found.slot, leg)
    }
  }
}

pub spec fn is_true_on_roof(found: InSlot, stays: [Stay], leg: Int) -> Bool {
  any stay in stays {
    stay.id == found.container and sails(stay, leg) and is_on_roof(stay, found.slot, stays, leg)
  }
}

pub spec fn is_true_weight(found: Overweight, ship: Ship, stays: [Stay], leg: Int) -> Bool {
  is_overweight(ship, found.stack, stays, leg)
    and ship.weight_limits.get(found.stack) == found.max_kg
    and 0 <= 2 * found.kg - half_kg_on(found.stack, stays, leg) <= 1
}

pub spec fn is_true_lack_of_power(found: InSlot, ship: Ship, stays: [Stay], leg: Int) -> Bool {
  any stay in stays {
    stay.id == found.container and fills(stay, found.slot, leg) and lacks_power(ship, stay)
  }
}

pub spec fn is_true_closeness(found: TooClose, ship: Ship, stays: [Stay], leg: Int) -> Bool {
  any i, a in stays {
    any j, b in stays {
      i != j
        and a.id == found.container
        and b.id == found.other
        and sails(a, leg)
        and sails(b, leg)
        and are_within(a, b, found.distance + 1)
        and not are_within(a, b, found.distance)
        and break_a_line_of(found.required, ship, a, b)
    }
  }
}

pub spec fn break_a_line_of(distance: Int, ship: Ship, a: Stay, b: Stay) -> Bool {
  any line in ship.separations { line.distance == distance and breaks(line, a, b) }
}

pub spec fn lists_misplaced(found: [Violation], hull: Hull, stays: [Stay], leg: Int) -> Bool {
  every at, stay in stays {
    every slot: Slot {
      if fills(stay, slot, leg) { lists_faults_in(slot, at, found, hull, stays, leg) }
    }
  }
}

// All that's wrong with one slot of the container whose index is `at` is listed. Of the containers
// that share a slot, that's each but the last.
pub spec fn lists_faults_in(
  slot: Slot,
  at: Int,
  found: [Violation],
  hull: Hull,
  stays: [Stay],
  leg: Int,
) -> Bool {
  stay = stays.get(at) else return true
  here = InSlot { container: stay.id, slot }
  is_shared = any later in at + 1..stays.size { fills(stays[later], slot, leg) }
  is_in_the_air = has_slot(hull, slot) and not is_supported(hull, stays, leg, slot)
  (has_slot(hull, slot) or found.has(:no_such_slot(here)))
    and (not is_in_the_air or found.has(:unsupported(here)))
    and (not is_shared or any violation in found {
      violation is :slot_taken(it) and it.container == stay.id and it.slot == slot
    })
}

pub spec fn lists_on_roof(found: [Violation], stays: [Stay], leg: Int) -> Bool {
  every stay in stays {
    every slot: Slot {
      if sails(stay, leg) and is_on_roof(stay, slot, stays, leg) {
        found.has(:on_roof(InSlot { container: stay.id, slot }))
      }
    }
  }
}

pub spec fn lists_overweight(found: [Violation], ship: Ship, stays: [Stay], leg: Int) -> Bool {
  every place: Place {
    if is_overweight(ship, place, stays, leg) {
      any violation in found { violation is :overweight(it) and it.stack == place }
    }
  }
}

pub spec fn lists_unpowered(found: [Violation], ship: Ship, stays: [Stay], leg: Int) -> Bool {
  every stay in stays {
    if sails(stay, leg) and lacks_power(ship, stay) {
      any violation in found { violation is :no_power(it) and it.container == stay.id }
    }
  }
}

pub spec fn lists_too_close(found: [Violation], ship: Ship, stays: [Stay], leg: Int) -> Bool {
  every i, a in stays {
    every j, b in stays {
      if i != j and sails(a, leg) and sails(b, leg) and is_too_close(ship, a, b) {
        any violation in found { names_pair(violation, a.id, b.id) }
      }
    }
  }
}

pub spec fn names_pair(violation: Violation, a: Name, b: Name) -> Bool {
  violation is :too_close(it)
    and ((it.container == a and it.other == b) or (it.container == b and it.other == a))
}

// Two entries that are about the same fault, even if they word it differently.
pub spec fn repeats(one: Violation, other: Violation) -> Bool {
  match (one, other) {
    (:slot_taken(a), :slot_taken(b)) => a.container == b.container and a.slot == b.slot
    (:overweight(a), :overweight(b)) => a.stack == b.stack
    (:no_power(a), :no_power(b)) => a.container == b.container
    (:too_close(a), _) => names_pair(other, a.container, a.other)
    else => one == other
  }
}

pub spec fn repeats_none(found: [Violation]) -> Bool {
  every at, violation in found {
    every earlier in 0..at { not repeats(found[earlier], violation) }
  }
}

pub spec fn ids_differ_on(stays: [Stay], leg: Int) -> Bool {
  every i, a in stays {
    every j, b in stays {
      if i != j and sails(a, leg) and sails(b, leg) { a.id != b.id }
    }
  }
}

// No fault is listed twice. That can only be told where the ids on the leg differ, as they do in
// every layout that's sent.
pub spec fn lists_each_once(found: [Violation], stays: [Stay], leg: Int) -> Bool {
  not ids_differ_on(stays, leg) or repeats_none(found)
}
