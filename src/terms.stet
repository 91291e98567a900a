// The stowage rules in the spec's own terms, for claims. None of this is built, and none of it may
// call the code that it judges.
import ./ship { Cargo, Hull, Place, Separation, Ship, Slot }
import ./voyage { Stay }

pub spec fn sails(stay: Stay, leg: Int) -> Bool { stay.start_port <= leg and leg < stay.end_port }

// A long container occupies both of its slots.
pub spec fn occupies(stay: Stay, slot: Slot) -> Bool {
  slot.row == stay.row
    and slot.tier == stay.tier
    and (slot.bay == stay.bay or (stay.length is :long and slot.bay == stay.bay + 1))
}

pub spec fn has_slot(hull: Hull, slot: Slot) -> Bool {
  hull.stacks.get(Place { bay: slot.bay, row: slot.row }) is some(tiers)
    and tiers.bottom <= slot.tier <= tiers.top
}

// A slot is supported by the ship itself, or by a container right beneath it.
pub spec fn is_supported(hull: Hull, stays: [Stay], leg: Int, slot: Slot) -> Bool {
  hull.stacks.get(Place { bay: slot.bay, row: slot.row })?.bottom == slot.tier
    or any below in stays {
      sails(below, leg)
        and below.tier + 1 == slot.tier
        and occupies(below, Slot { ..slot, tier: below.tier })
    }
}

// On this leg, every slot that's in use is the ship's, is supported, and has just one container.
pub spec fn stands(hull: Hull, stays: [Stay], leg: Int) -> Bool {
  every i, stay in stays {
    every slot: Slot {
      if sails(stay, leg) and occupies(stay, slot) {
        has_slot(hull, slot) and is_supported(hull, stays, leg, slot) and every j, other in stays {
          j == i or not (sails(other, leg) and occupies(other, slot))
        }
      }
    }
  }
}

// This is the central rule. For a whole layout, it's `trip_terms.could_be_saved`.
pub spec fn stands_on_every_leg(hull: Hull, stays: [Stay]) -> Bool {
  every leg: Int { stands(hull, stays, leg) }
}

// On this leg, one of the upper container's slots is right above a long container. Only a long one
// in the same two bays may stand there.
pub spec fn is_on_roof(upper: Stay, slot: Slot, stays: [Stay], leg: Int) -> Bool {
  occupies(upper, slot) and any below in stays {
    sails(below, leg)
      and below.length is :long
      and below.tier + 1 == slot.tier
      and occupies(below, Slot { ..slot, tier: below.tier })
      and not (upper.length is :long and upper.bay == below.bay)
  }
}

pub spec fn keeps_off_roofs(stays: [Stay], leg: Int) -> Bool {
  every stay in stays {
    every slot: Slot {
      not (sails(stay, leg) and is_on_roof(stay, slot, stays, leg))
    }
  }
}

// The same harm as a terminal sees it: a corner of the upper container comes down between the
// corners of the one beneath, where that has no casting. A bay runs from its number to the next.
pub spec fn misses_castings(upper: Stay, below: Stay) -> Bool {
  upper.row == below.row
    and upper.tier == below.tier + 1
    and (below.bay < upper.bay < far_corner(below)
      or below.bay < far_corner(upper) < far_corner(below))
}

spec fn far_corner(stay: Stay) -> Int {
  stay.bay + if stay.length is :long { 2 } else { 1 }
}

pub spec fn meets_every_casting(stays: [Stay], leg: Int) -> Bool {
  every upper in stays {
    every below in stays {
      not (sails(upper, leg) and sails(below, leg) and misses_castings(upper, below))
    }
  }
}

pub spec fn is_in_stack(stay: Stay, place: Place) -> Bool {
  occupies(stay, Slot { bay: place.bay, row: place.row, tier: stay.tier })
}

// Twice the weight on a stack: all of each short container in it, and half of each long one.
pub spec fn half_kg_on(place: Place, stays: [Stay], leg: Int) -> Int {
  stays.sum(stay => {
    if not sails(stay, leg) or not is_in_stack(stay, place) { return 0 }
    if stay.length is :long { stay.kg } else { 2 * stay.kg }
  })
}

pub spec fn is_overweight(ship: Ship, place: Place, stays: [Stay], leg: Int) -> Bool {
  ship.weight_limits.get(place) is some(max_kg) and half_kg_on(place, stays, leg) > 2 * max_kg
}

pub spec fn lacks_power(ship: Ship, stay: Stay) -> Bool {
  stay.is_reefer and every outlet in ship.outlets { not occupies(stay, outlet) }
}

pub spec fn sail_together(a: Stay, b: Stay) -> Bool {
  max(a.start_port, b.start_port) < min(a.end_port, b.end_port)
}

// Separation is checked from both slots of a long container.
pub spec fn are_within(a: Stay, b: Stay, distance: Int) -> Bool {
  (a.row - b.row).abs() < distance
    and (a.tier - b.tier).abs() < distance
    and ((a.bay - b.bay).abs() < distance
      or (a.length is :long and (a.bay + 1 - b.bay).abs() < distance)
      or (b.length is :long and (a.bay - (b.bay + 1)).abs() < distance))
}

pub spec fn breaks(line: Separation, a: Stay, b: Stay) -> Bool {
  a.cargo == line.first
    and b.cargo == line.second
    and sail_together(a, b)
    and are_within(a, b, line.distance)
}

pub spec fn is_too_close(ship: Ship, a: Stay, b: Stay) -> Bool {
  any line in ship.separations { breaks(line, a, b) or breaks(line, b, a) }
}

pub spec fn is_in_table(ship: Ship, cargo: Cargo) -> Bool {
  any line in ship.separations { line.first == cargo or line.second == cargo }
}

pub spec fn share_a_stack(a: Stay, b: Stay) -> Bool {
  a.row == b.row
    and (a.bay == b.bay
      or (a.length is :long and a.bay + 1 == b.bay)
      or (b.length is :long and b.bay + 1 == a.bay))
}

// The crane lifts a box that arrives at a port if it's discharged or restowed there, either of
// which ends its stay, or if it's above another that the crane lifts.
pub spec fn is_lifted(stay: Stay, stays: [Stay], port: Int) -> Bool {
  decreases stay.tier

  sails(stay, port - 1)
    and (stay.end_port == port or any below in stays {
      below.tier < stay.tier and share_a_stack(stay, below) and is_lifted(below, stays, port)
    })
}

pub spec fn is_extra_move(stay: Stay, stays: [Stay], port: Int) -> Bool {
  is_lifted(stay, stays, port) and (stay.end_port != port or stay.ends_in_restow)
}

pub spec fn moves_at(stays: [Stay], port: Int) -> Int {
  stays.count(stay => is_extra_move(stay, stays, port))
}

pub spec fn total_moves(stays: [Stay], port_count: Int) -> Int {
  range_list(0, port_count).sum(port => moves_at(stays, port))
}

// How often one box is in the way, at the first `port_count` ports.
pub spec fn times_moved(stay: Stay, stays: [Stay], port_count: Int) -> Int {
  range_list(0, port_count).count(port => is_extra_move(stay, stays, port))
}

// On this leg, the slots that one more container would occupy are the ship's, free and supported,
// none is on a roof, and it overloads no stack.
pub spec fn fits_on_leg(ship: Ship, stays: [Stay], leg: Int, extra: Stay) -> Bool {
  every slot: Slot {
    if occupies(extra, slot) {
      has_slot(ship.hull, slot)
        and is_supported(ship.hull, stays, leg, slot)
        and not is_on_roof(extra, slot, stays, leg)
        and (every other in stays { not (sails(other, leg) and occupies(other, slot)) })
        and not is_overweight(ship, Place { bay: slot.bay, row: slot.row }, stays + [extra], leg)
    }
  }
}

pub spec fn may_add(ship: Ship, stays: [Stay], extra: Stay) -> Bool {
  not lacks_power(ship, extra)
    and (every other in stays { not is_too_close(ship, extra, other) })
    and every leg in extra.start_port..extra.end_port { fits_on_leg(ship, stays, leg, extra) }
}

pub spec fn keeps_cargo_apart(ship: Ship, stays: [Stay], leg: Int) -> Bool {
  every i, a in stays {
    every j, b in stays {
      if i != j and sails(a, leg) and sails(b, leg) { not is_too_close(ship, a, b) }
    }
  }
}

pub spec fn keeps_every_rule(ship: Ship, stays: [Stay], leg: Int) -> Bool {
  stands(ship.hull, stays, leg)
    and keeps_off_roofs(stays, leg)
    and (every place: Place { not is_overweight(ship, place, stays, leg) })
    and (every stay in stays { not (sails(stay, leg) and lacks_power(ship, stay)) })
    and keeps_cargo_apart(ship, stays, leg)
}
