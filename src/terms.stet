// The stowage rules in the spec's own terms, for claims. None of this is built, and none of it may
// call the code that it judges.
import ./ship { Cargo, Hull, Place, Separation, Ship, Slot }
import ./voyage { Container }

pub spec fn sails(container: Container, leg: Int) -> Bool {
  container.load <= leg and leg < container.discharge
}

// A long container occupies both of its slots.
pub spec fn occupies(container: Container, slot: Slot) -> Bool {
  slot.row == container.row
    and slot.tier == container.tier
    and (slot.bay == container.bay or (container.length is :long and slot.bay == container.bay + 1))
}

pub spec fn has_slot(hull: Hull, slot: Slot) -> Bool {
  hull.stacks.get(Place { bay: slot.bay, row: slot.row }) is some(tiers)
    and tiers.bottom <= slot.tier <= tiers.top
}

// A slot is supported by the ship itself, or by a container right beneath it.
pub spec fn is_supported(hull: Hull, containers: [Container], leg: Int, slot: Slot) -> Bool {
  hull.stacks.get(Place { bay: slot.bay, row: slot.row })?.bottom == slot.tier
    or any below in containers {
      sails(below, leg)
        and below.tier + 1 == slot.tier
        and occupies(below, Slot { ..slot, tier: below.tier })
    }
}

// On this leg, every slot that's in use is the ship's, is supported, and has just one container.
pub spec fn stands(hull: Hull, containers: [Container], leg: Int) -> Bool {
  every i, container in containers {
    every slot: Slot {
      if sails(container, leg) and occupies(container, slot) {
        has_slot(hull, slot)
          and is_supported(hull, containers, leg, slot)
          and every j, other in containers {
            j == i or not (sails(other, leg) and occupies(other, slot))
          }
      }
    }
  }
}

// On this leg, one of the upper container's slots is right above a long container. Only a long one
// in the same two bays may stand there.
pub spec fn is_on_roof(upper: Container, slot: Slot, containers: [Container], leg: Int) -> Bool {
  occupies(upper, slot) and any below in containers {
    sails(below, leg)
      and below.length is :long
      and below.tier + 1 == slot.tier
      and occupies(below, Slot { ..slot, tier: below.tier })
      and not (upper.length is :long and upper.bay == below.bay)
  }
}

pub spec fn keeps_off_roofs(containers: [Container], leg: Int) -> Bool {
  every container in containers {
    every slot: Slot {
      not (sails(container, leg) and is_on_roof(container, slot, containers, leg))
    }
  }
}

// The same harm as a terminal sees it: a corner of the upper container comes down between the
// corners of the one beneath, where that has no casting. A bay runs from its number to the next.
pub spec fn misses_castings(upper: Container, below: Container) -> Bool {
  upper.row == below.row
    and upper.tier == below.tier + 1
    and (below.bay < upper.bay < far_corner(below)
      or below.bay < far_corner(upper) < far_corner(below))
}

spec fn far_corner(container: Container) -> Int {
  container.bay + if container.length is :long { 2 } else { 1 }
}

pub spec fn meets_every_casting(containers: [Container], leg: Int) -> Bool {
  every upper in containers {
    every below in containers {
      not (sails(upper, leg) and sails(below, leg) and misses_castings(upper, below))
    }
  }
}

pub spec fn is_in_stack(container: Container, place: Place) -> Bool {
  occupies(container, Slot { bay: place.bay, row: place.row, tier: container.tier })
}

// Twice the weight on a stack: all of each short container in it, and half of each long one.
pub spec fn half_kg_on(place: Place, containers: [Container], leg: Int) -> Int {
  containers.sum(container => {
    if not sails(container, leg) or not is_in_stack(container, place) { return 0 }
    if container.length is :long { container.kg } else { 2 * container.kg }
  })
}

pub spec fn is_overweight(ship: Ship, place: Place, containers: [Container], leg: Int) -> Bool {
  ship.weight_limits.get(place) is some(max_kg) and half_kg_on(place, containers, leg) > 2 * max_kg
}

pub spec fn lacks_power(ship: Ship, container: Container) -> Bool {
  container.is_reefer and every outlet in ship.outlets { not occupies(container, outlet) }
}

pub spec fn sail_together(a: Container, b: Container) -> Bool {
  max(a.load, b.load) < min(a.discharge, b.discharge)
}

// Separation is checked from both slots of a long container.
pub spec fn are_within(a: Container, b: Container, distance: Int) -> Bool {
  (a.row - b.row).abs() < distance
    and (a.tier - b.tier).abs() < distance
    and ((a.bay - b.bay).abs() < distance
      or (a.length is :long and (a.bay + 1 - b.bay).abs() < distance)
      or (b.length is :long and (a.bay - (b.bay + 1)).abs() < distance))
}

pub spec fn breaks(line: Separation, a: Container, b: Container) -> Bool {
  a.cargo == line.first
    and b.cargo == line.second
    and sail_together(a, b)
    and are_within(a, b, line.distance)
}

pub spec fn is_too_close(ship: Ship, a: Container, b: Container) -> Bool {
  any line in ship.separations { breaks(line, a, b) or breaks(line, b, a) }
}

pub spec fn is_in_table(ship: Ship, cargo: Cargo) -> Bool {
  any line in ship.separations { line.first == cargo or line.second == cargo }
}

pub spec fn share_a_stack(a: Container, b: Container) -> Bool {
  a.row == b.row
    and (a.bay == b.bay
      or (a.length is :long and a.bay + 1 == b.bay)
      or (b.length is :long and b.bay + 1 == a.bay))
}

// The crane lifts a box that arrives at a port if it's discharged there, or if it's above another
// that the crane lifts.
pub spec fn is_lifted(container: Container, containers: [Container], port: Int) -> Bool {
  decreases container.tier

  sails(container, port - 1)
    and (container.discharge == port or any below in containers {
      below.tier < container.tier
        and share_a_stack(container, below)
        and is_lifted(below, containers, port)
    })
}

pub spec fn is_extra_move(container: Container, containers: [Container], port: Int) -> Bool {
  is_lifted(container, containers, port) and container.discharge != port
}

pub spec fn moves_at(containers: [Container], port: Int) -> Int {
  containers.count(container => is_extra_move(container, containers, port))
}

pub spec fn total_moves(containers: [Container], port_count: Int) -> Int {
  range_list(0, port_count).sum(port => moves_at(containers, port))
}

// How often one box is in the way, at the first `port_count` ports.
pub spec fn times_moved(container: Container, containers: [Container], port_count: Int) -> Int {
  range_list(0, port_count).count(port => is_extra_move(container, containers, port))
}

// On this leg, the slots that one more container would occupy are the ship's, free and supported,
// none is on a roof, and it overloads no stack.
pub spec fn fits_on_leg(ship: Ship, containers: [Container], leg: Int, extra: Container) -> Bool {
  every slot: Slot {
    if occupies(extra, slot) {
      has_slot(ship.hull, slot)
        and is_supported(ship.hull, containers, leg, slot)
        and not is_on_roof(extra, slot, containers, leg)
        and (every other in containers { not (sails(other, leg) and occupies(other, slot)) })
        and not is_overweight(
          ship,
          Place { bay: slot.bay, row: slot.row },
          containers + [extra],
          leg,
        )
    }
  }
}

pub spec fn may_add(ship: Ship, containers: [Container], extra: Container) -> Bool {
  not lacks_power(ship, extra)
    and (every other in containers { not is_too_close(ship, extra, other) })
    and every leg in extra.load..extra.discharge { fits_on_leg(ship, containers, leg, extra) }
}

pub spec fn keeps_cargo_apart(ship: Ship, containers: [Container], leg: Int) -> Bool {
  every i, a in containers {
    every j, b in containers {
      if i != j and sails(a, leg) and sails(b, leg) { not is_too_close(ship, a, b) }
    }
  }
}

pub spec fn keeps_every_rule(ship: Ship, containers: [Container], leg: Int) -> Bool {
  stands(ship.hull, containers, leg)
    and keeps_off_roofs(containers, leg)
    and (every place: Place { not is_overweight(ship, place, containers, leg) })
    and (every container in containers {
      not (sails(container, leg) and lacks_power(ship, container))
    })
    and keeps_cargo_apart(ship, containers, leg)
}
