// The proof that a container in a legal slot adds only its own moves to an accepted plan. Nothing
// is above a free slot, so lifting it never means lifting another.
import ./plan
import ./ship { Ship, Slot }
import ./terms {
  is_extra_move, is_lifted, may_add, moves_at, sail_together, share_a_stack, stands_on_every_leg,
  times_moved, total_moves,
}
import ./voyage { Stay, max_ports }

// On any voyage that's long enough for it, `placed` raises the total of extra moves by `cost`.
pub spec fn adds_moves(placed: Stay, stays: [Stay], cost: Int) -> Bool {
  every port_count in placed.end_port..max_ports + 1 {
    total_moves(stays + [placed], port_count) == total_moves(stays, port_count) + cost
  }
}

pub proof fn are_its_own(ship: Ship, stays: [Stay], placed: Stay) {
  require may_add(ship, stays, placed), stands_on_every_leg(ship.hull, stays)
  require not placed.ends_in_restow
  claim adds_moves(placed, stays, times_moved(placed, stays, placed.end_port))

  prove every other in stays { not is_ever_over(other, placed) } by {
    nothing_is_over_a_free_slot(ship, stays, placed, other)
  }

  prove every port_count in placed.end_port..max_ports + 1 {
    total_moves(stays + [placed], port_count)
      == total_moves(stays, port_count) + times_moved(placed, stays, placed.end_port)
  } by {
    add_up(stays, placed, port_count)
  }
}

spec fn is_ever_over(above: Stay, below: Stay) -> Bool {
  sail_together(above, below) and share_a_stack(above, below) and below.tier < above.tier
}

proof fn nothing_is_over_a_free_slot(ship: Ship, stays: [Stay], placed: Stay, other: Stay) {
  require may_add(ship, stays, placed), stands_on_every_leg(ship.hull, stays)
  require stays.has(other)
  claim not is_ever_over(other, placed)

  if is_ever_over(other, placed) {
    leg = max(other.start_port, placed.start_port)
    slot = Slot { bay: max(other.bay, placed.bay), row: other.row, tier: other.tier }
    plan.is_solid_to_the_floor(ship.hull, stays, leg, other, slot, placed.tier)
  }
}

proof fn lifts_no_other(stays: [Stay], placed: Stay, other: Stay, port: Int) {
  require every above in stays { not is_ever_over(above, placed) }
  require stays.has(other) or other == placed
  claim is_lifted(other, stays + [placed], port) == is_lifted(other, stays, port)
  decreases other.tier

  prove every below in stays {
    if below.tier < other.tier {
      is_lifted(below, stays + [placed], port) == is_lifted(below, stays, port)
    }
  } by {
    lifts_no_other(stays, placed, below, port)
  }
}

proof fn add_up(stays: [Stay], placed: Stay, port_count: Int) {
  require port_count >= 0, every above in stays { not is_ever_over(above, placed) }
  require not placed.ends_in_restow
  claim total_moves(stays + [placed], port_count)
    == total_moves(stays, port_count) + times_moved(placed, stays, min(port_count, placed.end_port))
  decreases port_count

  if port_count > 0 {
    port = port_count - 1
    add_up(stays, placed, port)
    prove every other in stays + [placed] {
      is_extra_move(other, stays + [placed], port) == is_extra_move(other, stays, port)
    } by {
      lifts_no_other(stays, placed, other, port)
    }

    prove moves_at(stays + [placed], port)
      == moves_at(stays, port) + Int(is_extra_move(placed, stays, port))
  }
}
