// The proof that a container in a legal slot adds only its own moves to an accepted plan. Nothing
// is above a free slot, so lifting it never means lifting another.
import ./plan
import ./ship { Ship, Slot }
import ./terms {
  is_extra_move, is_lifted, may_add, moves_at, sail_together, share_a_stack, stands, times_moved,
  total_moves,
}
import ./voyage { Container, max_ports }

// On any voyage that's long enough for it, `placed` raises the total of extra moves by `cost`.
pub spec fn adds_moves(placed: Container, containers: [Container], cost: Int) -> Bool {
  every port_count in placed.discharge..max_ports + 1 {
    total_moves(containers + [placed], port_count) == total_moves(containers, port_count) + cost
  }
}

pub proof fn are_its_own(ship: Ship, containers: [Container], placed: Container) {
  require may_add(ship, containers, placed), every leg: Int { stands(ship.hull, containers, leg) }
  claim adds_moves(placed, containers, times_moved(placed, containers, placed.discharge))

  prove every other in containers { not is_ever_over(other, placed) } by {
    nothing_is_over_a_free_slot(ship, containers, placed, other)
  }

  prove every port_count in placed.discharge..max_ports + 1 {
    total_moves(containers + [placed], port_count)
      == total_moves(containers, port_count) + times_moved(placed, containers, placed.discharge)
  } by {
    add_up(containers, placed, port_count)
  }
}

spec fn is_ever_over(above: Container, below: Container) -> Bool {
  sail_together(above, below) and share_a_stack(above, below) and below.tier < above.tier
}

proof fn nothing_is_over_a_free_slot(
  ship: Ship,
  containers: [Container],
  placed: Container,
  other: Container,
) {
  require may_add(ship, containers, placed), every leg: Int { stands(ship.hull, containers, leg) }
  require containers.has(other)
  claim not is_ever_over(other, placed)

  if is_ever_over(other, placed) {
    leg = max(other.load, placed.load)
    slot = Slot { bay: max(other.bay, placed.bay), row: other.row, tier: other.tier }
    plan.is_solid_to_the_floor(ship.hull, containers, leg, other, slot, placed.tier)
  }
}

proof fn lifts_no_other(containers: [Container], placed: Container, other: Container, port: Int) {
  require every above in containers { not is_ever_over(above, placed) }
  require containers.has(other) or other == placed
  claim is_lifted(other, containers + [placed], port) == is_lifted(other, containers, port)
  decreases other.tier

  prove every below in containers {
    if below.tier < other.tier {
      is_lifted(below, containers + [placed], port) == is_lifted(below, containers, port)
    }
  } by {
    lifts_no_other(containers, placed, below, port)
  }
}

proof fn add_up(containers: [Container], placed: Container, port_count: Int) {
  require port_count >= 0, every above in containers { not is_ever_over(above, placed) }
  claim total_moves(containers + [placed], port_count)
    == total_moves(containers, port_count)
      + times_moved(placed, containers, min(port_count, placed.discharge))
  decreases port_count

  if port_count > 0 {
    port = port_count - 1
    add_up(containers, placed, port)
    prove every other in containers + [placed] {
      is_extra_move(other, containers + [placed], port) == is_extra_move(other, containers, port)
    } by {
      lifts_no_other(containers, placed, other, port)
    }

    prove moves_at(containers + [placed], port)
      == moves_at(containers, port) + Int(is_extra_move(placed, containers, port))
  }
}
