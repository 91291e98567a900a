// Extra moves: boxes that stay aboard at a port, but are lifted off and put back, either to restow
// them or so that the crane can reach others.
import ./ship { Name, Place }
import ./terms { is_extra_move, is_in_stack, is_lifted, moves_at, share_a_stack }
import ./voyage { Stay, PortNumber }

// For each stack that the crane has to dig into at one port, the lowest tier that it lifts a box
// from.
pub type Depths = Map<Place, Int>

pub spec fn describes(depths: Depths, stays: [Stay], port: Int) -> Bool {
  has_only_lifted(depths, stays, port) and every stay in stays {
    if is_lifted(stay, stays, port) { reaches(depths, stay) }
  }
}

spec fn has_only_lifted(depths: Depths, stays: [Stay], port: Int) -> Bool {
  every place, tier in depths {
    any stay in stays {
      is_lifted(stay, stays, port) and is_in_stack(stay, place) and stay.tier == tier
    }
  }
}

spec fn reaches(depths: Depths, stay: Stay) -> Bool {
  depths.get(stay.front().place()) is some(front)
    and front <= stay.tier
    and depths.get(stay.back().place()) is some(back)
    and back <= stay.tier
}

// Whether the container keeps its position at this port, above a box that's lifted there.
pub fn is_in_the_way(stay: Stay, port: PortNumber, depths: Depths) -> Bool {
  stay.start_port < port < stay.end_port
    and ((depths.get(stay.front().place()) is some(tier) and tier < stay.tier)
      or (depths.get(stay.back().place()) is some(tier) and tier < stay.tier))
}

// This works from the bottom up, because lifting a long box disturbs the stack at its other end
// too.
pub fn depths_at(stays: [Stay], port: PortNumber) -> Depths {
  claim describes(result, stays, port)

  arriving = stays.filter(stay => stay.is_aboard(port - 1)).sorted_by(stay => stay.tier)
  var depths = Depths()
  for done, stay in arriving {
    invariant has_only_lifted(depths, stays, port)
    invariant every i in 0..done {
      if is_lifted(arriving[i], stays, port) { reaches(depths, arriving[i]) }
    }

    invariant every _, tier in depths {
      every i in done..arriving.size { tier <= arriving[i].tier }
    }

    prove is_lifted(stay, stays, port)
      == (stay.end_port == port or is_in_the_way(stay, port, depths))
    if stay.end_port == port or is_in_the_way(stay, port, depths) {
      _ = depths.get_or_insert(stay.front().place(), stay.tier)
      _ = depths.get_or_insert(stay.back().place(), stay.tier)
    }
  }

  depths
}

fn is_moved(stay: Stay, port: PortNumber, depths: Depths) -> Bool {
  (stay.ends_in_restow and stay.end_port == port) or is_in_the_way(stay, port, depths)
}

// The ids of the boxes that are restowed at this port, or moved only to reach others.
pub fn extra_at(stays: [Stay], port: PortNumber) -> List<Name> {
  // Each counts once, however many it blocks.
  claim result == stays.filter(stay => is_extra_move(stay, stays, port)).map(stay => stay.id)

  claim result.size == moves_at(stays, port)

  depths = depths_at(stays, port)
  prove every stay in stays {
    is_moved(stay, port, depths) == is_extra_move(stay, stays, port)
  }

  stays.filter(stay => is_moved(stay, port, depths)).map(stay => stay.id)
}

// The crane is never stuck: where a box is discharged or restowed, each one that keeps its position
// above it is counted.
pub proof fn no_blocker_is_missed(stays: [Stay], port: PortNumber, below: Stay, above: Stay) {
  require stays.has(below), stays.has(above), below.end_port == port
  require share_a_stack(above, below),
    below.tier < above.tier,
    above.start_port < port < above.end_port
  claim extra_at(stays, port).has(above.id)
}
