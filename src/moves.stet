// Extra moves: boxes that stay aboard at a port, but have to be lifted off and put back so that the
// crane can reach others.
import ./ship { Name, Place }
import ./terms { is_extra_move, is_in_stack, is_lifted, moves_at, share_a_stack }
import ./voyage { Container, PortNumber }

// For each stack that the crane has to dig into at one port, the lowest tier that it lifts a box
// from.
pub type Depths = Map<Place, Int>

pub spec fn describes(depths: Depths, containers: [Container], port: Int) -> Bool {
  has_only_lifted(depths, containers, port) and every container in containers {
    if is_lifted(container, containers, port) { reaches(depths, container) }
  }
}

spec fn has_only_lifted(depths: Depths, containers: [Container], port: Int) -> Bool {
  every place, tier in depths {
    any container in containers {
      is_lifted(container, containers, port)
        and is_in_stack(container, place)
        and container.tier == tier
    }
  }
}

spec fn reaches(depths: Depths, container: Container) -> Bool {
  depths.get(container.front().place()) is some(front)
    and front <= container.tier
    and depths.get(container.back().place()) is some(back)
    and back <= container.tier
}

// Whether the container stays aboard at this port, above a box that's lifted there.
pub fn is_in_the_way(container: Container, port: PortNumber, depths: Depths) -> Bool {
  container.load < port < container.discharge
    and ((depths.get(container.front().place()) is some(tier) and tier < container.tier)
      or (depths.get(container.back().place()) is some(tier) and tier < container.tier))
}

// This works from the bottom up, because lifting a long box disturbs the stack at its other end
// too.
pub fn depths_at(containers: [Container], port: PortNumber) -> Depths {
  claim describes(result, containers, port)

  arriving = containers
    .filter(container => container.is_aboard(port - 1))
    .sorted_by(container => container.tier)
  var depths = Depths()
  for done, container in arriving {
    invariant has_only_lifted(depths, containers, port)
    invariant every i in 0..done {
      if is_lifted(arriving[i], containers, port) { reaches(depths, arriving[i]) }
    }

    invariant every _, tier in depths {
      every i in done..arriving.size { tier <= arriving[i].tier }
    }

    prove is_lifted(container, containers, port)
      == (container.discharge == port or is_in_the_way(container, port, depths))
    if container.discharge == port or is_in_the_way(container, port, depths) {
      _ = depths.get_or_insert(container.front().place(), container.tier)
      _ = depths.get_or_insert(container.back().place(), container.tier)
    }
  }

  depths
}

// The ids of the boxes that are moved at this port only to reach others.
pub fn extra_at(containers: [Container], port: PortNumber) -> List<Name> {
  // Each counts once, however many it blocks.
  claim result == containers
    .filter(container => is_extra_move(container, containers, port))
    .map(container => container.id)

  claim result.size == moves_at(containers, port)

  depths = depths_at(containers, port)
  prove every container in containers {
    is_in_the_way(container, port, depths) == is_extra_move(container, containers, port)
  }

  containers
    .filter(container => is_in_the_way(container, port, depths))
    .map(container => container.id)
}

// The crane is never stuck: whatever is over a box that's discharged either leaves too, or is
// counted.
pub proof fn no_blocker_is_missed(
  containers: [Container],
  port: PortNumber,
  below: Container,
  above: Container,
) {
  require containers.has(below), containers.has(above), below.discharge == port
  require share_a_stack(above, below), below.tier < above.tier, above.load < port < above.discharge
  claim extra_at(containers, port).has(above.id)
}
