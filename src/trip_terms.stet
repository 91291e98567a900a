// Where a container is during its trip, for claims. Like terms.stet, none of this is built, and
// none of it may call the code that it judges.
import ./ship { Hull }
import ./terms { share_a_stack, stands_on_every_leg }
import ./voyage { Container, Stay, Voyage }

// The container's stay after its first `count` restows.
pub spec fn stay_after(container: Container, count: Int) -> Stay {
  Container { id, length, kg, is_reefer, cargo, restows, .. } = container
  (last, next) = (restows.get(count - 1), restows.get(count))
  Stay {
    id,
    length,
    bay: last?.bay else container.bay,
    row: last?.row else container.row,
    tier: last?.tier else container.tier,
    kg,
    is_reefer,
    cargo,
    start_port: last?.port else container.load,
    end_port: next?.port else container.discharge,
    ends_in_restow: next is not none,
  }
}

pub spec fn trip_of(container: Container) -> [Stay] {
  range_list(0, container.restows.size + 1).map(count => stay_after(container, count))
}

pub spec fn stays_of(containers: [Container]) -> [Stay] {
  containers.flat_map(container => trip_of(container))
}

// The layout stands on every leg, wherever its restows put each container.
pub spec fn could_be_saved(hull: Hull, voyage: Voyage) -> Bool {
  stands_on_every_leg(hull, stays_of(voyage.containers))
}

// Where the container is on a leg of its trip: it has had every restow up to the port that it just
// left.
pub spec fn stay_during(container: Container, leg: Int) -> Stay {
  stay_after(
    container,
    container.restows.find_where(it => it.port > leg) else container.restows.size,
  )
}

pub spec fn has_restow_at(container: Container, port: Int) -> Bool {
  any restow in container.restows { restow.port == port }
}

pub spec fn arrives_above(upper: Container, below: Container, port: Int) -> Bool {
  (high, low) = (stay_during(upper, port - 1), stay_during(below, port - 1))
  low.tier < high.tier and share_a_stack(high, low)
}

// The crane lifts a container that's discharged or restowed at a port, and whatever is above the
// position that a lifted one arrives in.
pub spec fn is_lifted_at(container: Container, containers: [Container], port: Int) -> Bool {
  decreases stay_during(container, port - 1).tier

  container.load < port <= container.discharge
    and (container.discharge == port or has_restow_at(container, port) or any below in containers {
      arrives_above(container, below, port) and is_lifted_at(below, containers, port)
    })
}

pub spec fn is_moved_at(container: Container, containers: [Container], port: Int) -> Bool {
  is_lifted_at(container, containers, port) and container.discharge != port
}
