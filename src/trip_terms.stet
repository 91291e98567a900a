// Where a container is during its trip, for claims. Like terms.stet, none of this is built, and
// none of it may call the code that it judges.
import ./voyage { Container, Stay }

// The container's stay after its first `count` restows.
pub spec fn stay_after(container: Container, count: Int) -> Stay {
  Container { id, length, kg, is_reefer, cargo, restows, .. } = container
  (last, next) = (restows.get(count - 1), restows.get(count))
  Stay {
    id,
    length,
    bay: last?.bay else container.bay,
    row: last?.row else container.row,
    tier: last?.tier else container.tier,
    kg,
    is_reefer,
    cargo,
    load: last?.port else container.load,
    discharge: next?.port else container.discharge,
    ends_in_restow: next is not none,
  }
}

pub spec fn trip_of(container: Container) -> [Stay] {
  range_list(0, container.restows.size + 1).map(count => stay_after(container, count))
}

pub spec fn stays_of(containers: [Container]) -> [Stay] {
  containers.flat_map(container => trip_of(container))
}
