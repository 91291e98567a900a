// The steps that prove the claims in settling.stet.
import ./moves
import ./placement { Holders, footing }
import ./settling_terms { adds_drops_at, differs_only_at, drops_a_lifted_box, only_adds_drops }
import ./ship { Hull, Slot }
import ./terms { is_supported, occupies, sails, stands }
import ./trip_terms { arrives_above, is_lifted_at, stay_during, stays_of }
import ./trips
import ./voyage { Container, PortNumber, Restow, Stay }

pub spec fn is_held(stay: Stay, holders: Holders) -> Bool {
  holders.has(stay.front()) and holders.has(stay.back())
}

// Settling sets aside only a box that arrives above one that's lifted.
pub proof fn is_over_a_lifted_box(
  container: Container,
  containers: [Container],
  port: PortNumber,
  depths: moves.Depths,
) {
  require moves.describes(depths, stays_of(containers), port)
  require moves.is_in_the_way(stay_during(container, port), port, depths)
  claim stay_during(container, port - 1) == stay_during(container, port)
  claim any below in containers {
    arrives_above(container, below, port) and is_lifted_at(below, containers, port)
  }

  trips.lifts_are_the_same(container, containers, port)
}

// In a layout that stands, a box has firm footing once all those in lower tiers are back.
pub proof fn is_firm(
  hull: Hull,
  containers: [Container],
  leg: Int,
  holders: Holders,
  top: Container,
  slot: Slot,
) {
  require stands(hull, stays_of(containers), leg), containers.has(top)
  require sails(stay_during(top, leg), leg), occupies(stay_during(top, leg), slot)
  require every below in containers {
    if sails(stay_during(below, leg), leg) and stay_during(below, leg).tier < slot.tier {
      is_held(stay_during(below, leg), holders)
    }
  }

  claim footing(hull, holders, slot) is :firm

  trips.stays_that_sail(containers, leg)
  prove is_supported(hull, stays_of(containers), leg, slot)
}

proof fn earlier_legs_are_kept(after: Container, before: Container, port: Int, leg: Int) {
  require differs_only_at(after, before, port), leg < port
  claim stay_during(after, leg).front() == stay_during(before, leg).front()
  claim stay_during(after, leg).length == stay_during(before, leg).length
  decreases leg

  if leg > 0 {
    earlier_legs_are_kept(after, before, port, leg - 1)
    trips.only_restows_move_a_container(after, leg)
    trips.only_restows_move_a_container(before, leg)
  }
}

proof fn lifts_are_kept(after: [Container], before: [Container], port: Int, call: Int, at: Int) {
  require after.size == before.size, 0 <= at < before.size, call <= port
  require every i, container in after { differs_only_at(container, before[i], port) }
  require is_lifted_at(before[at], before, call)
  claim is_lifted_at(after[at], after, call)
  decreases stay_during(before[at], call - 1).tier

  if before.find_where(it => arrives_above(before[at], it, call) and is_lifted_at(it, before, call))
      is some(below) {
    lifts_are_kept(after, before, port, call, below)
    earlier_legs_are_kept(after[at], before[at], port, call - 1)
    earlier_legs_are_kept(after[below], before[below], port, call - 1)
  }
}

proof fn drops_are_kept(
  after: [Container],
  before: [Container],
  port: Int,
  restow: Restow,
  at: Int,
) {
  require after.size == before.size, 0 <= at < before.size, restow.port <= port
  require every i, container in after { differs_only_at(container, before[i], port) }
  require drops_a_lifted_box(restow, before[at], before)
  claim drops_a_lifted_box(restow, after[at], after)

  call = restow.port
  if before.find_where(it => arrives_above(before[at], it, call) and is_lifted_at(it, before, call))
      is some(below) {
    lifts_are_kept(after, before, port, call, below)
    earlier_legs_are_kept(after[at], before[at], port, call - 1)
    earlier_legs_are_kept(after[below], before[below], port, call - 1)
  }
}

// Work at one port changes no earlier leg, so settling can be proved a port at a time.
pub proof fn one_more_port(after: [Container], before: [Container], given: [Container], port: Int) {
  require only_adds_drops(before, given, port), adds_drops_at(after, before, port)
  claim only_adds_drops(after, given, port + 1)

  prove every at, container in after {
    every restow in container.restows {
      if not given[at].restows.has(restow) {
        restow.port <= port and drops_a_lifted_box(restow, container, after)
      }
    }
  } by {
    drops_are_kept(after, before, port, restow, at)
  }
}
