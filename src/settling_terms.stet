// What settling may do to a layout, for claims, and the proof that it can be shown a port at a
// time. None of this is built, and none of it may call the code that it judges.
import ./trip_terms { arrives_above, is_lifted_at, stay_during }
import ./trips
import ./voyage { Container, Restow }

pub spec fn restow_count(containers: [Container]) -> Int { containers.sum(it => it.restows.size) }

// It's the same container, and has lost no restow.
pub spec fn keeps_all_of(settled: Container, given: Container) -> Bool {
  Container { ..settled, restows: [] } == Container { ..given, restows: [] }
    and every restow in given.restows { settled.restows.has(restow) }
}

// The restow is straight down, and the container arrives above one that's lifted.
pub spec fn drops_a_lifted_box(
  restow: Restow,
  container: Container,
  containers: [Container],
) -> Bool {
  arriving = stay_during(container, restow.port - 1)
  restow.bay == arriving.bay
    and restow.row == arriving.row
    and restow.tier < arriving.tier
    and any below in containers {
      arrives_above(container, below, restow.port) and is_lifted_at(below, containers, restow.port)
    }
}

// The layouts differ only by such restows, at the first `port_count` ports.
pub spec fn only_adds_drops(settled: [Container], given: [Container], port_count: Int) -> Bool {
  settled.size == given.size and every at, container in settled {
    keeps_all_of(container, given[at]) and every restow in container.restows {
      given[at].restows.has(restow)
        or (restow.port < port_count and drops_a_lifted_box(restow, container, settled))
    }
  }
}

pub spec fn differs_only_at(after: Container, before: Container, port: Int) -> Bool {
  keeps_all_of(after, before)
    and every restow in after.restows { before.restows.has(restow) or restow.port == port }
}

// One port's work, judged by the layout as it was.
pub spec fn adds_drops_at(after: [Container], before: [Container], port: Int) -> Bool {
  after.size == before.size and every at, container in after {
    differs_only_at(container, before[at], port) and every restow in container.restows {
      before[at].restows.has(restow) or drops_a_lifted_box(restow, before[at], before)
    }
  }
}

proof fn earlier_legs_are_kept(after: Container, before: Container, port: Int, leg: Int) {
  require differs_only_at(after, before, port), leg < port
  claim stay_during(after, leg).front() == stay_during(before, leg).front()
  claim stay_during(after, leg).length == stay_during(before, leg).length
  decreases leg

  if leg > 0 {
    earlier_legs_are_kept(after, before, port, leg - 1)
    trips.only_restows_move_a_container(after, leg)
    trips.only_restows_move_a_container(before, leg)
  }
}

proof fn lifts_are_kept(after: [Container], before: [Container], port: Int, call: Int, at: Int) {
  require after.size == before.size, 0 <= at < before.size, call <= port
  require every i, container in after { differs_only_at(container, before[i], port) }
  require is_lifted_at(before[at], before, call)
  claim is_lifted_at(after[at], after, call)
  decreases stay_during(before[at], call - 1).tier

  if before.find_where(it => arrives_above(before[at], it, call) and is_lifted_at(it, before, call))
      is some(below) {
    lifts_are_kept(after, before, port, call, below)
    earlier_legs_are_kept(after[at], before[at], port, call - 1)
    earlier_legs_are_kept(after[below], before[below], port, call - 1)
  }
}

proof fn drops_are_kept(
  after: [Container],
  before: [Container],
  port: Int,
  restow: Restow,
  at: Int,
) {
  require after.size == before.size, 0 <= at < before.size, restow.port <= port
  require every i, container in after { differs_only_at(container, before[i], port) }
  require drops_a_lifted_box(restow, before[at], before)
  claim drops_a_lifted_box(restow, after[at], after)

  call = restow.port
  if before.find_where(it => arrives_above(before[at], it, call) and is_lifted_at(it, before, call))
      is some(below) {
    lifts_are_kept(after, before, port, call, below)
    earlier_legs_are_kept(after[at], before[at], port, call - 1)
    earlier_legs_are_kept(after[below], before[below], port, call - 1)
  }
}

pub proof fn one_more_port(after: [Container], before: [Container], given: [Container], port: Int) {
  require only_adds_drops(before, given, port), adds_drops_at(after, before, port)
  claim only_adds_drops(after, given, port + 1)

  prove every at, container in after {
    every restow in container.restows {
      if not given[at].restows.has(restow) {
        restow.port <= port and drops_a_lifted_box(restow, container, after)
      }
    }
  } by {
    drops_are_kept(after, before, port, restow, at)
  }
}
