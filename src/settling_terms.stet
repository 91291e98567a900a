// What settling may do to a layout, for claims. Like terms.stet, none of this is built, and none of
// it may call the code that it judges.
import ./trip_terms { arrives_above, is_lifted_at, stay_during }
import ./voyage { Container, Restow }

pub spec fn restow_count(containers: [Container]) -> Int { containers.sum(it => it.restows.size) }

// It's the same container, and has lost no restow.
pub spec fn keeps_all_of(settled: Container, given: Container) -> Bool {
  Container { ..settled, restows: [] } == Container { ..given, restows: [] }
    and every restow in given.restows { settled.restows.has(restow) }
}

// It's the same container, and has no new restow but `added`.
pub spec fn gains(after: Container, before: Container, added: Restow) -> Bool {
  keeps_all_of(after, before)
    and every restow in after.restows { before.restows.has(restow) or restow == added }
}

// The restow is straight down, and the container arrives above one that's lifted.
pub spec fn drops_a_lifted_box(
  restow: Restow,
  container: Container,
  containers: [Container],
) -> Bool {
  arriving = stay_during(container, restow.port - 1)
  restow.bay == arriving.bay
    and restow.row == arriving.row
    and restow.tier < arriving.tier
    and any below in containers {
      arrives_above(container, below, restow.port) and is_lifted_at(below, containers, restow.port)
    }
}

// The layouts differ only by such restows, at the first `port_count` ports.
pub spec fn only_adds_drops(settled: [Container], given: [Container], port_count: Int) -> Bool {
  settled.size == given.size and every at, container in settled {
    keeps_all_of(container, given[at]) and every restow in container.restows {
      given[at].restows.has(restow)
        or (restow.port < port_count and drops_a_lifted_box(restow, container, settled))
    }
  }
}

pub spec fn differs_only_at(after: Container, before: Container, port: Int) -> Bool {
  keeps_all_of(after, before)
    and every restow in after.restows { before.restows.has(restow) or restow.port == port }
}

// One port's work, judged by the layout as it was.
pub spec fn adds_drops_at(after: [Container], before: [Container], port: Int) -> Bool {
  after.size == before.size and every at, container in after {
    differs_only_at(container, before[at], port) and every restow in container.restows {
      before[at].restows.has(restow) or drops_a_lifted_box(restow, before[at], before)
    }
  }
}
