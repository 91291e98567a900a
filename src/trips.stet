// The proof that to check a layout's stays is to check its containers, each from where it is on
// that leg.
import ./report_terms { ids_differ_on }
import ./terms { is_extra_move, is_lifted, sails }
import ./trip_terms { has_restow_at, is_lifted_at, is_moved_at, stay_during, stays_of, trip_of }
import ./voyage { Container }

// A container starts where it's loaded, leaves a restow's port in the new position, and never moves
// otherwise.
pub proof fn only_restows_move_a_container(container: Container, port: Int) {
  spec arriving = stay_during(container, port - 1)
  spec leaving = stay_during(container, port)
  spec position = (leaving.bay, leaving.row, leaving.tier)
  claim if port == container.load { position == (container.bay, container.row, container.tier) }
  claim every restow in container.restows {
    if restow.port == port { position == (restow.bay, restow.row, restow.tier) }
  }

  claim has_restow_at(container, port) or position == (arriving.bay, arriving.row, arriving.tier)
}

// A leg has exactly one stay for each container that's aboard, and no other.
pub proof fn each_is_in_one_position(containers: [Container], leg: Int) {
  claim stays_of(containers).filter(it => sails(it, leg))
    == containers.filter(it => it.load <= leg < it.discharge).map(it => stay_during(it, leg))
  decreases containers.size

  if containers.last() is some(last) {
    rest = containers[..containers.size - 1]
    each_is_in_one_position(rest, leg)
    one_stay_sails(last, leg)
  }
}

proof fn which_stay_sails(container: Container, leg: Int) {
  spec count = container.restows.find_where(it => it.port > leg) else container.restows.size
  claim every at, stay in trip_of(container) {
    sails(stay, leg) == (at == count and container.load <= leg < container.discharge)
  }

  claim trip_of(container)[count] == stay_during(container, leg)
}

proof fn one_stay_sails(container: Container, leg: Int) {
  claim trip_of(container).filter(it => sails(it, leg))
    == if container.load <= leg < container.discharge { [stay_during(container, leg)] } else { [] }

  trip = trip_of(container)
  count = container.restows.find_where(it => it.port > leg) else container.restows.size
  prove trip[..count].filter(it => sails(it, leg)) == []
  prove trip[count + 1..].filter(it => sails(it, leg)) == []
}

pub proof fn stays_that_sail(containers: [Container], leg: Int) {
  claim every container in containers { stays_of(containers).has(stay_during(container, leg)) }
  claim every stay in stays_of(containers) {
    if sails(stay, leg) {
      any container in containers {
        container.load <= leg < container.discharge and stay == stay_during(container, leg)
      }
    }
  }

  claim if containers.all_distinct(it => it.id) { ids_differ_on(stays_of(containers), leg) }
  decreases containers.size

  if containers.last() is some(last) {
    rest = containers[..containers.size - 1]
    stays_that_sail(rest, leg)
    prove stays_of(containers) == stays_of(rest) + trip_of(last)
    which_stay_sails(last, leg)
  }
}

pub proof fn how_it_arrives(container: Container, port: Int) {
  spec stay = stay_during(container, port - 1)
  claim sails(stay, port - 1) == (container.load < port <= container.discharge)
  claim (stay.end_port == port) == (container.discharge == port or has_restow_at(container, port))
  claim if stay.end_port == port { stay.ends_in_restow == (container.discharge != port) }
}

pub proof fn lifts_are_the_same(container: Container, containers: [Container], port: Int) {
  claim is_lifted(stay_during(container, port - 1), stays_of(containers), port)
    == is_lifted_at(container, containers, port)
  decreases stay_during(container, port - 1).tier

  stays_that_sail(containers, port - 1)
  prove every below in containers {
    if stay_during(below, port - 1).tier < stay_during(container, port - 1).tier {
      is_lifted(stay_during(below, port - 1), stays_of(containers), port)
        == is_lifted_at(below, containers, port)
    }
  } by {
    lifts_are_the_same(below, containers, port)
  }
}

pub proof fn moves_are_the_same(part: [Container], containers: [Container], port: Int) {
  spec stays = stays_of(containers)
  claim stays_of(part).filter(it => is_extra_move(it, stays, port)).map(it => it.id)
    == part.filter(it => is_moved_at(it, containers, port)).map(it => it.id)

  decreases part.size

  if part.last() is some(last) {
    rest = part[..part.size - 1]
    moves_are_the_same(rest, containers, port)
    prove stays_of(part) == stays_of(rest) + trip_of(last)
    one_stay_sails(last, port - 1)
    how_it_arrives(last, port)
    lifts_are_the_same(last, containers, port)
    prove trip_of(last).filter(it => is_extra_move(it, stays, port))
      == trip_of(last)
        .filter(it => sails(it, port - 1))
        .filter(it => is_extra_move(it, stays, port))
    prove trip_of(last).filter(it => is_extra_move(it, stays, port)).map(it => it.id)
      == if is_moved_at(last, containers, port) { [last.id] } else { [] }
  }
}
