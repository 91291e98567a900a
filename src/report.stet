// All that's found about one layout, leg by leg.
import json { Json }
import ./moves
import ./placement
import ./power
import ./report_terms {
  ids_differ_on, repeats_none, is_true, lists_each_once, lists_misplaced, lists_on_roof,
  lists_overweight, lists_too_close, lists_unpowered,
}
import ./roofs
import ./separation
import ./ship { Cargo, Name, Ship }
import ./terms { is_in_table, keeps_every_rule, meets_every_casting, moves_at, stands, total_moves }
import ./trip_terms { has_restow_at, is_moved_at, stays_of }
import ./trips
import ./violation { Violation, max_listed }
import ./voyage { Container, PortNumber, Stay, Voyage, list_stays }
import ./weight

pub data LegReport {
  from: Name,
  to: Name,
  violations: List<Violation>,
  is_complete: Bool,  // false if the leg has more violations than are listed
}

pub data PortReport { port: Name, extra_moves: Size, moved: List<Name>, restowed: List<Name> }

pub data Report is Json {
  is_acceptable: Bool,  // whether it can be saved as a plan
  is_legal: Bool,       // whether it has no violation at all
  extra_moves: Int,
  legs: List<LegReport>,
  ports: List<PortReport>,
  unlisted_cargo: List<Cargo>,
}

// All that's listed is true, and a complete list misses nothing.
spec fn is_exact(found: LegReport, ship: Ship, stays: [Stay], leg: Int) -> Bool {
  listed = found.violations
  misses_none = lists_misplaced(listed, ship.hull, stays, leg)
    and lists_on_roof(listed, stays, leg)
    and lists_overweight(listed, ship, stays, leg)
    and lists_unpowered(listed, ship, stays, leg)
    and lists_too_close(listed, ship, stays, leg)
  (every violation in listed { is_true(violation, ship, stays, leg) })
    and (misses_none or not found.is_complete)
}

spec fn explains_refusal(found: LegReport, ship: Ship, stays: [Stay], leg: Int) -> Bool {
  stands(ship.hull, stays, leg)
    or found.violations.first() is some(:no_such_slot(_) | :slot_taken(_) | :unsupported(_))
}

spec fn lists_moves(found: PortReport, voyage: Voyage, port: Int) -> Bool {
  containers = voyage.containers
  voyage.ports.get(port) == found.port
    and found.moved == containers.filter(it => is_moved_at(it, containers, port)).map(it => it.id)
    and found.restowed == containers.filter(it => has_restow_at(it, port)).map(it => it.id)
}

// No restow is free, and no box is charged twice at one port.
spec fn charges_each_once(found: PortReport, containers: [Container]) -> Bool {
  found.extra_moves == found.moved.size
    and (every id in found.restowed { found.moved.has(id) })
    and (found.moved.all_distinct(id => id) or not containers.all_distinct(it => it.id))
}

pub fn on(ship: Ship, voyage: Voyage) -> Report {
  spec planned = stays_of(voyage.containers)
  claim result.is_acceptable
    == every leg in 0..voyage.ports.size - 1 { stands(ship.hull, planned, leg) }
  claim result.is_legal
    == every leg in 0..voyage.ports.size - 1 { keeps_every_rule(ship, planned, leg) }

  // A terminal can load what's called legal: no container's corner is on another's bare roof.
  claim if result.is_legal {
    every leg in 0..voyage.ports.size - 1 { meets_every_casting(planned, leg) }
  } by {
    prove every leg in 0..voyage.ports.size - 1 { meets_every_casting(planned, leg) } by {
      roofs.are_where_castings_are_missed(planned, leg)
    }
  }

  // However many violations are left out, a leg that gets the plan refused says why.
  claim every leg, found in result.legs { explains_refusal(found, ship, planned, leg) }

  claim result.legs.size == voyage.ports.size - 1
  claim every leg, found in result.legs {
    found.from == voyage.ports[leg] and found.to == voyage.ports[leg + 1]
  }

  claim every leg, found in result.legs { is_exact(found, ship, planned, leg) }
  claim if voyage.containers.all_distinct(it => it.id) {
    every found in result.legs { repeats_none(found.violations) }
  } by {
    prove every leg in 0..result.legs.size { ids_differ_on(planned, leg) } by {
      trips.stays_that_sail(voyage.containers, leg)
    }
  }

  // Whatever is wrong on other legs, one that breaks a rule shows it, and only a full list is cut.
  claim every leg, found in result.legs {
    found.violations.is_empty() == keeps_every_rule(ship, planned, leg)
  }

  claim every found in result.legs { found.is_complete or found.violations.size == 1_000 }

  claim result.ports.size == voyage.ports.size
  claim every port, found in result.ports { found.extra_moves == moves_at(planned, port) }
  claim every port, found in result.ports { lists_moves(found, voyage, port) }
  claim every found in result.ports { charges_each_once(found, voyage.containers) }

  claim result.extra_moves == total_moves(planned, voyage.ports.size)
  claim every cargo: Cargo {
    result.unlisted_cargo.has(cargo)
      == (not is_in_table(ship, cargo)
        and any container in voyage.containers { container.cargo == cargo })
  }

  stays = list_stays(voyage.containers)
  close_pairs = separation.close_pairs(ship, stays)
  var legs = List<LegReport>(), is_acceptable = true, is_legal = true
  for leg in 0..voyage.leg_count() {
    invariant legs.size == leg
    invariant is_acceptable == every done in 0..leg { stands(ship.hull, stays, done) }
    invariant is_legal == every done in 0..leg { legs[done].violations.is_empty() }
    invariant every done, found in legs {
      found.violations.is_empty() == keeps_every_rule(ship, stays, done)
    }

    invariant every done, found in legs { is_exact(found, ship, stays, done) }
    invariant every done, found in legs { lists_each_once(found.violations, stays, done) }

    var violations = placement.violations(ship.hull, stays, leg)
    if not violations.is_empty() { is_acceptable = false }
    violations += roofs.violations(stays, leg)
    violations += weight.violations(ship, stays, leg)
    violations += power.violations(ship, stays, leg)
    violations += close_pairs.violations(stays, leg)
    prove violations.size > max_listed or lists_too_close(violations, ship, stays, leg)
    prove violations.is_empty() == keeps_every_rule(ship, stays, leg)
    if not violations.is_empty() { is_legal = false }

    is_complete = violations.size <= max_listed
    legs.push(LegReport {
      from: voyage.ports[leg],
      to: voyage.ports[leg + 1],
      violations: copy violations.first_items(max_listed),  // Truncating would keep the memory.
      is_complete,
    })
  }

  ports = List.filled_by(voyage.ports.size, port => on_port(voyage, stays, port))
  extra_moves = ports.sum(call => call.extra_moves)
  unlisted_cargo = separation.unlisted_cargo(ship, voyage.containers.map(it => it.cargo))
  Report { is_acceptable, is_legal, extra_moves, legs, ports, unlisted_cargo }
}

fn on_port(voyage: Voyage, stays: [Stay], port: PortNumber) -> PortReport {
  proved require stays == stays_of(voyage.containers)
  claim result.extra_moves == moves_at(stays, port)
  claim lists_moves(result, voyage, port)
  claim charges_each_once(result, voyage.containers)

  proof trips.moves_are_the_same(voyage.containers, voyage.containers, port)
  moved = moves.extra_at(stays, port)
  restowed = voyage.containers.filter(it => it.is_restowed_at(port)).map(it => it.id)
  PortReport { port: voyage.ports[port], extra_moves: moved.size, moved, restowed }
}
