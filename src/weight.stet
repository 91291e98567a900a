// Stack weights. Each of a long container's two stacks bears half of it, so sums are kept in half
// kilograms, which are exact.
import ./report_terms { is_true_weight, lists_each_once, lists_overweight }
import ./ship { Place, Ship }
import ./terms { half_kg_on, is_in_stack, sails, stands }
import ./violation { Overweight, Violation }
import ./voyage { Container }

// The half kilograms that each stack bears on one leg. An empty stack has no entry.
pub type Loads = Map<Place, Int>

// The half kilograms that a container puts on each stack beneath it.
pub fn share(container: Container) -> Int {
  if container.length is :long { container.kg } else { 2 * container.kg }
}

pub fn loads_on(containers: [Container], leg: Int) -> Loads {
  claim every place: Place {
    (result.get(place) else 0) == half_kg_on(place, containers, leg)
  }

  var loads = Loads()
  for at, container in containers {
    invariant every place: Place {
      (loads.get(place) else 0) == half_kg_on(place, containers[..at], leg)
    }

    if not container.is_aboard(leg) { continue }
    loads.get_or_insert(container.front().place(), 0) += share(container)
    if container.length is :long {
      loads.get_or_insert(container.back().place(), 0) += share(container)
    }
  }

  loads
}

pub fn violations(ship: Ship, containers: [Container], leg: Int) -> List<Violation> {
  // Every overweight stack is reported, and no other.
  claim lists_each_once(result, containers)
  claim lists_overweight(result, ship, containers, leg)
  claim every found in result {
    found is :overweight(it) and is_true_weight(it, ship, containers, leg)
  }

  loads = loads_on(containers, leg)
  ship.weight_limits.filter_map((stack, max_kg) => {
    half_kg = loads.get(stack) else 0
    if half_kg <= 2 * max_kg { return none }
    Violation.overweight(Overweight { stack, kg: half_kg.ceil_div(2), max_kg })
  })
}

// No stack passes for want of a limit: where nothing is reported, each stack under a container has
// one, and is within it.
pub proof fn every_load_is_within_a_limit(
  ship: Ship,
  containers: [Container],
  leg: Int,
  container: Container,
  place: Place,
) {
  require stands(ship.hull, containers, leg), violations(ship, containers, leg).is_empty()
  require containers.has(container), sails(container, leg), is_in_stack(container, place)
  claim ship.weight_limits.get(place) is some(max_kg)
    and half_kg_on(place, containers, leg) <= 2 * max_kg
}
