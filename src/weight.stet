// Stack weights. Each of a long container's two stacks bears half of it, so sums are kept in half
// kilograms, which are exact.
import ./report_terms { is_true_weight, lists_each_once, lists_overweight }
import ./ship { Place, Ship }
import ./terms { half_kg_on, is_in_stack, sails, stands }
import ./violation { Overweight, Violation }
import ./voyage { Stay }

// The half kilograms that each stack bears on one leg. An empty stack has no entry.
pub type Loads = Map<Place, Int>

// The half kilograms that a container puts on each stack beneath it.
pub fn share(stay: Stay) -> Int {
  if stay.length is :long { stay.kg } else { 2 * stay.kg }
}

pub fn loads_on(stays: [Stay], leg: Int) -> Loads {
  claim every place: Place { (result.get(place) else 0) == half_kg_on(place, stays, leg) }

  var loads = Loads()
  for at, stay in stays {
    invariant every place: Place {
      (loads.get(place) else 0) == half_kg_on(place, stays[..at], leg)
    }

    if not stay.is_aboard(leg) { continue }
    loads.get_or_insert(stay.front().place(), 0) += share(stay)
    if stay.length is :long { loads.get_or_insert(stay.back().place(), 0) += share(stay) }
  }

  loads
}

pub fn violations(ship: Ship, stays: [Stay], leg: Int) -> List<Violation> {
  // Every overweight stack is reported, and no other.
  claim lists_each_once(result, stays, leg)
  claim lists_overweight(result, ship, stays, leg)
  claim every found in result {
    found is :overweight(it) and is_true_weight(it, ship, stays, leg)
  }

  loads = loads_on(stays, leg)
  ship.weight_limits.filter_map((stack, max_kg) => {
    half_kg = loads.get(stack) else 0
    if half_kg <= 2 * max_kg { return none }
    Violation.overweight(Overweight { stack, kg: half_kg.ceil_div(2), max_kg })
  })
}

// No stack passes for want of a limit: where nothing is reported, each stack under a container has
// one, and is within it.
pub proof fn every_load_is_within_a_limit(
  ship: Ship,
  stays: [Stay],
  leg: Int,
  stay: Stay,
  place: Place,
) {
  require stands(ship.hull, stays, leg), violations(ship, stays, leg).is_empty()
  require stays.has(stay), sails(stay, leg), is_in_stack(stay, place)
  claim ship.weight_limits.get(place) is some(max_kg)
    and half_kg_on(place, stays, leg) <= 2 * max_kg
}
