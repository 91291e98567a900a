// Power for refrigerated containers.
import ./report_terms { is_true_lack_of_power, lists_each_once, lists_unpowered }
import ./ship { Ship }
import ./terms { lacks_power, sails }
import ./violation { InSlot, Violation }
import ./voyage { Stay }

// A long container can plug in at either end.
pub fn is_unpowered(ship: Ship, stay: Stay) -> Bool {
  claim result == lacks_power(ship, stay)

  stay.is_reefer and not ship.outlets.has(stay.front()) and not ship.outlets.has(stay.back())
}

pub fn violations(ship: Ship, stays: [Stay], leg: Int) -> List<Violation> {
  // Every refrigerated container without power is reported, and no other.
  claim lists_each_once(result, stays, leg)
  claim lists_unpowered(result, ship, stays, leg)
  claim every found in result {
    found is :no_power(it) and is_true_lack_of_power(it, ship, stays, leg)
  }

  claim result.size == stays.count(stay => sails(stay, leg) and lacks_power(ship, stay))

  stays
    .filter(stay => stay.is_aboard(leg) and is_unpowered(ship, stay))
    .map(stay => Violation.no_power(InSlot { container: stay.id, slot: stay.front() }))
}
