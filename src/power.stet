// Power for refrigerated containers.
import ./report_terms { is_true_lack_of_power, lists_each_once, lists_unpowered }
import ./ship { Ship }
import ./terms { lacks_power, sails }
import ./violation { InSlot, Violation }
import ./voyage { Container }

// A long container can plug in at either end.
pub fn is_unpowered(ship: Ship, container: Container) -> Bool {
  claim result == lacks_power(ship, container)

  container.is_reefer
    and not ship.outlets.has(container.front())
    and not ship.outlets.has(container.back())
}

pub fn violations(ship: Ship, containers: [Container], leg: Int) -> List<Violation> {
  // Every refrigerated container without power is reported, and no other.
  claim lists_each_once(result, containers)
  claim lists_unpowered(result, ship, containers, leg)
  claim every found in result {
    found is :no_power(it) and is_true_lack_of_power(it, ship, containers, leg)
  }

  claim result.size
    == containers.count(container => sails(container, leg) and lacks_power(ship, container))

  containers
    .filter(container => container.is_aboard(leg) and is_unpowered(ship, container))
    .map(container => Violation.no_power(InSlot {
      container: container.id,
      slot: container.front(),
    }))
}
