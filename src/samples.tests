// Small ships, stays and containers for tests.
import ./ship { Bay, Hull, Kg, Name, Place, Separation, Ship, Slot, Tier, Tiers }
import ./voyage { Container, PortNumber, Restow, Stay, Voyage }

// Four bays of two rows, with four tiers each. A stack bears 50 tonnes.
pub fn small_ship(take separations: List<Separation> = [], outlets: [Slot] = []) -> Ship {
  var stacks = Map<Place, Tiers>(), weight_limits = Map<Place, Kg>()
  for bay in 1..=4 {
    for row in 1..=2 {
      stacks[Place { bay, row }] = Tiers { bottom: 1, top: 4 }
      weight_limits[Place { bay, row }] = 50_000
    }
  }

  Ship(Hull { stacks }, weight_limits, Set.of(outlets), separations)
}

// The stay of a short container of 10 tonnes in the first row.
pub fn short(
  take id: Name,
  bay: Bay,
  tier: Tier,
  start_port: PortNumber = 0,
  end_port: PortNumber = 2,
) -> Stay {
  Stay {
    id,
    length: :short,
    bay,
    row: 1,
    tier,
    kg: 10_000,
    is_reefer: false,
    cargo: none,
    start_port,
    end_port,
  }
}

pub fn long(
  take id: Name,
  bay: Bay,
  tier: Tier,
  start_port: PortNumber = 0,
  end_port: PortNumber = 2,
) -> Stay {
  Stay { ..short(id, bay, tier, start_port, end_port), length: :long }
}

// A slot in the first row.
pub fn slot_at(bay: Int, tier: Int) -> Slot { Slot { bay, row: 1, tier } }

// The container that makes this stay's trip. Each restow has a port, a bay and a tier.
pub fn container_of(stay: Stay, moves: [(PortNumber, Bay, Tier)] = []) -> Container {
  restows = moves.map(it => Restow { port: it.0, bay: it.1, row: stay.row, tier: it.2 })
  Stay { id, length, bay, row, tier, kg, is_reefer, cargo, .. } = stay
  (load, discharge) = (stay.start_port, stay.end_port)
  Container { id, length, bay, row, tier, kg, is_reefer, cargo, load, discharge, restows }
}

pub fn voyage_with(take containers: List<Container>) -> Voyage {
  Voyage { ports: ["A", "B", "C", "D"], containers }
}

pub fn voyage_of(stays: [Stay]) -> Voyage { voyage_with(stays.map(stay => container_of(stay))) }
