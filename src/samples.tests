// Small ships and containers for tests.
import ./ship { Bay, Hull, Kg, Name, Place, Separation, Ship, Slot, Tier, Tiers }
import ./voyage { Container, PortNumber, Stay, Voyage }

// Four bays of two rows, with four tiers each. A stack bears 50 tonnes.
pub fn small_ship(take separations: List<Separation> = [], outlets: [Slot] = []) -> Ship {
  var stacks = Map<Place, Tiers>(), weight_limits = Map<Place, Kg>()
  for bay in 1..=4 {
    for row in 1..=2 {
      stacks[Place { bay, row }] = Tiers { bottom: 1, top: 4 }
      weight_limits[Place { bay, row }] = 50_000
    }
  }

  Ship(Hull { stacks }, weight_limits, Set.of(outlets), separations)
}

// A short container of 10 tonnes in the first row.
pub fn short(
  take id: Name,
  bay: Bay,
  tier: Tier,
  load: PortNumber = 0,
  discharge: PortNumber = 2,
) -> Stay {
  Stay {
    id,
    length: :short,
    bay,
    row: 1,
    tier,
    kg: 10_000,
    is_reefer: false,
    cargo: none,
    load,
    discharge,
  }
}

pub fn long(
  take id: Name,
  bay: Bay,
  tier: Tier,
  load: PortNumber = 0,
  discharge: PortNumber = 2,
) -> Stay {
  Stay { ..short(id, bay, tier, load, discharge), length: :long }
}

// A slot in the first row.
pub fn slot_at(bay: Int, tier: Int) -> Slot { Slot { bay, row: 1, tier } }

// The container whose whole trip is this stay.
pub fn container_of(stay: Stay) -> Container {
  Stay { id, length, bay, row, tier, kg, is_reefer, cargo, load, discharge } = stay
  Container { id, length, bay, row, tier, kg, is_reefer, cargo, load, discharge }
}

pub fn voyage_of(stays: [Stay]) -> Voyage {
  Voyage { ports: ["A", "B", "C", "D"], containers: stays.map(container_of) }
}
