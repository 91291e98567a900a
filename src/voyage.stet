// A voyage's ports, and where each container sits between them. Ports are numbered from 0 in the
// order of their calls, and leg n runs from port n to port n + 1.
import json { Json }
import ./ship { Bay, Cargo, Kg, Name, Row, Slot, Tier }
import ./trip_terms { stays_of }

pub const max_ports = 40
pub const max_containers = 50_000

pub type PortNumber = Int where 0 <= it < max_ports

pub type Length = short | long
pub Length is Json

// A long container takes `bay` and the next.
pub data Container {
  id: Name,
  length: Length,
  bay: Bay,
  row: Row,
  tier: Tier,
  kg: Kg,
  is_reefer: Bool,
  cargo: Cargo?,
  load: PortNumber,
  discharge: PortNumber,
} where load < discharge

// A container's time in one position, from the port where it's put there to the one where it's
// taken out. The checks go by these.
pub data Stay {
  id: Name,
  length: Length,
  bay: Bay,
  row: Row,
  tier: Tier,
  kg: Kg,
  is_reefer: Bool,
  cargo: Cargo?,
  load: PortNumber,
  discharge: PortNumber,
} where load < discharge

pub fn Stay.last_bay(self) -> Int {
  if @length is :long { @bay + 1 } else { @bay }
}

// The container's two ends, which are the same slot if it's short.
pub fn Stay.front(self) -> Slot { Slot { bay: @bay, row: @row, tier: @tier } }
pub fn Stay.back(self) -> Slot { Slot { bay: @last_bay(), row: @row, tier: @tier } }

pub fn Stay.is_aboard(self, leg: Int) -> Bool { @load <= leg < @discharge }

pub fn list_stays(containers: [Container]) -> List<Stay> {
  claim result == stays_of(containers)

  containers.map(container => {
    Container { id, length, bay, row, tier, kg, is_reefer, cargo, load, discharge } = container
    Stay { id, length, bay, row, tier, kg, is_reefer, cargo, load, discharge }
  })
}

pub data Voyage { ports: List<Name>, containers: List<Container> }
  where 2 <= ports.size <= max_ports
    and containers.size <= max_containers
    and every container in containers { container.discharge < ports.size }

pub fn Voyage.leg_count(self) -> Int { @ports.size - 1 }
