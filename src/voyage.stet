// A voyage's ports, and where each container sits between them. Ports are numbered from 0 in the
// order of their calls, and leg n runs from port n to port n + 1.
import json { Json }
import ./ship { Bay, Cargo, Kg, Name, Row, Slot, Tier }

pub const max_ports = 40
pub const max_containers = 50_000

pub type PortNumber = Int where 0 <= it < max_ports

pub type Length = short | long
pub Length is Json

// A container keeps one position from where it's loaded to where it's discharged. A long one takes
// `bay` and the next.
pub data Container {
  id: Name,
  length: Length,
  bay: Bay,
  row: Row,
  tier: Tier,
  kg: Kg,
  is_reefer: Bool,
  cargo: Cargo?,
  load: PortNumber,
  discharge: PortNumber,
} where load < discharge

pub fn Container.last_bay(self) -> Int {
  if @length is :long { @bay + 1 } else { @bay }
}

// The container's two ends, which are the same slot if it's short.
pub fn Container.front(self) -> Slot { Slot { bay: @bay, row: @row, tier: @tier } }
pub fn Container.back(self) -> Slot { Slot { bay: @last_bay(), row: @row, tier: @tier } }

pub fn Container.is_aboard(self, leg: Int) -> Bool { @load <= leg < @discharge }

pub data Voyage { ports: List<Name>, containers: List<Container> }
  where 2 <= ports.size <= max_ports
    and containers.size <= max_containers
    and every container in containers { container.discharge < ports.size }

pub fn Voyage.leg_count(self) -> Int { @ports.size - 1 }
