// A voyage's ports, and where each container sits between them. Ports are numbered from 0 in the
// order of their calls, and leg n runs from port n to port n + 1.
import json { Json }
import ./ship { Bay, Cargo, Kg, Name, Row, Slot, Tier }
import ./trip_terms { stay_during, stays_of }

pub const max_ports = 40
pub const max_containers = 50_000
pub const max_restows = 10_000

pub type PortNumber = Int where 0 <= it < max_ports

pub type Length = short | long
pub Length is Json

// The container leaves `port` in this position.
pub data Restow { port: PortNumber, bay: Bay, row: Row, tier: Tier }

// A container is loaded into `bay`, `row` and `tier`, and keeps each position until its next restow
// or its discharge. A long one takes its bay and the next.
pub data Container {
  id: Name,
  length: Length,
  bay: Bay,
  row: Row,
  tier: Tier,
  kg: Kg,
  is_reefer: Bool,
  cargo: Cargo?,
  load: PortNumber,
  discharge: PortNumber,
  restows: List<Restow> = [],
}
  where load < discharge and every at, restow in restows {
    load < restow.port < discharge
      and every earlier in 0..at { restows[earlier].port < restow.port }
  }

pub fn Container.is_restowed_at(self, port: Int) -> Bool { @restows.any(it => it.port == port) }

// A container's time in one position. It starts where the container is loaded or restowed, and ends
// where it's next restowed or is discharged. The checks go by these.
pub data Stay {
  id: Name,
  length: Length,
  bay: Bay,
  row: Row,
  tier: Tier,
  kg: Kg,
  is_reefer: Bool,
  cargo: Cargo?,
  start_port: PortNumber,
  end_port: PortNumber,
  ends_in_restow: Bool = false,  // whether it's put back aboard at `end_port`
} where start_port < end_port

pub fn Stay.last_bay(self) -> Int {
  if @length is :long { @bay + 1 } else { @bay }
}

// The container's two ends, which are the same slot if it's short.
pub fn Stay.front(self) -> Slot { Slot { bay: @bay, row: @row, tier: @tier } }
pub fn Stay.back(self) -> Slot { Slot { bay: @last_bay(), row: @row, tier: @tier } }

pub fn Stay.is_aboard(self, leg: Int) -> Bool { @start_port <= leg < @end_port }

// For a leg before the container's trip, this is its first stay, and for one after, its last.
pub fn Container.stay_on(self, leg: Int) -> Stay {
  claim result == stay_during(self, leg)

  Container { id, length, kg, is_reefer, cargo, .. } = self
  var start = Restow { port: @load, bay: @bay, row: @row, tier: @tier }
  if @restows.last_where(it => it.port <= leg) is some(restow) { start = restow }
  Restow { port: start_port, bay, row, tier } = start

  next = @restows.first_where(it => it.port > leg)
  (end_port, ends_in_restow) = (next?.port else @discharge, next is not none)
  Stay { id, length, bay, row, tier, kg, is_reefer, cargo, start_port, end_port, ends_in_restow }
}

fn Container.stays(self) -> List<Stay> {
  List.filled_by(
    @restows.size + 1,
    n => @stay_on(if n == 0 { @load } else { @restows[n - 1].port }),
  )
}

// These are in the layout's order, which a report keeps.
pub fn list_stays(containers: [Container]) -> List<Stay> {
  claim result == stays_of(containers)

  containers.flat_map(container => container.stays())
}

pub data Voyage { ports: List<Name>, containers: List<Container> }
  where 2 <= ports.size <= max_ports
    and containers.size <= max_containers
    and every container in containers { container.discharge < ports.size }

pub fn Voyage.leg_count(self) -> Int { @ports.size - 1 }
