// A voyage as a planner sends it and reads it back, with ports by name.
import json { Json }
import ./input { invalid }
import ./ship { Bay, Cargo, Kg, Name, Row, Tier }
import ./vacancies { Extra }
import ./voyage { Container, Length, PortNumber, Voyage, max_containers, max_ports }

pub data ContainerForm is Json {
  id: Name,
  length: Length,
  bay: Bay,
  row: Row,
  tier: Tier,
  kg: Kg,
  reefer: Bool = false,
  cargo: Cargo? = none,
  from: Name,
  to: Name,
}

pub data VoyageForm is Json { ports: List<Name>, containers: List<ContainerForm> }

pub fn VoyageForm.to_voyage(self) -> Voyage {
  if @ports.size < 2 or @ports.size > max_ports { fail invalid("ports", "must have 2 to 40 ports") }
  for at, name in @ports {
    if @ports[..at].has(name) {
      fail invalid("ports[{at}]", "repeats a port: give a second call a name of its own")
    }
  }

  if @containers.size > max_containers {
    fail invalid("containers", "must have at most 50,000 containers")
  }

  var ids = Set<Text>(), containers = List<Container>()
  for at, form in @containers {
    ContainerForm { id, length, bay, row, tier, kg, reefer, cargo, from, to } = form
    if ids.has(id) { fail invalid("containers[{at}].id", "repeats an id") }
    ids.add(id)

    (load, discharge) = find_trip(@ports, from, to, field_prefix: "containers[{at}].")
    containers.push(Container {
      id,
      length,
      bay,
      row,
      tier,
      kg,
      is_reefer: reefer,
      cargo,
      load,
      discharge,
    })
  }

  Voyage { ports: @ports, containers }
}

// The numbers of the ports where a container is loaded and discharged.
fn find_trip(
  ports: [Name],
  from: Str,
  to: Str,
  field_prefix: Str = "",
) -> (PortNumber, PortNumber) {
  require ports.size <= max_ports

  load = ports.find_where(name => name == from)
    else fail invalid("{field_prefix}from", "isn't a port of this voyage")
  discharge = ports.find_where(name => name == to)
    else fail invalid("{field_prefix}to", "isn't a port of this voyage")
  if discharge <= load {
    fail invalid("{field_prefix}to", "must be a later port than `from`")
  }

  (load, discharge)
}

pub fn VoyageForm.of(voyage: Voyage) -> VoyageForm {
  containers = voyage.containers.map(container => {
    Container { id, length, bay, row, tier, kg, is_reefer, cargo, load, discharge } = container
    (from, to) = (voyage.ports[load], voyage.ports[discharge])
    ContainerForm { id, length, bay, row, tier, kg, reefer: is_reefer, cargo, from, to }
  })

  VoyageForm { ports: voyage.ports, containers }
}

// A container that a planner wants a slot for. It's a body and not a query, whose unknown fields
// would be ignored: a misspelled "reefer" mustn't get slots without power.
pub data ExtraForm is Json {
  length: Length,
  kg: Kg,
  reefer: Bool = false,
  cargo: Cargo? = none,
  from: Name,
  to: Name,
}

pub fn ExtraForm.to_extra(self, voyage: Voyage) -> Extra {
  (load, discharge) = find_trip(voyage.ports, @from, @to)
  Extra { length: @length, kg: @kg, is_reefer: @reefer, cargo: @cargo, load, discharge }
}
