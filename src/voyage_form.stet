// A voyage as a planner sends it and reads it back, with ports by name.
import json { Json }
import ./input { invalid }
import ./ship { Bay, Cargo, Kg, Name, Row, Tier }
import ./vacancies { Extra }
import ./voyage {
  Container, Length, PortNumber, Restow, Voyage, max_containers, max_ports, max_restows,
}

pub data RestowForm { port: Name, bay: Bay, row: Row, tier: Tier }

pub data ContainerForm is Json {
  id: Name,
  length: Length,
  bay: Bay,
  row: Row,
  tier: Tier,
  kg: Kg,
  reefer: Bool = false,
  cargo: Cargo? = none,
  from: Name,
  to: Name,
  restows: List<RestowForm>? = none,  // optional, so that a reply can leave it out
}

fn ContainerForm.listed_restows(self) -> [RestowForm] {
  if @restows is some(list) { list } else { [] }
}

pub data VoyageForm is Json { ports: List<Name>, containers: List<ContainerForm> }

spec fn RestowForm.describes(self, restow: Restow, ports: [Name]) -> Bool {
  ports.get(restow.port) == @port
    and restow.bay == @bay
    and restow.row == @row
    and restow.tier == @tier
}

spec fn ContainerForm.describes(self, container: Container, ports: [Name]) -> Bool {
  container.id == @id
    and container.length == @length
    and container.bay == @bay
    and container.row == @row
    and container.tier == @tier
    and container.kg == @kg
    and container.is_reefer == @reefer
    and container.cargo == @cargo
    and ports.get(container.load) == @from
    and ports.get(container.discharge) == @to
    and container.restows.size == @listed_restows().size
    and every at, form in @listed_restows() { form.describes(container.restows[at], ports) }
}

// The voyage has this form's ports and containers, in the same order, and no others.
pub spec fn VoyageForm.describes(self, voyage: Voyage) -> Bool {
  voyage.ports == @ports
    and voyage.containers.size == @containers.size
    and every at, form in @containers { form.describes(voyage.containers[at], @ports) }
}

spec fn calls_in_order(ports: [Name], from: Str, to: Str) -> Bool {
  any later, name in ports {
    name == to and any earlier in 0..later { ports[earlier] == from }
  }
}

// Each restow comes after the one before it, or after `from` if it's the first, and before `to`.
spec fn are_on_the_way(restows: [RestowForm], ports: [Name], from: Str, to: Str) -> Bool {
  every at, restow in restows {
    calls_in_order(ports, if at == 0 { from } else { restows[at - 1].port }, restow.port)
      and calls_in_order(ports, restow.port, to)
  }
}

pub spec fn VoyageForm.makes_sense(self) -> Bool {
  2 <= @ports.size <= 40
    and @ports.all_distinct(name => name)
    and @containers.size <= 50_000
    and @containers.all_distinct(form => form.id)
    and @containers.sum(form => form.listed_restows().size) <= 10_000
    and every form in @containers {
      calls_in_order(@ports, form.from, form.to)
        and are_on_the_way(form.listed_restows(), @ports, form.from, form.to)
    }
}

pub fn VoyageForm.to_voyage(self) -> Voyage {
  claim succeeds == @makes_sense()
  claim if succeeds {
    @describes(result) and result.containers.all_distinct(it => it.id)
  }

  if @ports.size < 2 or @ports.size > max_ports { fail invalid("ports", "must have 2 to 40 ports") }
  for at, name in @ports {
    invariant @ports[..at].all_distinct(it => it)

    if @ports[..at].has(name) {
      fail invalid("ports[{at}]", "repeats a port: give a second call a name of its own")
    }
  }

  if @containers.size > max_containers {
    fail invalid("containers", "must have at most 50,000 containers")
  }

  if @containers.sum(form => form.listed_restows().size) > max_restows {
    fail invalid("containers", "must have at most 10,000 restows in all")
  }

  var ids = Set<Text>(), containers = List<Container>()
  for at, form in @containers {
    // Each container so far is as it was sent, and `ids` has just their ids.
    invariant every i in 0..at { @containers[i].describes(containers[i], @ports) }
    invariant every i in 0..at { ids.has(@containers[i].id) }
    invariant every seen in ids {
      any i in 0..at { @containers[i].id == seen }
    }

    ContainerForm { id, length, bay, row, tier, kg, reefer, cargo, from, to, restows: _ } = form
    if ids.has(id) { fail invalid("containers[{at}].id", "repeats an id") }
    ids.add(id)

    (load, discharge) = find_trip(@ports, from, to, field_prefix: "containers[{at}].")
    containers.push(Container {
      id,
      length,
      bay,
      row,
      tier,
      kg,
      is_reefer: reefer,
      cargo,
      load,
      discharge,
      restows: find_restows(form.listed_restows(), @ports, load, discharge, at),
    })
  }

  Voyage { ports: @ports, containers }
}

// The numbers of the ports where a container is loaded and discharged.
fn find_trip(
  ports: [Name],
  from: Str,
  to: Str,
  field_prefix: Str = "",
) -> (PortNumber, PortNumber) {
  require ports.size <= max_ports
  claim if succeeds {
    ports[result.0] == from and ports[result.1] == to and result.0 < result.1
  }

  claim if ports.all_distinct(name => name) { succeeds == calls_in_order(ports, from, to) }

  load = ports.find_where(name => name == from)
    else fail invalid("{field_prefix}from", "isn't a port of this voyage")
  discharge = ports.find_where(name => name == to)
    else fail invalid("{field_prefix}to", "isn't a port of this voyage")
  if discharge <= load {
    fail invalid("{field_prefix}to", "must be a later port than `from`")
  }

  (load, discharge)
}

// The restows of the container whose index is `owner`, with their ports' numbers.
fn find_restows(
  forms: [RestowForm],
  ports: [Name],
  load: PortNumber,
  discharge: PortNumber,
  owner: Size,
) -> List<Restow> {
  require load < discharge < ports.size
  claim if succeeds {
    result.size == forms.size and every at, restow in result {
      forms[at].describes(restow, ports)
        and load < restow.port < discharge
        and every earlier in 0..at { result[earlier].port < restow.port }
    }
  }

  claim if ports.all_distinct(name => name) {
    succeeds == are_on_the_way(forms, ports, ports[load], ports[discharge])
  }

  var restows = List<Restow>()
  for at, form in forms {
    field = "containers[{owner}].restows[{at}].port"
    port = ports.find_where(name => name == form.port)
      else fail invalid(field, "isn't a port of this voyage")
    if port <= (restows.last()?.port else load) or port >= discharge {
      fail invalid(field, "must be after `from` and any previous restow, and before `to`")
    }

    restows.push(Restow { port, bay: form.bay, row: form.row, tier: form.tier })
  }

  restows
}

pub fn VoyageForm.of(voyage: Voyage) -> VoyageForm {
  claim result.describes(voyage)

  containers = voyage.containers.map(container => {
    Container { id, length, bay, row, tier, kg, is_reefer, cargo, load, discharge, restows: _ } =
      container
    (from, to) = (voyage.ports[load], voyage.ports[discharge])
    listed = container.restows.map(it => RestowForm {
      port: voyage.ports[it.port],
      bay: it.bay,
      row: it.row,
      tier: it.tier,
    })

    restows = if listed.is_empty() { none } else { some(listed) }
    ContainerForm { id, length, bay, row, tier, kg, reefer: is_reefer, cargo, from, to, restows }
  })

  VoyageForm { ports: voyage.ports, containers }
}

// A container that a planner wants a slot for. It's a body and not a query, whose unknown fields
// would be ignored: a misspelled "reefer" mustn't get slots without power.
pub data ExtraForm is Json {
  length: Length,
  kg: Kg,
  reefer: Bool = false,
  cargo: Cargo? = none,
  from: Name,
  to: Name,
}

pub spec fn ExtraForm.describes(self, extra: Extra, ports: [Name]) -> Bool {
  extra.length == @length
    and extra.kg == @kg
    and extra.is_reefer == @reefer
    and extra.cargo == @cargo
    and ports.get(extra.load) == @from
    and ports.get(extra.discharge) == @to
}

pub fn ExtraForm.to_extra(self, voyage: Voyage) -> Extra {
  claim if succeeds { @describes(result, voyage.ports) }
  claim if voyage.ports.all_distinct(name => name) {
    succeeds == calls_in_order(voyage.ports, @from, @to)
  }

  (load, discharge) = find_trip(voyage.ports, @from, @to)
  Extra { length: @length, kg: @kg, is_reefer: @reefer, cargo: @cargo, load, discharge }
}
