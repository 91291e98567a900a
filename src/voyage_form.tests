import error
import ./voyage { list_stays }

const box = ContainerForm {
  id: "a",
  length: :long,
  bay: 1,
  row: 2,
  tier: 3,
  kg: 4,
  from: "Oslo",
  to: "Riga",
}

const ports: List<Name> = ["Oslo", "Kiel", "Riga"]

// The field that a form is refused for, or none if it's valid.
fn bad_field(take calls: List<Name>, take containers: List<ContainerForm> = []) -> Text? {
  _ = VoyageForm { ports: calls, containers }.to_voyage() catch e { return copy error.field_of(e) }
  none
}

test "a container is aboard from its load port until its discharge port" {
  form = VoyageForm { ports, containers: [box, ContainerForm { ..box, id: "b", from: "Kiel" }] }
  legs = list_stays(form.to_voyage().containers)
    .map(stay => [0, 1, 2].filter(leg => stay.is_aboard(leg)))
  expect legs == [[0, 1], [1]]
}

test "a voyage reads back as it was sent" {
  chilled = ContainerForm {
    ..box,
    id: "b",
    length: :short,
    reefer: true,
    cargo: "food",
    to: "Kiel",
  }

  form = VoyageForm { ports, containers: [box, chilled] }
  expect VoyageForm.of(form.to_voyage()) == form
}

test "a voyage has 2 to 40 ports, each with its own name" {
  count = each(0, 1, 2, 40, 41)
  expect (bad_field(List.filled_by(count, i => "port {i}")) is none) == (2 <= count <= 40)
  expect bad_field(["Oslo", "Kiel", "Oslo"]) == "ports[2]"
}

test "a container needs its own id, and a trip that goes forward between the voyage's ports" {
  expect bad_field(ports, [box, box]) == "containers[1].id"
  expect bad_field(ports, [ContainerForm { ..box, from: "Lima" }]) == "containers[0].from"
  expect bad_field(ports, [ContainerForm { ..box, to: "Lima" }]) == "containers[0].to"
  expect bad_field(ports, [ContainerForm { ..box, to: "Oslo" }]) == "containers[0].to"
  expect bad_field(ports, [ContainerForm { ..box, from: "Riga", to: "Kiel" }]) == "containers[0].to"
}

test "a voyage has at most 50,000 containers" {
  expect bad_field(ports, List.filled(50_001, box)) == "containers"
}

fn restowed_at(calls: [Name]) -> ContainerForm {
  ContainerForm { ..box, restows: calls.map(port => RestowForm { port, bay: 4, row: 5, tier: 6 }) }
}

test "restows read back as they were sent, and an empty list is left out" {
  form = VoyageForm { ports, containers: [restowed_at(["Kiel"])] }
  expect VoyageForm.of(form.to_voyage()) == form
  expect VoyageForm.of(VoyageForm { ports, containers: [restowed_at([])] }.to_voyage()).containers
    == [box]
}

test "restows are in the order of their ports, within the container's own trip" {
  calls: List<Name> = ["Hull", "Oslo", "Kiel", "Gdynia", "Riga", "Turku"]
  expect bad_field(calls, [restowed_at(["Kiel", "Gdynia"])]) is none
  expect bad_field(calls, [restowed_at(["Gdynia", "Kiel"])]) == "containers[0].restows[1].port"
  outside: Name = each("Hull", "Oslo", "Riga", "Turku")
  expect bad_field(calls, [ContainerForm { ..box, id: "b" }, restowed_at([outside])])
    == "containers[1].restows[0].port"
}

test "a voyage has at most 10,000 restows" {
  calls: List<Name> = ["Oslo", "Kiel", "Gdynia", "Riga"]
  full = List.filled_by(5_000, i => ContainerForm { ..restowed_at(["Kiel", "Gdynia"]), id: "{i}" })
  expect bad_field(calls, full) is none
  expect bad_field(calls, full + [restowed_at(["Kiel"])]) == "containers"
}
