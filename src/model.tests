// A slow model of the checks, written from the spec, and random ships and layouts to try it on. It
// looks at one slot at a time, and calls none of the code that it's compared with.
import random { Rng }
import ./ship { Cargo, Hull, Place, Separation, Ship, Slot, Tiers }
import ./voyage { Container }

fn slots_of(container: Container) -> List<Slot> {
  count = if container.length is :long { 2 } else { 1 }
  List.filled_by(count, i => Slot {
    bay: container.bay + i,
    row: container.row,
    tier: container.tier,
  })
}

fn on_leg(containers: [Container], leg: Int) -> List<Container> {
  containers.filter(it => it.load <= leg and it.discharge > leg)
}

fn count_in(slot: Slot, aboard: [Container]) -> Int { aboard.count(it => slots_of(it).has(slot)) }

// A line for each violation on the leg, in sorted order.
pub fn violations(ship: Ship, containers: [Container], leg: Int) -> List<Text> {
  aboard = on_leg(containers, leg)
  var lines = List<Text>()
  for at, container in aboard {
    for slot in slots_of(container) {
      if aboard[at + 1..].last_where(it => slots_of(it).has(slot)) is some(last) {
        lines.push("slot_taken {container.id} {last.id} {slot}")
      }

      if ship.hull.stacks.get(Place { bay: slot.bay, row: slot.row }) is some(tiers)
          and tiers.bottom <= slot.tier <= tiers.top {
        below = Slot { ..slot, tier: slot.tier - 1 }
        if slot.tier > tiers.bottom and count_in(below, aboard) == 0 {
          lines.push("unsupported {container.id} {slot}")
        }
      } else {
        lines.push("no_such_slot {container.id} {slot}")
      }
    }

    if container.is_reefer and not slots_of(container).any(slot => ship.outlets.has(slot)) {
      lines.push("no_power {container.id} {slots_of(container)[0]}")
    }

    for other in aboard[..at] {
      if too_close(ship, container, other) is some(line) { lines.push(line) }
    }
  }

  for place, max_kg in ship.weight_limits {
    var kg = 0.0
    for container in aboard {
      slots = slots_of(container)
      if slots.any(slot => slot.bay == place.bay and slot.row == place.row) {
        kg += F64(container.kg) / F64(slots.size)
      }
    }

    if kg > F64(max_kg) { lines.push("overweight {place} {kg.ceil()} {max_kg}") }
  }

  lines.sorted()
}

fn too_close(ship: Ship, a: Container, b: Container) -> Text? {
  pair = [try a.cargo, try b.cargo].sorted()
  rule = try ship.separations.first_where(it => [it.first, it.second].sorted() == pair)
  var nearest = Int.max_value()
  for x in slots_of(a) {
    for y in slots_of(b) {
      nearest = min(
        nearest,
        max((x.bay - y.bay).abs(), max((x.row - y.row).abs(), (x.tier - y.tier).abs())),
      )
    }
  }

  if nearest < rule.distance {
    "too_close {[a.id, b.id].sorted()} {nearest} {rule.distance}"
  } else {
    none
  }
}

// The boxes that the crane sets aside at a port. To reach a box, it first clears all that's over
// it.
pub fn set_aside(containers: [Container], port: Int) -> List<Text> {
  arrived = on_leg(containers, port - 1)
  var to_lift = arrived.filter(it => it.discharge == port), moved = List<Text>()
  while to_lift.pop() is some(lifted) {
    for other in arrived {
      is_over = slots_of(lifted)
        .any(x => slots_of(other).any(y => (x.bay, x.row) == (y.bay, y.row) and y.tier > x.tier))
      if is_over and other.discharge != port and not moved.has(other.id) {
        moved.push(other.id)
        to_lift.push(other)
      }
    }
  }

  moved.sorted()
}

const cargoes: List<Cargo> = ["acid", "food", "fuel"]

// Up to five bays, two rows and four tiers. Weights are a few kilograms, so that limits are often
// met exactly.
pub fn random_ship(edit rng: Rng) -> Ship {
  var ship = Ship {
    hull: Hull { stacks: Map() },
    weight_limits: Map(),
    outlets: Set(),
    separations: [],
  }

  for bay in 1..=5 {
    for row in 1..=2 {
      if rng.chance(0.1) { continue }
      tiers = Tiers { bottom: if rng.chance(0.2) { 2 } else { 1 }, top: 3 + rng.below(2) }
      ship.hull.stacks[Place { bay, row }] = tiers
      ship.weight_limits[Place { bay, row }] = 5 + rng.below(10)
      for tier in tiers.bottom..=tiers.top {
        if rng.chance(0.5) { ship.outlets.add(Slot { bay, row, tier }) }
      }
    }
  }

  for at, first in cargoes {
    for second in cargoes[at..] {
      if rng.chance(0.4) {
        ship.separations.push(Separation { first, second, distance: 2 + rng.below(2) })
      }
    }
  }

  ship
}

// A container somewhere on a voyage of four ports.
pub fn random_container(edit rng: Rng, number: Int) -> Container {
  load = rng.below(3)
  Container {
    id: "box{number}",
    length: if rng.chance(0.4) { :long } else { :short },
    bay: 1 + rng.below(5),
    row: 1 + rng.below(2),
    tier: 1 + rng.below(4),
    kg: 1 + rng.below(6),
    is_reefer: rng.chance(0.2),
    cargo: if rng.chance(0.4) { rng.choice(cargoes) } else { none },
    load,
    discharge: load + 1 + rng.below(3 - load),
  }
}

pub fn can_stand(ship: Ship, containers: [Container]) -> Bool {
  kinds = ["slot_taken", "unsupported", "no_such_slot"]
  [0, 1, 2].all(
    leg => violations(ship, containers, leg)
      .all(line => not kinds.any(kind => line.starts_with(kind)))
  )
}

// Random containers, of which only those that can stand are kept.
pub fn random_plan(edit rng: Rng, ship: Ship) -> List<Container> {
  var containers = List<Container>()
  for number in 0..rng.below(200) {
    containers.push(random_container(edit rng, number))
    if not can_stand(ship, containers) { _ = containers.pop() }
  }

  rng.shuffle(edit containers)
  containers
}
