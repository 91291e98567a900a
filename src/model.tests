// A slow model of the checks, written from the spec. It looks at one slot at a time, and calls none
// of the code that it's compared with.
import ./ship { Place, Ship, Slot }
import ./voyage { Container, Restow, Voyage }

fn slots_of(container: Container) -> List<Slot> {
  count = if container.length is :long { 2 } else { 1 }
  List.filled_by(count, i => Slot {
    bay: container.bay + i,
    row: container.row,
    tier: container.tier,
  })
}

// The containers that are aboard, each moved to where its restows so far have left it.
fn on_leg(containers: [Container], leg: Int) -> List<Container> {
  var aboard = containers.filter(it => it.load <= leg and it.discharge > leg)
  for edit container in aboard {
    for restow in replace(edit container.restows, []) {
      Restow { port, bay, row, tier } = restow
      if port <= leg { container = Container { ..container, bay, row, tier } }
    }
  }

  aboard
}

fn count_in(slot: Slot, aboard: [Container]) -> Int { aboard.count(it => slots_of(it).has(slot)) }

fn misplaced(ship: Ship, aboard: [Container]) -> List<Text> {
  var lines = List<Text>()
  for at, container in aboard {
    for slot in slots_of(container) {
      if aboard[at + 1..].last_where(it => slots_of(it).has(slot)) is some(last) {
        lines.push("slot_taken {container.id} {last.id} {slot}")
      }

      if ship.hull.stacks.get(Place { bay: slot.bay, row: slot.row }) is some(tiers)
          and tiers.bottom <= slot.tier <= tiers.top {
        below = Slot { ..slot, tier: slot.tier - 1 }
        if slot.tier > tiers.bottom and count_in(below, aboard) == 0 {
          lines.push("unsupported {container.id} {slot}")
        }
      } else {
        lines.push("no_such_slot {container.id} {slot}")
      }
    }
  }

  lines
}

// The container's slots that are right above a long one, other than one that it covers exactly.
fn on_roofs(container: Container, aboard: [Container]) -> List<Slot> {
  beneath = slots_of(container).map(slot => Slot { ..slot, tier: slot.tier - 1 })
  slots_of(container).filter(slot => aboard.any(other => {
    other.length is :long
      and slots_of(other).has(Slot { ..slot, tier: slot.tier - 1 })
      and slots_of(other) != beneath
  }))
}

// A line for each violation on the leg, in sorted order.
pub fn violations(ship: Ship, containers: [Container], leg: Int) -> List<Text> {
  aboard = on_leg(containers, leg)
  var lines = misplaced(ship, aboard)
  for at, container in aboard {
    for slot in on_roofs(container, aboard) { lines.push("on_roof {container.id} {slot}") }
    if container.is_reefer and not slots_of(container).any(slot => ship.outlets.has(slot)) {
      lines.push("no_power {container.id} {slots_of(container)[0]}")
    }

    for other in aboard[..at] {
      if too_close(ship, container, other) is some(line) { lines.push(line) }
    }
  }

  for place, max_kg in ship.weight_limits {
    kg = kg_on(place, aboard)
    if kg > F64(max_kg) { lines.push("overweight {place} {kg.ceil()} {max_kg}") }
  }

  lines.sorted()
}

fn kg_on(place: Place, aboard: [Container]) -> F64 {
  var kg = 0.0
  for container in aboard {
    slots = slots_of(container)
    if slots.any(slot => slot.bay == place.bay and slot.row == place.row) {
      kg += F64(container.kg) / F64(slots.size)
    }
  }

  kg
}

// Whether one more container in a plan would be part of no violation on the leg. A line's weight is
// rounded, so it wouldn't show half a kilogram more on a stack that's already overweight.
pub fn adds_no_violation(ship: Ship, containers: [Container], extra: Container, leg: Int) -> Bool {
  added = containers + [extra]
  stands_on(ship, added, leg)
    and violations(ship, added, leg) == violations(ship, containers, leg)
    and ship.weight_limits.all((place, max_kg) => {
      kg_on(place, on_leg([extra], leg)) == 0.0 or kg_on(place, on_leg(added, leg)) <= F64(max_kg)
    })
}

fn too_close(ship: Ship, a: Container, b: Container) -> Text? {
  pair = [try a.cargo, try b.cargo].sorted()
  rule = try ship.separations.first_where(it => [it.first, it.second].sorted() == pair)
  var nearest = Int.max_value()
  for x in slots_of(a) {
    for y in slots_of(b) {
      nearest = min(
        nearest,
        max((x.bay - y.bay).abs(), max((x.row - y.row).abs(), (x.tier - y.tier).abs())),
      )
    }
  }

  if nearest < rule.distance {
    "too_close {[a.id, b.id].sorted()} {nearest} {rule.distance}"
  } else {
    none
  }
}

pub fn restowed(containers: [Container], port: Int) -> List<Text> {
  containers.filter(it => it.restows.map(restow => Int(restow.port)).has(port)).map(it => it.id)
}

// The boxes that the crane sets aside at a port. To reach a box, it first clears all that's over
// it.
pub fn set_aside(containers: [Container], port: Int) -> List<Text> {
  arrived = on_leg(containers, port - 1)
  var moved = restowed(containers, port)
  var to_lift = arrived.filter(it => it.discharge == port or moved.has(it.id))
  while to_lift.pop() is some(lifted) {
    for other in arrived {
      is_over = slots_of(lifted)
        .any(x => slots_of(other).any(y => (x.bay, x.row) == (y.bay, y.row) and y.tier > x.tier))
      if is_over and other.discharge != port and not moved.has(other.id) {
        moved.push(other.id)
        to_lift.push(other)
      }
    }
  }

  moved.sorted()
}

pub fn stands_on(ship: Ship, containers: [Container], leg: Int) -> Bool {
  misplaced(ship, on_leg(containers, leg)).is_empty()
}

// The rule that README.md gives under "Settling". This looks at the whole layout afresh for each
// box.
pub fn settled(ship: Ship, voyage: Voyage) -> List<Container> {
  var containers = voyage.containers
  for port in 0..voyage.ports.size {
    (moved, given) = (set_aside(containers, port), restowed(containers, port))
    taken = on_leg(containers, port - 1).filter(it => moved.has(it.id) and not given.has(it.id))
    for box in taken.sorted_by(it => it.tier) {
      others = on_leg(containers, port).filter(it => it.id != box.id)
      if not faults_of(box, ship, others).has("unsupported") { continue }
      tier = List
          .filled_by(box.tier - 1, i => i + 1)
          .first_where(it => faults_of(Container { ..box, tier: it }, ship, others).is_empty())
        else continue

      at = containers.find_where(it => it.id == box.id) else panic("it's one of them")
      var restows = containers[at].restows
      restows.insert(restows.count(it => it.port < port), Restow {
        port,
        bay: box.bay,
        row: box.row,
        tier,
      })

      containers[at] = Container { ..containers[at], restows }
    }
  }

  containers
}

// The kinds of misplacement that one box would have among the others.
fn faults_of(box: Container, ship: Ship, others: [Container]) -> List<Text> {
  misplaced(ship, [box] + others).filter_map(line => {
    words = line.words().list()
    if words[1] == box.id { copy words[0] } else { none }
  })
}
