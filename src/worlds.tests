// Random ships and layouts. Each uses only a few bays, rows, tiers and ports, so that its
// containers often meet, but those few may be anywhere in their ranges, and are often at the ends.
import random { Rng }
import ./model
import ./ship { Cargo, Hull, Kg, Place, Separation, Ship, Slot, Tiers }
import ./voyage { Container, Restow, Voyage }

pub data World {
  bays: List<Int>,
  rows: List<Int>,
  tiers: List<Int>,
  port_count: Size,
  busy_ports: List<Int>,  // where containers are loaded, restowed and discharged
  restow_chance: F64,
}

pub fn random_world(edit rng: Rng) -> World {
  bay_count = rng.between(2, 5)
  lowest_tier = [1, 37, rng.between(1, 37)][rng.below(3)]
  port_count = [2, 4, 4, 40, rng.between(3, 39)][rng.below(5)]
  World {
    bays: a_few_of(edit rng, 1, 99, bay_count),
    rows: a_few_of(edit rng, 1, 40, rng.between(1, 12 / bay_count)),
    tiers: List.filled_by(4, i => lowest_tier + i),
    port_count,
    busy_ports: a_few_of(edit rng, 0, port_count - 1, min(port_count, rng.between(4, 5))),
    restow_chance: [0.0, 0.2, 0.7][rng.below(3)],
  }
}

// Rising numbers from `low` to `high`, most of which are neighbors.
fn a_few_of(edit rng: Rng, low: Int, high: Int, count: Int) -> List<Int> {
  var numbers = List<Int>(), next = low
  for still_to_come in reverse 0..count {
    if rng.chance(0.15) { next = rng.between(next, high - still_to_come) }
    numbers.push(next)
    next += 1
  }

  if rng.chance(0.5) { numbers } else { numbers.map(it => low + high - it).sorted() }
}

const cargoes: List<Cargo> = ["acid", "food", "fuel"]

// Weights are a few kilograms, so that limits are often met exactly.
pub fn World.random_ship(self, edit rng: Rng) -> Ship {
  var stacks = Map<Place, Tiers>(), weight_limits = Map<Place, Kg>(), outlets = Set<Slot>()
  for bay in @bays {
    for row in @rows {
      if rng.chance(0.1) { continue }
      (bottom, top) = (@tiers[Int(rng.chance(0.2))], @tiers[rng.between(2, 3)])
      stacks[Place { bay, row }] = Tiers { bottom, top }
      weight_limits[Place { bay, row }] = rng.between(5, 14)
      for tier in bottom..=top {
        if rng.chance(0.5) { outlets.add(Slot { bay, row, tier }) }
      }
    }
  }

  var separations = List<Separation>()
  for at, one in cargoes {
    for other in cargoes[at..] {
      if rng.chance(0.6) { continue }
      (first, second) = if rng.chance(0.5) { (one, other) } else { (other, one) }
      separations.push(Separation { first, second, distance: @random_distance(edit rng) })
    }
  }

  Ship(Hull { stacks }, weight_limits, outlets, separations)
}

// A distance that two of the bays, rows or tiers just keep, or just fail to.
fn World.random_distance(self, edit rng: Rng) -> Int {
  axis = [@bays, @rows, @tiers][rng.below(3)]
  max((one_of(edit rng, axis) - one_of(edit rng, axis)).abs() + rng.below(2), 2)
}

fn one_of(edit rng: Rng, numbers: [Int]) -> Int { numbers[rng.below(numbers.size)] }

pub fn World.random_container(self, edit rng: Rng, number: Int) -> Container {
  start = rng.below(@busy_ports.size - 1)
  Container {
    id: "box{number}",
    length: if rng.chance(0.4) { :long } else { :short },
    bay: one_of(edit rng, @bays),
    row: one_of(edit rng, @rows),
    tier: one_of(edit rng, @tiers),
    kg: rng.between(1, 6),
    is_reefer: rng.chance(0.2),
    cargo: if rng.chance(0.4) { rng.choice(cargoes) } else { none },
    load: @busy_ports[start],
    discharge: one_of(edit rng, @busy_ports[start + 1..]),
  }
}

// A random container, which may be restowed at each busy port on its way.
fn World.random_trip(self, edit rng: Rng, number: Int) -> Container {
  container = @random_container(edit rng, number)
  var restows = List<Restow>(), bay = container.bay, row = container.row
  for port in @busy_ports.filter(it => container.load < it < container.discharge) {
    if not rng.chance(@restow_chance) { continue }
    if rng.chance(0.5) { bay = one_of(edit rng, @bays) }
    if rng.chance(0.5) { row = one_of(edit rng, @rows) }
    restows.push(Restow { port, bay, row, tier: one_of(edit rng, @tiers) })
  }

  Container { ..container, restows }
}

// Random containers, of which only those that can stand are kept.
pub fn World.random_plan(self, edit rng: Rng, ship: Ship) -> List<Container> {
  var containers = List<Container>()
  for number in 0..rng.below(200) {
    containers.push(@random_trip(edit rng, number))
    if not @busy_ports.all(leg => model.stands_on(ship, containers, leg)) { _ = containers.pop() }
  }

  rng.shuffle(edit containers)
  containers
}

// A ship, and a plan for it with up to three more containers that may be anywhere.
pub fn random_layout(seed: u32) -> (Ship, Voyage) {
  var rng = random.new(seed)
  world = random_world(edit rng)
  ship = world.random_ship(edit rng)
  var containers = world.random_plan(edit rng, ship)
  for number in 0..rng.below(4) { containers.push(world.random_trip(edit rng, 1_000 + number)) }

  rng.shuffle(edit containers)
  (ship, Voyage { ports: List.filled_by(world.port_count, i => "port {i}"), containers })
}

// A random layout in which some containers have been given other trips, so that they leave from
// under others. It may also have a heap of containers that are anywhere.
pub fn random_overstows(seed: u32) -> (Ship, Voyage) {
  var rng = random.new(seed)
  world = random_world(edit rng)
  ship = world.random_ship(edit rng)
  var containers = world.random_plan(edit rng, ship)
  for edit container in containers {
    if not rng.chance(0.4) { continue }
    discharge = one_of(edit rng, world.busy_ports.filter(it => it > container.load))
    container = Container { ..container, discharge, restows: [] }
  }

  for number in 0..[0, 3, 30][rng.below(3)] {
    containers.push(world.random_trip(edit rng, 1_000 + number))
  }

  rng.shuffle(edit containers)
  (ship, Voyage { ports: List.filled_by(world.port_count, i => "port {i}"), containers })
}

// Whether two containers that sail together are kept apart only by their rows, with none to spare.
fn has_cargo_just_apart_in_rows(ship: Ship, containers: [Container]) -> Bool {
  ship.separations.any(line => containers.any(a => containers.any(b => {
    a.cargo == line.first
      and b.cargo == line.second
      and (a.load, a.bay, a.tier) == (b.load, b.bay, b.tier)
      and (a.row - b.row).abs() == line.distance
  })))
}

// The layouts for this many seeds are compared with the model in every run.
pub const fixed_seeds = 2_000

test "the random layouts reach the ends of each range" {
  layouts = List.filled_by(fixed_seeds, seed => random_layout(u32(seed)))
  for count in [2, 4, 40] {
    expect layouts.any(((_, voyage)) => voyage.ports.size == count)
  }

  expect layouts.any(((ship, voyage)) => has_cargo_just_apart_in_rows(ship, voyage.containers))
  expect layouts.any(((ship, _)) => ship.separations.any(line => line.distance > 40))

  containers = layouts.flat_map(((_, voyage)) => voyage.containers)
  for bay in [1, 98, 99] {
    expect containers.any(it => it.bay == bay and it.length is :long)
  }

  for end in [1, 40] {
    expect containers.any(it => it.row == end) and containers.any(it => it.tier == end)
  }

  expect containers.any(it => it.discharge == 39)
  expect containers.any(it => it.restows.size == 3)
  for port in [1, 38] { expect containers.any(it => it.is_restowed_at(port)) }
}
