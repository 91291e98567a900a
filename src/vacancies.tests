import random
import ./model
import ./samples { long, short, slot_at, small_ship }
import ./ship { Separation }
import ./voyage { Container, list_stays }
import ./worlds

const dry = Extra {
  length: :short,
  kg: 10_000,
  is_reefer: false,
  cargo: none,
  load: 0,
  discharge: 2,
}

// The bay and tier of each slot that's offered in the first row.
fn offered(stays: [Stay], extra: Extra, ship: Ship = small_ship()) -> List<(Int, Int)> {
  find(ship, stays, extra).filter(it => it.row == 1).map(it => (Int(it.bay), Int(it.tier)))
}

test "a container goes on top of each stack that has room" {
  full = List.filled_by(4, i => short("{i}", 2, i + 1))
  expect offered(full + [short("a", 1, 1)], dry) == [(1, 2), (3, 1), (4, 1)]
}

test "a long container needs two level stacks" {
  stays = [short("a", 1, 1), short("b", 2, 1)]
  expect offered(stays, Extra { ..dry, length: :long }) == [(1, 2), (3, 1)]
}

test "a slot has to be free and supported on every leg of the trip, and no other" {
  stays = [short("leaves", 1, 1, 0, 1), short("comes", 2, 1, 1, 2)]
  expect offered(stays, dry) == [(3, 1), (4, 1)]
  expect offered(stays, Extra { ..dry, discharge: 1 }) == [(1, 2), (2, 1), (3, 1), (4, 1)]
}

test "both stacks have to bear a long container" {
  stays = [short("a", 1, 1), short("b", 2, 1), Stay { ..short("c", 3, 1), kg: 45_000 }]
  expect offered(stays, Extra { ..dry, length: :long }) == [(1, 2), (2, 2)]
  expect offered(stays, Extra { ..dry, length: :long, kg: 10_001 }) == [(1, 2)]
}

test "a stack that's overweight by half a kilogram doesn't take half a kilogram more" {
  stays = [Stay { ..long("a", 1, 1), kg: 100_001 }]
  expect offered(stays, Extra { ..dry, length: :long, kg: 1 }) == [(3, 1)]
}

test "a refrigerated container is offered only slots with power" {
  ship = small_ship(outlets: [slot_at(2, 1), slot_at(4, 2)])
  expect offered([], Extra { ..dry, is_reefer: true }, ship) == [(2, 1)]
  expect offered([], Extra { ..dry, is_reefer: true, length: :long }, ship) == [(1, 1), (2, 1)]
}

test "cargo is kept from what's loaded later, whichever way the table lists the pair" {
  (first, second) = each(("acid", "food"), ("food", "acid"))
  ship = small_ship([Separation { first, second, distance: 2 }])
  food = Stay { ..short("a", 4, 1, 1, 2), cargo: "food" }
  expect offered([food], Extra { ..dry, cargo: "acid", length: :long }, ship) == [(1, 1)]
}

test "a slot that would block unloading is legal, and comes last with its cost" {
  found = find(small_ship(), [short("a", 1, 1, 0, 1), short("b", 1, 1, 1, 2)], dry)
  expect found.last() == Vacancy { bay: 1, row: 1, tier: 2, extra_moves: 1 }
  expect found.count(it => it.extra_moves == 0) == 7
}

fn model_moves(containers: [Container], port_count: Size) -> Int {
  List.filled_by(port_count, port => model.set_aside(containers, port).size).sum()
}

// The model tries the container in each slot, and sees what that does to the plan.
test "the slots offered are those that add no violation, at the cost that's given" (seed: u32) {
  var rng = random.new(seed)
  world = worlds.random_world(edit rng)
  ship = world.random_ship(edit rng)
  containers = world.random_plan(edit rng, ship)
  sample = world.random_container(edit rng, 1_000)
  legs = List.filled_by(world.port_count - 1, leg => leg)
  moves_before = model_moves(containers, world.port_count)

  var expected = List<Vacancy>()
  for bay in world.bays {
    for row in world.rows {
      for tier in world.tiers {
        placed = Container { ..sample, bay, row, tier }
        if legs.all(leg => model.adds_no_violation(ship, containers, placed, leg)) {
          extra_moves = model_moves(containers + [placed], world.port_count) - moves_before
          expected.push(Vacancy { bay, row, tier, extra_moves })
        }
      }
    }
  }

  Container { length, kg, is_reefer, cargo, load, discharge, .. } = sample
  extra = Extra { length, kg, is_reefer, cargo, load, discharge }
  expect find(ship, list_stays(containers), extra) == expected.sorted_by(it => it.extra_moves)
}
