import ./model
import ./samples { container_of, long, short, small_ship, voyage_of, voyage_with }
import ./ship { Place, Tiers }
import ./worlds

// Each restow that settling gives these containers.
fn added(stays: [Stay], hull: Hull = small_ship().hull) -> List<Text> {
  settled = settle(hull, voyage_of(stays)) else panic("there are only a few")
  settled.containers.flat_map(box => box.restows.map(it => "{box.id} to {it.tier} at {it.port}"))
}

test "a box in the air that nothing lifts is left there" { expect added([short("a", 1, 3)]) == [] }

test "a box goes to the lowest tier that's open, even past one that's loaded there" {
  expect added([short("leaves", 1, 1, 0, 1), short("new", 1, 2, 1, 2), short("a", 1, 4)])
    == ["a to 1 at 1"]
}

test "of two boxes in one slot, the first in the layout goes lowest" {
  expect added([short("b", 1, 4), short("a", 1, 4), short("leaves", 1, 1, 0, 1)])
    == ["b to 1 at 1", "a to 2 at 1"]
}

test "a long box stops at the higher of its two floors" {
  var hull = small_ship().hull
  hull.stacks[Place { bay: 2, row: 1 }] = Tiers { bottom: 2, top: 4 }
  expect added([short("base", 1, 1), long("leaves", 1, 2, 0, 1), long("a", 1, 3)], hull)
    == ["a to 2 at 1"]
}

test "a box above the ship's top tier isn't unsupported, so it's left" {
  expect added([short("leaves", 1, 1, 0, 1), short("a", 1, 5)]) == []
}

test "a box that's left isn't tried again, though a later one then gives it a place" {
  stays = [short("base", 1, 1), short("leaves", 2, 1, 0, 1), long("a", 1, 3), short("b", 2, 3)]
  expect added(stays) == ["b to 1 at 1"]
}

test "the restows that were given count toward the 10,000" {
  count = each(9_999, 10_000)
  given = List.filled_by(count, i => container_of(short("{i}", 3, 1), [(1, 4, 1)]))
  overstow = [container_of(short("leaves", 1, 1, 0, 2)), container_of(short("a", 1, 2, 0, 3))]
  expect (settle(small_ship().hull, voyage_with(given + overstow)) is none) == (count == 10_000)
}

// Returns whether settling changed the layout.
fn compare_with_model(seed: u32) -> Bool {
  (ship, voyage) = worlds.random_overstows(seed)
  settled = settle(ship.hull, voyage) else panic("there are only a few")
  expect settled == Voyage { ..voyage, containers: model.settled(ship, voyage) }
  settled != voyage
}

test "settling agrees with the model, on sound layouts and broken ones" (seed: u32) {
  _ = compare_with_model(seed)
}

test "settling agrees with the model, on layouts that are known to need it" {
  expect List.filled_by(1_000, seed => compare_with_model(u32(seed))).count(it => it) > 200
}
