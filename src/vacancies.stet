// The slots where one more container could go, with no other moved.
import json { Json }
import ./added_moves { adds_moves }
import ./moves
import ./placement { Holders }
import ./power
import ./roofs { LongFronts }
import ./separation
import ./ship { Bay, Cargo, Hull, Kg, Place, Row, Ship, Slot, Tier }
import ./terms {
  fits_on_leg, has_slot, is_extra_move, is_on_roof, is_overweight, may_add, misses_castings, sails,
  stands, stands_on_every_leg, times_moved,
}
import ./voyage { Stay, Length, PortNumber }
import ./weight { Loads }

// A container that has no position yet.
pub data Extra {
  length: Length,
  kg: Kg,
  is_reefer: Bool,
  cargo: Cargo?,
  load: PortNumber,
  discharge: PortNumber,
} where load < discharge

pub fn Extra.at(self, bay: Bay, row: Row, tier: Tier) -> Stay {
  claim (result.bay, result.row, result.tier) == (bay, row, tier)
  claim (result.length, result.kg, result.is_reefer) == (@length, @kg, @is_reefer)
  claim result.cargo == @cargo and result.start_port == @load and result.end_port == @discharge
  claim not result.ends_in_restow

  Extra { length, kg, is_reefer, cargo, load, discharge } = self
  Stay {
    id: "extra",
    length,
    bay,
    row,
    tier,
    kg,
    is_reefer,
    cargo,
    start_port: load,
    end_port: discharge,
  }
}

// The extra container in each position that's legal for its whole trip.
pub fn legal_positions(ship: Ship, stays: [Stay], extra: Extra) -> List<Stay> {
  claim result.all_distinct(placed => placed.front())
  claim every placed in result {
    placed == extra.at(placed.bay, placed.row, placed.tier) and may_add(ship, stays, placed)
  }

  claim every bay: Bay {
    every row: Row {
      every tier: Tier {
        if may_add(ship, stays, extra.at(bay, row, tier)) { result.has(extra.at(bay, row, tier)) }
      }
    }
  }

  everywhere = in_every_slot(ship.hull, extra)
  var candidates = everywhere.filter(placed => not power.is_unpowered(ship, placed))
  for leg in extra.load..extra.discharge {
    invariant candidates.all_distinct(placed => placed.front())
    invariant every placed in candidates {
      everywhere.has(placed)
        and not power.is_unpowered(ship, placed)
        and every done in extra.load..leg { fits_on_leg(ship, stays, done, placed) }
    }

    invariant every placed in everywhere {
      if may_add(ship, stays, placed) { candidates.has(placed) }
    }

    holders = placement.holders_on(stays, leg)
    fronts = roofs.long_fronts_on(stays, leg)
    loads = weight.loads_on(stays, leg)
    prove every placed in candidates {
      roofs.has_roof_under(fronts, placed, placed.front())
          == is_on_roof(placed, placed.front(), stays, leg)
        and roofs.has_roof_under(fronts, placed, placed.back())
          == is_on_roof(placed, placed.back(), stays, leg)
    }

    prove every placed in candidates {
      (can_take(ship, holders, fronts, loads, placed, placed.front())
          and can_take(ship, holders, fronts, loads, placed, placed.back()))
        == fits_on_leg(ship, stays, leg, placed)
    }

    candidates.retain(placed => {
      can_take(ship, holders, fronts, loads, placed, placed.front())
        and can_take(ship, holders, fronts, loads, placed, placed.back())
    })
  }

  separation.those_kept_apart(ship, stays, extra.cargo, candidates)
}

// Taking a slot that's offered never gets a plan refused, never puts a corner on a bare roof, and
// never overloads a stack.
pub proof fn an_offer_does_no_harm(ship: Ship, stays: [Stay], placed: Stay, leg: Int) {
  require may_add(ship, stays, placed)
  claim if stands(ship.hull, stays, leg) { stands(ship.hull, stays + [placed], leg) }
  claim every other in stays {
    if stands(ship.hull, stays, leg) and sails(placed, leg) and sails(other, leg) {
      not misses_castings(placed, other) and not misses_castings(other, placed)
    }
  }

  claim every place: Place {
    if is_overweight(ship, place, stays + [placed], leg) { is_overweight(ship, place, stays, leg) }
  }

  if sails(placed, leg) and stands(ship.hull, stays, leg) {
    prove not is_on_roof(placed, placed.front(), stays, leg)
    prove not is_on_roof(placed, placed.back(), stays, leg)

    // Anything above it would have been over a gap.
    prove every upper in stays { not (sails(upper, leg) and misses_castings(upper, placed)) }
  }
}

fn in_every_slot(hull: Hull, extra: Extra) -> List<Stay> {
  claim result.all_distinct(placed => placed.front())
  claim every placed in result { placed == extra.at(placed.bay, placed.row, placed.tier) }
  claim every bay: Bay {
    every row: Row {
      every tier: Tier {
        if has_slot(hull, Slot { bay, row, tier }) { result.has(extra.at(bay, row, tier)) }
      }
    }
  }

  var found = List<Stay>()
  for place, tiers in hull.stacks {
    invariant every placed in found { not _rest.has(placed.front().place()) }
    invariant every bay: Bay {
      every row: Row {
        every tier: Tier {
          if has_slot(hull, Slot { bay, row, tier }) and not _rest.has(Place { bay, row }) {
            found.has(extra.at(bay, row, tier))
          }
        }
      }
    }

    for tier in tiers.bottom..tiers.top + 1 {
      // A stack is listed from the bottom up, so no slot is repeated.
      invariant every placed in found { placed.front().place() != place or placed.tier < tier }

      found.push(extra.at(place.bay, place.row, tier))
    }
  }

  found
}

// Whether one of the container's slots is free, supported and not on a roof, and its stack can bear
// more.
fn can_take(
  ship: Ship,
  holders: Holders,
  fronts: LongFronts,
  loads: Loads,
  placed: Stay,
  slot: Slot,
) -> Bool {
  if not placement.is_open(ship.hull, holders, slot) { return false }
  if roofs.has_roof_under(fronts, placed, slot) { return false }
  max_kg = ship.weight_limits.get(slot.place()) else return true
  (loads.get(slot.place()) else 0) + weight.share(placed) <= 2 * max_kg
}

// `extra_moves` is how many the container would add to the voyage.
pub data Vacancy is Json { bay: Bay, row: Row, tier: Tier, extra_moves: Size }

spec fn Vacancy.position(self) -> (Bay, Row, Tier) { (@bay, @row, @tier) }

spec fn Vacancy.filled_by(self, extra: Extra) -> Stay { extra.at(@bay, @row, @tier) }

spec fn Vacancy.is_counted_to(self, port: Int, placed: Stay, stays: [Stay]) -> Bool {
  @position() == (placed.bay, placed.row, placed.tier)
    and @extra_moves == times_moved(placed, stays, port)
}

// The legal slots, with those that add the fewest moves first. `stays` have to be an accepted
// plan's. Nothing is then above a free slot, so the only moves that it adds are its own.
pub fn find(ship: Ship, stays: [Stay], extra: Extra) -> List<Vacancy> {
  // Each legal slot is listed once, and no other.
  claim every vacancy in result { may_add(ship, stays, vacancy.filled_by(extra)) }
  claim result.all_distinct(vacancy => vacancy.position())
  claim every bay: Bay {
    every row: Row {
      every tier: Tier {
        if may_add(ship, stays, extra.at(bay, row, tier)) {
          any vacancy in result { vacancy.position() == (bay, row, tier) }
        }
      }
    }
  }

  claim every at, later in result {
    every earlier in result[..at] {
      earlier.extra_moves < later.extra_moves
        or (earlier.extra_moves == later.extra_moves and earlier.position() < later.position())
    }
  }

  claim every vacancy in result {
    vacancy.extra_moves == times_moved(vacancy.filled_by(extra), stays, extra.discharge)
  }

  // In an accepted plan, a slot's cost is just what taking it adds to the report's total.
  claim if stands_on_every_leg(ship.hull, stays) {
    every vacancy in result {
      adds_moves(vacancy.filled_by(extra), stays, vacancy.extra_moves)
    }
  } by {
    prove every vacancy in result {
      adds_moves(vacancy.filled_by(extra), stays, vacancy.extra_moves)
    } by {
      added_moves.are_its_own(ship, stays, vacancy.filled_by(extra))
    }
  }

  positions = legal_positions(ship, stays, extra)
  var found =
    positions.map(it => Vacancy { bay: it.bay, row: it.row, tier: it.tier, extra_moves: 0 })
  for port in extra.load + 1..extra.discharge {
    invariant every i, placed in positions { found[i].is_counted_to(port, placed, stays) }

    depths = moves.depths_at(stays, port)
    for at, placed in positions {
      prove moves.is_in_the_way(placed, port, depths) == is_extra_move(placed, stays, port)
      if moves.is_in_the_way(placed, port, depths) { found[at].extra_moves += 1 }
    }
  }

  found.sorted_by(it => (it.extra_moves, it.bay, it.row, it.tier))
}
