// Cargo types that must be kept apart. A stay never changes its slot, so the pairs that are
// too close are found once for the whole voyage.
import ./report_terms { break_a_line_of, is_true_closeness, lists_each_once, lists_too_close }
import ./ship { Cargo, Distance, Separation, Ship }
import ./tally { Tally }
import ./terms { are_within, breaks, is_in_table, is_too_close, sail_together, sails }
import ./violation { TooClose, Violation }
import ./voyage { Stay, max_ports }

// The most bays, rows or tiers between the two containers' nearest ends. Neighbors are 1 apart.
pub fn distance(a: Stay, b: Stay) -> Int {
  claim are_within(a, b, result + 1) and not are_within(a, b, result)

  bays = max(a.bay - b.last_bay(), b.bay - a.last_bay())
  max(bays, max((a.row - b.row).abs(), (a.tier - b.tier).abs()))
}

// Whether the two are ever aboard together, and less than `required` apart.
pub fn come_within(a: Stay, b: Stay, required: Distance) -> Bool {
  claim result == (sail_together(a, b) and are_within(a, b, required))

  a.start_port < b.end_port and b.start_port < a.end_port and distance(a, b) < required
}

// Two stays, by their indexes, and the distance that they should keep.
pub data Pair { first: Size, second: Size, required: Distance }

pub data ClosePairs { pairs: List<Pair> }

pub spec fn is_two_of(pair: Pair, stays: [Stay]) -> Bool {
  pair.first < stays.size and pair.second < stays.size and pair.first != pair.second
}

pub spec fn lists(pairs: [Pair], i: Int, j: Int) -> Bool {
  any pair in pairs {
    (pair.first == i and pair.second == j) or (pair.first == j and pair.second == i)
  }
}

pub spec fn are_all_too_close(pairs: [Pair], ship: Ship, stays: [Stay]) -> Bool {
  every pair in pairs {
    is_two_of(pair, stays)
      and break_a_line_of(pair.required, ship, stays[pair.first], stays[pair.second])
  }
}

pub spec fn count_on(pairs: [Pair], stays: [Stay], leg: Int) -> Int {
  pairs.count(pair => {
    is_two_of(pair, stays) and sails(stays[pair.first], leg) and sails(stays[pair.second], leg)
  })
}

pub spec fn miss_none(pairs: [Pair], ship: Ship, stays: [Stay], leg: Int) -> Bool {
  every i, a in stays {
    every j, b in stays {
      if i != j and sails(a, leg) and sails(b, leg) and is_too_close(ship, a, b) {
        lists(pairs, i, j)
      }
    }
  }
}

pub spec fn are_different(pairs: [Pair]) -> Bool {
  pairs.all_distinct(pair => (min(pair.first, pair.second), max(pair.first, pair.second)))
}

pub fn close_pairs(ship: Ship, stays: [Stay]) -> ClosePairs {
  claim are_all_too_close(result.pairs, ship, stays)
  claim are_different(result.pairs)

  // None is missed on a leg, unless that leg already has more than it can list.
  claim every leg in 0..max_ports {
    miss_none(result.pairs, ship, stays, leg) or count_on(result.pairs, stays, leg) > 1_000
  }

  var pairs = List<Pair>(), tally = Tally()
  for done, line in ship.separations {
    // The pairs are just those that break the lines so far, and no two lines share a pair.
    invariant every k in 0..done { covers(pairs, tally, stays, ship.separations[k]) }
    invariant every pair in pairs {
      any k in 0..done { is_breach_of(ship.separations[k], pair, stays) }
    }

    invariant every leg in 0..max_ports { tally.counts[leg] == count_on(pairs, stays, leg) }

    pairs += pairs_breaking(line, stays, edit tally)
  }

  ClosePairs { pairs }
}

// Every leg that the two sail together is full.
spec fn is_crowded_out(tally: Tally, a: Stay, b: Stay) -> Bool {
  every leg in 0..max_ports {
    if sails(a, leg) and sails(b, leg) { tally.counts[leg] > 1_000 }
  }
}

// Every pair that breaks this line of the table is listed, if there's room for it.
spec fn covers(pairs: [Pair], tally: Tally, stays: [Stay], line: Separation) -> Bool {
  every i, a in stays {
    every j, b in stays {
      if i != j and breaks(line, a, b) { lists(pairs, i, j) or is_crowded_out(tally, a, b) }
    }
  }
}

spec fn adds_up(before: Tally, added: [Pair], after: Tally, stays: [Stay]) -> Bool {
  every leg in 0..max_ports {
    after.counts[leg] == before.counts[leg] + count_on(added, stays, leg)
  }
}

spec fn is_breach_of(line: Separation, pair: Pair, stays: [Stay]) -> Bool {
  is_two_of(pair, stays)
    and breaks(line, stays[pair.first], stays[pair.second])
    and pair.required == line.distance
}

// The pairs that break one line of the table, and that some leg has room for.
fn pairs_breaking(line: Separation, stays: [Stay], edit tally: Tally) -> List<Pair> {
  claim every pair in result { is_breach_of(line, pair, stays) }
  claim are_different(result)
  claim covers(result, tally, stays, line)
  claim adds_up(old tally, result, tally, stays)

  seconds = carrying(line.second, stays).sorted_by(at => stays[at].bay)
  var pairs = List<Pair>()
  for first, stay in stays {
    invariant every pair in pairs {
      pair.first < first and is_in_order(line, pair.first, pair.second)
    }

    invariant every i in 0..first {
      every j, b in stays {
        if breaks(line, stays[i], b) and is_in_order(line, i, j) {
          lists(pairs, i, j) or is_crowded_out(tally, stays[i], b)
        }
      }
    }

    if stay.cargo != line.first { continue }
    if not tally.has_room(stay.start_port, stay.end_port) { continue }

    nearby = in_reach(stay, line.distance, seconds, stays)
    pairs += pairs_with(first, nearby, line, stays, edit tally)
  }

  pairs
}

spec fn is_in_order(line: Separation, first: Int, second: Int) -> Bool {
  line.first != line.second or second < first
}

// Pairs one stay with each nearby one that's too close, unless all their legs are full.
fn pairs_with(
  first: Size,
  nearby: [Size],
  line: Separation,
  stays: [Stay],
  edit tally: Tally,
) -> List<Pair> {
  proved require first < stays.size and stays[first].cargo == line.first
  proved require every at in nearby { at < stays.size and stays[at].cargo == line.second }
  claim every pair in result {
    pair.first == first
      and is_in_order(line, first, pair.second)
      and is_breach_of(line, pair, stays)
  }

  claim if nearby.all_distinct(at => at) { result.all_distinct(pair => pair.second) }
  claim every second in nearby {
    if breaks(line, stays[first], stays[second]) and is_in_order(line, first, second) {
      lists(result, first, second) or is_crowded_out(tally, stays[first], stays[second])
    }
  }

  claim adds_up(old tally, result, tally, stays)

  a = stays[first]
  is_one_type = line.first == line.second
  var pairs = List<Pair>()
  for done, second in nearby {
    invariant every pair in pairs { nearby[..done].has(pair.second) }

    // A close pair is passed over only if every leg that it sails is full.
    invariant every at in nearby[..done] {
      if breaks(line, a, stays[at]) and is_in_order(line, first, at) {
        lists(pairs, first, at) or is_crowded_out(tally, a, stays[at])
      }
    }

    // A type that's kept from itself meets each pair twice, and each stay with itself.
    if is_one_type and second >= first { continue }

    b = stays[second]
    start_port = max(a.start_port, b.start_port)
    end_port = min(a.end_port, b.end_port)
    if tally.has_room(start_port, end_port) and come_within(a, b, line.distance) {
      tally.add(start_port, end_port)
      pairs.push(Pair { first, second, required: line.distance })
    }
  }

  pairs
}

// The indexes of the stays that have this cargo.
fn carrying(cargo: Cargo, stays: [Stay]) -> List<Size> {
  claim every at in result { at < stays.size and stays[at].cargo == cargo }
  claim result.all_distinct(at => at)
  claim every at, stay in stays {
    if stay.cargo == cargo { result.has(at) }
  }

  var found = List<Size>()
  for at, stay in stays {
    if stay.cargo == cargo { found.push(at) }
  }

  found
}

// Narrows indexes that are in the order of their bays to those whose bays are near the stay's.
fn in_reach(stay: Stay, reach: Distance, by_bay: [Size], stays: [Stay]) -> [Size] {
  from by_bay

  proved require every at in by_bay { at < stays.size }
  proved require every i in 0..by_bay.size {
    every j in i..by_bay.size { stays[by_bay[i]].bay <= stays[by_bay[j]].bay }
  }

  claim if by_bay.all_distinct(at => at) { result.all_distinct(at => at) }
  claim every at in result { by_bay.has(at) }
  claim every at in by_bay {
    if (stays[at].bay - stay.bay).abs() <= reach { result.has(at) }
  }

  start = by_bay.partition_point(at => stays[at].bay < stay.bay - reach)
  end = by_bay.partition_point(at => stays[at].bay <= stay.bay + reach)
  by_bay[start..end]
}

pub fn ClosePairs.violations(self, stays: [Stay], leg: Int) -> List<Violation> {
  proved require every pair in @pairs { is_two_of(pair, stays) }
  claim result.size == count_on(@pairs, stays, leg)
  claim every ship: Ship {
    if are_all_too_close(@pairs, ship, stays) {
      every found in result {
        found is :too_close(it) and is_true_closeness(it, ship, stays, leg)
      }
    }
  }

  claim every ship: Ship {
    if miss_none(@pairs, ship, stays, leg) { lists_too_close(result, ship, stays, leg) }
  }

  claim if are_different(@pairs) { lists_each_once(result, stays, leg) }

  @pairs.filter_map(pair => {
    (a, b) = (stays[pair.first], stays[pair.second])
    if not a.is_aboard(leg) or not b.is_aboard(leg) { return none }
    Violation.too_close(TooClose {
      container: a.id,
      other: b.id,
      distance: distance(a, b),
      required: pair.required,
    })
  })
}

// The cargo types that the ship's table doesn't mention. Nothing is kept from them, so a planner
// should see that none is a misspelling.
pub fn unlisted_cargo(ship: Ship, cargoes: [Cargo?]) -> List<Cargo> {
  claim every cargo: Cargo {
    result.has(cargo) == (cargoes.has(cargo) and not is_in_table(ship, cargo))
  }

  listed = Set.of(ship.separations.flat_map(line => [line.first, line.second]))
  Set.of(cargoes.filter_map(cargo => cargo)).difference(listed).keys()
}

// The candidates, which all have this cargo, that wouldn't be too close to any of the stays.
pub fn those_kept_apart(
  ship: Ship,
  stays: [Stay],
  cargo: Cargo?,
  candidates: [Stay],
) -> List<Stay> {
  proved require every placed in candidates { placed.cargo == cargo }
  claim if candidates.all_distinct(it => it.front()) { result.all_distinct(it => it.front()) }
  claim every placed: Stay {
    result.has(placed)
      == (candidates.has(placed) and every other in stays { not is_too_close(ship, placed, other) })
  }

  var kept = copy candidates
  for done, line in ship.separations {
    invariant every placed: Stay {
      kept.has(placed)
        == (candidates.has(placed) and every k in 0..done {
          every other in stays {
            not breaks(ship.separations[k], placed, other)
              and not breaks(ship.separations[k], other, placed)
          }
        })
    }

    avoided = if cargo == line.first {
      line.second
    } else if cargo == line.second {
      line.first
    } else {
      continue
    }

    others = stays.filter(other => other.cargo == avoided)
    kept.retain(placed => not others.any(other => come_within(placed, other, line.distance)))
  }

  kept
}
