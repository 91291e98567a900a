// Whether containers can stand where they've been put.
import ./report_terms {
  fills, is_true_misplacement, lists_each_once, lists_faults_in, lists_misplaced,
}
import ./ship { Hull, Slot }
import ./terms { occupies, sails, stands }
import ./violation { Clash, InSlot, Violation }
import ./voyage { Stay }

// The slots that are in use on one leg, each with the index of the last container that's in it.
pub type Holders = Map<Slot, Size>

pub spec fn describes(holders: Holders, stays: [Stay], leg: Int) -> Bool {
  (every slot, at in holders {
    at < stays.size and sails(stays[at], leg) and occupies(stays[at], slot)
  })
    and every stay in stays {
      if sails(stay, leg) { holders.has(stay.front()) and holders.has(stay.back()) }
    }
}

spec fn are_last(holders: Holders, stays: [Stay], leg: Int) -> Bool {
  every slot, at in holders {
    every later in at + 1..stays.size { not fills(stays[later], slot, leg) }
  }
}

pub fn holders_on(stays: [Stay], leg: Int) -> Holders {
  claim describes(result, stays, leg)
  claim are_last(result, stays, leg)

  var holders = Holders()
  for at, stay in stays {
    invariant describes(holders, stays[..at], leg)
    invariant are_last(holders, stays[..at], leg)

    if not stay.is_aboard(leg) { continue }
    holders[stay.front()] = at
    if stay.length is :long { holders[stay.back()] = at }
  }

  holders
}

pub type Footing = outside_ship | in_the_air | firm

pub fn footing(hull: Hull, holders: Holders, slot: Slot) -> Footing {
  tiers = hull.stacks.get(slot.place()) else return :outside_ship
  if slot.tier < tiers.bottom or slot.tier > tiers.top { return :outside_ship }
  is_firm = slot.tier == tiers.bottom or holders.has(Slot { ..slot, tier: slot.tier - 1 })
  if is_firm { :firm } else { :in_the_air }
}

// Whether the slot is the ship's, free and supported.
pub fn is_open(hull: Hull, holders: Holders, slot: Slot) -> Bool {
  not holders.has(slot) and footing(hull, holders, slot) is :firm
}

// The reasons why the containers can't stand as they are on this leg.
pub fn violations(hull: Hull, stays: [Stay], leg: Int) -> List<Violation> {
  claim result.is_empty() == stands(hull, stays, leg)
  claim every violation in result { is_true_misplacement(violation, hull, stays, leg) }
  claim lists_misplaced(result, hull, stays, leg)
  claim lists_each_once(result, stays, leg)

  holders = holders_on(stays, leg)
  var found = List<Violation>()
  for at, stay in stays {
    invariant every violation in found { is_true_misplacement(violation, hull, stays, leg) }
    invariant every i in 0..at {
      if sails(stays[i], leg) {
        lists_faults_in(stays[i].front(), i, found, hull, stays, leg)
          and lists_faults_in(stays[i].back(), i, found, hull, stays, leg)
      }
    }

    invariant every violation in found {
      any i in 0..at { sails(stays[i], leg) and is_about(violation, stays[i]) }
    }

    invariant lists_each_once(found, stays, leg)
    invariant found.is_empty() == every i in 0..at {
      if sails(stays[i], leg) {
        holds_firmly(hull, holders, i, stays[i].front())
          and holds_firmly(hull, holders, i, stays[i].back())
      }
    }

    if not stay.is_aboard(leg) { continue }
    check_slot(edit found, hull, stays, holders, at, stay.front())
    if stay.length is :long {
      check_slot(edit found, hull, stays, holders, at, stay.back())
    }
  }

  found
}

spec fn is_about(violation: Violation, stay: Stay) -> Bool {
  match violation {
    :no_such_slot(it) | :unsupported(it) => it.container == stay.id
    :slot_taken(it) => it.container == stay.id
    else => false
  }
}

spec fn holds_firmly(hull: Hull, holders: Holders, at: Int, slot: Slot) -> Bool {
  holders.get(slot) == at and footing(hull, holders, slot) is :firm
}

// Adds what's wrong with one slot of the container whose index is `at`.
fn check_slot(
  edit found: List<Violation>,
  hull: Hull,
  stays: [Stay],
  holders: Holders,
  at: Size,
  slot: Slot,
) {
  claim found.is_empty() == ((old found).is_empty() and holds_firmly(hull, holders, at, slot))

  id = stays[at].id
  match footing(hull, holders, slot) {
    :outside_ship => found.push(:no_such_slot(InSlot { container: id, slot }))
    :in_the_air => found.push(:unsupported(InSlot { container: id, slot }))
    :firm => {}
  }

  holder = holders.get(slot) else panic("a stay that's aboard fills its slots")
  if holder != at {
    found.push(:slot_taken(Clash { container: id, other: stays[holder].id, slot }))
  }
}
