// Whether containers can stand where they've been put.
import ./report_terms {
  fills, is_true_misplacement, lists_each_once, lists_faults_in, lists_misplaced,
}
import ./ship { Hull, Slot }
import ./terms { occupies, sails, stands }
import ./violation { Clash, InSlot, Violation }
import ./voyage { Container }

// The slots that are in use on one leg, each with the index of the last container that's in it.
pub type Holders = Map<Slot, Size>

pub spec fn describes(holders: Holders, containers: [Container], leg: Int) -> Bool {
  (every slot, at in holders {
    at < containers.size and sails(containers[at], leg) and occupies(containers[at], slot)
  })
    and every container in containers {
      if sails(container, leg) {
        holders.has(container.front()) and holders.has(container.back())
      }
    }
}

spec fn are_last(holders: Holders, containers: [Container], leg: Int) -> Bool {
  every slot, at in holders {
    every later in at + 1..containers.size { not fills(containers[later], slot, leg) }
  }
}

pub fn holders_on(containers: [Container], leg: Int) -> Holders {
  claim describes(result, containers, leg)
  claim are_last(result, containers, leg)

  var holders = Holders()
  for at, container in containers {
    invariant describes(holders, containers[..at], leg)
    invariant are_last(holders, containers[..at], leg)

    if not container.is_aboard(leg) { continue }
    holders[container.front()] = at
    if container.length is :long { holders[container.back()] = at }
  }

  holders
}

pub type Footing = outside_ship | in_the_air | firm

pub fn footing(hull: Hull, holders: Holders, slot: Slot) -> Footing {
  tiers = hull.stacks.get(slot.place()) else return :outside_ship
  if slot.tier < tiers.bottom or slot.tier > tiers.top { return :outside_ship }
  is_firm = slot.tier == tiers.bottom or holders.has(Slot { ..slot, tier: slot.tier - 1 })
  if is_firm { :firm } else { :in_the_air }
}

// The reasons why the containers can't stand as they are on this leg.
pub fn violations(hull: Hull, containers: [Container], leg: Int) -> List<Violation> {
  claim result.is_empty() == stands(hull, containers, leg)
  claim every violation in result { is_true_misplacement(violation, hull, containers, leg) }
  claim lists_misplaced(result, hull, containers, leg)
  claim lists_each_once(result, containers)

  holders = holders_on(containers, leg)
  var found = List<Violation>()
  for at, container in containers {
    invariant every violation in found { is_true_misplacement(violation, hull, containers, leg) }
    invariant every i in 0..at {
      if sails(containers[i], leg) {
        lists_faults_in(containers[i].front(), i, found, hull, containers, leg)
          and lists_faults_in(containers[i].back(), i, found, hull, containers, leg)
      }
    }

    invariant every violation in found {
      any i in 0..at { is_about(violation, containers[i]) }
    }

    invariant lists_each_once(found, containers)
    invariant found.is_empty() == every i in 0..at {
      if sails(containers[i], leg) {
        holds_firmly(hull, holders, i, containers[i].front())
          and holds_firmly(hull, holders, i, containers[i].back())
      }
    }

    if not container.is_aboard(leg) { continue }
    check_slot(edit found, hull, containers, holders, at, container.front())
    if container.length is :long {
      check_slot(edit found, hull, containers, holders, at, container.back())
    }
  }

  found
}

spec fn is_about(violation: Violation, container: Container) -> Bool {
  match violation {
    :no_such_slot(it) | :unsupported(it) => it.container == container.id
    :slot_taken(it) => it.container == container.id
    else => false
  }
}

spec fn holds_firmly(hull: Hull, holders: Holders, at: Int, slot: Slot) -> Bool {
  holders.get(slot) == at and footing(hull, holders, slot) is :firm
}

// Adds what's wrong with one slot of the container whose index is `at`.
fn check_slot(
  edit found: List<Violation>,
  hull: Hull,
  containers: [Container],
  holders: Holders,
  at: Size,
  slot: Slot,
) {
  claim found.is_empty() == ((old found).is_empty() and holds_firmly(hull, holders, at, slot))

  id = containers[at].id
  match footing(hull, holders, slot) {
    :outside_ship => found.push(:no_such_slot(InSlot { container: id, slot }))
    :in_the_air => found.push(:unsupported(InSlot { container: id, slot }))
    :firm => {}
  }

  holder = holders.get(slot) else panic("a container that's aboard fills its slots")
  if holder != at {
    found.push(:slot_taken(Clash { container: id, other: containers[holder].id, slot }))
  }
}
