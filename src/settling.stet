// Working out the usual restows: a box that's lifted anyway, and would be left in the air, goes
// back lower down.
import ./moves
import ./placement { Holders, footing, is_open }
import ./settling_proofs { is_firm, is_held, is_over_a_lifted_box, one_more_port }
import ./settling_terms { adds_drops_at, drops_a_lifted_box, gains, only_adds_drops, restow_count }
import ./ship { Hull, Slot, Tier }
import ./terms { sails, stands }
import ./trip_terms { could_be_saved, stays_of }
import ./voyage { Container, PortNumber, Restow, Stay, Voyage, list_stays, max_restows }

// Returns none if the layout would then have too many restows.
pub fn settle(hull: Hull, voyage: Voyage) -> Voyage? {
  claim if result is some(settled) {
    settled.ports == voyage.ports
      and only_adds_drops(settled.containers, voyage.containers, voyage.ports.size)
  }

  // What comes back is within the limit, and a layout that could be saved comes back as it was.
  claim if restow_count(voyage.containers) <= 10_000 and result is some(settled) {
    restow_count(settled.containers) <= 10_000
  }

  claim if restow_count(voyage.containers) <= 10_000 and could_be_saved(hull, voyage) {
    result == voyage
  }

  var containers = voyage.containers
  for port in 1..voyage.leg_count() {
    // Work at one port changes no earlier leg, so what was added before is still straight down.
    invariant only_adds_drops(containers, voyage.containers, port)
    invariant if could_be_saved(hull, voyage) { containers == voyage.containers }

    spec before = containers
    settle_port(hull, edit containers, port)
    proof one_more_port(containers, before, voyage.containers, port)
    if containers.sum(it => it.restows.size) > max_restows { return none }
  }

  Voyage { ports: voyage.ports, containers }
}

fn settle_port(hull: Hull, edit containers: List<Container>, port: PortNumber) {
  claim adds_drops_at(containers, old containers, port)
  claim if stands(hull, stays_of(old containers), port) { containers == old containers }

  for at, needed in restows_at(hull, containers, port) {
    if needed is some(restow) { containers[at] = with_restow(containers[at], restow) }
  }
}

fn with_restow(container: Container, restow: Restow) -> Container {
  claim gains(result, container, restow)

  Container { ..container, restows: (container.restows + [restow]).sorted_by(it => it.port) }
}

// For each container, the restow that it needs at this port. Those that are in the way are set
// aside, and then put back from the lowest up. So when one looks down, all that's beneath is there.
fn restows_at(hull: Hull, containers: [Container], port: PortNumber) -> List<Restow?> {
  claim result.size == containers.size
  claim every at, needed in result {
    if needed is some(restow) {
      restow.port == port and drops_a_lifted_box(restow, containers[at], containers)
    }
  }

  claim if stands(hull, stays_of(containers), port) {
    every needed in result { needed is none }
  }

  depths = moves.depths_at(list_stays(containers), port)
  leaving = containers.map(it => it.stay_on(port))
  var holders = Holders(), set_aside = List<Size>()
  for at, stay in leaving {
    // Only a box that's in the way is set aside, and each other one holds its slots.
    invariant every i in set_aside { i < at and moves.is_in_the_way(leaving[i], port, depths) }
    invariant every i in 0..at {
      if sails(leaving[i], port) { set_aside.has(i) or is_held(leaving[i], holders) }
    }

    if moves.is_in_the_way(stay, port, depths) {
      set_aside.push(at)
    } else if stay.is_aboard(port) {
      hold(edit holders, at, stay, stay.tier)
    }
  }

  var needed: List<Restow?> = List.filled(containers.size, none)
  in_order = set_aside.sorted_by(it => leaving[it].tier)
  for done, at in in_order {
    invariant if stands(hull, stays_of(containers), port) {
      (every found in needed { found is none }) and every i, other in leaving {
        if sails(other, port) { in_order[done..].has(i) or is_held(other, holders) }
      }
    }

    stay = leaving[at]
    proof is_over_a_lifted_box(containers[at], containers, port, depths)
    prove if stands(hull, stays_of(containers), port) {
      footing(hull, holders, stay.front()) is :firm and footing(hull, holders, stay.back()) is :firm
    } by {
      prove every i, other in leaving {
        if sails(other, port) and other.tier < stay.tier { is_held(other, holders) }
      }

      is_firm(hull, containers, port, holders, containers[at], stay.front())
      is_firm(hull, containers, port, holders, containers[at], stay.back())
    }

    lower = tier_to_drop_to(hull, holders, stay)
    if lower is some(tier) {
      needed[at] = Restow { port, bay: stay.bay, row: stay.row, tier }
    }

    hold(edit holders, at, stay, lower else stay.tier)
  }

  needed
}

fn hold(edit holders: Holders, at: Size, stay: Stay, tier: Tier) {
  holders[Slot { ..stay.front(), tier }] = at
  holders[Slot { ..stay.back(), tier }] = at
}

// If the container is unsupported, the lowest tier beneath it where it can stand.
fn tier_to_drop_to(hull: Hull, holders: Holders, stay: Stay) -> Tier? {
  claim if result is some(tier) { tier < stay.tier }

  ends = [stay.front(), stay.back()]
  if not ends.any(end => footing(hull, holders, end) is :in_the_air) { return none }
  for tier in 1..stay.tier {
    if ends.all(end => is_open(hull, holders, Slot { ..end, tier })) { return tier }
  }

  none
}
