// Working out the usual restows: a box that's lifted anyway, and would be left in the air, goes
// back lower down.
import ./moves
import ./placement { Holders, footing, is_open }
import ./ship { Hull, Slot, Tier }
import ./voyage { Container, PortNumber, Restow, Stay, Voyage, list_stays, max_restows }

// Returns none if the layout would then have too many restows.
pub fn settle(hull: Hull, voyage: Voyage) -> Voyage? {
  var containers = voyage.containers
  for port in 1..voyage.leg_count() {
    for at, needed in restows_at(hull, containers, port) {
      if needed is some(restow) { containers[at] = with_restow(containers[at], restow) }
    }

    if containers.sum(it => it.restows.size) > max_restows { return none }
  }

  Voyage { ports: voyage.ports, containers }
}

fn with_restow(container: Container, restow: Restow) -> Container {
  Container { ..container, restows: (container.restows + [restow]).sorted_by(it => it.port) }
}

// For each container, the restow that it needs at this port. Those that are in the way are set
// aside, and then put back from the lowest up. So when one looks down, all that's beneath is there.
fn restows_at(hull: Hull, containers: [Container], port: PortNumber) -> List<Restow?> {
  depths = moves.depths_at(list_stays(containers), port)
  leaving = containers.map(it => it.stay_on(port))
  var holders = Holders(), set_aside = List<Size>()
  for at, stay in leaving {
    if moves.is_in_the_way(stay, port, depths) {
      set_aside.push(at)
    } else if stay.is_aboard(port) {
      hold(edit holders, at, stay, stay.tier)
    }
  }

  var needed: List<Restow?> = List.filled(containers.size, none)
  for at in set_aside.sorted_by(it => leaving[it].tier) {
    stay = leaving[at]
    lower = tier_to_drop_to(hull, holders, stay)
    if lower is some(tier) {
      needed[at] = Restow { port, bay: stay.bay, row: stay.row, tier }
    }

    hold(edit holders, at, stay, lower else stay.tier)
  }

  needed
}

fn hold(edit holders: Holders, at: Size, stay: Stay, tier: Tier) {
  holders[Slot { ..stay.front(), tier }] = at
  holders[Slot { ..stay.back(), tier }] = at
}

// If the container is unsupported, the lowest tier beneath it where it can stand.
fn tier_to_drop_to(hull: Hull, holders: Holders, stay: Stay) -> Tier? {
  ends = [stay.front(), stay.back()]
  if not ends.any(end => footing(hull, holders, end) is :in_the_air) { return none }
  for tier in 1..stay.tier {
    if ends.all(end => is_open(hull, holders, Slot { ..end, tier })) { return tier }
  }

  none
}
