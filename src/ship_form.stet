// A ship as the fleet office sends it and reads it back.
import json { Json }
import ./input { invalid }
import ./ship { Bay, Cargo, Distance, Hull, Kg, Place, Row, Separation, Ship, Slot, Tier, Tiers }

pub data StackForm is Json {
  bay: Bay,
  row: Row,
  bottom_tier: Tier = 1,
  top_tier: Tier,
  max_kg: Kg,
  outlet_tiers: List<Tier> = [],
}

pub data SeparationForm is Json { first: Cargo, second: Cargo, distance: Distance }

pub data ShipForm is Json { stacks: List<StackForm>, separations: List<SeparationForm> }

const max_separations = 500

pub fn ShipForm.to_ship(self) -> Ship {
  if @stacks.is_empty() { fail invalid("stacks", "must have at least one stack") }

  var stacks = Map<Place, Tiers>(), weight_limits = Map<Place, Kg>(), outlets = Set<Slot>()
  for at, stack in @stacks {
    StackForm { bay, row, bottom_tier, top_tier, max_kg, outlet_tiers } = stack
    place = Place { bay, row }
    if stacks.has(place) { fail invalid("stacks[{at}]", "repeats a bay and row") }
    if top_tier < bottom_tier {
      fail invalid("stacks[{at}].top_tier", "is below bottom_tier")
    }

    stacks[place] = Tiers { bottom: bottom_tier, top: top_tier }
    weight_limits[place] = max_kg

    for tier in outlet_tiers {
      if tier < bottom_tier or tier > top_tier {
        fail invalid("stacks[{at}].outlet_tiers", "has a tier that the stack doesn't")
      }

      outlets.add(Slot { bay, row, tier })
    }
  }

  Ship(Hull { stacks }, weight_limits, outlets, to_separations(@separations))
}

fn to_separations(forms: [SeparationForm]) -> List<Separation> {
  if forms.size > max_separations { fail invalid("separations", "must have at most 500 lines") }

  var pairs = Set<(Text, Text)>(), separations = List<Separation>()
  for at, form in forms {
    SeparationForm { first, second, distance } = form
    if pairs.has((first, second)) or pairs.has((second, first)) {
      fail invalid("separations[{at}]", "repeats a pair of cargo types")
    }

    pairs.add((first, second))
    separations.push(Separation { first, second, distance })
  }

  separations
}

pub fn ShipForm.of(ship: Ship) -> ShipForm {
  var stacks = List<StackForm>()
  for place, tiers in ship.hull.stacks {
    Place { bay, row } = place
    var outlet_tiers = List<Tier>()
    for tier in tiers.bottom..=tiers.top {
      if ship.outlets.has(Slot { bay, row, tier }) { outlet_tiers.push(tier) }
    }

    max_kg = ship.weight_limits.get(place) else panic("every stack of a Ship has a limit")
    stacks.push(StackForm {
      bay,
      row,
      bottom_tier: tiers.bottom,
      top_tier: tiers.top,
      max_kg,
      outlet_tiers,
    })
  }

  separations = ship.separations.map(line => SeparationForm {
    first: line.first,
    second: line.second,
    distance: line.distance,
  })

  ShipForm { stacks, separations }
}
