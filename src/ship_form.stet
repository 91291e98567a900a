// A ship as the fleet office sends it and reads it back.
import json { Json }
import ./input { invalid }
import ./ship {
  Bay, Cargo, Distance, Hull, Kg, Place, Row, Separation, Ship, Slot, Tier, Tiers, repeats_no_pair,
}

pub data StackForm is Json {
  bay: Bay,
  row: Row,
  bottom_tier: Tier = 1,
  top_tier: Tier,
  max_kg: Kg,
  outlet_tiers: List<Tier> = [],
}

pub data SeparationForm is Json { first: Cargo, second: Cargo, distance: Distance }

pub data ShipForm is Json { stacks: List<StackForm>, separations: List<SeparationForm> }

const max_separations = 500

spec fn StackForm.place(self) -> Place { Place { bay: @bay, row: @row } }

spec fn StackForm.has_outlet(self, slot: Slot) -> Bool {
  slot.bay == @bay and slot.row == @row and any tier in @outlet_tiers { tier == slot.tier }
}

spec fn SeparationForm.line(self) -> Separation {
  Separation { first: @first, second: @second, distance: @distance }
}

spec fn are_consistent(stacks: [StackForm]) -> Bool {
  stacks.all_distinct(stack => stack.place()) and every stack in stacks {
    stack.bottom_tier <= stack.top_tier
      and every tier in stack.outlet_tiers { stack.bottom_tier <= tier <= stack.top_tier }
  }
}

// The ship has all that this form gives it, and nothing else.
pub spec fn ShipForm.describes(self, ship: Ship) -> Bool {
  give_stacks(@stacks, ship.hull.stacks, ship.weight_limits)
    and give_outlets(@stacks, ship.outlets)
    and ship.separations == @separations.map(form => form.line())
}

spec fn give_stacks(forms: [StackForm], stacks: Map<Place, Tiers>, limits: Map<Place, Kg>) -> Bool {
  (every form in forms {
    stacks.get(form.place()) is some(tiers)
      and tiers.bottom == form.bottom_tier
      and tiers.top == form.top_tier
      and limits.get(form.place()) == form.max_kg
  })
    and every place: Place {
      if stacks.has(place) or limits.has(place) {
        any form in forms { form.place() == place }
      }
    }
}

spec fn give_outlets(forms: [StackForm], outlets: Set<Slot>) -> Bool {
  every slot: Slot {
    outlets.has(slot) == any form in forms { form.has_outlet(slot) }
  }
}

pub fn ShipForm.to_ship(self) -> Ship {
  claim if succeeds { @describes(result) }
  claim succeeds
    == (@stacks.size >= 1
      and are_consistent(@stacks)
      and @separations.size <= 500
      and repeats_no_pair(@separations.map(form => form.line())))

  if @stacks.is_empty() { fail invalid("stacks", "must have at least one stack") }

  var stacks = Map<Place, Tiers>(), weight_limits = Map<Place, Kg>(), outlets = Set<Slot>()
  for at, stack in @stacks {
    invariant are_consistent(@stacks[..at])
    invariant give_stacks(@stacks[..at], stacks, weight_limits)
    invariant give_outlets(@stacks[..at], outlets)

    StackForm { bay, row, bottom_tier, top_tier, max_kg, outlet_tiers } = stack
    place = Place { bay, row }
    if stacks.has(place) { fail invalid("stacks[{at}]", "repeats a bay and row") }
    if top_tier < bottom_tier {
      fail invalid("stacks[{at}].top_tier", "is below bottom_tier")
    }

    stacks[place] = Tiers { bottom: bottom_tier, top: top_tier }
    weight_limits[place] = max_kg

    spec earlier_outlets = outlets
    for done, tier in outlet_tiers {
      invariant every i in 0..done { bottom_tier <= outlet_tiers[i] <= top_tier }
      invariant every slot: Slot {
        outlets.has(slot)
          == (earlier_outlets.has(slot)
            or (slot.bay == bay
              and slot.row == row
              and any i in 0..done { outlet_tiers[i] == slot.tier }))
      }

      if tier < bottom_tier or tier > top_tier {
        fail invalid("stacks[{at}].outlet_tiers", "has a tier that the stack doesn't")
      }

      outlets.add(Slot { bay, row, tier })
    }
  }

  Ship(Hull { stacks }, weight_limits, outlets, to_separations(@separations))
}

fn to_separations(forms: [SeparationForm]) -> List<Separation> {
  claim if succeeds { result == forms.map(form => form.line()) }
  claim succeeds == (forms.size <= 500 and repeats_no_pair(forms.map(form => form.line())))

  if forms.size > max_separations { fail invalid("separations", "must have at most 500 lines") }

  var pairs = Set<(Text, Text)>(), separations = List<Separation>()
  for at, form in forms {
    invariant separations == forms[..at].map(it => it.line())
    invariant every line in separations { pairs.has((line.first, line.second)) }
    invariant every pair in pairs {
      any line in separations { pair.0 == line.first and pair.1 == line.second }
    }

    SeparationForm { first, second, distance } = form
    if pairs.has((first, second)) or pairs.has((second, first)) {
      fail invalid("separations[{at}]", "repeats a pair of cargo types")
    }

    pairs.add((first, second))
    separations.push(Separation { first, second, distance })
  }

  separations
}

pub fn ShipForm.of(ship: Ship) -> ShipForm {
  var stacks = List<StackForm>()
  for place, tiers in ship.hull.stacks {
    Place { bay, row } = place
    var outlet_tiers = List<Tier>()
    for tier in tiers.bottom..=tiers.top {
      if ship.outlets.has(Slot { bay, row, tier }) { outlet_tiers.push(tier) }
    }

    max_kg = ship.weight_limits.get(place) else panic("every stack of a Ship has a limit")
    stacks.push(StackForm {
      bay,
      row,
      bottom_tier: tiers.bottom,
      top_tier: tiers.top,
      max_kg,
      outlet_tiers,
    })
  }

  separations = ship.separations.map(line => SeparationForm {
    first: line.first,
    second: line.second,
    distance: line.distance,
  })

  ShipForm { stacks, separations }
}
