// These tests break each rule in `State.rules` on purpose. The routes never do, so nothing else
// would notice if a rule were weakened or removed.
import ./samples { slot_at, voyage_of }
import ./ship { Hull, Place, Slot, Tier, Tiers }

fn ship_up_to(top: Tier, outlets: [Slot] = []) -> Ship {
  place = Place { bay: 1, row: 1 }
  hull = Hull { stacks: Map.of_pairs([(place, Tiers { bottom: 1, top })]) }
  Ship(hull, Map.of_pairs([(place, 50_000)]), Set.of(outlets), [])
}

// Returns whether the rules let `user` make this edit to a fleet of two ships, one of which has a
// plan of Ann's.
fn is_allowed(user: Str, make_edit: fn(edit State)) -> Bool {
  var before = State {}
  for name in ["ada", "idle"] { before.ships.put(name, ship_up_to(2)) }
  add_plan(edit before, "first", "ann")
  role = if user == "office" { access.office_role } else { 0 }
  var after = copy before, tx = saved_state.fake_tx(user, Moment.epoch(), role)
  make_edit(edit after)
  saved_state.run_rules(before, after, edit tx)
  tx.broken_rule is none
}

test "only the fleet office changes a ship" {
  user = each("office", "ann", "")
  expect is_allowed(user, state => state.ships.put("new", ship_up_to(2))) == (user == "office")
  expect is_allowed(user, state => state.ships.put("idle", ship_up_to(3))) == (user == "office")
  expect is_allowed(user, state => state.ships.remove("idle")) == (user == "office")
}

test "the fleet has at most 1,000 ships" {
  ship = ship_up_to(2)
  expect is_allowed("office", state => for i in 2..1_000 { state.ships.put("{i}", ship) })
  expect not is_allowed("office", state => for i in 2..1_001 { state.ships.put("{i}", ship) })
}

fn add_plan(edit state: State, name: Str, author: Str, top: Tier = 2, ship_name: Str = "ada") {
  accepted = plan.accept(ship_up_to(top).hull, voyage_of([])) else panic("an empty plan stands")
  state.plans.put((ship_name, name), SavedPlan { author, plan: accepted.plan })
}

test "a plan was accepted for its ship's slots" {
  expect is_allowed("ann", state => add_plan(edit state, "new", "ann"))
  expect not is_allowed("ann", state => add_plan(edit state, each("new", "first"), "ann", top: 3))
  expect not is_allowed("ann", state => add_plan(edit state, "new", "ann", ship_name: "ghost"))
}

test "a ship keeps its slots while it has plans" {
  with_outlet = ship_up_to(2, outlets: [slot_at(1, 1)])
  expect is_allowed("office", state => state.ships.put("ada", with_outlet))
  expect not is_allowed("office", state => state.ships.put("ada", ship_up_to(1)))
  expect not is_allowed("office", state => state.ships.remove("ada"))
}

test "only its author or the fleet office changes a plan" {
  user = each("office", "ann", "bo", "")
  expect is_allowed(user, state => state.plans.remove(("ada", "first")))
    == (user == "office" or user == "ann")
  expect is_allowed(user, state => add_plan(edit state, "new", "ann")) == (user == "ann")
  expect not is_allowed("bo", state => add_plan(edit state, "first", "bo"))
}

test "a member has at most 500 plans" {
  expect is_allowed("bo", state => for i in 0..500 { add_plan(edit state, "{i}", "bo") })
  expect not is_allowed("bo", state => for i in 0..501 { add_plan(edit state, "{i}", "bo") })
}
