// These tests break each rule in `State.rules` on purpose. The routes never do, so nothing else
// would notice if a rule were weakened or removed.
import ./ship { Hull, Place, Tier, Tiers }

fn ship_up_to(top: Tier) -> Ship {
  hull = Hull { stacks: Map.of_pairs([(Place { bay: 1, row: 1 }, Tiers { bottom: 1, top })]) }
  Ship { hull, weight_limits: Map(), outlets: Set(), separations: [] }
}

// Returns whether the rules let `user` make this edit to a fleet that has one ship.
fn is_allowed(user: Str, make_edit: fn(edit State)) -> Bool {
  var before = State {}
  before.ships.put("ada", ship_up_to(2))
  role = if user == "office" { access.office_role } else { 0 }
  var after = copy before, tx = saved_state.fake_tx(user, Moment.epoch(), role)
  make_edit(edit after)
  saved_state.run_rules(before, after, edit tx)
  tx.broken_rule is none
}

test "only the fleet office changes a ship" {
  user = each("office", "ann", "")
  expect is_allowed(user, state => state.ships.put("new", ship_up_to(2))) == (user == "office")
  expect is_allowed(user, state => state.ships.put("ada", ship_up_to(3))) == (user == "office")
  expect is_allowed(user, state => state.ships.remove("ada")) == (user == "office")
}

test "the fleet has at most 1,000 ships" {
  ship = ship_up_to(2)
  expect is_allowed("office", state => for i in 1..1_000 { state.ships.put("{i}", ship) })
  expect not is_allowed("office", state => for i in 1..1_001 { state.ships.put("{i}", ship) })
}
