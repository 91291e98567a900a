// The two ways in which a change to the store touches a plan. Each makes its refusals in the order
// that a caller sees, and a 412 is always the last.
import error
import server/saved_state { Tx }
import ./access
import ./plan { Accepted }
import ./ship { Ship }
import ./state { SavedPlan, State }
import ./tags { IfMatch }
import ./trip_terms { could_be_saved }

// Returns whether the plan is a new one. `checked` is the ship that its report is for.
pub fn store_plan(
  edit state: State,
  tx: Tx,
  ship_name: Text,
  name: Text,
  checked: Ship,
  accepted: Accepted,
  if_match: IfMatch,
) -> Bool {
  claim succeeds
    == ((old state).ships.row(ship_name) == checked
      and checked.hull == accepted.plan.hull
      and match (old state).plans.row((ship_name, name)) {
        some(saved) => access.may_change_plan(tx, saved.author)
        none => true
      }
      and if_match.allows((old state).plans.row((ship_name, name))?.plan.voyage))

  claim if succeeds {
    state.plans.row((ship_name, name)) is some(saved)
      and identical(saved.plan, accepted.plan)
      and saved.author == ((old state).plans.row((ship_name, name))?.author else tx.user_id)
  }

  claim if succeeds {
    state.ships.row(ship_name) is some(ship) and could_be_saved(ship.hull, accepted.plan.voyage)
  }

  claim if fails { identical(state, old state) }
  claim state.plans.differs_only_at((old state).plans, (ship_name, name))

  // The plan was accepted for one hull, and the report is for one set of limits.
  current = error.found(state.ships.get(ship_name))
  if current.hull != accepted.plan.hull or current != checked { fail ship_changed() }

  author = author_of(state, ship_name, name)
  if author is some(id) { access.permit_plan_change(tx, id) }

  if not plan_matches(state, ship_name, name, if_match) {
    // The quota's 409 usually comes from `State.rules`, which a change that fails doesn't reach.
    if author is none { state.refuse_if_at_plan_quota(tx.user_id) }
    fail plan_changed()
  }

  state.plans.put((ship_name, name), SavedPlan {
    author: author else tx.user_id,
    plan: accepted.plan,
  })

  author is none
}

pub fn remove_plan(edit state: State, tx: Tx, ship_name: Text, name: Text, if_match: IfMatch) {
  claim succeeds
    == ((old state).plans.row((ship_name, name)) is some(saved)
      and access.may_change_plan(tx, saved.author)
      and if_match.allows(saved.plan.voyage))
  claim if fails { identical(state, old state) }
  claim state.plans.differs_only_at((old state).plans, (ship_name, name))

  access.permit_plan_change(tx, error.found(author_of(state, ship_name, name)))
  if not plan_matches(state, ship_name, name, if_match) { fail plan_changed() }
  state.plans.remove((ship_name, name))
}

fn plan_matches(state: State, ship_name: Text, name: Text, if_match: IfMatch) -> Bool {
  claim result == if_match.allows(state.plans.row((ship_name, name))?.plan.voyage)

  if if_match is :absent { return true }  // This saves reading a large plan.
  if_match.allows(state.plans.get((ship_name, name))?.plan.voyage)
}

fn author_of(state: State, ship_name: Str, name: Str) -> Text? {
  state.plans.read((ship_name, name), saved => copy saved.author)
}

fn ship_changed() -> error.Error {
  error.conflict("the ship was changed meanwhile, so send the plan again", code: "ship_changed")
}

fn plan_changed() -> error.Error {
  error.new(412, "the plan doesn't match If-Match, so fetch it again", code: "plan_changed")
}
