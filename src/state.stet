// The stored data, and the rules that every change to it has to follow.
import error
import server/saved_state { Tx }
import server/store
import ./access
import ./plan { Plan }
import ./ship { Ship }
import ./trip_terms { could_be_saved }

// `author` is the id of the member who first saved it. The plan stays if they're removed.
pub data SavedPlan { author: Text, plan: Plan }

pub data PlanIndexes { author: store.Index<Text> }

pub PlanIndexes is store.Indexes<(Text, Text), SavedPlan> {
  fn add_keys(edit self, _key: (Text, Text), saved: SavedPlan) { @author.add(saved.author) }
}

pub type State {
  pub ships: store.Table<Text, Ship> = store.Table(),

  // The key is the ship's name and the plan's.
  pub plans: store.Table<(Text, Text), SavedPlan, store.InMemory, PlanIndexes> = store.Table(),
}

pub State is store.Tables

pub const database = saved_state.Database<State>.new()

pub fn State.find_plan(self, ship_name: Str, name: Str) -> Plan {
  error.found(@plans.get((ship_name, name))).plan
}

// Each stored plan has a ship, and stands on that ship's slots on every leg. Every change has to
// prove that it keeps this true, which it can by taking its plan from a `plan.Accepted`.
spec fn State.keeps_plans_standing(self) -> Bool {
  every key: (Text, Text) {
    if @plans.row(key) is some(saved) {
      @ships.row(key.0) is some(ship) and could_be_saved(ship.hull, saved.plan.voyage)
    }
  }
}

pub proof fn a_new_fleet_keeps_plans_standing() { claim State {}.keeps_plans_standing() }

const max_ships = 1_000
const max_plans_per_author = 500
const plan_quota_message: Literal = "You already have 500 plans."

// Gives the refusal that `rules` would give one more plan, for a change that won't get that far.
pub fn State.refuse_if_at_plan_quota(self, author: Str) {
  if @plans.count_by(it => it.author, author) >= max_plans_per_author {
    fail error.conflict("{plan_quota_message}")
  }
}

pub State is saved_state.Stored {
  keeps_members = true

  fn rules(before: State, after: State, edit tx: Tx) {
    // A new table won't compile until it's listed here.
    State { ships, plans } = after

    // An accepted plan stands on its own hull, so these two rules keep it standing on its ship.
    fits_ship = plans.all_changes(before.plans, ((ship_name, _), _, now) => {
      now is none or ships.get(ship_name)?.hull == now?.plan.hull
    })

    kept_fits_ship = tx.keeps_rule("a plan was accepted for its ship's slots", fits_ship)
    proved require kept_fits_ship

    same_slots = ships.all_changes(before.ships, (name, was, now) => {
      plans.count_under(name) == 0 or was?.hull == now?.hull
    })

    kept_same_slots = tx.keeps_rule("a ship keeps its slots while it has plans", same_slots)
    proved require kept_same_slots

    if not tx.skips_proof {
      proved require if before.keeps_plans_standing() { after.keeps_plans_standing() }
    }

    by_office = ships.all_changes(before.ships, (_, _, _) => access.is_office(tx.role))
    kept_by_office = tx.keeps_rule("only the fleet office changes a ship", by_office)
    proved require kept_by_office

    by_author = plans.all_old_rows(before.plans, saved => access.may_change_plan(tx, saved.author))
      and plans.all_new_values(before.plans, saved => saved.author, id => id == tx.user_id)
    kept_by_author = tx.keeps_rule("only its author or the fleet office changes a plan", by_author)
    proved require kept_by_author

    tx.guard_rule(
      "the fleet has at most 1,000 ships",
      ships.size() <= max_ships,
      message: "The fleet already has 1,000 ships.",
    )

    tx.guard_rule(
      "a member has at most 500 plans",
      plans.count_by(it => it.author, tx.user_id) <= max_plans_per_author,
      message: plan_quota_message,
    )
  }
}
