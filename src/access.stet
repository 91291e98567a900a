// Who may do what. There's one fleet, so whoever is signed in may read all of it.
import error
import server/saved_state { Tx }

// Members with this role are the fleet office. The others are planners.
pub const office_role = 1

// The store's rules call these two as well, so they can't catch a slip in them. A planner has the
// role 0, as every new member does.
pub fn is_office(role: Int) -> Bool {
  claim if role == 0 { not result }

  role >= office_role
}

pub fn may_change_plan(tx: Tx, author: Str) -> Bool {
  claim if tx.role == 0 { result == (tx.user_id == author) }

  is_office(tx.role) or tx.user_id == author
}

pub fn permit_plan_change(tx: Tx, author: Str) {
  if not may_change_plan(tx, author) {
    fail error.forbidden("this plan is another planner's", code: "not_author")
  }
}
