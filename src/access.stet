// Who may do what. There's one fleet, so whoever is signed in may read all of it.
import error
import server/saved_state { Tx }

// Members with this role are the fleet office. The others are planners.
pub const office_role = 1

pub fn is_office(role: Int) -> Bool { role >= office_role }

pub fn may_change_plan(tx: Tx, author: Str) -> Bool { is_office(tx.role) or tx.user_id == author }

pub fn permit_plan_change(tx: Tx, author: Str) {
  if not may_change_plan(tx, author) {
    fail error.forbidden("this plan is another planner's", code: "not_author")
  }
}
