// Accounts. Nobody signs themselves up: main adds the fleet office, and the office adds planners.
import error
import json { Json }
import server/account
import server/http { Anyone, Created, NoLimit, Reply, Request, Response, SignedIn, Staff }
import server/members
import server/verbs { Verbs }
import ./access
import ./state { database }

pub fn add_routes(edit router: http.Router<Text>) {
  router.write("POST /logout", log_out)
  router.read("GET /planners", list_planners)
  router.write("DELETE /planners/:id", remove_planner)

  // These hash a password, so they get a longer time limit.
  router.with(members.slow, group => {
    group.write("POST /login", log_in)
    group.write("POST /password", change_password)
    group.write("POST /planners", add_planner)
    group.write("POST /planners/:id/password", set_planner_password)
  })
}

// server/members limits the rate of logins itself.
fn log_in(_: Anyone<NoLimit>, request: Request) -> Response {
  members.log_in_by_name(request, database)
}

fn log_out(caller: SignedIn<Text>, request: Request) -> Response {
  members.log_out(request, caller, database)
}

data PasswordChange is Json { old_password: account.Password, password: account.Password }

// This ends the caller's sessions, and the reply has a new token.
fn change_password(caller: SignedIn<Text>, request: Request, change: PasswordChange) -> Response {
  members.new_password(
    request,
    caller,
    change.old_password,
    change.password,
    database,
    (_, member) => member.to_response(),
  )
}

data NewPlanner is Json { name: Text, password: Text }
data Planner is Json { id: Text, name: Text }
data PlannerList is Json { planners: List<Planner> }

fn add_planner(caller: Staff<Text>, request: Request, new: NewPlanner) -> Response {
  hash = members.hash_password(new.password, database)
  database.write(request, caller, (_, tx) => {
    member = members.add_account(edit tx, new.name, hash, database)
    Created(Planner { id: member.id, name: member.name }).respond()
  })
}

data NewPassword is Json { password: Text }

// This ends the planner's sessions. They keep their id, and so their plans.
fn set_planner_password(
  caller: Staff<Text>,
  request: Request,
  id: Str,
  new: NewPassword,
) -> Response {
  hash = members.hash_password(new.password, database)
  database.write(request, caller, (_, tx) => {
    if access.is_office(error.found(tx.members.get(id)).role) { fail error.not_found() }
    members.set_password(edit tx, id, hash, members.as_staff(caller), database)
    http.empty(204)
  })
}

fn list_planners(_: SignedIn<Text>) -> PlannerList {
  planners = database.members().list().items.filter(member => not access.is_office(member.role))
  PlannerList { planners: planners.map(member => Planner { id: member.id, name: member.name }) }
}

fn remove_planner(caller: Staff<Text>, request: Request, id: Str) -> Response {
  database.write(request, caller, (_, tx) => {
    members.remove_account(edit tx, id, members.as_staff(caller), database)
    http.empty(204)
  })
}
