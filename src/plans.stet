// The routes for saving, showing and deleting plans.
import error
import json { Json }
import server/http { Request, Response, SignedIn }
import server/verbs { Verbs }
import ./input { PathName, whole_voyage }
import ./plan { Accepted }
import ./plan_replies { Receipt, not_acceptable }
import ./plan_writes { remove_plan, store_plan }
import ./report { Report }
import ./ship { Ship }
import ./state { database }
import ./tags
import ./trip_terms { could_be_saved }
import ./voyage_form { VoyageForm }

pub fn add_routes(edit router: http.Router<Text>) {
  router.read("GET /ships/:ship_name*/plans", list)
  router.write("DELETE /ships/:ship_name*/plans/:name*", delete)
  router.with(whole_voyage, group => {
    group.write("PUT /ships/:ship_name*/plans/:name*", save)
    group.read("GET /ships/:ship_name*/plans/:name*", show)
  })
}

spec fn is_accepted_as_sent(accepted: Accepted, form: VoyageForm) -> Bool {
  form.describes(accepted.plan.voyage) and could_be_saved(accepted.plan.hull, accepted.plan.voyage)
}

// A large plan is checked before the change begins, so that other writers don't wait for it.
fn save(
  caller: SignedIn<Text>,
  request: Request,
  ship_name: PathName,
  name: PathName,
  form: VoyageForm,
) -> Response {
  claim before store_plan(_, _, stored_ship_name, stored_name, _, stored, _) {
    stored_ship_name == ship_name.text
      and stored_name == name.text
      and is_accepted_as_sent(stored, form)
  }

  if_match = tags.read_if_match(request)
  ship = error.found(database.state().ships.get(ship_name.text))
  (verdict, findings) = request.compute(() => judge(ship, form))
  prove if verdict is some(it) { is_accepted_as_sent(it, form) }
  accepted = verdict else return not_acceptable(findings)

  receipt = request.compute(() => Receipt.of(accepted.plan.voyage, findings))
  database.write(request, caller, (state, tx) => {
    is_new = store_plan(edit state, tx, ship_name.text, name.text, ship, accepted, if_match)
    (copy receipt).reply(if is_new { 201 } else { 200 })
  })
}

fn judge(ship: Ship, form: VoyageForm) -> (Accepted?, Report) {
  claim succeeds == form.makes_sense()
  claim if succeeds { result.1 == report.on(ship, form.to_voyage()) }
  claim if succeeds { (result.0 is not none) == result.1.is_acceptable }
  claim if succeeds and result.0 is some(accepted) {
    is_accepted_as_sent(accepted, form) and identical(accepted.plan.hull, ship.hull)
  }

  voyage = form.to_voyage()
  (plan.accept(ship.hull, voyage), report.on(ship, voyage))
}

fn delete(
  caller: SignedIn<Text>,
  request: Request,
  ship_name: PathName,
  name: PathName,
) -> Response {
  if_match = tags.read_if_match(request)
  database.write(request, caller, (state, tx) => {
    remove_plan(edit state, tx, ship_name.text, name.text, if_match)
    http.empty(204)
  })
}

data PlanSummary { name: Text, author: Text, containers: Size }
data PlanList is Json { plans: List<PlanSummary> }

fn list(_: SignedIn<Text>, request: Request, ship_name: PathName) -> PlanList {
  database.read(request, state => {
    if not state.ships.has(ship_name.text) { fail error.not_found() }
    plans = state.plans.all().under(ship_name.text).map(row => {
      (name, saved) = (row.key().1, row.value())
      PlanSummary { name, author: saved.author, containers: saved.plan.voyage.containers.size }
    })

    PlanList { plans }
  })
}

fn show(_: SignedIn<Text>, request: Request, ship_name: PathName, name: PathName) -> Response {
  database.read(request, state => {
    body = json.encode(VoyageForm.of(state.find_plan(ship_name.text, name.text).voyage))
    http.json(200, body).header("etag", tags.of_json(body))
  })
}
