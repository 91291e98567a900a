// The routes for checking layouts and keeping plans.
import error
import json { Json }
import server/http { Request, Response, SignedIn }
import server/verbs { Verbs }
import ./access
import ./plan
import ./report { Report }
import ./ship { Name }
import ./state { SavedPlan, database }
import ./voyage_form { VoyageForm }

// These leave room for the largest voyage.
const whole_voyage = http.Options { max_body: 20 << 20, cpu: 10s }

pub fn add_routes(edit router: http.Router<Text>) {
  router.with(whole_voyage, group => {
    group.read("POST /ships/:ship_name/check", check_layout)
    group.write("PUT /ships/:ship_name/plans/:name", save)
  })
}

fn check_layout(_: SignedIn<Text>, request: Request, ship_name: Name, form: VoyageForm) -> Report {
  database.read(
    request,
    state => report.on(error.found(state.ships.get(ship_name)), form.to_voyage()),
  )
}

data Refusal is Json { error: Text, message: Text, report: Report }

// A large plan is checked before the change begins, so that other writers don't wait for it.
fn save(
  caller: SignedIn<Text>,
  request: Request,
  ship_name: Name,
  name: Name,
  form: VoyageForm,
) -> Response {
  ship = error.found(database.state().ships.get(ship_name))
  (accepted, findings) = request.compute(() => {
    voyage = form.to_voyage()
    (plan.accept(ship.hull, voyage), report.on(ship, voyage))
  })

  new_plan = accepted else {
    message = "Every container needs a slot of its own, with full support on every leg."
    return http.json(422, json.encode(Refusal {
      error: "not_acceptable",
      message,
      report: findings,
    }))
  }

  body = json.encode(findings)
  database.write(request, caller, (state, tx) => {
    if error.found(state.ships.get(ship_name)) != ship {
      fail error.conflict(
        "the ship was changed meanwhile, so send the plan again",
        code: "ship_changed",
      )
    }

    author = state.plans.read((ship_name, name), saved => copy saved.author)
    if author is some(id) { access.permit_plan_change(tx, id) }
    state.plans.put((ship_name, name), SavedPlan { author: author else tx.user_id, plan: new_plan })
    http.json(if author is none { 201 } else { 200 }, body)
  })
}
