// The routes for checking layouts and keeping plans.
import error
import json { Json }
import server/http { Request, Response, SignedIn }
import server/verbs { Verbs }
import ./input { PathName, whole_voyage }
import ./plan { Accepted, Plan }
import ./plan_replies { Receipt, not_acceptable }
import ./plan_writes { remove_plan, store_plan }
import ./report { Report }
import ./separation
import ./settling
import ./ship { Cargo, Ship }
import ./state { State, database }
import ./tags
import ./trip_terms { could_be_saved }
import ./vacancies { Vacancy }
import ./voyage { Voyage, list_stays }
import ./voyage_form { ExtraForm, VoyageForm }

pub fn add_routes(edit router: http.Router<Text>) {
  router.read("GET /ships/:ship_name*/plans", list)
  router.write("DELETE /ships/:ship_name*/plans/:name*", delete)
  router.with(whole_voyage, group => {
    group.read("POST /ships/:ship_name*/check", check_layout)
    group.read("POST /ships/:ship_name*/settle", settle_layout)
    group.write("PUT /ships/:ship_name*/plans/:name*", save)
    group.read("GET /ships/:ship_name*/plans/:name*", show)
    group.read("GET /ships/:ship_name*/plans/:name*/report", show_report)
    group.read("POST /ships/:ship_name*/plans/:name*/slots", list_slots)
  })
}

fn check_layout(
  _: SignedIn<Text>,
  request: Request,
  ship_name: PathName,
  form: VoyageForm,
) -> Report {
  database.read(request, state => report_on_form(state, ship_name.text, form))
}

fn report_on_form(state: State, ship_name: Text, form: VoyageForm) -> Report {
  claim succeeds == (state.ships.has(ship_name) and form.makes_sense())
  claim if succeeds {
    state.ships.row(ship_name) is some(ship) and result == report.on(ship, form.to_voyage())
  }

  report.on(error.found(state.ships.get(ship_name)), form.to_voyage())
}

data Settled is Json { layout: VoyageForm, report: Report }

fn settle_layout(
  _: SignedIn<Text>,
  request: Request,
  ship_name: PathName,
  form: VoyageForm,
) -> Settled {
  database.read(request, state => settle_form(state, ship_name.text, form))
}

fn settle_form(state: State, ship_name: Text, form: VoyageForm) -> Settled {
  claim if state.ships.row(ship_name) is some(ship)
      and form.makes_sense()
      and settling.settle(ship.hull, form.to_voyage()) is some(voyage) {
    succeeds and result.layout.describes(voyage) and result.report == report.on(ship, voyage)
  } else {
    fails
  }

  ship = error.found(state.ships.get(ship_name))
  voyage = settling.settle(ship.hull, form.to_voyage()) else fail error.new(
    422,
    "the layout would have more than 10,000 restows",
    code: "too_many_restows",
  )

  Settled { layout: VoyageForm.of(voyage), report: report.on(ship, voyage) }
}

spec fn is_accepted_as_sent(accepted: Accepted, form: VoyageForm) -> Bool {
  form.describes(accepted.plan.voyage) and could_be_saved(accepted.plan.hull, accepted.plan.voyage)
}

// A large plan is checked before the change begins, so that other writers don't wait for it.
fn save(
  caller: SignedIn<Text>,
  request: Request,
  ship_name: PathName,
  name: PathName,
  form: VoyageForm,
) -> Response {
  claim before store_plan(_, _, stored_ship_name, stored_name, _, stored, _) {
    stored_ship_name == ship_name.text
      and stored_name == name.text
      and is_accepted_as_sent(stored, form)
  }

  if_match = tags.read_if_match(request)
  ship = error.found(database.state().ships.get(ship_name.text))
  (verdict, findings) = request.compute(() => judge(ship, form))
  prove if verdict is some(it) { is_accepted_as_sent(it, form) }
  accepted = verdict else return not_acceptable(findings)

  receipt = request.compute(() => Receipt.of(accepted.plan.voyage, findings))
  database.write(request, caller, (state, tx) => {
    is_new = store_plan(edit state, tx, ship_name.text, name.text, ship, accepted, if_match)
    receipt.reply(if is_new { 201 } else { 200 })
  })
}

fn judge(ship: Ship, form: VoyageForm) -> (Accepted?, Report) {
  claim succeeds == form.makes_sense()
  claim if succeeds { result.1 == report.on(ship, form.to_voyage()) }
  claim if succeeds { (result.0 is not none) == result.1.is_acceptable }
  claim if succeeds and result.0 is some(accepted) {
    is_accepted_as_sent(accepted, form) and identical(accepted.plan.hull, ship.hull)
  }

  voyage = form.to_voyage()
  (plan.accept(ship.hull, voyage), report.on(ship, voyage))
}

fn delete(
  caller: SignedIn<Text>,
  request: Request,
  ship_name: PathName,
  name: PathName,
) -> Response {
  if_match = tags.read_if_match(request)
  database.write(request, caller, (state, tx) => {
    remove_plan(edit state, tx, ship_name.text, name.text, if_match)
    http.empty(204)
  })
}

data PlanSummary { name: Text, author: Text, containers: Size }
data PlanList is Json { plans: List<PlanSummary> }

fn list(_: SignedIn<Text>, request: Request, ship_name: PathName) -> PlanList {
  database.read(request, state => {
    if not state.ships.has(ship_name.text) { fail error.not_found() }
    plans = state.plans.all().under(ship_name.text).map(row => {
      (name, saved) = (row.key().1, row.value())
      PlanSummary { name, author: saved.author, containers: saved.plan.voyage.containers.size }
    })

    PlanList { plans }
  })
}

fn show(_: SignedIn<Text>, request: Request, ship_name: PathName, name: PathName) -> Response {
  database.read(request, state => {
    body = json.encode(VoyageForm.of(find_plan(state, ship_name.text, name.text).voyage))
    http.json(200, body).header("etag", tags.of_json(body))
  })
}

// A report isn't stored, so it always goes by the ship's latest limits.
fn show_report(_: SignedIn<Text>, request: Request, ship_name: PathName, name: PathName) -> Report {
  database.read(request, state => report_on_plan(state, ship_name.text, name.text))
}

fn report_on_plan(state: State, ship_name: Text, name: Text) -> Report {
  claim if state.ships.row(ship_name) is some(ship)
      and state.plans.row((ship_name, name)) is some(saved) {
    succeeds and result == report.on(ship, saved.plan.voyage)
  } else {
    fails
  }

  report.on(error.found(state.ships.get(ship_name)), find_plan(state, ship_name, name).voyage)
}

fn find_plan(state: State, ship_name: Str, name: Str) -> Plan {
  error.found(state.plans.get((ship_name, name))).plan
}

data VacancyList is Json { slots: List<Vacancy>, unlisted_cargo: List<Cargo> }

fn list_slots(
  _: SignedIn<Text>,
  request: Request,
  ship_name: PathName,
  name: PathName,
  form: ExtraForm,
) -> VacancyList {
  database.read(request, state => slots_in_plan(state, ship_name.text, name.text, form))
}

fn slots_in_plan(state: State, ship_name: Text, name: Text, form: ExtraForm) -> VacancyList {
  claim if state.ships.row(ship_name) is some(ship)
      and state.plans.row((ship_name, name)) is some(saved) {
    if form.to_extra(saved.plan.voyage) returns extra {
      succeeds
        and result.slots == vacancies.find(ship, list_stays(saved.plan.voyage.containers), extra)
    }
  } else {
    fails
  }

  ship = error.found(state.ships.get(ship_name))
  voyage = find_plan(state, ship_name, name).voyage
  extra = form.to_extra(voyage)
  VacancyList {
    slots: vacancies.find(ship, list_stays(voyage.containers), extra),
    unlisted_cargo: separation.unlisted_cargo(ship, [extra.cargo]),
  }
}
