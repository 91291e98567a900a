// The routes that work something out for a planner, and save nothing: a report, the usual restows,
// or the slots for an extra container.
import error
import json { Json }
import server/http { Request, SignedIn }
import server/verbs { Verbs }
import ./input { PathName, whole_voyage }
import ./report { Report }
import ./separation
import ./settling
import ./ship { Cargo }
import ./state { State, database }
import ./vacancies { Vacancy }
import ./voyage { list_stays }
import ./voyage_form { ExtraForm, VoyageForm }

pub fn add_routes(edit router: http.Router<Text>) {
  router.with(whole_voyage, group => {
    group.read("POST /ships/:ship_name*/check", check_layout)
    group.read("POST /ships/:ship_name*/settle", settle_layout)
    group.read("GET /ships/:ship_name*/plans/:name*/report", show_report)
    group.read("POST /ships/:ship_name*/plans/:name*/slots", list_slots)
  })
}

fn check_layout(
  _: SignedIn<Text>,
  request: Request,
  ship_name: PathName,
  form: VoyageForm,
) -> Report {
  database.read(request, state => report_on_form(state, ship_name.text, form))
}

fn report_on_form(state: State, ship_name: Text, form: VoyageForm) -> Report {
  claim succeeds == (state.ships.has(ship_name) and form.makes_sense())
  claim if succeeds {
    state.ships.row(ship_name) is some(ship) and result == report.on(ship, form.to_voyage())
  }

  report.on(error.found(state.ships.get(ship_name)), form.to_voyage())
}

data Settled is Json { layout: VoyageForm, report: Report }

fn settle_layout(
  _: SignedIn<Text>,
  request: Request,
  ship_name: PathName,
  form: VoyageForm,
) -> Settled {
  database.read(request, state => settle_form(state, ship_name.text, form))
}

fn settle_form(state: State, ship_name: Text, form: VoyageForm) -> Settled {
  claim if state.ships.row(ship_name) is some(ship)
      and form.makes_sense()
      and settling.settle(ship.hull, form.to_voyage()) is some(voyage) {
    succeeds and result.layout.describes(voyage) and result.report == report.on(ship, voyage)
  } else {
    fails
  }

  ship = error.found(state.ships.get(ship_name))
  voyage = settling.settle(ship.hull, form.to_voyage()) else fail error.new(
    422,
    "the layout would have more than 10,000 restows",
    code: "too_many_restows",
  )

  Settled { layout: VoyageForm.of(voyage), report: report.on(ship, voyage) }
}

// A report isn't stored, so it always goes by the ship's latest limits.
fn show_report(_: SignedIn<Text>, request: Request, ship_name: PathName, name: PathName) -> Report {
  database.read(request, state => report_on_plan(state, ship_name.text, name.text))
}

fn report_on_plan(state: State, ship_name: Text, name: Text) -> Report {
  claim if state.ships.row(ship_name) is some(ship)
      and state.plans.row((ship_name, name)) is some(saved) {
    succeeds and result == report.on(ship, saved.plan.voyage)
  } else {
    fails
  }

  report.on(error.found(state.ships.get(ship_name)), state.find_plan(ship_name, name).voyage)
}

data VacancyList is Json { slots: List<Vacancy>, unlisted_cargo: List<Cargo> }

fn list_slots(
  _: SignedIn<Text>,
  request: Request,
  ship_name: PathName,
  name: PathName,
  form: ExtraForm,
) -> VacancyList {
  database.read(request, state => slots_in_plan(state, ship_name.text, name.text, form))
}

fn slots_in_plan(state: State, ship_name: Text, name: Text, form: ExtraForm) -> VacancyList {
  claim if state.ships.row(ship_name) is some(ship)
      and state.plans.row((ship_name, name)) is some(saved) {
    if form.to_extra(saved.plan.voyage) returns extra {
      succeeds
        and result.slots == vacancies.find(ship, list_stays(saved.plan.voyage.containers), extra)
    }
  } else {
    fails
  }

  ship = error.found(state.ships.get(ship_name))
  voyage = state.find_plan(ship_name, name).voyage
  extra = form.to_extra(voyage)
  VacancyList {
    slots: vacancies.find(ship, list_stays(voyage.containers), extra),
    unlisted_cargo: separation.unlisted_cargo(ship, [extra.cargo]),
  }
}
