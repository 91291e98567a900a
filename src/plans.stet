// The routes for checking layouts and keeping plans.
import error
import json { Json }
import tasks
import server/http { Request, Response, SignedIn }
import server/saved_state { Tx }
import server/slots
import server/verbs { Verbs }
import ./access
import ./cancelling { CancelForm }
import ./input { PathName }
import ./plan { Accepted, Plan }
import ./plan_replies { Receipt, not_acceptable }
import ./plan_writes { remove_plan, store_plan }
import ./report { Report }
import ./separation
import ./settling
import ./ship { Cargo, Ship }
import ./state { State, database }
import ./tags { IfMatch }
import ./trip_terms { could_be_saved }
import ./vacancies { Vacancy }
import ./voyage { Voyage, list_stays }
import ./voyage_form { ExtraForm, VoyageForm }

// These leave room for the largest voyage, whose report may name each container at every port.
const whole_voyage = http.Options { max_body: 20 << 20, cpu: 30s, memory: 512 << 20 }

// A cancellation's time starts with its turn. With a `time_limit` of their own, those that wait
// also take no room from reads and saves.
const takes_turns = http.Options { time_limit: forever }
const time_per_turn = 30s

pub fn add_routes(edit router: http.Router<Text>) {
  router.read("GET /ships/:ship_name*/plans", list)
  router.write("DELETE /ships/:ship_name*/plans/:name*", delete)
  router.with(whole_voyage, group => {
    group.read("POST /ships/:ship_name*/check", check_layout)
    group.read("POST /ships/:ship_name*/settle", settle_layout)
    group.write("PUT /ships/:ship_name*/plans/:name*", save)
    group.with(takes_turns, it => it.write("POST /ships/:ship_name*/plans/:name*/cancel", cancel))
    group.read("GET /ships/:ship_name*/plans/:name*", show)
    group.read("GET /ships/:ship_name*/plans/:name*/report", show_report)
    group.read("POST /ships/:ship_name*/plans/:name*/slots", list_slots)
  })
}

fn check_layout(
  _: SignedIn<Text>,
  request: Request,
  ship_name: PathName,
  form: VoyageForm,
) -> Report {
  database.read(request, state => report_on_form(state, ship_name.text, form))
}

fn report_on_form(state: State, ship_name: Text, form: VoyageForm) -> Report {
  claim succeeds == (state.ships.has(ship_name) and form.makes_sense())
  claim if succeeds {
    state.ships.row(ship_name) is some(ship) and result == report.on(ship, form.to_voyage())
  }

  report.on(error.found(state.ships.get(ship_name)), form.to_voyage())
}

data Settled is Json { layout: VoyageForm, report: Report }

fn settle_layout(
  _: SignedIn<Text>,
  request: Request,
  ship_name: PathName,
  form: VoyageForm,
) -> Settled {
  database.read(request, state => settle_form(state, ship_name.text, form))
}

fn settle_form(state: State, ship_name: Text, form: VoyageForm) -> Settled {
  claim if state.ships.row(ship_name) is some(ship)
      and form.makes_sense()
      and settling.settle(ship.hull, form.to_voyage()) is some(voyage) {
    succeeds and result.layout.describes(voyage) and result.report == report.on(ship, voyage)
  } else {
    fails
  }

  ship = error.found(state.ships.get(ship_name))
  voyage = settling.settle(ship.hull, form.to_voyage()) else fail error.new(
    422,
    "the layout would have more than 10,000 restows",
    code: "too_many_restows",
  )

  Settled { layout: VoyageForm.of(voyage), report: report.on(ship, voyage) }
}

spec fn is_accepted_as_sent(accepted: Accepted, form: VoyageForm) -> Bool {
  form.describes(accepted.plan.voyage) and could_be_saved(accepted.plan.hull, accepted.plan.voyage)
}

// A large plan is checked before the change begins, so that other writers don't wait for it.
fn save(
  caller: SignedIn<Text>,
  request: Request,
  ship_name: PathName,
  name: PathName,
  form: VoyageForm,
) -> Response {
  claim before store_plan(_, _, stored_ship_name, stored_name, _, stored, _) {
    stored_ship_name == ship_name.text
      and stored_name == name.text
      and is_accepted_as_sent(stored, form)
  }

  if_match = tags.read_if_match(request)
  ship = error.found(database.state().ships.get(ship_name.text))
  (verdict, findings) = request.compute(() => judge(ship, form))
  prove if verdict is some(it) { is_accepted_as_sent(it, form) }
  accepted = verdict else return not_acceptable(findings)

  receipt = request.compute(() => Receipt.of(accepted.plan.voyage, findings))
  database.write(request, caller, (state, tx) => {
    is_new = store_plan(edit state, tx, ship_name.text, name.text, ship, accepted, if_match)
    receipt.reply(if is_new { 201 } else { 200 })
  })
}

fn judge(ship: Ship, form: VoyageForm) -> (Accepted?, Report) {
  claim succeeds == form.makes_sense()
  claim if succeeds { result.1 == report.on(ship, form.to_voyage()) }
  claim if succeeds { (result.0 is not none) == result.1.is_acceptable }
  claim if succeeds and result.0 is some(accepted) {
    is_accepted_as_sent(accepted, form) and identical(accepted.plan.hull, ship.hull)
  }

  voyage = form.to_voyage()
  (plan.accept(ship.hull, voyage), report.on(ship, voyage))
}

// What a cancellation would leave of a plan, and the verdict on that for one ship.
type Remainder { ship: Ship, voyage: Voyage, accepted: Accepted?, reply: Response }
  claim (@accepted is not none) == could_be_saved(@ship.hull, @voyage)
  claim if @accepted is some(it) {
    it.plan.voyage == @voyage and identical(it.plan.hull, @ship.hull)
  }
  claim @reply.status == if @accepted is none { 422 } else { 200 }

// As in `save`, the slow check comes before the change. If a save of the plan or the ship gets in
// between, the check is made again, so that neither write is lost or refused.
fn cancel(
  caller: SignedIn<Text>,
  request: Request,
  ship_name: PathName,
  name: PathName,
  form: CancelForm,
) -> Response {
  if_match = tags.read_if_match(request)
  in_turn(ship_name.text, name.text, () => {
    loop {
      checked =
        database.read(request, state => check_remainder(state, ship_name.text, name.text, form))
      return database.write(request, caller, (state, tx) => {
        store_remainder(edit state, tx, ship_name.text, name.text, form, checked, if_match) else {
          tx.rollback()  // This lets the request write again.
          fail error.conflict(code: "check_again")
        }
      }) catch error.Error { code: "check_again", .. } {
        continue
      }
    }
  })
}

// A plan's cancellations run one at a time. Otherwise, each one that's saved would make all the
// others check again.
fn in_turn(
  ship_name: Str,
  name: Str,
  cancellation: fn() -> Response fails error.Error,
) -> Response {
  plan_key = "{ship_name}//{name}"  // No name has two slashes in a row, or one at an end.
  slots.run_when_free(
    plan_key,
    () => 1,
    forever,
    () => tasks.limit_waits(time_per_turn, cancellation),
  ) else fail error.unavailable("the cancellation was stopped before its turn")
}

// Returns none if there's no such plan, or the ids are bad. Refusing those is left to the change,
// so that a 403 comes first, and a repeat under an idempotency key gets its first reply.
fn check_remainder(state: State, ship_name: Text, name: Text, form: CancelForm) -> Remainder? {
  claim if state.ships.row(ship_name) is some(ship)
      and state.plans.row((ship_name, name)) is some(saved)
      and form.makes_sense_for(saved.plan.voyage) {
    result is some(it) and identical(it.ship, ship) and form.leaves(saved.plan.voyage, it.voyage)
  }

  claim if result is some(it) {
    identical(it.reply, cancellation_reply(it.voyage, report.on(it.ship, it.voyage)))
  }

  ship = try state.ships.get(ship_name)
  saved = try state.plans.get((ship_name, name))
  voyage = form.remainder_of(saved.plan.voyage) catch _ { return none }
  accepted = plan.accept(ship.hull, voyage)
  reply = cancellation_reply(voyage, report.on(ship, voyage))
  Remainder { ship, voyage, accepted, reply }
}

fn cancellation_reply(rest: Voyage, take findings: Report) -> Response {
  if findings.is_acceptable {
    Receipt.of(rest, findings).reply(200)
  } else {
    not_acceptable(findings)
  }
}

// Stores what's left of the plan if that was accepted, and returns the reply. Returns none if
// `checked` is out of date.
fn store_remainder(
  edit state: State,
  tx: Tx,
  ship_name: Text,
  name: Text,
  form: CancelForm,
  checked: Remainder?,
  if_match: IfMatch,
) -> Response? {
  spec was = (old state).plans.row((ship_name, name))
  spec is_up_to_date = was is some(saved)
    and checked is some(it)
    and form.leaves(saved.plan.voyage, it.voyage)
    and (old state).ships.row(ship_name) == it.ship
  spec would_store = is_up_to_date and checked?.accepted is not none
  claim succeeds
    == (was is some(saved)
      and access.may_change_plan(tx, saved.author)
      and form.makes_sense_for(saved.plan.voyage)
      and (if_match.allows(saved.plan.voyage) or not would_store))

  // The reply is for what's left of the plan as it's stored now, and for the ship's latest limits.
  claim if succeeds {
    if is_up_to_date and checked is some(it) {
      result is some(reply) and identical(reply, it.reply)
    } else {
      result is none
    }
  }

  // A 200 means that just the named containers are gone, and anything else that nothing changed.
  claim if succeeds and result?.status == 200 {
    was is some(saved)
      and state.plans.row((ship_name, name)) is some(now)
      and form.leaves(saved.plan.voyage, now.plan.voyage)
      and now.author == saved.author
      and checked?.accepted is some(accepted)
      and identical(now.plan, accepted.plan)
      and state.ships.row(ship_name)?.hull == now.plan.hull
  } else {
    identical(state, old state)
  }

  claim state.plans.differs_only_at((old state).plans, (ship_name, name))

  saved = error.found(state.plans.get((ship_name, name)))
  access.permit_plan_change(tx, saved.author)
  voyage = form.remainder_of(saved.plan.voyage)

  remainder = try checked
  if remainder.voyage != voyage or state.ships.get(ship_name) != remainder.ship { return none }
  if remainder.accepted is some(accepted) {
    _ = store_plan(edit state, tx, ship_name, name, remainder.ship, accepted, if_match)
  }

  remainder.reply
}

fn delete(
  caller: SignedIn<Text>,
  request: Request,
  ship_name: PathName,
  name: PathName,
) -> Response {
  if_match = tags.read_if_match(request)
  database.write(request, caller, (state, tx) => {
    remove_plan(edit state, tx, ship_name.text, name.text, if_match)
    http.empty(204)
  })
}

data PlanSummary { name: Text, author: Text, containers: Size }
data PlanList is Json { plans: List<PlanSummary> }

fn list(_: SignedIn<Text>, request: Request, ship_name: PathName) -> PlanList {
  database.read(request, state => {
    if not state.ships.has(ship_name.text) { fail error.not_found() }
    plans = state.plans.all().under(ship_name.text).map(row => {
      (name, saved) = (row.key().1, row.value())
      PlanSummary { name, author: saved.author, containers: saved.plan.voyage.containers.size }
    })

    PlanList { plans }
  })
}

fn show(_: SignedIn<Text>, request: Request, ship_name: PathName, name: PathName) -> Response {
  database.read(request, state => {
    body = json.encode(VoyageForm.of(find_plan(state, ship_name.text, name.text).voyage))
    http.json(200, body).header("etag", tags.of_json(body))
  })
}

// A report isn't stored, so it always goes by the ship's latest limits.
fn show_report(_: SignedIn<Text>, request: Request, ship_name: PathName, name: PathName) -> Report {
  database.read(request, state => report_on_plan(state, ship_name.text, name.text))
}

fn report_on_plan(state: State, ship_name: Text, name: Text) -> Report {
  claim if state.ships.row(ship_name) is some(ship)
      and state.plans.row((ship_name, name)) is some(saved) {
    succeeds and result == report.on(ship, saved.plan.voyage)
  } else {
    fails
  }

  report.on(error.found(state.ships.get(ship_name)), find_plan(state, ship_name, name).voyage)
}

fn find_plan(state: State, ship_name: Str, name: Str) -> Plan {
  error.found(state.plans.get((ship_name, name))).plan
}

data VacancyList is Json { slots: List<Vacancy>, unlisted_cargo: List<Cargo> }

fn list_slots(
  _: SignedIn<Text>,
  request: Request,
  ship_name: PathName,
  name: PathName,
  form: ExtraForm,
) -> VacancyList {
  database.read(request, state => slots_in_plan(state, ship_name.text, name.text, form))
}

fn slots_in_plan(state: State, ship_name: Text, name: Text, form: ExtraForm) -> VacancyList {
  claim if state.ships.row(ship_name) is some(ship)
      and state.plans.row((ship_name, name)) is some(saved) {
    if form.to_extra(saved.plan.voyage) returns extra {
      succeeds
        and result.slots == vacancies.find(ship, list_stays(saved.plan.voyage.containers), extra)
    }
  } else {
    fails
  }

  ship = error.found(state.ships.get(ship_name))
  voyage = find_plan(state, ship_name, name).voyage
  extra = form.to_extra(voyage)
  VacancyList {
    slots: vacancies.find(ship, list_stays(voyage.containers), extra),
    unlisted_cargo: separation.unlisted_cargo(ship, [extra.cargo]),
  }
}
