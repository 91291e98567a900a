// Taking containers out of a saved plan, by their ids.
import error
import json { Json }
import tasks
import server/http { Request, Response, SignedIn }
import server/saved_state { Tx }
import server/slots
import server/verbs { Verbs }
import ./access
import ./input { PathName, invalid, whole_voyage }
import ./plan { Accepted }
import ./plan_replies { Receipt, not_acceptable }
import ./plan_writes { store_plan }
import ./report { Report }
import ./ship { Ship }
import ./state { State, database }
import ./tags { IfMatch }
import ./trip_terms { could_be_saved }
import ./voyage { Voyage, max_containers }

// A cancellation's time starts with its turn. With a `time_limit` of their own, those that wait
// also take no room from reads and saves.
const takes_turns = http.Options { time_limit: forever }
const time_per_turn = 30s

pub fn add_routes(edit router: http.Router<Text>) {
  router.with(whole_voyage, group => {
    group.with(takes_turns, it => it.write("POST /ships/:ship_name*/plans/:name*/cancel", cancel))
  })
}

// An id is any text, and not a Name, so that a refusal names the first bad one whatever its fault.
pub data CancelForm is Json { ids: List<Text> }

pub spec fn CancelForm.makes_sense_for(self, voyage: Voyage) -> Bool {
  1 <= @ids.size <= 50_000 and @ids.all_distinct(id => id) and every id in @ids {
    any container in voyage.containers { container.id == id }
  }
}

// `rest` has the voyage's ports, and just the containers that aren't named, whole and in order.
pub spec fn CancelForm.leaves(self, voyage: Voyage, rest: Voyage) -> Bool {
  rest.ports == voyage.ports
    and rest.containers == voyage.containers.filter(it => not @ids.has(it.id))
}

// The voyage without these containers. Those that are left may have lost their support.
pub fn CancelForm.remainder_of(self, voyage: Voyage) -> Voyage {
  claim succeeds == @makes_sense_for(voyage)
  claim if succeeds { @leaves(voyage, result) }

  if @ids.is_empty() or @ids.size > max_containers {
    fail invalid("ids", "must have 1 to 50,000 ids")
  }

  planned = Set.of(voyage.containers.map(it => it.id))
  var cancelled = Set<Text>()
  for at, id in @ids {
    if not planned.has(id) { fail invalid("ids[{at}]", "isn't a container in this plan") }
    if cancelled.has(id) { fail invalid("ids[{at}]", "repeats an id") }
    cancelled.add(id)
  }

  Voyage {
    ports: voyage.ports,
    containers: voyage.containers.filter(it => not cancelled.has(it.id)),
  }
}

// Changes to the store are made one after another, and the later of two cancellations neither
// brings back what the earlier took out nor loses a container that neither names.
pub proof fn nothing_comes_back(
  earlier: CancelForm,
  later: CancelForm,
  first: Voyage,
  between: Voyage,
  last: Voyage,
) {
  require earlier.leaves(first, between), later.leaves(between, last)
  claim every it in last.containers { not earlier.ids.has(it.id) and not later.ids.has(it.id) }
  claim every it in first.containers {
    last.containers.has(it) or earlier.ids.has(it.id) or later.ids.has(it.id)
  }
}

// If a save of the plan or the ship gets between a cancellation's check and its change, it's tried
// again, so that neither write is lost or refused.
fn cancel(
  caller: SignedIn<Text>,
  request: Request,
  ship_name: PathName,
  name: PathName,
  form: CancelForm,
) -> Response {
  in_turn(ship_name.text, name.text, () => {
    loop {
      if try_to_cancel(caller, request, ship_name.text, name.text, form) is some(reply) {
        return reply
      }
    }
  })
}

// A plan's cancellations run one at a time. Otherwise, each one that's saved would make all the
// others check again.
fn in_turn(
  ship_name: Str,
  name: Str,
  cancellation: fn() -> Response fails error.Error,
) -> Response {
  plan_key = "{ship_name}//{name}"  // No name has two slashes in a row, or one at an end.
  slots.run_when_free(
    plan_key,
    () => 1,
    forever,
    () => tasks.limit_waits(time_per_turn, cancellation),
  ) else fail error.unavailable("the cancellation was stopped before its turn")
}

// As in `plans.save`, the slow check comes before the change. Returns none, and changes nothing, if
// that check is out of date by then.
fn try_to_cancel(
  caller: SignedIn<Text>,
  request: Request,
  ship_name: Text,
  name: Text,
  form: CancelForm,
) -> Response? {
  if_match = tags.read_if_match(request)
  checked = database.read(request, state => check_remainder(state, ship_name, name, form))
  reply = database.write(request, caller, (state, tx) => {
    store_remainder(edit state, tx, ship_name, name, form, checked, if_match)
      else fail abandon(edit tx)
  }) catch e {
    if e.code == abandoned_write { return none }
    fail e
  }

  reply
}

// A request may write again only if its change rolled back and then failed. That failure has this
// code, and never leaves `try_to_cancel`.
const abandoned_write: Literal = "internal_abandoned_write"

fn abandon(edit tx: Tx) -> error.Error {
  tx.rollback()
  error.conflict(code: "{abandoned_write}")
}

// What a cancellation would leave of a plan, and the verdict on that for one ship.
type Remainder { ship: Ship, voyage: Voyage, accepted: Accepted?, reply: Response }
  claim (@accepted is not none) == could_be_saved(@ship.hull, @voyage)
  claim if @accepted is some(it) {
    it.plan.voyage == @voyage and identical(it.plan.hull, @ship.hull)
  }
  claim @reply.status == if @accepted is none { 422 } else { 200 }

// Returns none if there's no such plan, or the ids are bad. Refusing those is left to the change,
// so that a 403 comes first, and a repeat under an idempotency key gets its first reply.
fn check_remainder(state: State, ship_name: Text, name: Text, form: CancelForm) -> Remainder? {
  claim if state.ships.row(ship_name) is some(ship)
      and state.plans.row((ship_name, name)) is some(saved)
      and form.makes_sense_for(saved.plan.voyage) {
    result is some(it) and identical(it.ship, ship) and form.leaves(saved.plan.voyage, it.voyage)
  }

  claim if result is some(it) {
    identical(it.reply, cancellation_reply(it.voyage, report.on(it.ship, it.voyage)))
  }

  ship = try state.ships.get(ship_name)
  saved = try state.plans.get((ship_name, name))
  voyage = form.remainder_of(saved.plan.voyage) catch _ { return none }
  accepted = plan.accept(ship.hull, voyage)
  reply = cancellation_reply(voyage, report.on(ship, voyage))
  Remainder { ship, voyage, accepted, reply }
}

fn cancellation_reply(rest: Voyage, take findings: Report) -> Response {
  if findings.is_acceptable {
    Receipt.of(rest, findings).reply(200)
  } else {
    not_acceptable(findings)
  }
}

// Stores what's left of the plan if that was accepted, and returns the reply. Returns none if
// `checked` is out of date.
fn store_remainder(
  edit state: State,
  tx: Tx,
  ship_name: Text,
  name: Text,
  form: CancelForm,
  checked: Remainder?,
  if_match: IfMatch,
) -> Response? {
  spec was = (old state).plans.row((ship_name, name))
  spec is_up_to_date = was is some(saved)
    and checked is some(it)
    and form.leaves(saved.plan.voyage, it.voyage)
    and (old state).ships.row(ship_name) == it.ship
  spec would_store = is_up_to_date and checked?.accepted is not none
  claim succeeds
    == (was is some(saved)
      and access.may_change_plan(tx, saved.author)
      and form.makes_sense_for(saved.plan.voyage)
      and (if_match.allows(saved.plan.voyage) or not would_store))

  // The reply is for what's left of the plan as it's stored now, and for the ship's latest limits.
  claim if succeeds {
    if is_up_to_date and checked is some(it) {
      result is some(reply) and identical(reply, it.reply)
    } else {
      result is none
    }
  }

  // A 200 means that just the named containers are gone, and anything else that nothing changed.
  claim if succeeds and result?.status == 200 {
    was is some(saved)
      and state.plans.row((ship_name, name)) is some(now)
      and form.leaves(saved.plan.voyage, now.plan.voyage)
      and now.author == saved.author
      and checked?.accepted is some(accepted)
      and identical(now.plan, accepted.plan)
      and state.ships.row(ship_name) is some(ship)
      and ship.hull == now.plan.hull
      and could_be_saved(ship.hull, now.plan.voyage)
  } else {
    identical(state, old state)
  }

  claim state.plans.differs_only_at((old state).plans, (ship_name, name))

  saved = error.found(state.plans.get((ship_name, name)))
  access.permit_plan_change(tx, saved.author)
  voyage = form.remainder_of(saved.plan.voyage)

  remainder = try checked
  if remainder.voyage != voyage or state.ships.get(ship_name) != remainder.ship { return none }
  if remainder.accepted is some(accepted) {
    _ = store_plan(edit state, tx, ship_name, name, remainder.ship, accepted, if_match)
  }

  remainder.reply
}
