// The routes for the fleet's ships.
import error
import json { Json }
import server/http { Request, Response, SignedIn, Staff }
import server/verbs { Verbs }
import ./input { PathName }
import ./ship { Ship }
import ./ship_form { ShipForm }
import ./state { State, database }

pub fn add_routes(edit router: http.Router<Text>) {
  router.read("GET /ships", list)
  router.read("GET /ships/:name*", show)
  router.write("DELETE /ships/:name*", delete)
  router.with(
    http.Options { max_body: 4 << 20, cpu: 2s },
    group => group.write("PUT /ships/:name*", save),
  )
}

data ShipList is Json { ships: List<Text> }

fn list(_: SignedIn<Text>, request: Request) -> ShipList {
  database.read(request, state => ShipList { ships: state.ships.all().keys() })
}

fn show(_: SignedIn<Text>, request: Request, name: PathName) -> ShipForm {
  database.read(request, state => ShipForm.of(error.found(state.ships.get(name.text))))
}

fn save(caller: Staff<Text>, request: Request, name: PathName, form: ShipForm) -> Response {
  claim before store_ship(_, stored_name, stored) {
    stored_name == name.text and form.describes(stored)
  }

  ship = form.to_ship()
  database.write(request, caller, (state, _) => {
    is_new = not state.ships.has(name.text)
    store_ship(edit state, name.text, ship)
    http.empty(if is_new { 201 } else { 204 })
  })
}

fn store_ship(edit state: State, name: Text, ship: Ship) {
  claim succeeds
    == ((old state).plans.count_under(name) == 0 or (old state).ships.row(name)?.hull == ship.hull)
  claim if succeeds {
    state.ships.row(name) is some(stored) and identical(stored, ship)
  }

  claim state.ships.differs_only_at((old state).ships, name)

  if state.ships.get(name)?.hull != ship.hull { refuse_if_planned(state, name) }
  state.ships.put(name, ship)
}

fn delete(caller: Staff<Text>, request: Request, name: PathName) -> Response {
  database.write(request, caller, (state, _) => {
    if not state.ships.has(name.text) { fail error.not_found() }
    refuse_if_planned(state, name.text)
    state.ships.remove(name.text)
    http.empty(204)
  })
}

fn refuse_if_planned(state: State, name: Str) {
  if state.plans.count_under(name) > 0 {
    fail error.conflict(
      "the ship's plans rely on its slots, so delete them first",
      code: "has_plans",
    )
  }
}
