// The routes for the fleet's ships.
import server/http { Request, Response, Staff }
import server/verbs { Verbs }
import ./ship { Name }
import ./ship_form { ShipForm }
import ./state { database }

pub fn add_routes(edit router: http.Router<Text>) {
  router.with(http.Options { max_body: 2 << 20 }, group => group.write("PUT /ships/:name", save))
}

fn save(caller: Staff<Text>, request: Request, name: Name, form: ShipForm) -> Response {
  ship = form.to_ship()
  database.write(request, caller, (state, _) => {
    is_new = not state.ships.has(name)
    state.ships.put(name, ship)
    http.empty(if is_new { 201 } else { 204 })
  })
}
