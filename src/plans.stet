// The routes for checking layouts.
import error
import server/http { Request, SignedIn }
import server/verbs { Verbs }
import ./report { Report }
import ./ship { Name }
import ./state { database }
import ./voyage_form { VoyageForm }

// These leave room for the largest voyage.
const whole_voyage = http.Options { max_body: 20 << 20, cpu: 10s }

pub fn add_routes(edit router: http.Router<Text>) {
  router.with(whole_voyage, group => { group.read("POST /ships/:ship_name/check", check_layout) })
}

fn check_layout(_: SignedIn<Text>, request: Request, ship_name: Name, form: VoyageForm) -> Report {
  database.read(
    request,
    state => report.on(error.found(state.ships.get(ship_name)), form.to_voyage()),
  )
}
