// The scenes that try every route. Those about one subject are in scenes/. A scene runs the real
// server on a simulated network, disk and clock.
import server/access_test { Customer }
import server/request_search
import server/scenarios { anonymous, as_user }
import ./voyage_form { ContainerForm }
import ./scenes/helpers/layouts {
  box, extra_box, layout, long_box, loses_support, restowed, two_high,
}
import ./scenes/helpers/steps {
  add_planner, change_password, ids, log_in, usual_password, with_server,
}
import ./scenes/helpers/test_ships { three_bays }

// The next two tests find each route by themselves. This gives them requests that work.
fn set_up_planner(name: Str) -> Customer {
  office = log_in("office")
  renewal = change_password(add_planner(office, name), usual_password(name), "{name} new password")
  planner = as_user(name).with_login(renewal)
  for ship_name in [name, "{name}-idle"] {
    expect office.put("/ships/{ship_name}", three_bays.json()).status() == 201
  }

  acid = layout([ContainerForm { ..long_box("acid", 2, 1), cargo: "acid" }])
  shifted = layout([restowed(box("shifted", 1, 1), [("Kiel", 2, 1)])])
  for body in [two_high(), acid, shifted] {
    expect planner.post("/ships/{name}/check", body).status() == 200
  }

  for body in [loses_support(), acid, shifted] {
    expect planner.post("/ships/{name}/settle", body).status() == 200
  }

  expect planner.put("/ships/{name}/plans/{name}-acid", acid).status() == 201
  expect planner.put("/ships/{name}/plans/{name}-shifted", shifted).status() == 201
  expect planner.put("/ships/{name}/plans/{name}-plan", two_high()).status() == 201
  expect planner.post("/ships/{name}/plans/{name}-plan/slots", extra_box).status() == 200
  both = ids(["top", "base"])
  expect planner.post("/ships/{name}/plans/{name}-plan/cancel", both).status() == 200
  expect planner.put("/ships/{name}/plans/{name}-plan", two_high()).status() == 200
  Customer {
    people: [planner],
    staff: [office],
    staff_only: [
      "PUT DELETE /ships/:name*",
      "POST /planners",
      "DELETE /planners/:id",
      "POST /planners/:id/password",
    ],
    refused: [(anonymous(), "/* except /login /healthz")],
  }
}

// The fleet is shared, so what this finds is a route that's open to a guest or the wrong role.
test "guests see nothing, and planners can't use the office's routes" with scenarios {
  set_time_limit(5m)
  access_test.run(with_server, set_up_planner, [:shared("/*")])
}

test "no sequence of requests breaks a rule, panics or gets a 500" (seed: request_search.Seed)
    with scenarios {
  request_search.run(with_server, seed, set_up_planner)
}
