// Replacing the fleet office's account when the server starts.
import server/scenarios { TestClient, as_user, fill_in_path, served_routes }
import ./helpers/layouts { box, layout, three_boxes, two_high }
import ./helpers/steps {
  add_planner, change_password, expect_not_author, log_in, plan_path, ship_path, start_as,
  try_log_in, usual_password, with_fleet, with_plan,
}
import ./helpers/test_ships { four_bays, four_tiers, three_bays }

with scenarios

// Changes the password of the account that this client is signed in to, and returns the new
// session.
fn steal(victim: TestClient, password: Str) -> TestClient {
  as_user("thief").with_login(change_password(victim, password, "known to a thief"))
}

fn expect_shut_out(client: TestClient) {
  for (method, pattern) in served_routes() {
    if pattern is "/login" | "/healthz" { continue }
    for path in fill_in_path(pattern, ["ada"]) {
      expect client.call(method, path, "").status() == 401
    }
  }
}

test "a new office account shuts out a stolen one for good, and the fleet stays" {
  office_plan = "{ship_path}/plans/own"
  with_plan(four_bays, three_boxes(), (office, ann) => {
    expect office.put(office_plan, two_high()).status() == 201
    expect office.put("/ships/idle", three_bays.json()).status() == 201
    thief = steal(office, "office password")
    paths = ["/ships", ship_path, "/planners", "{ship_path}/plans", plan_path, office_plan]
    fleet = paths.map(path => ann.get(path).body)

    for name in ["second", "office", "Office"] {
      start_as(name)
      expect thief.get(ship_path).status() == 401
      expect thief.put(ship_path, four_bays.json()).status() == 401
      for password in ["office password", "known to a thief"] {
        expect try_log_in("office", password).status() == 401
      }

      second = log_in("second")
      expect second.put(ship_path, four_bays.json()).status() == 204
      expect second.put(office_plan, two_high()).status() == 200
      expect second.put(plan_path, layout(three_boxes())).status() == 200
      expect paths.map(path => ann.get(path).body) == fleet
    }
  })
}

test "a start that makes no account shuts nobody out, and promotes nobody" {
  with_fleet(three_bays, (office, ann) => {
    for (name, password) in [
      ("office", "another password"),
      ("ann", "another password"),
      ("third", "x"),
      ("", ""),
    ] {
      start_as(name, password)
      for session in [office, log_in("office")] {
        expect session.put(ship_path, three_bays.json()).status() == 204
      }

      expect ann.put(ship_path, three_bays.json()).status() == 403
    }
  })
}

test "a planner with a replaced office's name gets neither its role nor its plans" {
  with_fleet(four_tiers, (office, _) => {
    expect office.put(plan_path, layout([box("A", 1, 1)])).status() == 201
    start_as("second")
    second = log_in("second")
    planner = add_planner(second, "office")

    start_as("office")
    expect second.put(ship_path, four_tiers.json()).status() == 204
    expect planner.put(ship_path, four_tiers.json()).status() == 403
    expect_not_author(planner, plan_path, "A")
  })
}

test "whatever fails as the office is replaced, just one of the two accounts works" {
  set_time_limit(120s)
  with_fleet(three_bays, (office, _) => {
    simulate(() => start_as("second"))
    statuses = [office.get("/ships").status(), try_log_in("second", "second password").status()]
    expect statuses.sorted() == [200, 401]

    start_as("second")
    expect_shut_out(office)
    expect log_in("second").put(ship_path, three_bays.json()).status() == 204
  })
}

type AccountName = office | second | third | ann

type AccountEvent =
  | start_with(AccountName)
  | start_with_bad_password(AccountName)
  | start_with_no_password(AccountName)
  | plain_start
  | theft

data OfficeAccount { name: Text, password: Text, session: TestClient }

test "only the office account that was made last can do anything" (events: [AccountEvent; 6]) {
  with_fleet(three_bays, (office, ann) => {
    var latest = OfficeAccount { name: "office", password: "office password", session: office }
    var replaced = List<OfficeAccount>()
    for event in events {
      match event {
        :start_with(account) => {
          name = account.name
          start_as(name)
          if name != "ann" and name != latest.name and replaced.all(it => it.name != name) {
            replaced.push(latest)
            latest = OfficeAccount { name, password: usual_password(name), session: log_in(name) }
          }
        }
        :start_with_bad_password(it) => start_as(it.name, password: "x")
        :start_with_no_password(it) => start_as(it.name, password: "")
        :plain_start => start_as("", password: "")
        :theft => {
          latest.session = steal(latest.session, latest.password)
          latest.password = "known to a thief"
        }
      }

      expect latest.session.put(ship_path, three_bays.json()).status() == 204
      expect try_log_in(latest.name, latest.password).status() == 200
      expect ann.put(ship_path, three_bays.json()).status() == 403
      for account in replaced {
        expect_shut_out(account.session)
        expect try_log_in(account.name, account.password).status() == 401
      }
    }
  })
}
