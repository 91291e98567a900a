// The names of ships and plans, as they're sent in a path.
import json
import server/scenarios { TestClient }
import ./helpers/layouts { extra_box, two_high }
import ./helpers/steps { ids, log_in, ship_path, with_fleet, with_server }
import ./helpers/test_ships { three_bays }

with scenarios

fn use_in_every_route(office: TestClient, name: Str) {
  named_ship = "/ships/{name.percent_encode()}"
  named_plan = "{named_ship}/plans/{name.percent_encode()}"
  expect office.put(named_ship, three_bays.json()).status() == 201
  expect office.get("/ships").json_at("ships") == json.encode([name])
  expect office.get(named_ship).int_at("stacks.size") == 3
  expect office.post("{named_ship}/check", two_high()).json_at("is_legal") == "true"

  expect office.put(named_plan, two_high()).status() == 201
  expect office.get("{named_ship}/plans").text_at("plans.0.name") == name
  expect office.get(named_plan).body == two_high()
  expect office.get("{named_plan}/report").json_at("is_legal") == "true"
  expect office.post("{named_plan}/slots", extra_box).int_at("slots.size") == 3
  expect office.post("{named_plan}/cancel", ids(["top"])).status() == 200

  for path in [named_plan, named_ship] { expect office.delete(path).status() == 204 }
}

test "a ship's name and a plan's may have a slash" {
  with_fleet(three_bays, (office, ann) => {
    expect office.put("/ships/M%2FS%20Ada", three_bays.json()).status() == 201
    expect ann.put("/ships/M%2FS%20Ada/plans/042W%2F043E", two_high()).status() == 201
    expect ann.get("/ships").json_at("ships") == `["M/S Ada","ada"]`
    expect ann.get("/ships/M%2FS%20Ada/plans").text_at("plans.0.name") == "042W/043E"
  })
}

test "every route takes a name with any printable character, at either end or inside" {
  with_server(() => {
    office = log_in("office")
    marks = List.filled_by(95, i => Char(u8(' ' + i))) + "Åß船🚢".char_list()
    for mark in marks {
      use_in_every_route(office, "a{mark}plans{mark}b")
      if mark != '/' {
        use_in_every_route(office, "{mark}2F{mark}{mark}plans{mark}")
      }
    }
  })
}

test "a plan's name may end in /cancel" {
  with_server(() => use_in_every_route(log_in("office"), each("cancel", "v1/cancel")))
}

test "a name that not every route could take is refused, and nothing is stored" {
  with_fleet(three_bays, (office, _) => {
    for (name, ship_status) in [
      ("/2F//plans/", 404),
      ("/a", 404),
      ("a/", 404),
      ("a//b", 404),
      ("/", 404),
      ("..", 400),
      ("a/./b", 400),
      ("a\tb", 400),
    ] {
      expect office.put("/ships/{name.percent_encode()}", three_bays.json()).status() == ship_status
      expect office.put("{ship_path}/plans/{name.percent_encode()}", two_high()).status() == 400
    }

    expect office.get("/ships").json_at("ships") == `["ada"]`
    expect office.get("{ship_path}/plans").json_at("plans") == "[]"
  })
}

test "a name in a path is 1 to 64 bytes" {
  with_server(() => {
    office = log_in("office")
    longest = "{each("x/", "xx").repeat(31)}Å"
    use_in_every_route(office, longest)
    expect office.put("/ships/{longest.percent_encode()}x", three_bays.json()).status() == 404
  })
}
