// The steps that scenes share: starting the server, using accounts, and sending requests.
import json
import tasks
import server/scenarios { Reply, TestClient, anonymous, as_user, kill, set_disk_fault, start, wait }
import /src/main
import /src/voyage_form { ContainerForm }
import ./layouts { layout }
import ./test_ships { TestShip }

pub fn with_server(scene: fn()) {
  scenarios.run(
    main.main,
    settings: ["OFFICE_NAME=office", "OFFICE_PASSWORD=office password"],
    scene,
  )
}

pub const ship_path = "/ships/ada"
pub const plan_path = "/ships/ada/plans/v1"

// Runs a scene in which the office has stored this ship at `ship_path`, and added the planner Ann.
pub fn with_fleet(ship: TestShip, scene: fn(TestClient, TestClient)) {
  with_server(() => {
    office = log_in("office")
    expect office.put(ship_path, ship.json()).status() == 201
    scene(office, add_planner(office, "ann"))
  })
}

// This is like `with_fleet`, but Ann has also saved a plan of these containers at `plan_path`.
pub fn with_plan(
  ship: TestShip,
  containers: List<ContainerForm>,
  scene: fn(TestClient, TestClient),
) {
  with_fleet(ship, (office, ann) => {
    expect ann.put(plan_path, layout(containers)).status() == 201
    scene(office, ann)
  })
}

pub fn crash_and_restart() {
  kill()
  start([])
}

// Restarts the server with these settings for the office's account.
pub fn start_as(name: Str, password: Str? = none) {
  usual = usual_password(name)
  start(["OFFICE_NAME={name}", "OFFICE_PASSWORD={password else usual}"])
}

// Each account has this password, unless a scene gives it another.
pub fn usual_password(name: Str) -> Text { "{name} password" }

pub fn try_log_in(name: Str, password: Str) -> Reply {
  anonymous().post("/login", "name={name}&password={password.percent_encode()}", :form)
}

pub fn log_in(name: Str) -> TestClient {
  as_user(name).with_login(try_log_in(name, usual_password(name)))
}

pub fn try_add_planner(client: TestClient, name: Str) -> Reply {
  form = json.object().put("name", name).put("password", usual_password(name))
  client.post("/planners", form.finish())
}

pub fn add_planner(office: TestClient, name: Str) -> TestClient {
  expect try_add_planner(office, name).status() == 201
  log_in(name)
}

pub fn change_password(client: TestClient, old_password: Str, password: Str) -> Reply {
  form = json.object().put("old_password", old_password).put("password", password)
  client.post("/password", form.finish())
}

pub fn ids(names: [Text]) -> Text { json.object().put("ids", names).finish() }

pub fn cancel(client: TestClient, path: Str, names: [Text]) -> Reply {
  client.post("{path}/cancel", ids(names))
}

// Expects that the client can't delete this plan, replace it, or cancel this container in it.
pub fn expect_not_author(client: TestClient, path: Str, id: Text) {
  for refusal in [client.delete(path), client.put(path, layout([])), cancel(client, path, [id])] {
    expect refusal.status() == 403 and refusal.text_at("error") == "not_author"
  }
}

pub fn shown_tag(client: TestClient, path: Str) -> Text { client.get(path).header("etag") }

pub fn if_match(client: TestClient, tag: Str) -> TestClient { client.with_header("if-match", tag) }

pub fn with_key(client: TestClient, key: Str) -> TestClient {
  client.with_header("idempotency-key", key)
}

// Sends `request` while a slow disk is still saving `change`, so that it's checked against the old
// data, and returns its reply.
pub fn during(
  change: concurrent fn() -> Reply,
  request: concurrent fn() -> Reply,
  change_gets: Int = 204,
) -> Reply {
  set_disk_fault(:slow(1s))
  (changed, reply) = tasks.all(change, () => {
    wait(100ms)
    request()
  })

  set_disk_fault(:ok)
  expect changed.status() == change_gets
  reply
}
