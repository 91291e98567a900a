// Planners' accounts, passwords and sessions.
import tasks
import server/scenarios { anonymous, as_user }
import ./helpers/layouts { box, layout, two_high }
import ./helpers/steps {
  add_planner, change_password, crash_and_restart, expect_not_author, log_in, plan_path, ship_path,
  try_add_planner, try_log_in, usual_password, with_fleet, with_plan, with_server,
}
import ./helpers/test_ships { four_tiers, three_bays }

with scenarios

fn id_of(name: Str) -> Text { try_log_in(name, usual_password(name)).text_at("id") }

test "a planner reads ships, but changes neither ships nor accounts" {
  with_server(() => {
    office = log_in("office")
    expect office.put(ship_path, three_bays.json()).status() == 201
    ann = add_planner(office, "ann")
    expect ann.get(ship_path).status() == 200
    expect ann.put(ship_path, three_bays.json()).status() == 403
    expect ann.delete(ship_path).status() == 403
    expect try_add_planner(ann, "bo").status() == 403
    expect ann.delete("/planners/{ann.get("/planners").text_at("planners.0.id")}").status() == 403
  })
}

test "a planner who is removed loses access at once" {
  with_server(() => {
    office = log_in("office")
    ann = add_planner(office, "ann")
    planners = office.get("/planners")
    expect planners.int_at("planners.size") == 1 and planners.text_at("planners.0.name") == "ann"

    path = "/planners/{planners.text_at("planners.0.id")}"
    expect office.delete(path).status() == 204
    expect office.delete(path).status() == 404
    expect ann.get("/ships").status() == 401
  })
}

test "a name is taken until its planner is removed, and its next owner doesn't get their plans" {
  with_plan(four_tiers, [box("A", 1, 1)], (office, _) => {
    for name in ["ann", "Ann"] {
      refusal = try_add_planner(office, name)
      expect refusal.status() == 409 and refusal.text_at("error") == "taken"
    }

    first_id = id_of("ann")
    expect office.delete("/planners/{first_id}").status() == 204
    new_ann = add_planner(office, "ann")
    expect id_of("ann") != first_id
    expect_not_author(new_ann, plan_path, "A")
  })
}

test "logging out ends that session for good, and no other" {
  with_fleet(four_tiers, (_, first) => {
    second = log_in("ann")
    expect first.post("/logout", "").status() == 204

    if each(false, true) { crash_and_restart() }
    expect first.get("/ships").status() == 401 and second.get("/ships").status() == 200
  })
}

test "changing a password takes the old one, and ends the old sessions" {
  with_server(() => {
    ann = add_planner(log_in("office"), "ann")
    expect change_password(ann, "a wrong guess", "known to ann alone").status() == 403

    renewed = as_user("ann").with_login(change_password(ann, "ann password", "known to ann alone"))
    expect ann.get("/ships").status() == 401
    expect renewed.get("/ships").status() == 200
  })
}

// The route that sets the password of the member who has this name.
fn password_path(name: Str) -> Text { "/planners/{id_of(name)}/password" }

const given_password = `{"password":"given by the office"}`

test "the office sets a planner's password, and they keep their plans" {
  with_fleet(three_bays, (office, ann) => {
    (ann_elsewhere, bo) = (log_in("ann"), add_planner(office, "bo"))
    expect ann.put(plan_path, two_high()).status() == 201
    planners = office.get("/planners").body
    expect office.post(password_path("ann"), given_password).status() == 204

    if each(false, true) { crash_and_restart() }

    for signed_out in [ann, ann_elsewhere] { expect signed_out.get("/ships").status() == 401 }
    expect try_log_in("ann", "ann password").status() == 401
    renewed = as_user("ann").with_login(try_log_in("ann", "given by the office"))
    expect renewed.put(plan_path, layout([])).status() == 200

    expect office.get("/planners").body == planners
    expect bo.get("/ships").status() == 200 and try_log_in("bo", "bo password").status() == 200
  })
}

test "only the office sets a password, only a planner's, and only a good one" {
  with_fleet(three_bays, (office, ann) => {
    path = password_path("ann")
    for planner in [ann, add_planner(office, "bo")] {
      expect planner.post(path, given_password).status() == 403
    }

    expect anonymous().post(path, given_password).status() == 401
    refusal = office.post(path, `{"password":"x"}`)
    expect refusal.status() == 400 and refusal.text_at("error") == "bad_password"

    // test/data_before_tags.py tries a second office account, which only older data can have.
    removed = password_path("bo")
    expect office.delete(removed.trim_suffix("/password")).status() == 204
    for other in [password_path("office"), removed, "/planners/x/password"] {
      expect office.post(other, given_password).status() == 404
    }

    expect ann.get("/ships").status() == 200
    for name in ["ann", "office"] {
      expect try_log_in(name, usual_password(name)).status() == 200
    }
  })
}

test "whoever uses the old password while the office sets a new one is left with no way in" {
  with_fleet(three_bays, (office, ann) => {
    path = password_path("ann")
    is_login = each(true, false)
    (set, raced) = simulate(
      only: [],
      () => tasks.all(
        () => office.post(path, given_password),
        () => if is_login {
          try_log_in("ann", "ann password")
        } else {
          change_password(ann, "ann password", "known to a thief")
        },
      ),
    )

    expect set.status() == 204
    if raced.status() == 200 {
      expect as_user("thief").with_login(raced).get("/ships").status() == 401
    }

    expect try_log_in("ann", "known to a thief").status() == 401
    expect try_log_in("ann", "given by the office").status() == 200
  })
}
