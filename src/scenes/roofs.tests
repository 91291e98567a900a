// Containers that stand on a long one's roof.
import server/scenarios
import /src/voyage_form { ContainerForm }
import ./helpers/layouts { box, extra_box, fault, free_slots, from_kiel, layout, long_box, to_kiel }
import ./helpers/steps { crash_and_restart, plan_path, with_fleet }
import ./helpers/test_ships { sturdy }

with scenarios

test "a short container on a long one's roof is saved, but isn't legal" {
  with_fleet(sturdy, (_, ann) => {
    reply = ann.put(plan_path, layout([long_box("L", 1, 1), box("S", 2, 2)]))
    expect reply.status() == 201
    expect reply.json_at("is_acceptable") == "true" and reply.json_at("is_legal") == "false"
    for leg in 0..2 {
      expect reply.json_at("legs.{leg}.violations")
        == `[{"kind":"on_roof","container":"S","slot":{"bay":2,"row":1,"tier":2}}]`
    }

    crash_and_restart()
    expect ann.get("{plan_path}/report").body == reply.body
  })
}

test "a long container has an on_roof for each end that's on another's roof" {
  with_fleet(sturdy, (_, ann) => {
    (front, back) = (fault("on_roof", "X", 2, 2), fault("on_roof", "X", 3, 2))
    across = [long_box("L", 1, 1), long_box("X", 2, 2)]
    on_long = ann.put(plan_path, layout(across + [long_box("M", 3, 1)]))
    on_short = ann.put(plan_path, layout(across + [box("M", 3, 1)]))
    on_nothing = ann.put(plan_path, layout(across))
    expect [on_long.status(), on_short.status(), on_nothing.status()] == [201, 200, 422]
    for leg in 0..2 {
      expect on_long.json_at("legs.{leg}.violations") == "[{front},{back}]"
      expect on_short.json_at("legs.{leg}.violations") == "[{front}]"
      expect on_nothing.json_at("report.legs.{leg}.violations")
        == "[{fault("unsupported", "X", 3, 2)},{front}]"
    }
  })
}

test "a long container may stand on two short ones, or on a long one in the same bays" {
  with_fleet(sturdy, (_, ann) => {
    stack = [box("A", 1, 1), box("B", 2, 1), long_box("L", 1, 2), long_box("M", 1, 3)]
    reply = ann.put(plan_path, layout(stack))
    expect reply.status() == 201 and reply.json_at("is_legal") == "true"
  })
}

// At Kiel, a long container takes the place of a short one.
fn swapped_for_long() -> List<ContainerForm> {
  [to_kiel(box("A", 1, 1)), from_kiel(long_box("L", 1, 1))]
}

test "a container is on a roof only while the long one is beneath it" {
  with_fleet(sturdy, (_, ann) => {
    reply = ann.put(plan_path, layout(swapped_for_long() + [box("S", 1, 2)]))
    expect reply.json_at("legs.0.violations") == "[]"
    expect reply.json_at("legs.1.violations") == "[{fault("on_roof", "S", 1, 2)}]"
    expect reply.int_at("extra_moves") == 1 and reply.json_at("ports.1.moved") == `["S"]`
  })
}

test "a slot that's on a roof for any leg of the trip isn't offered" {
  with_fleet(sturdy, (_, ann) => {
    expect ann.put(plan_path, layout(swapped_for_long())).status() == 201
    for (extra, slots) in [
      (extra_box.replace("Riga", "Kiel"), free_slots([(1, 2), (2, 1), (3, 1), (4, 1)])),
      (extra_box, free_slots([(3, 1), (4, 1)])),
      (extra_box.replace("Oslo", "Kiel").replace("short", "long"), free_slots([(1, 2), (3, 1)])),
    ] {
      expect ann.post("{plan_path}/slots", extra).json_at("slots") == slots
    }
  })
}
