// Cancellations that race with other writes, come in bursts, or meet crashes and disk faults.
import json
import random
import tasks
import server/scenarios { Reply, TestClient, set_disk_fault }
import /src/voyage_form { ContainerForm, VoyageForm }
import ./helpers/layouts { box, layout, restowed }
import ./helpers/steps { add_planner, cancel, during, plan_path, ship_path, with_key, with_plan }
import ./helpers/test_ships { TestShip, four_bays }

with scenarios

fn four_abreast() -> List<ContainerForm> {
  [box("A", 1, 1), box("B", 2, 1), box("C", 3, 1), box("D", 4, 1)]
}

test "two cancellations that are sent at once are both made" {
  with_plan(four_bays, four_abreast(), (office, ann) => {
    (first, second) = simulate(
      only: [],
      () => tasks.all(() => cancel(ann, plan_path, ["A"]), () => cancel(office, plan_path, ["B"])),
    )
    expect first.status() == 200 and second.status() == 200
    expect ann.get(plan_path).body == layout([box("C", 3, 1), box("D", 4, 1)])
  })
}

test "of two cancellations of one container, one is made and the other changes nothing" {
  with_plan(four_bays, four_abreast(), (office, ann) => {
    (first, second) = simulate(
      only: [],
      () => tasks.all(
        () => cancel(ann, plan_path, ["A", "B"]),
        () => cancel(office, plan_path, ["C", "B"]),
      ),
    )

    (refusal, kept) = if first.status() == 200 {
      (second, box("C", 3, 1))
    } else {
      (first, box("A", 1, 1))
    }

    expect [first.status(), second.status()].sorted() == [200, 400]
    expect refusal.text_at("field") == "ids[1]"
    expect ann.get(plan_path).body == layout([kept, box("D", 4, 1)])
  })
}

test "many cancellations that wait for a slow disk are all made, each with its own report" {
  boxes = List.filled_by(4, i => restowed(box("{i}", i + 1, 1), [("Kiel", i + 1, 1)]))
  with_plan(four_bays, boxes, (_, ann) => {
    set_disk_fault(:slow(1s))
    moves = tasks.map_index(4, i => cancel(ann, plan_path, ["{i}"]).int_at("extra_moves"))
    set_disk_fault(:ok)
    expect moves.sorted() == [0, 1, 2, 3]
    expect ann.get(plan_path).body == layout([])
  })
}

test "a cancellation goes by a plan that's saved while it's being checked" {
  (a, b, stacked) = (box("A", 1, 1), box("B", 2, 1), box("B", 1, 2))
  (before, saved, status, after) = each(
    (layout([a]), layout([a, b]), 200, layout([b])),
    (layout([b]), layout([a, b]), 200, layout([b])),
    (layout([a, stacked]), layout([a, b]), 200, layout([b])),
    (layout([a, b]), layout([b]), 400, layout([b])),
    (layout([a, b]), layout([a, stacked]), 422, layout([a, stacked])),
  )

  with_plan(four_bays, [], (office, ann) => {
    expect ann.put(plan_path, before).status() == 200
    reply = during(
      () => office.put(plan_path, saved),
      () => cancel(ann, plan_path, ["A"]),
      change_gets: 200,
    )

    expect reply.status() == status
    expect ann.get(plan_path).body == after
  })
}

test "a cancellation's report goes by limits that change while it's being checked" {
  with_plan(four_bays, four_abreast(), (office, ann) => {
    weaker = TestShip { ..four_bays, max_kg: 9_999 }
    reply = during(() => office.put(ship_path, weaker.json()), () => cancel(ann, plan_path, ["A"]))
    expect reply.status() == 200 and reply.int_at("legs.0.violations.size") == 3
    expect ann.get("{plan_path}/report").body == reply.body
  })
}

test "a cancellation doesn't bring back a plan that's deleted while it's being checked" {
  with_plan(four_bays, four_abreast(), (office, ann) => {
    refusal = during(() => office.delete(plan_path), () => cancel(ann, plan_path, ["A"]))
    expect refusal.status() == 404
    expect ann.get("{ship_path}/plans").json_at("plans") == "[]"
  })
}

test "whatever fails, a cancellation is made whole or not at all, and can be sent again" {
  with_plan(four_bays, four_abreast(), (_, ann) => {
    pairs: List<List<Text>> = [["A", "C"], ["B", "D"]]
    senders = List.filled_by(2, i => with_key(ann, "key-{i}"))
    replies = simulate(() => tasks.map_index(2, i => cancel(senders[i], plan_path, pairs[i])))
    left = json.decode<VoyageForm>(ann.get(plan_path).body).containers
    for i, reply in replies {
      kept = left.count(it => pairs[i].has(it.id))
      again = cancel(senders[i], plan_path, pairs[i])
      expect kept is 0 | 2 and again.status() == 200
      if reply.end is :status(200) { expect kept == 0 and again.body == reply.body }
    }

    expect ann.get(plan_path).body == layout([])
  })
}

data Cancelled { sender: TestClient, ids: List<Text>, reply: Reply }

// Expects each of these cancellations to get the same reply again, when they're sent in some order
// to a plan that starts as `first`, and returns the layout that they leave. The test's reports name
// every container that's left, so a 200 can only be the same at its own place in that order.
fn replay_in_turn(author: TestClient, first: Str, take burst: List<Cancelled>) -> Text {
  var current = copy first
  while not burst.is_empty() {
    var next: Text? = none, later = List<Cancelled>()
    for sent in burst {
      expect author.put(plan_path, current).status() == 200
      if cancel(sent.sender, plan_path, sent.ids).body != sent.reply.body {
        later.push(sent)
      } else if sent.reply.status() == 200 {
        expect next is none
        next = author.get(plan_path).body
      }
    }

    expect later.size < burst.size
    burst = later
    if next is some(rest) { current = rest }
  }

  current
}

// The disk is slow enough that a burst takes longer than any one request may.
test "each cancellation in a burst gets the answer that it would in some order" (seed: u32) {
  nine_bays = TestShip {
    bays: [1, 2, 3, 4, 5, 6, 7, 8, 9],
    top_tier: 2,
    outlet_tiers: [],
    separations: [],
  }

  boxes = List.filled_by(12, i => {
    (bay, tier) = (i % 9 + 1, i / 9 + 1)
    restowed(box("{i}", bay, tier), [("Kiel", bay, tier)])
  })

  var rng = random.new(seed)
  var requests = List.filled_by(12, i => (rng.below(2), List.filled(1, "{i}")))
  for _ in 0..rng.below(5) {
    requests.push((rng.below(3), List.filled_by(rng.below(3), _ => "{rng.below(13)}")))
  }

  rng.shuffle(edit requests)
  with_plan(nine_bays, boxes, (office, ann) => {
    senders = [ann, office, add_planner(office, "bob")].map(it => it.with_timeout(1h))
    set_disk_fault(:slow(5s))
    burst = tasks.map(requests, ((who, ids)) => {
      Cancelled { sender: senders[who], ids, reply: cancel(senders[who], plan_path, ids) }
    })

    set_disk_fault(:ok)
    for sent in burst { expect sent.reply.status() < 500 }
    left = ann.get(plan_path).body
    expect replay_in_turn(ann, layout(boxes), burst) == left
  })
}
