# Container Stowage Rule Check

This HTTP service checks where containers are put on a ship that calls at several ports. It finds those that lack support, overload a stack, have no power or are too close to the wrong cargo. It also counts the crane's extra moves, and finds room for one more container.

The **fleet office** stores the ships and makes the planners' accounts. **Planners** decide where each container goes. There is one fleet, so whoever is signed in can read every ship and plan, and nobody signs themselves up.

You need a few words of the trade:

- A voyage calls at its ports in order, and a **leg** is the passage from one port to the next.
- A **slot** is a space on the ship. Its **bay** is counted along the ship, its **row** across it and its **tier** upward. The slots of one bay and row make a **stack**.
- A **short** container, or box, fills one slot, and a **long** one also fills the slot in the next bay. A **reefer** is a refrigerated container, which needs a power outlet.
- A **layout** lists a voyage's ports and the containers' positions. A **plan** is a layout that has been saved.
- An **extra move** is the lifting of a box that stays aboard, usually to discharge (unload) one beneath it. A **restow** says where a box is put back, and **settling** works out the usual restows for you.

## Store a ship, save a plan and read the report

Build the server and start it:

    stet build
    OFFICE_NAME=office OFFICE_PASSWORD='a long password' tmp/main

In another terminal, log in as the office, and define a shorthand for calls:

    TOKEN=$(curl -s 127.0.0.1:8080/login --json '{"name": "office", "password": "a long password"}' | sed 's/.*"token":"\([^"]*\)".*/\1/')
    api() { route=$2; method=$1; shift 2; curl -s -X "$method" "127.0.0.1:8080$route" -H "Authorization: Bearer $TOKEN" "$@"; echo; }

Store a ship that has two stacks, and a table that keeps acid away from food. The reply is 201, with no body.

    api PUT /ships/ada --json '{
      "stacks": [{"bay": 1, "row": 1, "top_tier": 3, "max_kg": 50000, "outlet_tiers": [1]},
                 {"bay": 2, "row": 1, "top_tier": 3, "max_kg": 50000}],
      "separations": [{"first": "acid", "second": "food", "distance": 2}]}'

Save a plan in which B stands on A as far as Kiel, where C takes A's place:

    api PUT /ships/ada/plans/v1 --json '{"ports": ["Oslo", "Kiel", "Riga"], "containers": [
      {"id": "A", "length": "short", "bay": 1, "row": 1, "tier": 1, "kg": 24000, "from": "Oslo", "to": "Kiel", "reefer": true},
      {"id": "B", "length": "short", "bay": 1, "row": 1, "tier": 2, "kg": 12000, "from": "Oslo", "to": "Riga", "cargo": "food"},
      {"id": "C", "length": "short", "bay": 1, "row": 1, "tier": 1, "kg": 20000, "from": "Kiel", "to": "Riga", "cargo": "acid"}]}'

The reply is the plan's report, which is spaced out here:

```json
{"is_acceptable": true, "is_legal": false, "extra_moves": 1,
 "legs": [
  {"from": "Oslo", "to": "Kiel", "violations": [], "is_complete": true},
  {"from": "Kiel", "to": "Riga", "violations": [
    {"kind": "too_close", "container": "C", "other": "B", "distance": 1, "required": 2}], "is_complete": true}],
 "ports": [
  {"port": "Oslo", "extra_moves": 0, "moved": [], "restowed": []},
  {"port": "Kiel", "extra_moves": 1, "moved": ["B"], "restowed": []},
  {"port": "Riga", "extra_moves": 0, "moved": [], "restowed": []}],
 "unlisted_cargo": []}
```

The plan is **acceptable**, and so was saved, because every container has a slot of its own and full support on both legs. It isn't **legal**, because the food touches the acid on the second leg. Lifting B to reach A is one extra move at Kiel.

Now ask where 30 tonnes more could go. Bay 1 couldn't bear it, so only bay 2 is offered.

    api POST /ships/ada/plans/v1/slots --json '{"length": "short", "kg": 30000, "from": "Oslo", "to": "Riga"}'

```json
{"slots": [{"bay": 2, "row": 1, "tier": 1, "extra_moves": 0}], "unlisted_cargo": []}
```

## Routes and forms

| Route | Who may call it | What it does |
|-|-|-|
| `POST /login` | anyone | Takes `name` and `password`, and returns a bearer `token` |
| `POST /logout` | signed in | Ends that token's session |
| `POST /password` | signed in | Takes `old_password` and `password`, and returns a new token |
| `POST /planners`, `DELETE /planners/:id` | the office | Adds a planner by `name` and `password`, or removes one |
| `POST /planners/:id/password` | the office | Replaces a planner's `password`, and signs them out everywhere. They keep their id and their plans |
| `GET /planners`, `/ships`, `/ships/:ship` | signed in | Lists or shows them |
| `PUT`, `DELETE /ships/:ship` | the office | Stores a ship, replacing all of any earlier one, or deletes it |
| `POST /ships/:ship/check` | signed in | Reports on a layout, and saves nothing |
| `POST /ships/:ship/settle` | signed in | Returns the settled `layout` and its `report`, and saves nothing |
| `PUT /ships/:ship/plans/:plan` | signed in; to replace one, its author or the office | Saves a layout, and returns its report |
| `POST /ships/:ship/plans/:plan/cancel` | its author or the office | Takes containers out of a plan, and returns its new report |
| `DELETE /ships/:ship/plans/:plan` | its author or the office | Deletes a plan |
| `GET /ships/:ship/plans`, `…/:plan`, `…/:plan/report` | signed in | Lists plans, shows one, or checks it against the ship as it is now |
| `POST /ships/:ship/plans/:plan/slots` | signed in | Lists the legal slots for an extra container, those that add the fewest moves first, and saves nothing |
| `GET /healthz` | anyone | Says that the server is up |

A name in a path is percent-encoded, so "M/S Ada" is `M%2FS%20Ada`. An error has `error` and `message`, and for bad input a `field`. A save or a cancellation that would leave an unacceptable plan gets 422 `not_acceptable`, with the report in `report`, and changes nothing. NOTES.md gives the limits on sizes and the finer rules.

### Ships and layouts

A ship has `stacks` and `separations`, as in the example. Bays run from 1 to 99, and rows and tiers from 1 to 40, all in steps of one. A stack has the tiers from `bottom_tier`, which is 1 if it's left out, to `top_tier`. Its `outlet_tiers` are optional.

A layout has `ports` and `containers`. A container's `length` is `short` or `long`, and its `reefer`, `cargo` and `restows` are optional. An extra container has the same fields, but no id, position or restows.

Each restow has a `port`, `bay`, `row` and `tier`. The container leaves that port in that position, which may be its old one, and keeps it until its next restow or its discharge. The ports have to be in order, after `from` and before `to`. Each leg is checked by the positions on that leg, so two containers may swap. A restow is one extra move, and also lifts whatever is above the position that the container arrives in.

### Reports

A report says `is_legal` if no leg has a violation, and `is_acceptable` if none has one that refuses a plan. Each port lists the boxes that are `moved`, and those among them that are `restowed`, in the layout's order.

| A violation's `kind` | What it means | Refuses a plan |
|-|-|-|
| `no_such_slot` | The ship doesn't have one of the container's slots | yes |
| `slot_taken` | Two containers are in one slot | yes |
| `unsupported` | Neither the ship nor a container is right beneath one of its slots | yes |
| `on_roof` | One of its slots is right above a long container, and it isn't a long one in the same two bays | no |
| `overweight` | A stack bears more than its `max_kg`, counting half of each long container | no |
| `no_power` | A reefer has no outlet in any of its slots | no |
| `too_close` | Two containers' nearest ends are less than the table's `distance` apart in bays, in rows and in tiers. Neighbors are 1 apart | no |

`unlisted_cargo` names the cargo types that the ship's table doesn't mention, in case one is misspelled. **`is_legal` doesn't vouch for such a type,** so "acids" beside food is legal even if "acid" wouldn't be.

### Settling

Without C, the example's B would be left in the air at Kiel. Settling that layout gives B `"restows": [{"port": "Kiel", "bay": 1, "row": 1, "tier": 1}]`.

Settling goes through the ports in order. At each, it takes the boxes that are extra moves and have no restow there, lowest tier first and then in the layout's order. One that would be `unsupported` on the next leg goes straight down, to the lowest tier where all of its slots are the ship's, free and supported. If there's no such tier, it's left. A box that has support but whose slot is taken is left too, so the planner gives that restow.

**Settling weighs no other rule, so the report may still have violations, even ones that refuse a plan.** If it would take the layout past 10,000 restows, the reply is 422 `too_many_restows`.

### Cancelling

A cancellation, such as `{"ids": ["B"]}`, names 1 to 50,000 containers in any order. They're taken out for their whole trips, with their restows, and the rest of the plan stays as it is. An id that isn't in the plan, or is repeated, gets 400 with the first such entry as the `field`, such as `ids[1]`.

**Nothing is lowered, so a container that another stands on, on any leg, can only be cancelled along with that one.** Lowering could take a reefer from its outlet or bring cargo too close. To keep the upper box, save the plan with it moved.

Cancellations that are sent at once for one plan take turns, so a burst takes about as long as sending them one after another. Give your client a timeout that allows for that. Reads, saves and other plans' cancellations go on meanwhile.

## Editing a plan safely

A save replaces the whole plan, so saving a copy that you fetched earlier would undo whatever was done since, such as a cancellation. To guard against that, keep the `ETag` that comes with the plan, and send it back, with its quotes, as `If-Match`:

    TAG=$(api GET /ships/ada/plans/v1 -o plan.json -w '%header{etag}')
    # Edit plan.json, and then:
    api PUT /ships/ada/plans/v1 -H "If-Match: $TAG" --json @plan.json

If the plan has changed or been deleted meanwhile, the reply is 412 `plan_changed`, and nothing is saved. Fetch it again, and make your edit in the new copy. A cancellation or a deletion takes `If-Match` too. A successful save or cancellation has the `ETag` of the plan that it left, ready for your next edit. **Without `If-Match`, the last save wins,** as it always does for a ship.

**A 5xx reply isn't a refusal.** The save or cancellation may have been made, so look at the plan before you send it again.

## Operating the server

The server listens on `HOST` and `PORT` (127.0.0.1:8080), and keeps its data in the folder `DATA` (data/). The first time that it sees an `OFFICE_NAME`, it makes that account with `OFFICE_PASSWORD`, in place of every earlier office account.

**Only the number of plans is limited, so size the machine for what your planners keep.** Every plan is also held in memory, at about 160 bytes for each container, or 265 with the longest ids and cargo types. One author's 500 plans take 960 MB at 12,000 containers each, and 6.6 GB at the largest size.

Saving or settling the largest layout takes about 2 seconds, and each cancellation in it about 1. At most 3 cancellations can wait for each MiB of the server's memory limit, and fewer if it's short of file descriptors. Past that, further cancellations and logins are held back, and may get 503. Stopping the server gives those that are waiting about 8 seconds, and the rest get 504.

### If the office's account is stolen or lost

1. Stop the server, and start it with a new `OFFICE_PASSWORD` of at least 8 characters, and an `OFFICE_NAME` that no account has had. Before any request is served, the earlier office accounts' passwords and tokens stop working for good. Ships, planners and all plans stay.
2. Log in under the new name, and see that the reply has `"role":1`. If the name was taken, even by a planner, or the password was refused, or the account couldn't be saved, **the server starts anyway and shuts nobody out.** Look for a warning in its log, and try again.
3. Look over `GET /planners`, since a thief could have added planners or given them new passwords. Remove those that you don't know, by `DELETE /planners/:id`. Give the others new passwords, by `POST /planners/:id/password`, which also ends their sessions.
4. Look over the ships' weight limits, outlets and tables, and the plans, which a thief could have changed too.

## What's proved, and what's only tested

The proofs hold for every ship and layout, against the rules as the claims, src/terms.stet and the src/*_terms.stet files word them. They start at a request's fields, once its JSON has been read, and stop at the values that a reply is written from. They take the store's word for what it keeps. They don't rule out a request that panics, or runs out of time or memory.

`stet prove --thorough` checks the proofs, and `stet test --thorough --scripts` runs the tests. Those use examples, simulated races and faults, and the built server. They also compare the answers with a slow model's, on random layouts that each use only a few bays, rows, tiers and ports.

### What's checked is what was sent

It's proved that:
- A ship, a layout or an extra container has just what its request's fields say. A ship or a layout whose fields make sense together, within the sizes in NOTES.md, isn't refused as bad input.
- Every stack has a weight limit, and a pair of cargo types has at most one line in a table.
- On each leg of its trip, a container is in exactly one position: that of its latest restow, or else the one that it was loaded into. Every rule below goes by those positions.
- Reports, settled layouts and lists of slots come from the ship and the plan that are stored under the names given.

Reading and writing JSON, names in paths, statuses and the field that an error names are only tested. So is that each handler just passes its inputs to the proved code and replies with the answer, and that the largest requests have enough time and memory.

### A saved plan stands on every leg

It's proved that:
- A plan is accepted exactly when, on every leg, each slot in use is the ship's, holds one container and is supported. So nothing in it hangs over a gap. It may still break a rule of roofs, weight, power or separation, which its report shows.
- Saving stores only the ship that was sent, or the layout that was sent and accepted, under the name that was given.
- No route leaves a saved plan that doesn't stand, or deletes or changes the slots of a ship that has plans. A new route has to prove that too, as slow/unchecked_plan.py shows when it's run by hand. Plans aren't checked again at startup, so this relies on those on disk having been saved by this service.

It's only tested that an acknowledged save was made and outlasts crashes and disk faults, that racing saves get the right answers, including `ship_changed`, and that older builds' data still opens. Listing, showing and deleting are only tested too. The quotas of ships and plans aren't proved, but are checked on every write.

### A report passes no broken rule

It's proved that:
- A report says `is_legal` exactly when no leg breaks a rule of placement, roofs, weight, power or separation. So in a legal layout, no container's corner comes down between the corners of the one beneath it.
- Each violation that's listed is real, has true names and numbers, and is listed once. A leg that's complete lists every one that it has.
- A leg lists nothing only if it keeps every rule, and is incomplete only if it lists 1,000 violations. A leg that gets the plan refused lists a reason for that first.
- The extra moves at a port are just the boxes that are restowed there, or stay aboard above one that's lifted. Each is counted once, and the total is their sum. `restowed` has just those with a restow there.
- `unlisted_cargo` has just the layout's types that the table doesn't mention.

It's only tested which of several containers a `slot_taken` names as `other`, which slot a `no_power` gives, and that a leg with exactly 1,000 violations is complete.

### An extra container is offered just its legal slots

It's proved that:
- The list has each legal slot once and no other, in order of moves, and then of bay, row and tier.
- A slot's `extra_moves` is exactly what taking it adds to an accepted plan's total.
- In an accepted plan, taking one never gets the plan refused, overloads a stack, or puts any container on a roof.

The reply's `unlisted_cargo` is only tested.

### Settling only lowers boxes that are lifted anyway

It's proved that:
- Settling changes nothing but to add restows. Each is straight down, for a box that arrives above one that's lifted at that port.
- A layout that could be saved comes back with none added, and no layout comes back with more than 10,000.
- The report is that of the layout that comes back.

It's only tested which boxes are lowered, to which tier, and that settling gives up only if it would pass 10,000 restows.

### A cancellation takes out just what it names

It's proved that:
- One that gets 200 takes just those containers out of the plan as it's stored at that moment. The ports, the author, the other containers and their order stay the same, as do the other plans. One that's refused changes nothing.
- Of two cancellations, neither brings back a container that the other took out. Saving an older copy of the plan without `If-Match` does bring it back.
- The rules refuse one only if there's no such plan, the caller may not change it, the ids are bad, what's left couldn't be saved, or its `If-Match` doesn't match.
- Its report is that of what's left, against the ship's latest limits. A check that a change to the plan or the ship has put out of date isn't used.

Checking it again, taking turns in a burst, and sending it again under an idempotency key are only tested.

### A write is held to its `If-Match`

It's proved that a save, a cancellation or a deletion changes nothing unless its `If-Match` matches the plan as it's stored at that moment. A new route that changes plans would have to make that check itself.

What counts as a match is only tested: reading the header, comparing tags, that different layouts have different tags (each is a SHA-256 hash), and which tag a reply has. So is that a 412 comes after the other refusals.

### Only the right people change things

It's proved that no route lets a planner change a ship, or another's plan.

Accounts, their roles and passwords, and who may call each route are only tested. That includes a login that races with a new password, and that only the latest office account can do anything, whatever starts or failures came before.
