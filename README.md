# Container Stowage Rule Check

An HTTP service that checks a ship's container layout at every port of a voyage. The fleet office stores ships, and planners submit layouts. The service reports each leg's violations, counts the boxes that are restowed or moved only to reach others, works out the usual restows, cancels containers in a saved plan, and lists the legal slots for an extra container.

## Running it

    stet build
    OFFICE_NAME=office OFFICE_PASSWORD='a long password' tmp/main

It listens on `HOST` and `PORT` (127.0.0.1:8080), and keeps its data in the folder `DATA` (data/). The fleet office's account is made the first time that `OFFICE_NAME` is seen, and replaces every earlier one.

Every saved plan is also kept in memory, at about 160 bytes for each container, or 265 with the longest ids and cargo types. So a plan of 12,000 containers takes about 1.9 MB, and one author's 500 of those take 960 MB. At the largest size, they'd take 6.6 GB. Only the number of plans is limited, so size the machine for what your planners keep.

Log in, and store a ship that has two stacks:

    TOKEN=$(curl -s 127.0.0.1:8080/login --json '{"name": "office", "password": "a long password"}' | sed 's/.*"token":"\([^"]*\)".*/\1/')
    api() { route=$2; method=$1; shift 2; curl -s -X "$method" "127.0.0.1:8080$route" -H "Authorization: Bearer $TOKEN" "$@"; echo; }

    api PUT /ships/ada --json '{
      "stacks": [{"bay": 1, "row": 1, "top_tier": 3, "max_kg": 50000, "outlet_tiers": [1]},
                 {"bay": 2, "row": 1, "top_tier": 3, "max_kg": 50000}],
      "separations": [{"first": "acid", "second": "food", "distance": 2}]}'

Save a plan. The reply is its report: B is too close to C on the second leg, and is one extra move at Kiel.

    api PUT /ships/ada/plans/v1 --json '{"ports": ["Oslo", "Kiel", "Riga"], "containers": [
      {"id": "A", "length": "short", "bay": 1, "row": 1, "tier": 1, "kg": 24000, "from": "Oslo", "to": "Kiel", "reefer": true},
      {"id": "B", "length": "short", "bay": 1, "row": 1, "tier": 2, "kg": 12000, "from": "Oslo", "to": "Riga", "cargo": "food"},
      {"id": "C", "length": "short", "bay": 1, "row": 1, "tier": 1, "kg": 20000, "from": "Kiel", "to": "Riga", "cargo": "acid"}]}'

Ask where 30 tonnes more could go. Bay 1 couldn't bear it, so the answer is bay 2, tier 1, at no extra move.

    api POST /ships/ada/plans/v1/slots --json '{"length": "short", "kg": 30000, "from": "Oslo", "to": "Riga"}'

Cancel B's booking. The reply is the plan's new report, which is now legal.

    api POST /ships/ada/plans/v1/cancel --json '{"ids": ["B"]}'

A box that's lifted to reach another usually goes back lower down. Have that worked out, and the reply's `layout` gives B `"restows": [{"port": "Kiel", "bay": 1, "row": 1, "tier": 1}]`.

    api POST /ships/ada/settle --json '{"ports": ["Oslo", "Kiel", "Riga"], "containers": [
      {"id": "A", "length": "short", "bay": 1, "row": 1, "tier": 1, "kg": 10000, "from": "Oslo", "to": "Kiel"},
      {"id": "B", "length": "short", "bay": 1, "row": 1, "tier": 2, "kg": 10000, "from": "Oslo", "to": "Riga"}]}'

### Editing a plan safely

A save replaces the whole plan, so saving a copy that you fetched earlier would undo whatever was done since, such as a cancellation. To guard against that, keep the `ETag` that comes with the plan, and send it back, with its quotes, as `If-Match`:

    TAG=$(api GET /ships/ada/plans/v1 -o plan.json -w '%header{etag}')
    # Edit plan.json, and then:
    api PUT /ships/ada/plans/v1 -H "If-Match: $TAG" --json @plan.json

If the plan has changed or been deleted meanwhile, the reply is 412 `plan_changed`, and nothing is saved. Fetch it again, and make your edit in the new copy. A cancellation or a deletion takes `If-Match` too. A successful save or cancellation has the `ETag` of the plan that it left, ready for your next edit. **Without `If-Match`, the last save wins.**

### If the office's account is stolen or lost

1. Stop the server, and start it with a new `OFFICE_PASSWORD` of at least 8 characters, and an `OFFICE_NAME` that no account has had. Before any request is served, the earlier office accounts' passwords and tokens stop working for good. Ships, planners and all plans stay.
2. Log in under the new name, and see that the reply has `"role":1`. If the name was taken, even by a planner, or the password was refused, or the account couldn't be saved, **the server starts anyway and shuts nobody out.** Look for a warning in its log, and try again.
3. Look over `GET /planners`, since a thief could have added planners or given them new passwords. Remove those that you don't know, by `DELETE /planners/:id`. Give the others new passwords, by `POST /planners/:id/password`, which also ends their sessions.
4. Look over the ships' weight limits, outlets and tables, and the plans, which a thief could have changed too.

## Routes

| Route | Who | What it does |
|-|-|-|
| `POST /login` | anyone | Takes `name` and `password`, and returns a bearer `token` |
| `POST /logout`, `POST /password` | signed in | The second takes `old_password` and `password`, and returns a new token |
| `POST /planners`, `DELETE /planners/:id` | office | Adds a planner by `name` and `password`, or removes one |
| `POST /planners/:id/password` | office | Sets a planner's `password`, and signs them out everywhere. They keep their id and their plans |
| `GET /planners`, `/ships`, `/ships/:ship` | signed in | Lists or shows them |
| `PUT`, `DELETE /ships/:ship` | office | Stores, replaces or deletes a ship |
| `POST /ships/:ship/check` | signed in | Reports on a layout, and saves nothing |
| `POST /ships/:ship/settle` | signed in | Adds the usual restows to a layout, and returns that `layout` and its `report`. It saves nothing |
| `PUT /ships/:ship/plans/:plan` | signed in; to replace one, its author or the office | Saves a layout and returns its report. If it can't be accepted, the reply is 422, with the report in `report` |
| `POST /ships/:ship/plans/:plan/cancel` | its author or the office | Takes the containers with these `ids` out of a plan, and returns its new report. If another would lose its support, the reply is 422, with the report in `report` |
| `DELETE /ships/:ship/plans/:plan` | its author or the office | Deletes a plan |
| `GET /ships/:ship/plans`, `…/:plan`, `…/:plan/report` | signed in | Lists plans, shows one with its `ETag`, or checks it against the ship's latest limits |
| `POST /ships/:ship/plans/:plan/slots` | signed in | Lists the legal slots for an extra container, those that add the fewest moves first. It saves nothing |
| `GET /healthz` | anyone | Says that the server is up |

A name in a path is percent-encoded, so "M/S Ada" is `M%2FS%20Ada`. An error has `error` and `message`, and for bad input a `field`.

**A slot** is a `bay` (1 to 99), a `row` (1 to 40) and a `tier` (1 to 40), each counted in steps of one. A stack has the tiers from `bottom_tier` (1 if it's left out) to `top_tier`. A long container takes its `bay` and the next. `reefer` and `cargo` are optional, for an extra container too.

**A restow** puts a container in another position, or back in the same one. Each entry in its optional `restows` has a `port`, `bay`, `row` and `tier`. It leaves that port in that position, and keeps it until its next restow or its discharge. The ports have to be in order, after `from` and before `to`. Each leg is checked by the positions on that leg, so two containers may swap. A restow is one extra move, and also lifts whatever is above the position that the container arrives in. An extra container can't have one.

**Settling** goes through the ports in order. At each, it takes the boxes that are extra moves and have no restow there, lowest tier first and then in the layout's order. One that would be `unsupported` on the next leg goes straight down, to the lowest tier where all of its slots are the ship's, free and supported. If there's none, it's left. It doesn't lower a box that has support but whose slot is taken, so the planner gives that restow. **It weighs no other rule, so the report may still have violations, even ones that refuse a plan.** If the layout would then have more than 10,000 restows, the reply is 422 `too_many_restows`.

**A cancellation** has 1 to 50,000 `ids`, in any order, and takes those containers out for their whole trips, with their restows. The others keep their order, positions and restows, and the plan keeps its ports and its author. An id that isn't in the plan, or that's repeated, gets 400 with the first such entry as the `field`, such as `ids[1]`. **Nothing is lowered, so a container that another stands on, on any leg, can only be cancelled along with that one.** Otherwise the reply is 422 `not_acceptable`, and the plan stays as it was. Lowering it could take a reefer from its outlet or bring cargo too close, so to keep the upper one, save the plan with it moved.

**Cancellations that are sent at once** for one plan take turns, so a burst takes about as long as sending them one after another. Give your client a timeout that allows for that. Reads, saves and other plans' cancellations go on meanwhile. At most 3 cancellations can wait for each MiB of the server's memory limit, and fewer if it's short of file descriptors. Past that, further cancellations and logins are held back, and may get 503. Stopping the server gives those that are waiting about 8 seconds, and the rest get 504.

**A report** has `legs`, each with its `violations`, and `ports`, each with its `extra_moves`, the ids of the boxes that are `moved`, and the ids of those among them that are `restowed`, both in the layout's order. It also has the total of `extra_moves`, `is_legal` if there's no violation, and `is_acceptable` if there's none that refuses a plan. `unlisted_cargo` names the cargo types that the ship's table doesn't mention, in case one is misspelled. `is_legal` doesn't vouch for such a type, since nothing is kept apart from it: "acids" beside food is legal even if "acid" wouldn't be.

| A violation's `kind` | Means | Refuses a plan |
|-|-|-|
| `no_such_slot` | The ship doesn't have one of the container's slots | yes |
| `slot_taken` | Two containers are in one slot | yes |
| `unsupported` | Neither the ship nor a container is right beneath one of its slots | yes |
| `on_roof` | One of its slots is right above a long container, and it isn't a long one in the same two bays | no |
| `overweight` | A stack bears more than its `max_kg`, counting half of each long container | no |
| `no_power` | A refrigerated container has no outlet in any of its slots | no |
| `too_close` | Two containers' nearest ends are less than the table's `distance` apart in bays, in rows and in tiers. Neighbors are 1 apart | no |

## What's proved and what's tested

The proofs hold for every ship and layout, against the rules as src/terms.stet and the src/*_terms.stet files word them.

**What's checked is what was sent.**
- A ship, a layout or an extra container has just what its request's fields say. A ship or a layout whose fields make sense together, within the sizes in NOTES.md, isn't refused as bad input.
- On each leg of its trip, a container is in exactly one position: that of its latest restow, or else the one that it was loaded into. All that follows goes by those positions.
- Every stack of every ship has a weight limit, and a pair of cargo types has at most one line.
- A check, a settled layout, a saved plan's report and a list of slots are worked out from the ship and the plan that are stored under the names given.

**Saved plans.**
- A plan is accepted exactly when, on every leg, each slot in use is the ship's, holds one container and is supported. So nothing in it hangs over a gap. It may still break a rule of roofs, weight, power or separation, which its report shows.
- Saving stores only the ship that was sent, or the layout that was sent and accepted, under the name that was given.
- No change to the store, from any route, leaves a saved plan with a container that's unsupported, outside its ship or in a taken slot. A new route has to prove that too, or `stet prove` fails. It isn't checked again at startup, so it relies on the plans that are already on disk having been saved by this service.
- No route deletes or changes the slots of a ship that has plans. None lets a planner change a ship, or another's plan.

**Reports.**
- A report says `is_legal` exactly when no leg breaks a rule of placement, roofs, weight, power or separation. So in a legal layout, no container's corner comes down between the corners of the one beneath it.
- Each violation that's listed is real, has true names and numbers, and is listed once. A leg that's complete lists every one that it has.
- A leg lists nothing only if it keeps every rule, and is incomplete only if it lists 1,000 violations. A leg that gets the plan refused always lists a reason for that first.
- The boxes that count as extra moves at a port are just those that are restowed there, or stay aboard above one that's lifted. Each is counted once, and the total is their sum. `restowed` has just those with a restow there.
- Its `unlisted_cargo` has just the layout's types that the table doesn't mention.

**Slots for an extra container.**
- The list has each legal slot once and no other, in order of moves, and then of bay, row and tier.
- A slot's `extra_moves` is exactly what taking it adds to an accepted plan's total.
- Taking one never gets the plan refused, or overloads a stack. None is on a roof, and taking one puts no other container of an accepted plan on a roof.

**Settling.**
- It changes nothing but to add restows. Each is straight down, for a box that arrives above one that's lifted at that port.
- A layout that could be saved comes back with none added, and no layout comes back with more than 10,000.
- The report is that of the layout that comes back.
- The rest is only tested: which boxes it lowers, to which tier, and that it gives up only if it would pass 10,000 restows.

**Cancelling.**
- A cancellation that gets 200 takes out just the containers that it names, from the plan as it's stored at that moment. The ports, the author, the other containers and their order stay the same, as do the other plans. One that's refused changes nothing.
- So of two cancellations, neither brings back a container that the other took out. Saving an older copy of the plan without `If-Match` does bring it back.
- The rules refuse it only if there's no such plan, the caller may not change it, the ids are bad, what's left couldn't be saved, or its `If-Match` doesn't match.
- Its report is that of what's left, against the ship's latest limits.
- If the plan or the ship changes while a cancellation is being checked, that check isn't used. Checking it again, and taking turns, are only tested.

**`If-Match`.**
- A save, a cancellation or a deletion changes a plan only if its `If-Match` matches the plan as it's stored at that moment. If it doesn't, nothing changes.
- What counts as a match is only tested: reading the header, comparing tags, that different layouts have different tags, and which tag a reply has. A tag is the layout's SHA-256 hash. A new route that changes plans would have to make that check itself.

The proofs start at a request's fields, once its JSON has been read, and stop at the values that a reply is written from. They take the store's word for what it keeps. They don't rule out a request that panics, or runs out of time or memory. A 5xx reply isn't a refusal: a save or a cancellation may have been made, so look at the plan before you send it again.

The quotas of ships and plans aren't proved, but are checked on every write.

These are only tested:
- By examples, and by random layouts sent to the server: reading and writing JSON, that each handler does no more than pass its inputs to the proved code and reply with the answer, and that a save that's acknowledged was made.
- By examples: statuses and the field that an error names, listing, showing and deleting, names in paths, `unlisted_cargo` for an extra container, that a leg with exactly 1,000 violations is complete, accounts, their roles and passwords, and who may call each route.
- Against a slow model: which of several containers a `slot_taken` names as `other`, which slot a `no_power` gives, and the restows that settling adds. The model also checks the violations, moves and offered slots a second way. Each of its random layouts uses a few bays, rows, tiers and ports, from anywhere in their ranges, and some have legs that are too crowded to list in full.
- By simulation: crashes, disk faults and requests that race, including `ship_changed` when a ship's slots, limits, outlets or table change during a save, cancellations that race with each other or with a change to their plan or ship, or are sent again under an idempotency key, and a login or a change of password while the office sets that planner's. It also tries writes that race with one tag, and failures while the office's account is replaced.
- By random sequences: that a 412 comes after the other refusals, that only the latest office account can use any route, whatever starts came before, and that a burst of cancellations gets the answers that it would in some order.
- On the built server, by test/largest.py: the largest ship, with 50,000 containers and 40 ports. Saving that plan takes about 2 seconds. It also asks for the longest list of moves, which is a reply of 135 MB.
- On the built server, by test/most_restows.py: that size with 10,000 restows, on each route, and one restow too many. Settling it takes about 2 seconds. test/data_before_restows.py opens data that was saved before there were restows, and test/data_before_tags.py data from before there were tags, with two office accounts.
- On the built server, by test/cancellations.py: cancelling in a plan of that size, which takes about a second. test/bursts.py sends 400 cancellations at once to a plan of 2,800 containers, and 150 to one of 12,000, which take about 2 and 4 seconds. Measured by hand, 2,900 at once in a plan of 8,910 took 39 seconds, and 60 in the largest took 47, and all were made.
- By slow/unchecked_plan.py, which the gate doesn't run: that `stet prove` refuses three ways to save an unchecked plan, and passes a new route that checks its plan.
