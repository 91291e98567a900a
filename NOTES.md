# Notes

## Rules that must always hold
1. On every leg of a saved plan, each container is inside the ship, has its slots to itself and has full support beneath it. A long container takes both of its slots. That holds whichever route saved the plan, and after any cancellation or edit of the ship.
2. On each leg of its trip, a container is in exactly one position, and every rule is checked from there.
3. A report never passes an overweight stack, a refrigerated box without power, cargo that's too close, or a container on a long one's roof. Distance is measured from both ends of a long container, and only a long one in the same two bays may stand on it.
4. A leg lists no violation that's false or repeated. It leaves one out only if it already lists 1,000, and then says so. What's wrong on one leg hides nothing on another.
5. A box counts as one extra move at a port, even if it's both restowed and in the way of several, and only if it's restowed or in the way.
6. A slot that's offered for an extra container is legal on every leg of its trip, so it's never on a roof, and no legal slot is left out.
7. Settling only adds restows, each straight down, for a box that's already lifted at that port. A layout that could be saved comes back with none added.
8. However many cancellations arrive at once, each takes out all of the containers that it names and no other, or is refused and changes nothing. None brings back a container that another took out.
9. A request with `If-Match` changes a plan only if it matches at the moment of the change.
10. Every stack has a weight limit, and the ship and the layout that are checked are the ones that were sent.
11. Only the fleet office changes a ship, and no planner changes another's plan.
12. Only a planner or the office can change that planner's password.
13. Only whoever starts the server can replace the office's account, and a replaced one can do nothing.

## Other rules that a user would notice

### Accounts
- Setting a planner's password gets 404 for an id that isn't a planner's, such as an office account's. A bad password gets its 400 first.
- A replaced office account is removed, so its login gets 401 like any unknown name's. Its name can't be the office's again, but can be given to a new planner.
- A plan stays its first author's, and outlasts their account. It then keeps their id as its author, and only the office can change it.

### Ships and plans
- While a ship has plans, changing its slots or deleting it gets 409 `has_plans`. Its weight limits, outlets and table can still change.
- If a ship changes while a plan that was sent for it is being checked, the plan gets 409 `ship_changed`, and can be sent again. A cancellation is checked again instead, so it never gets that.
- A cancellation's refusals come in this order: 401, 400 for a body that isn't a list of texts, 404, 403, 400 for the ids, and 422. An id that's empty or too long is just one that isn't in the plan.
- A 412 comes after every other refusal of a save, a cancellation or a deletion, including `ship_changed` and the quota of plans.
- A plan's cancellations wait for each other for as long as it takes, and each one's 30 seconds start with its turn. Saves and deletions don't wait in that line.
- A plan's tag goes by its layout alone. Saving the same layout keeps it, and going back to an earlier layout brings back that one's tag, even after a deletion.
- `If-Match` may list several tags, or be `*` for any plan that exists. A weak tag, one without its quotes and an empty header match nothing. Reads and ships ignore it, and every route ignores the other `If-` headers.

### Stowage
- There are no hatch covers, so a bay and a row have one stack, from the hold up.
- At a port, all unloading comes before any loading. Lifting a long box means lifting what's on either end of it.
- A box that's lifted with no restow goes back where it was, so something has to be beneath it when the ship leaves.
- Blocked unloading is a cost and not a violation, so a slot that adds moves is still legal.
- An extra container's slot is legal if that container would be part of no violation, even if the plan has others. A stack that's already overweight takes nothing more.
- Settling takes a box's tier, bay and row from the position that it arrives in. It leaves one that's wholly outside the ship, since that's `no_such_slot` and not `unsupported`.

### Reports
- Where containers share a slot, each but the last in the layout gets a `slot_taken`, whose `other` is that last one. A `no_power` gives a long container's first slot.
- An `on_roof` goes by positions alone, even where a slot is shared or outside the ship. A slot that's above several long containers gets just one.
- A leg lists its first 1,000 violations, starting with those that refuse a plan. A leg that has more has `is_complete: false`. The report's verdicts still cover everything.

### Input and sizes
- A voyage's ports have different names, so a second call at one needs its own, such as "Kiel 2". Container ids are unique within a layout.
- Names and ids are 1 to 64 bytes, and are compared exactly. A ship's or a plan's name may have a slash, but not at an end or twice in a row. It can't have a control character, or `.` or `..` as a whole part. A cargo type is 1 to 32 of a-z, 0-9, ".", "-" and "_", and a container has at most one.
- Each ship has its own table, which has to be sent even if it's empty. A pair of types has one line, with a distance of 2 to 100, and a type may be kept from itself.
- A `restows` that's null is the same as none. An extra container with `restows` gets 400, even if the list is empty.
- A layout that's sent with more than 10,000 restows gets 400 with the field `containers`, from `settle` too.
- Sizes: 2 to 40 ports, 50,000 containers and 10,000 restows in a layout, 500 lines in a table, 1,000 ships, and 500 plans for each author. Nothing else limits what's stored. A weight is a whole number of kilograms, from 1 to 10,000,000.
- A body is at most 20 MiB for a layout or a cancellation, and 4 MiB for a ship (413), and a check, a save or a cancellation gets 512 MiB of memory. That's enough for those sizes, unless names are mostly `\u` escapes or the JSON is heavily indented.
