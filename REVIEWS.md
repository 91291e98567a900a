# Reviews

## 2027-01-08, at 0f5bcfe

**No bug found.** All of this was tried on the built server.

- **Rules.** I wrote a model of my own, and compared it on 2,184 random ships, at both ends of the ranges and with uneven floors. It agreed on 6,552 checks and settlings, each ship's list of slots, and 8,414 cancellations, of which 3,773 were refused for lost support. README.md's example runs as it's described.
- **Odd input.** Ids with NUL, quotes, newlines, emoji and both spellings of é can each be cancelled. Names such as `a/plans/v`, `a%2Fb` and `100%` work. Repeated, unknown and null fields, bad UTF-8 and millions of ids get 400.
- **Callers.** Another planner and a removed one are refused. Repeats under an idempotency key get the first reply, even when they're sent at once. No racing cancellation brought a container back.
- **Restarts.** After each of six kills in the middle of cancellations, every one that was acknowledged had been kept, and sending them all again finished the job. With its journal cut in half, the server starts, and logs that it set the torn end aside.
- **Size.** Each request on 50,000 containers and 40 ports took under 2 s, even with 496 lines in the table or every box in one slot. With nearly 500 such plans, listing them took 0.7 s and a restart 14 s.

### For the owner to decide
README.md or NOTES.md names each of these, and each could hurt a user.

1. **Many cancellations at once are slow, and some fail, even in a plan of ordinary size.** Send one request for each of 400 containers in a plan of 2,800. One after another, they all get 200, in 3.6 s. Sent at once on 4 cores, they took 18 to 24 s and over a minute of CPU, and in three runs 105 to 134 got 504 `unsure`. In a plan of 12,000, 150 at once took 30 s, and 15 got 503. None that failed had been made. 200 at once on the 2,800 all went through, in 12 s, and one request that names 150 takes 0.02 s. Will a booking system send such bursts?
2. **A save brings back a cancelled container, with no warning.** Ann's plan has A at (1, 1), B at (1, 2) and C at (3, 1). Cancelling A gets 422, since B stands on it, so she fetches the plan to move B, as README.md advises. The office cancels C, and gets 200. Ann saves her copy, gets 200, and C is aboard again. `If-Match` is ignored, so she can't guard against that. The last save is meant to win, but this is the loss that the ticket complains of, and it remains for any box that has another on it. It bears on the open question in NOTES.md.
3. **A misspelled cargo type is legal.** "acids" beside "food" gives `is_legal: true`, and only `unlisted_cargo` shows it.
4. **One planner can fill the memory for everyone.** With `STET_MEMORY=400M`, one planner's 121st plan of 12,000 containers got 503, well within the quota of 500. So did another planner's save and cancellation. Deleting a plan still worked.

## 2027-01-08, at dfa181f

**No bug found.** This review looked where the one above didn't. All of it was tried on the built server.

- **Accounts.** Odd names and passwords can log in, and a name in another case is `taken`. A new planner with a removed one's name can't change their plans. `OFFICE_NAME` doesn't promote a planner, and the office can't delete itself.
- **Input.** Fractions, exponents, numbers past 64 bits, quoted values, a field repeated under an escape, half a surrogate pair, a byte order mark, gzip and two documents in one body are refused. An upload that's cut off saves nothing. Millions of bad fields get 400 in 0.2 s. Odd paths delete nothing, and the ship `s1` doesn't see the plans of `s10` or `s1/x`.
- **Quotas.** Saves that race stop at exactly 500 plans and 1,000 ships. At the quota, replacing and cancelling still work.
- **Repeats.** One caller's idempotency key is no use to another, and a key outlasts a restart. With `STET_MEMORY=400M`, 20,000 saves of a plan of 2,881 under new keys all went through. A repeat whose reply was 89 MB gets 409 `already_done`.
- **Storage.** A second server on the same folder won't start, and nor will one whose journal is missing or has a flipped bit. A linked folder works. When the journal can't grow, saves get 507, and just those that got 201 are kept. If the folder is replaced while it's in use, saves get 503. Over 14 kills and stops, during 4,038 saves of 14,388 containers, no acknowledged save was lost or torn.
- **Size.** 30 saves of 48,029 containers at once took 6 s, and 12 reports of 89 MB at once took 5 s. Cancelling in a plan of that size went through while the office kept editing the ship. 50,000 containers with Cyrillic ports, escaped and indented, fit in a body. A thousand ships of 23,040 slots, each slot with an outlet, take 1.2 GB and restart in 3 s.

### For the owner to decide
The code hasn't changed, so the four above still stand. These two follow from the rules as they're written, and each could hurt a user.

5. **Nobody can shut out a stolen office account.** Log in as `office`, and change its password by `POST /password`, as a thief would. Restarting with a new `OFFICE_PASSWORD` does nothing. A new `OFFICE_NAME` adds a second office account, but that gets 403 `outranked` for deleting the first, and 404 for setting its password. The thief's token still stores ships, so they can go on changing weight limits. NOTES.md gives the 404, but nothing says that there's no other way. Should one office account be able to remove another?
6. **Settling fails on an ordinary exchange of two boxes for two.** In one stack, A1 and A2 are at tiers 1 and 2 as far as Kiel. B and C are at 3 and 4, to Riga. N1 and N2 are loaded at Kiel into 3 and 4, for B and C to go beneath them. Settling lowers B to 1, but leaves C at 4, where N1 counts as its support. The report has `slot_taken` for C and `unsupported` for N1, and settling again adds nothing. With C restowed to 2 by hand, the layout is legal, at the same 2 extra moves. That's just the rule in README.md, and the report shows the fault, but the planner has to type an obvious restow. Should a box whose slot is taken be lowered too?
