# Reviews

## 2027-01-08, at 0f5bcfe

**No bug found.** All of this was tried on the built server.

- **Rules.** I wrote a model of my own, and compared it on 2,184 random ships, at both ends of the ranges and with uneven floors. It agreed on 6,552 checks and settlings, each ship's list of slots, and 8,414 cancellations, of which 3,773 were refused for lost support. README.md's example runs as it's described.
- **Odd input.** Ids with NUL, quotes, newlines, emoji and both spellings of é can each be cancelled. Names such as `a/plans/v`, `a%2Fb` and `100%` work. Repeated, unknown and null fields, bad UTF-8 and millions of ids get 400.
- **Callers.** Another planner and a removed one are refused. Repeats under an idempotency key get the first reply, even when they're sent at once. No racing cancellation brought a container back.
- **Restarts.** After each of six kills in the middle of cancellations, every one that was acknowledged had been kept, and sending them all again finished the job. With its journal cut in half, the server starts, and logs that it set the torn end aside.
- **Size.** Each request on 50,000 containers and 40 ports took under 2 s, even with 496 lines in the table or every box in one slot. With nearly 500 such plans, listing them took 0.7 s and a restart 14 s.

### For the owner to decide
README.md or NOTES.md names each of these, and each could hurt a user.

1. **Many cancellations at once are slow, and some fail, even in a plan of ordinary size.** Send one request for each of 400 containers in a plan of 2,800. One after another, they all get 200, in 3.6 s. Sent at once on 4 cores, they took 18 to 24 s and over a minute of CPU, and in three runs 105 to 134 got 504 `unsure`. In a plan of 12,000, 150 at once took 30 s, and 15 got 503. None that failed had been made. 200 at once on the 2,800 all went through, in 12 s, and one request that names 150 takes 0.02 s. Will a booking system send such bursts?
2. **A save brings back a cancelled container, with no warning.** Ann's plan has A at (1, 1), B at (1, 2) and C at (3, 1). Cancelling A gets 422, since B stands on it, so she fetches the plan to move B, as README.md advises. The office cancels C, and gets 200. Ann saves her copy, gets 200, and C is aboard again. `If-Match` is ignored, so she can't guard against that. The last save is meant to win, but this is the loss that the ticket complains of, and it remains for any box that has another on it. It bears on the open question in NOTES.md.
3. **A misspelled cargo type is legal.** "acids" beside "food" gives `is_legal: true`, and only `unlisted_cargo` shows it.
4. **One planner can fill the memory for everyone.** With `STET_MEMORY=400M`, one planner's 121st plan of 12,000 containers got 503, well within the quota of 500. So did another planner's save and cancellation. Deleting a plan still worked.
