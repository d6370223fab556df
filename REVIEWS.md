# Reviews

## 2027-01-08, at 0e872ba
I ran the built program against demo/pretend_site.py, with delays and failures added to its calls.

These held up: `agree` before and after the commit and across a restart; odd session ids (empty, a leading
dash, quotes, control characters); zero counts; shuffled and extra JSON keys; redirects from the messenger;
dropped idle connections; a 130-second save; a kill between two releases; a second watcher; a ledger cut
short during a warning; and a linked folder (a ledger that's linked out of its folder is refused). With
3,000 sessions and 500 plans at once, one poll timed out, `keep` answered at once and every waiter started.

### Bugs
**1. With `--reserve`, a called-off plan's slow `/reserve` replaces the next plan's reservation.** Sessions
are then parked, and their waiter doesn't start.
- **Input.** `watch --reserve --warning 60s --poll 1s`. Nothing is free. ann-1 (sim + wave), bob-1 (sim)
  and eve-1 (wave) are idle, and cy-1 needs sim + wave. The service takes 6 s to carry out the first
  `/reserve`, which is within the 10 s allowed, and later ones are instant. Bob's tool takes 7 s to let go,
  and eve's 8 s. Ann agrees, and runs `keep` once that `/reserve` has been sent. When bob and eve are warned,
  dee-1 joins the queue behind cy, needing sim, and they both agree.
- **Right answer.** Cy starts, or else nobody lets go. README.md says that the licenses are set aside for
  the waiter, and that otherwise nobody lets go. The service does all that README.md asks of it, and the
  only late call that's named as a risk is a cancel. If the first `/reserve` takes 0.3 s, cy does start.
- **What it did.** The second plan reserved and sent its releases while the first `/reserve` was still
  under way. That one then replaced the reservation with one from ann-1. Dee got bob's sim, eve's wave lay
  unused, both stayed parked, and cy stayed in the queue. No cancel was sent and no failure was logged.
  `status` said "cy-1 reserved no licenses of 1 sim + 1 wave". The same happens with the default times if
  that call takes 20 s, and without `agree` at `--warning 2s`.

**2. A session that's let off its plan is stuck until the others have saved.** Its owner isn't told, and
another waiter can't have it.
- **Input.** `watch --warning 3s --poll 1s`. Nothing is free. ann-1 (sim) and bob-1 (wave + lint) are idle,
  and cy-1 needs sim + wave. A wave comes free during the warning. Ann's save takes 150 s. As it starts,
  dee-1 joins the queue, needing lint.
- **Right answer.** Within a few polls, bob gets `called_off` and then a warning for dee. NOTES.md says that
  he's let off before the save, README.md says that plans run at once, and dee needs nothing of ann's.
- **What it did.** `status` dropped bob-1 when he was let off, but he got `called_off` only at 153 s, and
  his warning for dee at 154 s. Dee waited 154 s where about 5 would do. A save may take 10 minutes.

### For the owner to decide
I saw each of these. They follow from README.md or NOTES.md, or aren't covered there, but could hurt a user.

1. **A restart during a restore can lose the way back.** The tool listed ann-1 as running while restoring
   it, the watcher was stopped by SIGTERM and started again, and then the restore failed. Ann was told "is
   running again", her session stayed parked, and `resume` said "no such session is parked". README.md names
   this gap, but rule 6 promises the session back even after a crash.
2. **A session that's asked for again can wait without end, beside idle licenses.** Without `--reserve`,
   bob-1 (sim) was being given back, with no sim free. Ann-1 (sim) had a failed try, and ann ran `resume`
   again. Three idle sessions each held a sim, but none was parked for her in 120 polls, since bob is ahead
   and nobody is parked to undo a plan. `status` didn't say that nobody would be parked for her. Once
   `resume bob-1` was run, both were back in 3 s.
3. **Agreeing can get a session parked for nothing.** Without `--reserve`, eve (sim) was warned for cy
   (sim), and ann (sim) and bob (wave) for dee (sim + wave), who was behind. Ann and bob agreed, and cy took
   ann's sim. Eve then got a whole new warning for dee, and objected. Bob stayed parked past `--patience`,
   his wave lay unused, and dee didn't start.
4. **An agreement can count for a warning that hasn't arrived** (question 10). After a call-off, ann ran
   `agree` while her next warning was 5 s from delivery. It said "in 1 minute", and she was parked the
   moment that it arrived.
5. **`resume` can send an outdated checkpoint.** While the watcher was down, parked ann-1's `activity` went
   from 0 to 50, as it would if she had restored it, worked and parked it by hand. `resume` sent the
   checkpoint from before that work, with no warning. Can a site's tools be used that way?
6. **A cancel that's later than the 30 seconds hits the next plan** (settled question 9). One got a 504 and
   was carried out 33 s later. Two sessions were parked, and someone behind their waiter took a license.
7. **A session that's parked for another's return isn't given back if that one is closed.** Ann-1 was
   closed just as bob-1 let go for it. Bob stayed parked, with his license unused.
8. **One bad entry stops all parking.** An unrelated session with the state `starting` failed every poll.
   The log names `sessions.*.state`, and not the session.
9. **Two messages can mislead.** With no watcher running, `agree` says "will be parked as soon as possible",
   though the agreement will never count. And after a waiter starts and ends between two polls, the parked
   session is restored unasked, and its owner is told that the parking was called off.

### What's called proved
In a scratch copy I made these slips all at once, and all 168 claims were still proved. None is in the
program. README.md no longer calls those parts proved.
- `agree` hands the ledger another session, `keep` hands it a time that's past, and the last check is given
  tomorrow's date, so that it overlooks objections.
- Changes to the ledger no longer take turns.
- A missing session's week is counted from its parking, and not from when it went missing. `stet test`
  passes with this one too, since its session goes missing at the moment that it's parked.
- A parked session is recorded under the wrong plan, so that a completed plan isn't given back.
- A session may be chosen while it's in another plan.
- A plan is put off without that poll being counted.
