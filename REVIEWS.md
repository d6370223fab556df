# Reviews

Bugs 1 to 4, and points 1, 8 and 11, have since been fixed. The other points stand, and README.md lists
them as limits.

## 2027-01-08, at 0e872ba
I ran the built program against demo/pretend_site.py, with delays and failures added to its calls.

These held up: `agree` before and after the commit and across a restart; odd session ids (empty, a leading
dash, quotes, control characters); zero counts; shuffled and extra JSON keys; redirects from the messenger;
dropped idle connections; a 130-second save; a kill between two releases; a second watcher; a ledger cut
short during a warning; and a linked folder (a ledger that's linked out of its folder is refused). With
3,000 sessions and 500 plans at once, one poll timed out, `keep` answered at once and every waiter started.

### Bugs
**1. With `--reserve`, a called-off plan's slow `/reserve` replaces the next plan's reservation.** Sessions
are then parked, and their waiter doesn't start.
- **Input.** `watch --reserve --warning 60s --poll 1s`. Nothing is free. ann-1 (sim + wave), bob-1 (sim)
  and eve-1 (wave) are idle, and cy-1 needs sim + wave. The service takes 6 s to carry out the first
  `/reserve`, which is within the 10 s allowed, and later ones are instant. Bob's tool takes 7 s to let go,
  and eve's 8 s. Ann agrees, and runs `keep` once that `/reserve` has been sent. When bob and eve are warned,
  dee-1 joins the queue behind cy, needing sim, and they both agree.
- **Right answer.** Cy starts, or else nobody lets go. README.md says that the licenses are set aside for
  the waiter, and that otherwise nobody lets go. The service does all that README.md asks of it, and the
  only late call that's named as a risk is a cancel. If the first `/reserve` takes 0.3 s, cy does start.
- **What it did.** The second plan reserved and sent its releases while the first `/reserve` was still
  under way. That one then replaced the reservation with one from ann-1. Dee got bob's sim, eve's wave lay
  unused, both stayed parked, and cy stayed in the queue. No cancel was sent and no failure was logged.
  `status` said "cy-1 reserved no licenses of 1 sim + 1 wave". The same happens with the default times if
  that call takes 20 s, and without `agree` at `--warning 2s`.

**2. A session that's let off its plan is stuck until the others have saved.** Its owner isn't told, and
another waiter can't have it.
- **Input.** `watch --warning 3s --poll 1s`. Nothing is free. ann-1 (sim) and bob-1 (wave + lint) are idle,
  and cy-1 needs sim + wave. A wave comes free during the warning. Ann's save takes 150 s. As it starts,
  dee-1 joins the queue, needing lint.
- **Right answer.** Within a few polls, bob gets `called_off` and then a warning for dee. NOTES.md says that
  he's let off before the save, README.md says that plans run at once, and dee needs nothing of ann's.
- **What it did.** `status` dropped bob-1 when he was let off, but he got `called_off` only at 153 s, and
  his warning for dee at 154 s. Dee waited 154 s where about 5 would do. A save may take 10 minutes.

### For the owner to decide
I saw each of these. They follow from README.md or NOTES.md, or aren't covered there, but could hurt a user.

1. **A restart during a restore can lose the way back.** The tool listed ann-1 as running while restoring
   it, the watcher was stopped by SIGTERM and started again, and then the restore failed. Ann was told "is
   running again", her session stayed parked, and `resume` said "no such session is parked". README.md names
   this gap, but rule 6 promises the session back even after a crash.
2. **A session that's asked for again can wait without end, beside idle licenses.** Without `--reserve`,
   bob-1 (sim) was being given back, with no sim free. Ann-1 (sim) had a failed try, and ann ran `resume`
   again. Three idle sessions each held a sim, but none was parked for her in 120 polls, since bob is ahead
   and nobody is parked to undo a plan. `status` didn't say that nobody would be parked for her. Once
   `resume bob-1` was run, both were back in 3 s.
3. **Agreeing can get a session parked for nothing.** Without `--reserve`, eve (sim) was warned for cy
   (sim), and ann (sim) and bob (wave) for dee (sim + wave), who was behind. Ann and bob agreed, and cy took
   ann's sim. Eve then got a whole new warning for dee, and objected. Bob stayed parked past `--patience`,
   his wave lay unused, and dee didn't start.
4. **An agreement can count for a warning that hasn't arrived** (question 10). After a call-off, ann ran
   `agree` while her next warning was 5 s from delivery. It said "in 1 minute", and she was parked the
   moment that it arrived.
5. **`resume` can send an outdated checkpoint.** While the watcher was down, parked ann-1's `activity` went
   from 0 to 50, as it would if she had restored it, worked and parked it by hand. `resume` sent the
   checkpoint from before that work, with no warning. Can a site's tools be used that way?
6. **A cancel that's later than the 30 seconds hits the next plan** (settled question 9). One got a 504 and
   was carried out 33 s later. Two sessions were parked, and someone behind their waiter took a license.
7. **A session that's parked for another's return isn't given back if that one is closed.** Ann-1 was
   closed just as bob-1 let go for it. Bob stayed parked, with his license unused.
8. **One bad entry stops all parking.** An unrelated session with the state `starting` failed every poll.
   The log names `sessions.*.state`, and not the session.
9. **Two messages can mislead.** With no watcher running, `agree` says "will be parked as soon as possible",
   though the agreement will never count. And after a waiter starts and ends between two polls, the parked
   session is restored unasked, and its owner is told that the parking was called off.

### What's called proved
In a scratch copy I made these slips all at once, and all 168 claims were still proved. None is in the
program. README.md no longer calls those parts proved.
- `agree` hands the ledger another session, `keep` hands it a time that's past, and the last check is given
  tomorrow's date, so that it overlooks objections.
- Changes to the ledger no longer take turns.
- A missing session's week is counted from its parking, and not from when it went missing. `stet test`
  passes with this one too, since its session goes missing at the moment that it's parked.
- A parked session is recorded under the wrong plan, so that a completed plan isn't given back.
- A session may be chosen while it's in another plan.
- A plan is put off without that poll being counted.

## 2027-01-08, a second review, at 90e88d6
I ran the built program in the same way, and looked where the first review didn't. Its findings weren't
tried again, and src/ hasn't changed since. The numbers go on from its own.

These held up: URLs with a path or a query; a token for each service; answers with no length; a 422 whose
body has a code of its own; `activity` in nanoseconds or negative; `nohup`; odd values of `--for` and
`--since`; the report's hours against a known answer; ten years of history; the ledger's mode under umask
077; 300 saves of 30 s at once; and a queue of 20,000 (a poll took 5 s, and `keep` waited 4 s).

So did 24 random runs of three minutes, half with `--reserve`, which mixed use, `keep`, `agree`, `resume`
and slow or failing calls. In 757 release calls and 109 restarts, no session was asked to let go unwarned,
early or against a `keep`. Each one came back at the end, and no reservation was left.

### Bugs
**3. After a 422, the owner can be told that the session is running, and its checkpoint is forgotten.**
- **Input.** `watch --warning 1s --poll 1s`. ann-1 (sim) has been parked, a sim is free, and ann runs
  `resume ann-1`. The tool lists it as `running` while restoring, as README.md allows. After 2 s the restore
  fails, and the tool answers 422. `/sessions` shows it as `parked` again 2 s after that answer.
- **Right answer.** Ann gets `not_resumed`, and can ask again. README.md says that this message is sent
  after a 422, and rule 6 promises the way back. The gaps that README.md names, where "the reclaimer can't
  tell", are a restart and a restore that fails after the poll. Here there's no restart, and the tool had
  reported the failure before the poll. Only its list was behind.
- **What it did.** Ann got "Your session ann-1 is running again", and never `not_resumed`. The session stayed
  parked, its checkpoint left the ledger, and `resume ann-1` exited with 1: "no such session is parked". No
  failure was logged. The same happened at the default times, to a session that was being given back, with a
  restore of 14 s. It needs a poll within the lag: with no lag, the answer was right.

**4. One spare license makes waiters go one at a time, with a whole warning time each.**
- **Input.** `watch --warning 10s --poll 1s`, with or without `--reserve`. Eight idle sessions each hold
  sim + wave, and eight waiters each need sim + wave. One wave is free.
- **Right answer.** All eight start after about 10 s, as they do if that wave isn't there. README.md says
  that several plans run at once. Every waiter needs a sim of its own, so waiting can spare nobody.
- **What it did.** One owner was warned at a time. The waiters started at 10, 21, 31 and so on up to 81 s,
  and the same eight sessions were parked. At the default times, the second of two started after 10
  minutes, and not 5, so an eighth would wait 40. With mixed holdings (1,000 idle sessions, 150 waiters,
  four kinds, up to 16 of each), eight waiters started in eight warning times. `status` gives no reason.
- NOTES.md's rule about another plan's surplus permits this. I count it as a bug because no owner would
  want an extra free license to make the wait eight times as long, with nothing gained.

### For the owner to decide
I saw each of these too. They follow from README.md or NOTES.md, or aren't covered there.

10. **An owner can be parked when her latest message says that she won't be.** At the default times, the
    messenger took 40 s over one `called_off`. Its retry arrived, then a new warning, and 10 s later the
    first copy: "won't be parked after all". Ann was parked 290 s after that. NOTES.md says that a message
    may arrive twice, but nothing says which warning it ends, or asks the messenger to keep them in order.
11. **One stale list loses the way back.** After ann-1 was parked, `/sessions` once repeated its answer from
    before the release, as a lagging replica might. No resume had been sent, and `activity` was unchanged.
    Ann was told "is running again", and from then on `resume` said "no such session is parked".
12. **A one-second outage at the release leaves a plan half done for all of `--patience`.** Ann let go, and
    bob's three tries, all within 0.3 s, got a 503. He was never asked again, and his `keep` was refused.
    Ann stayed parked, with her sim unused, until the plan was undone, and cy didn't start. A 500 isn't
    retried at all.
13. **The search gives up at a team's size, and can then park many for one.** Cy needed 8 sim + 8 wave +
    8 lint + 4 cov. One idle session held exactly that, and 60 that had been idle longer held one license
    each. 28 sessions were parked. With one each of 12 kinds and 41 sessions, 12 were. NOTES.md allows it
    for a search that's "too large", but README.md says "the fewest", and nothing is logged.
14. **Without `--reserve`, saves that end out of order cost whole new warnings,** even if nobody agrees. Six
    waiters each needed a sim, and the six saves took from 6 s for the first plan down to 1 s for the last.
    One owner was warned three times, and twice told that she wouldn't be parked. With `--warning 10s`, the
    last waiter started at 47 s, against 16 s with `--reserve`.
15. **A short outage of the messenger stops parking for half an hour.** It gave 503 for five polls. Each
    poll tried another of the four idle sessions, until all were left alone for the `--idle` time.
16. **A checkpoint's name can be changed without a word.** `/save` answered `"caf\udce9.chk"`, which is how
    Python writes a file name that isn't UTF-8. The session was parked, `/release` and `/resume` were sent
    the name with U+FFFD in that place, and a tool that checked the name couldn't restore it.
17. **The empty folder `watcher/` has to stay in `RECLAIMER_DIR`,** which README.md doesn't say. With it
    removed, `status` failed, and `resume` printed its success but exited with 1. A second watcher could then
    start. The two called off each other's plans: ann got 39 messages in 20 s, and cy didn't start.
