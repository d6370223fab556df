# Notes

## Rules that must always hold
1. My session is parked only as part of a plan that frees everything that some waiter needs, and only
   if that plan couldn't do without it.
2. I'm always warned first, and get the whole warning time to answer, unless I give it up by `agree`. An
   agreement counts only for the warning that it answered.
3. If I use my session after the warning, or object, it isn't parked. Agreeing never cancels or shortens
   an objection.
4. A license counts as free only when the license service says so, and one that's set aside for one
   session is never counted for another.
5. My work is never lost. No session lets go until every session in its plan has saved, and nothing
   is ever killed.
6. I can get my parked session back, even if the reclaimer crashed in between. No single poll can cost me
   the way back, and it's never forgotten while the running watcher awaits the answer to its resume.
7. Once a session's resume has failed, no plan is made or committed for it until it's asked for again.
8. An owner who can't be reached after a call-off delays nobody's next plan by more than two polls.
9. With `--reserve`, no session is asked to let go unless the service has promised its plan's waiter
   everything that it needs. Within the 30-second limit, no call for that waiter's older plans changes
   the reservation.
10. A session whose entry can't be read is never chosen or cleared to let go, and stops no plan or resume
    that doesn't need it.

## Other rules
These are the rules that a user would notice, and that neither SPEC.md nor README.md gives.

### Making plans
- A plan serves one waiter, and is the smallest for that waiter. If cy needs sim and dee needs wave, ann
  (sim) may be parked for cy and bob (sim + wave) for dee, though bob alone would do.
- Among equally small plans, the one that has been idle longest in total wins.
- A session that's itself queued for a license is never parked. A waiter's own idle sessions may be.
- A session is left alone for the `--idle` time after it's resumed, fails to save or fails to let go. It
  isn't warned while an earlier message about it is undelivered.
- Without `--reserve`, no plan is made, saved or released if someone ahead of its waiter, with no plan
  of their own, would be served first and leave one of its sessions parked for nothing. If all would
  still be of use, it goes on. A session that's waiting to resume after a failed try counts as such a one.
- A waiter gets no plan while other plans are about to free a surplus with which it would need fewer
  sessions parked, or none, unless its own has already been put off. Each surplus license holds up only the
  first such waiter in the queue, and doesn't count as free. A waiter for whom no plan could be made takes
  a share only if that's all that it's short of.
- After a call-off, any waiter's plan that would be better with one of the old members is put off for
  up to two good polls, while that owner is told. Meanwhile those behind can't take the sessions or
  free licenses that it would otherwise use, though someone ahead who gets a plan can. A warning or a save
  that's still under way isn't waited for.

### Calling plans off
- One session's use, objection, undelivered warning or failed save calls off its whole plan.
- A session that the plan no longer needs is let off before the save or before the release, and the rest go
  on. For that session it's a call-off: its owner is told at the next poll, and it may then serve another
  waiter.
- A session whose entry can't be read is let off if its plan can do without it. Otherwise the plan is
  called off.
- A restart calls off the plans that were being warned or saved. They start over with a new warning.

### Objecting and agreeing
- `keep` is refused once the plan has been committed, and for a session in no plan that was unlisted or
  unreadable at the last poll. A later `keep` replaces an earlier one's time.
- `agree` is accepted just for a session that `status` shows as "about to be parked", which is one in a
  plan that isn't committed. Its line then gains "; its owner has agreed". Otherwise nothing is recorded.
- An agreement is for one session, even if its owner has another in the plan. It ends when the session
  leaves its plan.
- A plan's warning time starts once all its warnings are delivered. It ends early only if every session
  that was warned has agreed, even one that's no longer needed.

### Undoing plans
- If a session refuses to let go, or after `--patience` still holds a license or hasn't been listed as
  parked, the plan is undone. Its parked sessions are resumed when their licenses are free, and nobody is
  parked to make room for them.
- A plan whose waiter leaves is undone even if all its sessions have let go, and even after a restart. If no
  poll within `--patience` of the commit shows that it has left, they stay parked.
- A waiter has started once a poll shows it holding more of any kind than it held at the commit.
- A plan for a parked session isn't undone this way, even if its tool had joined the service's queue.
- Undoing a completed plan leaves out a session that has since been resumed, parked again or given up.

### Resuming
- While its resume call is unanswered, a session that's listed as running is only "being restored". It
  keeps its checkpoint, its request and its place in line, earns no hours and gets no plan, and `keep`
  is refused. If it's then listed as parked, it isn't counted or announced as parked again.
- A resume that's under way keeps its license only against those behind it. Until its tool has taken the
  license, a session that's ahead may be resumed with the same one. The loser has a failed try.
- A resume has failed if the session is parked at the first poll after the call, whatever the tool
  answered, unless it has joined the service's queue. It's tried again, behind all the other sessions
  that are waiting to resume, and those that haven't failed get free licenses first. Only a 422, or
  falling back, gives it up.
- After a failed try, nobody is warned for the session, even if its tool joins the service's queue, and a
  plan for it that isn't committed is called off. `status` says so while it's waiting to resume, and shows
  one that was given up like any other parked session.
- Running `resume` again keeps its place, and makes it a waiter until a poll next finds that a try has
  failed, even one from just before the request.
- A session *falls back* if it turns out to be parked after it was taken to be running. Any request for it
  is dropped, undoing its plan doesn't resume it, and nobody is parked for it, until `resume` is run again.
  That includes one that seemed to have been used in place of letting go, which then counts as one parking.
- After a 422, a session that's listed as running gets `resumed` only if a later poll has shown it parked
  first, and it has new activity, as after a restore by hand. If it falls back while the owner's latest
  message is that 422's `not_resumed`, and they haven't asked again, they don't get a second one.
- A parked session that the tools stop listing earns no hours, and is forgotten a week later. If one
  whose resume was given up is listed as parked again, its owner gets `not_resumed`, and not `parked`.

### With `--reserve`
- A plan reserves after all its saves, and before its last check. If that check lets a session off, or
  finds that the waiter's needs have changed, the plan reserves again and checks again.
- If reserving fails, takes over 10 seconds or isn't listed, the plan is called off, and its waiter is held
  back even after a restart. The sessions may serve other waiters.
- If the reservation is listed, but it and the plan's sessions don't cover the waiter, the plan is called
  off as one that "would no longer free enough", and the waiter isn't held back.
- Set-aside licenses count toward their own waiter's needs, and the report counts them as free. A parked
  session is resumed once its reservation covers it, whoever is ahead, unless that's being canceled.
- A reservation is canceled when its plan is called off or undone, when its waiter's resume fails, or if
  it belongs to no plan. A completed plan's is left for its waiter. Each good poll that lists it sends
  the cancel, unless one is under way.
- A waiter may get a new plan while its old reservation is being canceled. Before it reserves, that plan
  waits for a reserve or a cancel that's under way for its waiter, and for 30 seconds after one that got no
  answer, a 502 or a 504. A call-off ends its plan's reserve call, which then has no answer.
- If such a call was ordered, under way or still waited for when a watcher stopped, the next one reserves
  nothing for that waiter in its first 30 seconds.
- `status` shows the reservations that the last poll listed. It leaves out the needs of a stray one whose
  session wasn't waiting.

### Messages, the log and the report
- Messages other than warnings are retried until delivered, and may arrive twice. An undelivered one
  is dropped when there's a newer one about the session, or the tools no longer list it.
- The log names a session each time that its entry becomes unreadable, and once after a restart.
- The report gives the hours that parked sessions' licenses were out of their hands, and the part of those
  in which someone else used them. A kind never counts for more licenses than are free or in use. A session
  that nobody asks back earns hours for as long as the tools list it.
- Hours count only between two good polls in a row, and go to the UTC day of the later one.
