# Notes

## Open questions
2. **Can freed licenses be reserved for the waiter?** It's assumed that they can't. The service hands
   them out as they come in, so even someone behind the waiter may get the first of them. If cy needs
   ann's sim and bob's wave, and dee needs only wave, dee starts if bob lets go first. ann then stays
   parked with her license unused, and cy waits for a new plan. The alternatives are a call that
   reserves licenses, or resuming ann at once, which would make cy wait longer.

## Rules that must always hold
1. My session is parked only as part of a plan that frees everything that some waiter needs, and only
   if that plan couldn't do without it.
2. I'm always warned first, and get the whole warning time to answer.
3. If I use my session after the warning, or object, it isn't parked.
4. A license counts as free only when the license service says so.
5. My work is never lost. No session lets go until every session in its plan has saved, and nothing
   is ever killed.
6. I can get my parked session back, even if the reclaimer crashed in between.
7. My session's way back is never forgotten while the running watcher awaits the answer to its resume.
8. Once a session's resume has failed, no plan is made or committed for it until it's asked for again.
9. An owner who can't be reached after a call-off delays nobody's next plan by more than two polls.

## Other rules
- Among equally small plans, the one that has been idle longest in total wins. If the search is too
  large to finish, a plan may not be the smallest, but it still has no session to spare.
- A session that's itself queued for a license is never parked. A waiter's own idle sessions may be.
- One session's use, objection or failed save calls off its whole plan. A session that the plan no
  longer needs is let off before the save or before the release, and the rest go on.
- After a call-off, any waiter's plan that would be better with one of the old members is put off for
  up to two good polls, while that owner is told. Meanwhile those behind can't take the sessions or
  free licenses that it would otherwise use. A warning or a save that's still under way isn't waited for.
- No plan is made, saved or released if someone ahead of its waiter, with no plan of their own, would
  be served first and leave one of its sessions parked for nothing. If all would still be of use, it
  goes on.
- A waiter gets no plan while another plan is about to free a surplus of a kind that it's short of,
  unless its own has already been put off.
- A session is left alone for the `--idle` time after it's resumed, fails to save, fails to let go or
  its owner can't be warned. It isn't warned while an earlier message about it is undelivered.
- If a session refuses to let go, or after `--patience` still holds a license or hasn't been listed as
  parked, the plan is undone. Its parked sessions are resumed when their licenses are free.
- A session whose owner asks for it back is a waiter, behind the service's queue, so others may be
  parked for it. Nobody is parked just to undo a plan.
- While its resume call is unanswered, a session that's listed as running is only "being restored". It
  keeps its checkpoint, its request and its place in line, earns no hours and gets no plan, and `keep`
  is refused. If it falls back, it isn't counted or announced as parked again.
- A resume has failed if the session is parked at the first poll after the call, whatever the tool
  answered, unless it has joined the service's queue. It's tried again, behind all the other sessions
  that are waiting to resume, and those that haven't failed always go first. Only a 422 gives it up.
- After a failed try, nobody is warned or parked for the session, even if its tool joins the service's
  queue, and a plan for it that isn't committed is called off. Its owner is told once. `status` says so
  while it's waiting to resume, and shows one that was given up like any other parked session.
- Running `resume` again keeps its place, and makes it a waiter until a poll next finds that a try has
  failed, even one from just before the request. Its owner is then told again.
- A session that has failed and isn't asked for again still counts as someone ahead, with no plan. If it
  would take only part of a plan for one behind it, that plan isn't made until it has had its next try.
- `keep` is refused once the plan has been committed. A later `keep` replaces an earlier one's time.
- A restart calls off the plans that were being warned or saved. They start over with a new warning.
- Messages other than warnings are retried until delivered, and may arrive twice. An undelivered one
  is dropped when there's a newer one about the session, or the tools no longer list it.
- A parked session that the tools stop listing earns no hours, and is forgotten after a week. If one
  whose resume was given up is listed as parked again, its owner gets `not_resumed`, and not `parked`.
- Hours count only between two good polls in a row, and go to the UTC day of the later one.
- A duration in an option is from 100ms to a year.

### Settled by the owner
- **The services** (question 1). The reclaimer calls three small HTTP services, which README.md
  describes. A site has to put those in front of what it runs.
- **Who may object or resume** (3). Anyone who can write the reclaimer's folder, for any session.
- **An hour recovered** (4). The report gives the hours that parked sessions' licenses were out of their
  hands, and the part of those in which someone else used them. A kind never counts for more licenses
  than are free or in use. A session that nobody asks back earns hours for as long as the tools list it.
- **A plan serves one waiter** (7), and is the smallest for that waiter. If cy needs sim and dee needs
  wave, ann (sim) may be parked for cy and bob (sim + wave) for dee, though bob alone would do.
- **A resume that's under way keeps its license only against those behind it** (8). Until its tool has
  taken the license, a session that's ahead may be resumed with the same one. The loser has a failed try.
