# Idle License Reclaimer

Parks idle engineering tool sessions when colleagues are waiting for their licenses. For each waiter
it finds the fewest idle sessions that together hold all that's missing. It warns their owners, waits
for objections, has every one of them save, checks again, and only then asks them to let go.

| Command | What it does |
|-|-|
| `reclaimer watch` | Polls, parks and resumes until it's stopped. Several plans run at once |
| `reclaimer keep SESSION [--for 2h]` | Objects: calls off the session's plan, and keeps it out of others |
| `reclaimer agree SESSION` | Says "go ahead": gives up the rest of the warning time of a session that's about to be parked |
| `reclaimer resume SESSION` | Has the watcher bring a parked session back. After a failed try, nobody is parked for it until this is run again |
| `reclaimer status` | Lists the sessions that are warned, parked, kept or unreadable, the reservations, and the waiters who are held back |
| `reclaimer report [--since 2027-01-01]` | Shows the license-hours freed, and how many others used |

`watch` takes `--idle 30m`, `--warning 5m`, `--poll 15s`, `--save-timeout 10m` and `--patience 10m`,
which is how long the tools and the service may take to show that a session has let go. A command exits
with 1 if it fails or is refused, and with 2 for a wrong option or setting. `keep`, `agree`, `resume` and
`report` exit with 101 if they did their work but couldn't print.

A plan goes on within one poll once `agree` has been run for each of its sessions. Until the commit, an
owner can still change their mind by `keep`. An agreement ends with its plan, even at a restart, so a
later warning has its whole time.

After a call-off, the next plan may wait up to two polls for the old one's owners to be told, so that
their sessions can be chosen again.

If other plans will free more than their own waiters need, a waiter waits for that surplus only if it would
then need fewer sessions parked, or none. Each such license holds up one waiter at most.

Sessions let go one by one, so someone else may take the first license. With `watch --reserve`, the
license service sets them aside for the waiter instead, whoever is ahead. If it can't, nobody lets go,
and that waiter gets no plan for `--patience`.

With or without that option, if a waiter leaves the service's queue without starting, within
`--patience` of the commit, the sessions that were parked for it are given back. **A waiter that starts
and ends between two polls looks as if it left,** so those are given back too.

Every command needs `RECLAIMER_DIR`, a folder that they share. For a team, give it to the team's
group with mode 2775, and start the watcher with umask 002.

## Try it
Build it with `stet release -o out/reclaimer`. Then, with a pretend site in which cy is waiting for
the licenses of ann and bob:

```sh
export PATH="$PWD/out:$PATH" RECLAIMER_DIR=data
export LICENSE_URL=http://127.0.0.1:8470 TOOLS_URL=http://127.0.0.1:8470 NOTIFY_URL=http://127.0.0.1:8470
python3 demo/pretend_site.py 8470 & site=$!
reclaimer watch --reserve --warning 5s --poll 1s & watcher=$!
sleep 10; reclaimer status       # ann-1 and bob-1 are parked
reclaimer resume ann-1           # it comes back when cy has finished
sleep 20; reclaimer report
kill $watcher $site
```

## The services that it calls
They speak JSON over HTTP, and share session ids, which are never reused. If `LICENSE_TOKEN`,
`TOOLS_TOKEN` or `NOTIFY_TOKEN` is set, it's sent as a bearer token, which needs https or this machine.

**`LICENSE_URL`**: `GET /licenses`. `held` lists every holder, even one that the tools don't know. The
queue lists a session once, with what it needs beyond what it holds. The service is taken to serve
waiters in order, passing over those that don't fit.

    {"free": {"sim": 0}, "held": {"ann-1": {"sim": 1}},
     "queue": [{"session": "cy-1", "user": "cy", "needs": {"sim": 1}}]}

For `--reserve`, it also lists what each reservation has so far, even `{}`, as in
`"reserved": {"cy-1": {"sim": 1}}`. Those licenses aren't in `free` or `held`, and the queue's `needs`
are unchanged. These two calls are made only with that option, and nobody else may make reservations,
since the watcher cancels any that it doesn't know.

| Call | Body | The service has to |
|-|-|-|
| `POST /reserve` | `session`, `needs`, `from` (the plan's sessions, sorted), `seconds` (`--patience`, rounded up, plus 60) | Set aside what those sessions give up, up to `needs`. Take any part that they don't hold from the free licenses at once, as far as it can. Answer 200. A repeat replaces the session's reservation |
| `POST /unreserve` | `session` | Cancel the reservation, if there's one. It also ends when the session starts or resumes, or after `seconds` |

Neither call names a reservation, so the service has to be done with each once it has answered, or else
**within 30 seconds** of the call's end, even if a call-off or a restart of the watcher cut it off. A later
one could replace or end a newer plan's reservation. The waiter's next plan waits out that time before it
reserves, even if its owners have agreed.

**`TOOLS_URL`**: `GET /sessions`. `state` is `running` or `parked`. `activity` has to change, and
`idle_seconds` start over, at any use, such as input, a running simulation or a resume, but not a save.

    {"sessions": {"ann-1": {"owner": "ann", "state": "running", "idle_seconds": 2400, "activity": 17}}}

An entry that can't be read, such as one with another state or a null owner, affects only its own session.
That counts as unlisted, but keeps its checkpoint, its request and any undelivered message for as long as
this lasts. The log and `status` name it. An answer that's wrong as a whole, such as one that isn't JSON or
has an id twice, fails the poll.

| Call | Body | The tool has to |
|-|-|-|
| `POST /save` | `session` | Keep running. Answer 200 and `{"checkpoint": "…"}` only once the save is complete |
| `POST /release` | `session`, `checkpoint`, `activity` | Let go, or **refuse with 409 if its activity is no longer that**. This covers use in the last instant |
| `POST /resume` | `session`, `checkpoint` | Restore the session, and answer once that has worked or failed. It may be listed as `running` meanwhile. 422 means that it can't be restored. After any other failure it's asked again |

A release or a resume may arrive twice, and the second should succeed and do nothing.

A resume is judged by the first poll that begins after its call has ended, by an answer or by
`--save-timeout`. A session that's then listed as running is taken to be running, by every command, and
its owner gets `resumed`, unless the answer was a 422. Its checkpoint is kept, even across restarts, until
a poll **at least `--save-timeout` later** shows it running, or it has been unlisted for a week. If it's
listed as parked before that, and no newer plan has asked it to let go, it's parked on record again and
its owner gets `not_resumed`. They may have worked meanwhile, so only a new `resume` restores it. If a
restore fails or the list catches up only after that limit, `resume` no longer knows the session.

**`NOTIFY_URL`**: `POST /messages`, with `to`, `session`, `event` and `text`. A 2xx means that the
owner has been told. The events are `warning`, `called_off`, `parked`, `resumed` and `not_resumed`.
The last is sent after a 422, at the first failed try since the owner last asked, and when a session that
was taken to be running turns out to be parked.

## Limits
`--reserve` avoids these three:
- A session that's asked for again after a failed try can wait without end behind one that's being given
  back, though idle sessions hold its licenses. Running `resume` for the one ahead ends that.
- A plan that's agreed to may lose a license to someone ahead, and leave a session parked for nothing.
- If several plans' saves end out of order, owners may be warned again, for a whole new warning time.

It doesn't avoid these:
- An agreement counts for the plan that the session is in, even if that plan's warning hasn't arrived.
- `resume` sends the checkpoint on record, even if the session has since been restored, used and parked
  by hand.
- A `/reserve` or an `/unreserve` that's later than the 30 seconds can hit the next plan's reservation.
- A session that's parked for another's return isn't given back if that one is closed.
- With no watcher running, `agree` says that the session will be parked, though the agreement won't count.
  And if a waiter starts and ends between two polls, owners are told that the parking was called off.
- Unless the messenger keeps messages in order, a late `called_off` can follow a newer warning, and the
  session is still parked.
- A release is tried three times at most, and not again after a 500. So a short outage can leave a plan
  half done until `--patience` is up.
- If a waiter needs many licenses, the search for the fewest sessions can give up at a few dozen, and then
  park many where one would do. Nothing is logged.
- A session whose owner can't be warned is left alone for the `--idle` time, so a short outage of the
  messenger can stop parking for that long.
- A checkpoint's name has to be valid Unicode. Half a surrogate pair is sent back as U+FFFD.
- The empty folder `watcher/` has to stay in `RECLAIMER_DIR`. Without it, `status` and `resume` fail, and a
  second watcher can start.
- A plan waits only for late calls about its own waiter. Another waiter's late `/reserve` can set aside what
  that plan frees, until a poll cancels it.
- On a site far larger than a team's, a poll keeps `keep`, `agree` and `resume` waiting, and they give up
  after 10 s. With 1,000 idle sessions, 150 waiters and four kinds, up to 16 of each, `keep` waited 4 s. With
  twice as many sessions and waiters, it waited 9 s.

## What's proved
The *ledger* is the file in `RECLAIMER_DIR` that holds
all that the reclaimer remembers. A plan's *last check* comes after its saves. If that passes, the plan is
*committed*, and its sessions are asked to let go.

The proofs all take the services at their word. They also rely on these, which are only tested:
- What's sent to the services, and reading their answers.
- That a command hands the ledger the session that you named, and that the ledger is given the right
  times, such as the time now and the end of a `keep`.
- That a saved ledger reads back the same, and that changes made at the same moment take turns.
- What happens while the watcher is being stopped.

1. **A plan is just enough.** At the last check, the sessions that are cleared to let go hold all that
   their plan's waiter lacks, and wouldn't without any one of them. None counts twice in the plan. Free
   licenses count first for those ahead who can start or have a plan, even one that's put off.
   The waiter is in the service's queue, or is a parked session that its owner has asked for. It isn't
   proved that the waiter then gets those licenses, and it may not (for `--reserve`, see rule 10).
   Keeping a session out of two plans at once, calling off a plan that someone ahead would take part of,
   and undoing one whose tools don't all let go, are only tested.
2. **The warning comes first.** A session is asked to let go only if it's in the plan that was warned,
   the messenger accepted a warning for each owner in that plan, and then the warning time passed, or
   the ledger showed an agreement in that plan for every session that was warned. A new plan has only
   sessions that have been idle for the `--idle` time. The proof can't follow a plan to the task that
   carries it out, so that task checks the idle times again at run time.
3. **Use or an objection stops it.** The last check uses a poll from after the saves. It passes only if
   no session has an objection on record, and each one whose entry can be read has the activity and the
   owner that it had before the warning (for the others, see rule 16). The ledger accepts a warned
   owner's objection unless the plan is committed or the session is parked, and keeps it until its time
   is up or a later `keep` replaces it. If an earlier plan had asked the session to let go, it's marked
   to be brought back. That `keep` calls the plan off at once, and objections that race with a commit,
   are only tested. Refusing after use in the last instant is up to the tool.
4. **Only the service frees a license.** After each poll, the licenses of a session that was asked to
   let go count as freed exactly when the tools say that it's parked and the service lists none as held
   by it. They earn hours only if the poll before showed that too. Measuring the time, adding up the
   hours and printing `report` and `status` are only tested.
5. **Work is saved first.** No session is asked to let go until every session that's still in its plan
   has saved, with no save failing, and the ledger has been saved with its checkpoint. The program
   starts no other program, and uses the network only in the calls above. That none of them kills a
   session is up to the tools.
6. **The way back is kept.**
   - No change to the ledger loses a parked session's checkpoint until the tools show it running, or
     stop listing it. Rule 15 says for how long they have to.
   - If the last poll showed a session parked, the ledger accepts a request for it. It keeps the request
     until the session is taken to be running or is forgotten, unless the resume is given up. That only a
     422 gives it up is only tested.
   - A poll orders the resume of a session that's wanted back, from its own checkpoint, once its licenses
     are free and it's next for them. It's next if nobody wants those kinds who's in the service's queue,
     or is waiting to resume with a turn as early. A failed try puts it behind all the others. If a plan's
     reservation has all that it lacks, it needs no free license and no turn. This leaves out a session
     that's in the service's queue itself, or whose plan, resume or message is still under way.
   - Those are single steps. That a session does come back in the end, that the first to ask goes
     first, and that an owner hears of a failed try, are only tested.
7. **A restore can fail safely.** No poll forgets a session, its checkpoint or a request for it, if its
   resume call was awaited when the poll began. Keeping track of which calls are awaited is only tested,
   and so are the messages and the count of parkings.
8. **Nobody is parked for a broken session.** A session is marked when a poll shows that its resume has
   failed, or when it's given up. No poll lifts that mark while it's on record. `resume` does, and
   leaves its turn alone. No plan is made or committed for a marked session, and none is committed for
   one whose try has failed since the last poll. That nothing else lifts the mark, and calling off a
   plan that's under way, are only tested.
9. **A call-off holds up nobody for long.** The ledger's count of the polls in a row at which a plan was
   put off never passes two. That each such poll is counted, that the plan is then made, and that it uses
   the old plan's sessions where that's better, are only tested.
10. **The promise comes first.** With `--reserve`, no session is asked to let go until the service has
    accepted a reservation that names it, for all that its plan's waiter needs at the last check. That
    check's poll comes after the answer and lists the reservation. What's set aside, with what the
    cleared sessions hold, covers those needs. Nothing is reserved before the saves, or without the
    option. No poll makes a plan for a waiter who's held back, or cuts that time short. That a failed
    reservation calls the plan off and holds its waiter back is only tested. So is that the promise
    still stands when the sessions let go (rule 12).
11. **A set-aside license has one owner.** The last check counts only the waiter's own reservation. A
    session is resumed only if all that it lacks is free, or set aside for it. That making a plan counts
    in the same way is only tested.
12. **A cancel spares live plans.** A poll orders a cancel only with `--reserve`, and only for a
    reservation that the ledger gives to no plan. It does so for each such one that's listed, unless a
    cancel is under way. Which plan the ledger gives it to, and that a newer plan waits for an earlier
    reserve or cancel, even across a restart, are only tested.
13. **An agreement stays with its plan.** Only `agree` records one, and only for one session,
    in the plan that has that session. It's accepted just if the session is in a plan that isn't
    committed, and isn't parked or on its way. A refusal changes nothing. No other change to the ledger
    adds one, or moves one to a plan with another number. That each new warning has a new number, that a
    restart ends the plan, and that the watcher notices within a poll, are only tested.
14. **Agreeing leaves objections alone.** The ledger that `agree` saves has every objection that it had
    before, for at least as long. Rule 3 holds whether or not an owner has agreed.
15. **One poll can't lose the way back.** The poll that takes a session to be running keeps its checkpoint.
    That's lost only to a newer plan's, or at a poll that shows the session running at least
    `--save-timeout` later. If a poll shows it parked first, it's on record again with that checkpoint.
    The one other way to lose a checkpoint is a poll with no entry for the session, when the ledger has had
    it as unlisted for a week. When that week starts, that only a new `resume` restores a session that
    turned out to be parked, and the messages and the count of parkings, are only tested.
16. **An odd entry parks nobody.** A new plan has only sessions whose entries were read. The last check
    clears none whose entry can't be read, and no poll that finds it so loses its checkpoint or its request.
    That its message is kept, and that it stops no other plan or resume, are only tested.

**Giving back.** If a poll within `--patience` of a commit shows that the waiter has left with no new
license, each session that the ledger has as parked by that plan is marked to be resumed, unless it was
given up. Keeping track of which waiters have yet to start and of which plan parked each session, and the
messages, are only tested.

## What's only tested
The proofs say when a session may be parked. That plans do go ahead is only tested.

So are choosing the fewest sessions and who waits for a surplus (both against trying every subset), that
a session which is let off is soon free for others, and recovery from kills, power cuts, full disks and
failing services, during parking, agreeing, reserving, giving back and resuming. The scripts in test/ run
the built program against the pretend site, with up to 3,000 sessions. It hasn't been run against a real
license service, or by several users at once.
