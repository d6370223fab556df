# Idle License Reclaimer

A verification team has only a few licenses for its tools, and a session that's left idle can keep a
colleague waiting for hours. The reclaimer *parks* such sessions: it has their tools save and give up their
licenses, and restores them when their owners ask. It never kills a session.

A session that's waiting for licenses is a *waiter*. For each waiter, the reclaimer makes a *plan*, which is
the fewest idle sessions that together hold all that the waiter is missing. Several plans can run at once,
and each goes through these steps:

1. The owners are warned, and have five minutes to answer. Using a session or objecting calls the plan off.
2. Every session in the plan saves its work, as a *checkpoint*.
3. A *last check* makes sure that the sessions are still idle and still needed.
4. The plan is *committed*, and its sessions are asked to let go of their licenses.

## Try it
Build the program with `stet release -o out/reclaimer`, which takes a few minutes the first time. Then run
this from the top of the project. It takes half a minute, and needs Python 3 for a pretend site, where cy is
waiting for the licenses of ann and bob.

```sh
export PATH="$PWD/out:$PATH" RECLAIMER_DIR="$(mktemp -d)"
export LICENSE_URL=http://127.0.0.1:8470 TOOLS_URL=http://127.0.0.1:8470 NOTIFY_URL=http://127.0.0.1:8470
python3 demo/pretend_site.py 8470 & site=$!
python3 demo/wait_for_site.py 8470
reclaimer watch --reserve --warning 5s --poll 1s & watcher=$!
sleep 10; reclaimer status       # ann-1 and bob-1 are parked
reclaimer resume ann-1           # it comes back when cy has finished
sleep 20; reclaimer report
kill $watcher $site
```

## Using it
| Command | What it does |
|-|-|
| `reclaimer watch` | Runs the *watcher*, which polls, parks and resumes until it's stopped. |
| `reclaimer keep SESSION [--for 2h]` | Objects. This calls off the session's plan, and keeps it out of others for that long. |
| `reclaimer agree SESSION` | Gives up the rest of the warning time of a session that's about to be parked. |
| `reclaimer resume SESSION` | Has the watcher bring a parked session back. |
| `reclaimer status` | Lists the sessions that are warned, parked, kept or unreadable, the reservations, and the waiters who are held back. |
| `reclaimer report [--since 2027-01-01]` | Shows the license-hours that were freed, and how many of them others used. |

Every command needs `RECLAIMER_DIR`, a folder that they share. The *ledger* there holds all that the
reclaimer remembers. For a team, give the folder to the team's group with mode 2775, and start the watcher
with umask 002. Anyone who can write to it may object, agree or resume for any session. The watcher also
needs the addresses of [three services](#the-services-contract).

| Option of `watch` | What it sets |
|-|-|
| `--idle 30m` | How long a session has to be unused before it may be parked. |
| `--warning 5m` | How long its owner has to object. |
| `--poll 15s` | The time between polls. |
| `--save-timeout 10m` | How long a tool may take to save or to resume. |
| `--patience 10m` | How long the tools and the service may take to show that a session has let go. |
| `--reserve` | That the license service sets aside what a plan frees for its waiter. |

The times shown are the defaults, and any duration can be from 100ms to a year (8760h). A command exits with
1 if it fails or is refused, and with 2 for a wrong option or setting. `keep`, `agree`, `resume` and `report`
exit with 101 if they did their work but couldn't print.

### Answering a warning
A plan goes on within one poll once `agree` has been run for each of its sessions. Until the commit, an
owner can still change their mind by `keep`. An agreement ends with its plan, even at a restart, so a
later warning has its whole time.

### Getting the licenses to the waiter
Sessions let go one by one, so someone else may take the first license, even from behind the waiter. With
`--reserve`, the license service sets them aside for the waiter instead, whoever is ahead. If it can't,
nobody lets go, and that waiter is *held back*: it gets no plan for `--patience`.

With or without that option, if a waiter leaves the service's queue without starting, within `--patience`
of the commit, the sessions that were parked for it are *given back*. They're resumed without being asked for.

### Getting a session back
After `resume`, a parked session is a waiter too, behind the service's queue, so others may be parked for
it. If a try fails, it's tried again, but nobody is parked for it until `resume` is run again.

A try is judged by the first poll that begins after its call has ended, by an answer or by `--save-timeout`.
A session that's then listed as running is taken to be running, by every command, and its owner is told so,
unless the tool answered that it can't be restored.

The list may have been wrong, so the checkpoint is kept, even across restarts, until a poll at least
`--save-timeout` later shows the session running, or it has been unlisted for a week. If it's listed as
parked before that, and no newer plan has asked it to let go, it's parked on record again and its owner is
told. They may have worked meanwhile, so only a new `resume` restores it.

## The services' contract
A site has to put three small services in front of what it runs. They speak JSON over HTTP, and share
session ids, which are never reused. If `LICENSE_TOKEN`, `TOOLS_TOKEN` or `NOTIFY_TOKEN` is set, it's sent
to that service as a bearer token, which needs https or this machine.

### The license service, at `LICENSE_URL`
`GET /licenses` answers like this:

    {"free": {"sim": 0}, "held": {"ann-1": {"sim": 1}},
     "queue": [{"session": "cy-1", "user": "cy", "needs": {"sim": 1}}]}

`held` lists every holder, even one that the tools don't know. The queue lists a session once, with what it
needs beyond what it holds. The service is taken to serve waiters in order, passing over those that don't fit.

For `--reserve`, it also lists what each reservation has so far, even `{}`, as in
`"reserved": {"cy-1": {"sim": 1}}`. Those licenses aren't in `free` or `held`, and the queue's `needs`
are unchanged. The next two calls are made only with that option, and nobody else may make reservations,
since the watcher cancels any that it doesn't know.

| Call | Body | The service has to |
|-|-|-|
| `POST /reserve` | `session`, `needs`, `from` (the plan's sessions, sorted), `seconds` (`--patience`, rounded up, plus 60) | Set aside what those sessions give up, up to `needs`. Take any part that they don't hold from the free licenses at once, as far as it can. Answer 200. A repeat replaces the session's reservation |
| `POST /unreserve` | `session` | Cancel the reservation, if there's one. It also ends when the session starts or resumes, or after `seconds` |

Neither call names a reservation, so the service has to be done with each once it has answered, or else
**within 30 seconds** of the call's end, even if a call-off or a restart of the watcher cut it off. A later
one could replace or end a newer plan's reservation. The waiter's next plan waits out that time before it
reserves, even if its owners have agreed.

### The tools, at `TOOLS_URL`
`GET /sessions` answers like this:

    {"sessions": {"ann-1": {"owner": "ann", "state": "running", "idle_seconds": 2400, "activity": 17}}}

`state` is `running` or `parked`. `activity` has to change, and `idle_seconds` start over, at any use, such
as input, a running simulation or a resume, but not a save.

An entry that can't be read, such as one with another state or a null owner, affects only its own session.
That counts as unlisted, but keeps its checkpoint, its request and any undelivered message for as long as
this lasts. The log and `status` name it. An answer that's wrong as a whole, such as one that isn't JSON or
has an id twice, fails the poll.

| Call | Body | The tool has to |
|-|-|-|
| `POST /save` | `session` | Keep running. Answer 200 and `{"checkpoint": "…"}` only once the save is complete |
| `POST /release` | `session`, `checkpoint`, `activity` | Let go, or **refuse with 409 if its activity is no longer that**. This covers use in the last instant |
| `POST /resume` | `session`, `checkpoint` | Restore the session, and answer once that has worked or failed. It may be listed as `running` meanwhile. 422 means that it can't be restored. After any other failure it's asked again |

A release or a resume may arrive twice, and the second should succeed and do nothing.

### The messenger, at `NOTIFY_URL`
`POST /messages` has `to`, `session`, `event` and `text`. A 2xx means that the owner has been told.

The events are `warning`, `called_off`, `parked`, `resumed` and `not_resumed`. The last is sent after a 422,
at the first failed try since the owner last asked, and when a session that was taken to be running turns
out to be parked.

## Limits
### Without `--reserve`
- A session that's asked for again after a failed try can wait without end behind one that's being given
  back, though idle sessions hold its licenses. Running `resume` for the one ahead ends that.
- A plan that's agreed to doesn't wait for the plans of those ahead. It may lose a license to one of them,
  and leave a session parked for nothing. Its own waiter then needs a new plan.
- If several plans' saves end out of order, owners may be warned again, for a whole new warning time.

### With `--reserve`
- A `/reserve` or an `/unreserve` that's later than the 30 seconds can hit the next plan's reservation.
- A plan waits only for late calls about its own waiter. Another waiter's late `/reserve` can set aside what
  that plan frees, until a poll cancels it.

### Warnings and messages
- An agreement counts for the plan that the session is in, even if that plan's warning hasn't arrived.
- With no watcher running, `agree` says that the session will be parked, though the agreement won't count.
- Unless the messenger keeps messages in order, a late `called_off` can follow a newer warning, and the
  session is still parked.
- A session whose owner can't be warned is left alone for the `--idle` time, so a short outage of the
  messenger can stop parking for that long.

### Parking and resuming
- A release is tried three times at most, and not again after a 500. So a short outage can leave a plan
  half done until `--patience` is up.
- A waiter that starts and ends between two polls looks as if it left. The sessions that were parked for it
  are given back, and their owners are told that the parking was called off.
- A session that's parked for another's return isn't given back if that one is closed.
- `resume` sends the checkpoint on record, even if the session has since been restored, used and parked
  by hand.
- If a restore fails, or the list catches up, only after the session has been taken to be running for
  `--save-timeout`, `resume` no longer knows the session.
- A checkpoint's name has to be valid Unicode. Half a surrogate pair is sent back as U+FFFD.

### The site's size and the folder
- If a waiter needs many licenses, the search for the fewest sessions can give up at a few dozen, and then
  park many where one would do. The plan still has no session to spare, and nothing is logged.
- On a site far larger than a team's, a poll keeps `keep`, `agree` and `resume` waiting, and they give up
  after 10 s. With 1,000 idle sessions, 150 waiters and four kinds, up to 16 of each, `keep` waited 4 s. With
  twice as many sessions and waiters, it waited 9 s.
- The empty folder `watcher/` has to stay in `RECLAIMER_DIR`. Without it, `status` and `resume` fail, and a
  second watcher can start.

## What's proved
`stet prove --thorough` proves the following, for any answers that the services give. It takes those
answers to be true, and relies on the parts that the next section lists as only tested.

- **A plan is just enough.** At the last check, its sessions hold all that the waiter lacks, and wouldn't
  without any one of them. That check counts nobody else's reservation.
- **You're warned first.** Only a session that has been idle for the `--idle` time is chosen. It's asked to
  let go only after the messenger has accepted all the plan's warnings, and then either the warning time
  has passed or `agree` has been run for each of the plan's sessions.
- **Use or an objection stops it.** The last check comes after the saves. It clears no session that has been
  used since the warning, has an objection on record, or has an entry that can't be read. An objection lasts
  until its time is up or a later `keep` replaces it.
- **Your work is saved first.** No session is asked to let go until every session that's still in its plan
  has saved, and its checkpoint is in the saved ledger. The reclaimer starts no other program, and makes only
  the calls above.
- **Only the service frees a license.** A session's licenses count as freed just when the tools say that it's
  parked and the service lists none as held by it. They earn hours only if the poll before showed that too.
- **The way back is kept.** A checkpoint is lost only to a newer plan's, at a poll that shows the session
  running at least `--save-timeout` after it was taken to be running, or when the ledger has had the session
  as unlisted for a week.
- **A session is resumed when it has room.** A poll orders a resume only if the licenses are free or set
  aside for the session, and with its own checkpoint. It does order one if the session is wanted back and is
  next for those licenses, unless it's in the service's queue or other work on it is under way.
- **Nobody is parked for a broken session.** No plan is made or committed for a session that the ledger marks
  as having failed to resume, and no poll lifts that mark while the session is on record.
- **Sessions are given back.** If a poll within `--patience` shows that a waiter has left with no new license,
  the sessions that the ledger has as parked for it are marked to be resumed, unless they were given up.
- **The reservation comes first.** With `--reserve`, no session is asked to let go until the service has
  accepted and listed a reservation for all that the waiter needs. A poll cancels only reservations that the
  ledger gives to no plan.

`stet prove --list-claims` prints the exact claims, which say more than this.

## What's only tested
`stet test --thorough --scripts` runs the tests. They cover these things, which aren't proved:

- **Things happen in the end.** Plans go ahead, waiters start, sessions come back in the order of asking, and
  owners get the right messages. A plan is called off or undone when it should be, and a call-off holds up
  the next plan for two polls at most.
- **The choice is a good one.** The fewest sessions are chosen, and a waiter waits for another plan's surplus
  only if that helps. Both are compared with trying every subset. No session is in two plans at once, and an
  unreadable one holds up nobody else.
- **The ledger is told the truth.** The services' answers are read rightly, and the right bodies are sent. The
  ledger is given the session that you named and the right times. It reads back as it was saved, and changes
  that are made at the same moment take turns.
- **The records are kept rightly.** Each warning belongs to a new plan, and a restart ends the plan's
  agreements. The reclaimer knows which plan parked a session or owns a reservation, which waiters have yet
  to start, which resumes are unanswered, and when a session went missing.
- **Late calls are waited out,** even across a restart, so that a reservation still stands when the sessions
  let go.
- **The hours add up,** and `status` and `report` print what the ledger holds.
- **The watcher recovers** from signals, kills, power cuts, full disks and failing services. The proofs don't
  cover what happens while it's being stopped.

A proof can't follow a plan to the task that carries it out, so that task checks the idle times again as it
runs. It's up to the tools to refuse a release after use in the last instant, and never to kill a session.

The scripts in test/ run the built program against the pretend site, with up to 3,000 sessions. It hasn't
been run against a real license service, or by several users at once.

## Finding your way in the code
NOTES.md has the rules that must always hold, and the finer ones that this page leaves out.

| Start at | For |
|-|-|
| src/main.stet | The commands, and the claims about the whole program. |
| src/watcher.stet | The polling loop. src/parking_job.stet takes one plan through its steps. |
| src/ledger.stet | What's remembered. Its parts have the rules for changing that, and do no I/O. |
| src/review.stet | What one poll does to the ledger, in order. |
| src/scenarios/ | Tests of the whole program against a fake site, by subject. Other tests are beside their code. |
