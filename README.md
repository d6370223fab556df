# Idle License Reclaimer

Parks idle engineering tool sessions when colleagues are waiting for their licenses. For each waiter
it finds the fewest idle sessions that together hold all that's missing. It warns their owners, waits
for objections, has every one of them save, checks again, and only then asks them to let go.

| Command | What it does |
|-|-|
| `reclaimer watch` | Polls, parks and resumes until it's stopped. Several plans run at once |
| `reclaimer keep SESSION [--for 2h]` | Objects: calls off the session's plan, and keeps it out of others |
| `reclaimer resume SESSION` | Has the watcher bring a parked session back |
| `reclaimer status` | Lists the sessions that are warned, parked or kept |
| `reclaimer report [--since 2027-01-01]` | Shows the license-hours freed, and how many others used |

`watch` takes `--idle 30m`, `--warning 5m`, `--poll 15s`, `--save-timeout 10m` and `--patience 10m`,
which is how long the service may take to confirm that licenses are free. A command exits with 1 if
it fails or is refused, and with 2 for a wrong option or setting.

Every command needs `RECLAIMER_DIR`, a folder that they share. For a team, give it to the team's
group with mode 2775, and start the watcher with umask 002.

## Try it
Build it with `stet release -o out/reclaimer`. Then, with a pretend site in which cy is waiting for
the licenses of ann and bob:

```sh
export PATH="$PWD/out:$PATH" RECLAIMER_DIR=data
export LICENSE_URL=http://127.0.0.1:8470 TOOLS_URL=http://127.0.0.1:8470 NOTIFY_URL=http://127.0.0.1:8470
python3 demo/pretend_site.py 8470 & site=$!
reclaimer watch --warning 5s --poll 1s & watcher=$!
sleep 10; reclaimer status       # ann-1 and bob-1 are parked
reclaimer resume ann-1           # it comes back when cy has finished
sleep 20; reclaimer report
kill $watcher $site
```

## The services that it calls
They speak JSON over HTTP, and share session ids, which are never reused. If `LICENSE_TOKEN`,
`TOOLS_TOKEN` or `NOTIFY_TOKEN` is set, it's sent as a bearer token, which needs https or this machine.

**`LICENSE_URL`**: `GET /licenses`. The queue lists a session once, with what it needs beyond what it
holds. The service is taken to serve waiters in order, passing over those that don't fit.

    {"free": {"sim": 0}, "held": {"ann-1": {"sim": 1}},
     "queue": [{"session": "cy-1", "user": "cy", "needs": {"sim": 1}}]}

**`TOOLS_URL`**: `GET /sessions`. `state` is `running` or `parked`. `activity` has to change, and
`idle_seconds` start over, at any use, such as input, a running simulation or a resume, but not a save.

    {"sessions": {"ann-1": {"owner": "ann", "state": "running", "idle_seconds": 2400, "activity": 17}}}

| Call | Body | The tool has to |
|-|-|-|
| `POST /save` | `session` | Keep running. Answer 200 and `{"checkpoint": "…"}` only once the save is complete |
| `POST /release` | `session`, `checkpoint`, `activity` | Let go, or **refuse with 409 if its activity is no longer that**. This covers use in the last instant |
| `POST /resume` | `session`, `checkpoint` | Restore the session. 422 means that it can't be. After any other failure it's asked again |

A release or a resume may arrive twice, and the second should succeed and do nothing.

**`NOTIFY_URL`**: `POST /messages`, with `to`, `session`, `event` and `text`. A 2xx means that the
owner has been told. The events are `warning`, `called_off`, `parked`, `resumed` and `not_resumed`.
The last is sent after a 422, and also when a resume first fails and will be tried again.

## What's proved
- A session is asked to let go only after these steps, in order: the messenger accepted a warning for
  each owner in the plan, the warning time passed, the session saved, no save in the plan failed, a
  new poll passed the last check, and the ledger was saved.
- That check passes only if no session in the plan has new activity or an objection on record, and if
  the service's counts of free licenses and of those sessions' holdings cover all that some waiter
  needs. That a plan lists no session twice, and what a parked session needs to come back, are only
  tested.
- Trimming a plan keeps it sufficient, and leaves no session that it could do without.
- The program starts no other program, and uses the network only in the calls above. That none of
  them kills a session is up to the tools.

## What's only tested
The proofs say when a session may be parked. That plans do go ahead is only tested, and so are reading
the services' answers, and that a saved plan still has the members who were warned.

So are choosing the fewest sessions (against trying every subset), sharing free licenses among waiters,
objections that race with a commit, undoing a broken plan, resuming, the hours, and recovery from
kills, power cuts, full disks and failing services. The scripts in test/ run the built program against
the pretend site, with up to 3,000 sessions. It hasn't been run against a real license service, or by
several users at once.
