#!/usr/bin/env python3
# Among 3,000 idle sessions, 400 are warned for 200 waiters. Their owners agree, four at a time, so
# nobody sits out the hour.
import concurrent.futures
import os

from harness import pretend_site, run, wait_for, watching

site = pretend_site.Site(work_seconds=3600)
for number in range(3000):
    site.add_idle(f"idle{number}", f"owner{number}", {f"kind{number // 2}": 1})
for number in range(200):
    site.enqueue(f"waiter{number}", f"user{number}", {f"kind{number}": 2})
pretend_site.serve(site, int(os.environ["PORT"]))

with watching("--warning 1h --poll 2s"), concurrent.futures.ThreadPoolExecutor(4) as owners:
    wait_for(lambda: len(site.messages) == 400)
    warned = [message["session"] for message in site.messages]
    for session, answer in zip(warned, owners.map(lambda session: run("agree", session), warned)):
        assert answer.stdout == f"Session {session} will be parked as soon as possible.\n", answer.stderr

    wait_for(lambda: not site.queue, seconds=120)
    assert {session for session, tool in site.tools.items() if tool["state"] == "parked"} == set(warned)
