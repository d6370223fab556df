#!/usr/bin/env python3
# A site far larger than a team: 3,000 idle sessions with 20 kinds of license, and 200 waiters.
# Any arguments are passed on to `watch`.
import os
import random
import sys

from harness import pretend_site, run, wait_for, watching

rng = random.Random(1)


def some_licenses(kinds):
    return {f"kind{number}": rng.randint(1, 3) for number in rng.sample(range(20), kinds)}


site = pretend_site.Site(work_seconds=3600)
for number in range(3000):
    site.add_idle(f"idle{number}", f"owner{number}", some_licenses(rng.randint(1, 3)))
for number in range(200):
    site.enqueue(f"waiter{number}", f"user{number}", some_licenses(rng.randint(1, 4)))

# The first waiter needs too many kinds for the search to finish.
site.queue[0]["needs"] = some_licenses(20)
pretend_site.serve(site, int(os.environ["PORT"]))

with watching(" ".join(["--warning 100ms --poll 200ms", *sys.argv[1:]])):
    wait_for(lambda: not site.queue, seconds=240)
    assert run("report").returncode == 0

print(sum(tool["state"] == "parked" for tool in site.tools.values()), "sessions were parked")
