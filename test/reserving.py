#!/usr/bin/env python3
# With --reserve, a stray reservation is canceled, and those behind cy don't get what's freed for cy.
import os

from harness import pretend_site, wait_for, watching

site = pretend_site.small_team(work_seconds=3600)
site.enqueue("eve-1", "eve", {"sim": 1})
site.enqueue("fay-1", "fay", {"wave": 1})
site.free["cover"] = 1
site.reserve("gone-1", {"cover": 1}, [], 3600)
assert site.free["cover"] == 0
pretend_site.serve(site, int(os.environ["PORT"]))

with watching("--reserve --warning 200ms --poll 200ms"):
    wait_for(lambda: "cy-1" in site.working_until and site.free["cover"] == 1)
    assert [waiter["session"] for waiter in site.queue] == ["eve-1", "fay-1"]
    assert not site.reservations
