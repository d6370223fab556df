#!/usr/bin/env python3
# One small team's day: an objection, a parking, a killed watcher and a resume.
import os
import signal

from harness import pretend_site, run, wait_for, watching

site = pretend_site.small_team(work_seconds=1)
pretend_site.serve(site, int(os.environ["PORT"]))


def events(owner):
    return [message["event"] for message in site.messages if message["to"] == owner]


with watching("--warning 1h --poll 200ms"):
    wait_for(lambda: events("ann") == events("bob") == ["warning"])
    assert "another reclaimer is watching" in run("watch").stderr
    assert run("keep", "bob-1", "--for", "1s").returncode == 0
    wait_for(lambda: events("ann")[:2] == ["warning", "called_off"])
    assert site.queue

with watching("--warning 1s --poll 200ms"):
    wait_for(lambda: "parked" in events("ann") and "parked" in events("bob"))
    assert not site.queue and events("dee") == []

assert "isn't running" in run("resume", "ann-1").stderr

with watching("--poll 200ms") as watcher:
    wait_for(lambda: events("ann")[-1] == "resumed")
    assert [tool["state"] for tool in site.tools.values()] == ["running", "parked", "running"]
    assert "bob-1  parked, which freed 1 wave" in run("status").stdout
    assert run("report").stdout.endswith("Sessions parked: 2\n")
    watcher.terminate()
    assert watcher.wait(10) == -signal.SIGTERM
