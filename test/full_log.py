#!/usr/bin/env python3
# Standard error goes to a file that can't grow while an export loses most of its licenses. The
# worker mustn't look healthy, and the alerts have to follow.
import os
import subprocess
import time

from fakes import PROGRAM, LogFile, start, wait_until, write_licenses


def status():
    return subprocess.check_output([PROGRAM, "status", "--state", "state"], text=True)


def signs_of_life():
    return [os.stat(f"state/{name}.alive").st_mtime_ns for name in "ab"]


write_licenses(200, ["DE"], expired=0)
subprocess.check_call([PROGRAM, "init", "--state", "state"])
log = LogFile("log")
worker = start(stderr=log.file)
try:
    wait_until(worker, lambda: all(os.path.exists(f"state/{name}.alive") for name in "ab"))
    log.leave_room(worker, 30)
    write_licenses(50, ["DE"], expired=0)
    wait_until(worker, lambda: status().count("\nheld ") == 300)
    stale = signs_of_life()
    time.sleep(10)
    assert signs_of_life() == stale

    log.let_grow(worker)
    wait_until(worker, lambda: all(now > then for now, then in zip(signs_of_life(), stale)), seconds=30)
    fragment, *lines = log.text().splitlines()
    alerts = [f"ALERT {name}: listings cut short, and held for approval: 150" for name in "ab"]
    assert len(fragment) == 30 and sorted(line.partition("Z ")[2] for line in lines) == alerts, lines
finally:
    worker.kill()
