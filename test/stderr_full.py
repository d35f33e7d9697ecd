#!/usr/bin/env python3
# Standard error goes to a file that can't grow while an export loses most of its licenses. The
# worker mustn't look healthy, and the alerts have to follow.
import os
import time

from helpers import LogFile, Worker, alive_files, output_of, signs_of_life, write_licenses

write_licenses(200, ["DE"], expired=0)
log = LogFile("log")
with Worker(stderr=log.file) as worker:
    worker.wait_until(lambda: all(map(os.path.exists, alive_files())))
    log.leave_room(worker, 30)
    write_licenses(50, ["DE"], expired=0)
    worker.wait_until(lambda: output_of("status").count("\nheld ") == 300)
    stale = signs_of_life()
    time.sleep(10)
    assert signs_of_life() == stale

    log.let_grow(worker)
    worker.wait_until(lambda: all(now > then for now, then in zip(signs_of_life(), stale)), seconds=30)
    fragment, *lines = log.text().splitlines()
    alerts = [f"ALERT {name}: listings cut short, and held for approval: 150" for name in "ab"]
    assert len(fragment) == 30 and sorted(line.partition("Z ")[2] for line in lines) == alerts, lines
