#!/usr/bin/env python3
# A worker whose output nobody reads gets stuck. Monitoring has to be able to see that, and no line
# may be lost. With --restart the stuck worker is stopped and started, as monitoring might do.
import os
import signal
import subprocess
import sys
import threading
import time

from fakes import PORT, PROGRAM, Distributor, recording, start, wait_until, write_licenses

RECORDINGS = 1000
COUNTRIES = ["DE", "FR"]


def signs_of_life():
    return [os.stat(f"state/{name}.alive").st_mtime_ns for name in "ab"]


def looks_stuck():
    before = signs_of_life()
    time.sleep(5)
    return signs_of_life() == before


distributors = [Distributor(PORT), Distributor(PORT + 1)]
write_licenses(RECORDINGS, COUNTRIES, expired=RECORDINGS)
subprocess.check_call([PROGRAM, "init", "--state", "state"])
worker = start(stdout=subprocess.PIPE)
try:
    wait_until(worker, lambda: all(each.notices for each in distributors))
    assert not looks_stuck()

    # The pipe holds about 1,000 lines. Before that, a slow round mustn't pass for a stuck one.
    wait_until(worker, lambda: sum(len(each.withdrawn) for each in distributors) > 900)
    wait_until(worker, looks_stuck)
    write_licenses(RECORDINGS, COUNTRIES, expired=0)

    lines = []
    if "--restart" in sys.argv:
        worker.send_signal(signal.SIGTERM)
        worker.wait(30)
        lines.extend(worker.stdout)
        worker = start(stdout=subprocess.PIPE)

    stale = signs_of_life()
    reader = threading.Thread(target=lines.extend, args=[worker.stdout], daemon=True)
    reader.start()
    wait_until(worker, lambda: not any(each.withdrawn for each in distributors))
    assert all(now > then for now, then in zip(signs_of_life(), stale))
    worker.send_signal(signal.SIGTERM)
    assert worker.wait(30) == 0
    reader.join()

    printed = {line.decode().rstrip().partition(" ")[2] for line in lines}
    removals = {
        f"{name}: withdraw {notice['recording']} in {notice['country']}: done"
        for name, distributor in zip("ab", distributors)
        for notice in distributor.notices.values()
        if notice["status"] == "done" and notice["action"] == "withdraw"
    }
    assert removals and removals <= printed
finally:
    worker.kill()
