#!/usr/bin/env python3
# A worker whose output nobody reads gets stuck. Monitoring has to be able to see that, and no line
# may be lost. With --restart the stuck worker is stopped and started, as monitoring might do.
import subprocess
import sys
import threading
import time

from fakes import start_distributors
from helpers import Worker, signs_of_life, write_licenses

RECORDINGS = 1000


def looks_stuck():
    before = signs_of_life()
    time.sleep(5)
    return signs_of_life() == before


distributors = start_distributors()
write_licenses(RECORDINGS, ["DE", "FR"], expired=RECORDINGS)
with Worker(stdout=subprocess.PIPE) as worker:
    worker.wait_until(lambda: all(each.notices for each in distributors))
    assert not looks_stuck()

    # The pipe holds about 1,000 lines. Before that, a slow round mustn't pass for a stuck one.
    worker.wait_until(lambda: sum(len(each.withdrawn) for each in distributors) > 900)
    worker.wait_until(looks_stuck)
    write_licenses(RECORDINGS, ["DE", "FR"], expired=0)

    lines = []
    if "--restart" in sys.argv:
        worker.stop()
        lines.extend(worker.process.stdout)
        worker.start(stdout=subprocess.PIPE)

    stale = signs_of_life()
    reader = threading.Thread(target=lines.extend, args=[worker.process.stdout], daemon=True)
    reader.start()
    worker.wait_until(lambda: not any(each.withdrawn for each in distributors))
    assert all(now > then for now, then in zip(signs_of_life(), stale))
    assert worker.stop() == 0
    reader.join()

    printed = {line.decode().rstrip().partition(" ")[2] for line in lines}
    removals = {
        f"{name}: withdraw {notice['recording']} in {notice['country']}: done"
        for name, distributor in zip("ab", distributors)
        for notice in distributor.notices.values()
        if notice["status"] == "done" and notice["action"] == "withdraw"
    }
    assert removals and removals <= printed
