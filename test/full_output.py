#!/usr/bin/env python3
# Standard output goes to a file that can't grow for a while, and so breaks off halfway through a
# line. No line may be lost. With --restart the worker is killed meanwhile, and later started again.
import re
import signal
import subprocess
import sys

from fakes import PORT, PROGRAM, Distributor, LogFile, recording, start, wait_until, write_licenses


def said(words):
    return all(re.search(f"Z {words.format(name)}", open("log").read()) for name in "ab")


def removals(count):
    return [f"{name}: withdraw {recording(number)} in DE: done" for name in "ab" for number in range(count)]


distributors = [Distributor(PORT), Distributor(PORT + 1)]
write_licenses(3, ["DE"], expired=0)
subprocess.check_call([PROGRAM, "init", "--state", "state"])
output = LogFile("output")
worker = start(stdout=output.file, stderr=open("log", "a"))
try:
    output.leave_room(worker, 30)
    write_licenses(3, ["DE"], expired=1)
    wait_until(worker, lambda: said("ALERT {}: .*output"), seconds=60)
    assert len(output.text()) == 30

    if "--restart" in sys.argv:
        worker.kill()
        worker.wait()
        worker = start(stdout=output.file)
    else:
        output.let_grow(worker)
        wait_until(worker, lambda: said("RESOLVED {}: .*output"))

    write_licenses(3, ["DE"], expired=3)
    wait_until(worker, lambda: output.text().count(": done\n") == 6)
    worker.send_signal(signal.SIGTERM)
    assert worker.wait(30) == 0

    fragment, *lines = output.text().splitlines()
    assert len(fragment) == 30 and sorted(line.partition("Z ")[2] for line in lines) == removals(3), lines
finally:
    worker.kill()
