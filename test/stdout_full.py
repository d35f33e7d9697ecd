#!/usr/bin/env python3
# Standard output goes to a file that can't grow for a while, and so breaks off halfway through a
# line. No line may be lost. With --restart the worker is killed meanwhile, and later started again.
import re
import sys

from fakes import start_distributors
from helpers import LogFile, Worker, recording, write_licenses


def said(words):
    return all(re.search(f"Z {words.format(name)}", open("log").read()) for name in "ab")


def removals(count):
    return [f"{name}: withdraw {recording(number)} in DE: done" for name in "ab" for number in range(count)]


start_distributors()
write_licenses(3, ["DE"], expired=0)
output = LogFile("output")
with Worker(stdout=output.file, stderr=open("log", "a")) as worker:
    output.leave_room(worker, 30)
    write_licenses(3, ["DE"], expired=1)
    worker.wait_until(lambda: said("ALERT {}: .*output"), seconds=60)
    assert len(output.text()) == 30

    if "--restart" in sys.argv:
        worker.kill()
        worker.start(stdout=output.file)
    else:
        output.let_grow(worker)
        worker.wait_until(lambda: said("RESOLVED {}: .*output"))

    write_licenses(3, ["DE"], expired=3)
    worker.wait_until(lambda: output.text().count(": done\n") == 6)
    assert worker.stop() == 0

    fragment, *lines = output.text().splitlines()
    assert len(fragment) == 30 and sorted(line.partition("Z ")[2] for line in lines) == removals(3), lines
