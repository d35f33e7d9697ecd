#!/usr/bin/env python3
# A closed pipe on standard output ends the worker by SIGPIPE, as it does any other program.
import signal
import subprocess

from fakes import PORT, PROGRAM, Distributor, start, write_licenses

distributors = [Distributor(PORT), Distributor(PORT + 1)]
write_licenses(1, ["DE"], expired=1)
subprocess.check_call([PROGRAM, "init", "--state", "state"])
worker = start(stdout=subprocess.PIPE)
try:
    worker.stdout.close()
    assert worker.wait(60) == -signal.SIGPIPE
finally:
    worker.kill()
