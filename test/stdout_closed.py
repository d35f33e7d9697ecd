#!/usr/bin/env python3
# A closed pipe on standard output ends the worker by SIGPIPE, as it does any other program.
import signal
import subprocess

from fakes import start_distributors
from helpers import Worker, write_licenses

start_distributors()
write_licenses(1, ["DE"], expired=1)
with Worker(stdout=subprocess.PIPE) as worker:
    worker.process.stdout.close()
    assert worker.process.wait(60) == -signal.SIGPIPE
