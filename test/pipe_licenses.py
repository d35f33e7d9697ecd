#!/usr/bin/env python3
# A named pipe in place of the license file has to be reported, and not waited on for ever.
import os
import select
import subprocess

from helpers import Worker

os.mkfifo("licenses.json")
with Worker(stderr=subprocess.PIPE) as worker:
    assert select.select([worker.process.stderr], [], [], 45)[0], "nobody was told"
    line = worker.process.stderr.readline().decode()
    assert "ALERT" in line and "the license file can't be read" in line, line
