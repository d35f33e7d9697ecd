#!/usr/bin/env python3
# A named pipe in place of the license file has to be reported, and not waited on for ever. No
# notice is opened, so nothing needs to listen at URL.
import os
import select
import subprocess

settings = {
    "DISTRIBUTOR_A_URL": os.environ["URL"] + "/a",
    "DISTRIBUTOR_A_TOKEN": "token-a",
    "DISTRIBUTOR_B_URL": os.environ["URL"] + "/b",
    "DISTRIBUTOR_B_TOKEN": "token-b",
}
os.mkfifo("licenses.json")
subprocess.check_call([os.environ["PROGRAM"], "init", "--state", "state"])
command = [os.environ["PROGRAM"], "run", "--licenses", "licenses.json", "--state", "state"]
worker = subprocess.Popen(command, env={**os.environ, **settings}, stderr=subprocess.PIPE, text=True)
try:
    assert select.select([worker.stderr], [], [], 45)[0], "nobody was told"
    line = worker.stderr.readline()
    assert "ALERT" in line and "the license file can't be read" in line, line
finally:
    worker.kill()
