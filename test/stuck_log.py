#!/usr/bin/env python3
# A worker whose standard error is a full pipe gives no sign of life, and can still be stopped.
import os
import signal
import subprocess
import time

from fakes import PROGRAM, start, write_licenses

reader, writer = os.pipe()
os.set_blocking(writer, False)
os.write(writer, b"\n" * (1 << 20))
os.set_blocking(writer, True)

write_licenses(1, ["DE"], expired=0, more=[(1, "soon")])
subprocess.check_call([PROGRAM, "init", "--state", "state"])
worker = start(stderr=writer)
try:
    time.sleep(5)
    assert worker.poll() is None and not any(os.path.exists(f"state/{name}.alive") for name in "ab")
    worker.send_signal(signal.SIGTERM)
    assert worker.wait(30) == -signal.SIGTERM
finally:
    worker.kill()
