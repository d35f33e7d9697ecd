#!/usr/bin/env python3
# A worker whose standard error is a full pipe gives no sign of life, and can still be stopped.
import os
import signal
import time

from helpers import Worker, alive_files, write_licenses

reader, writer = os.pipe()
os.set_blocking(writer, False)
os.write(writer, b"\n" * (1 << 20))
os.set_blocking(writer, True)

write_licenses(1, ["DE"], expired=0, more=[(1, "soon")])
with Worker(stderr=writer) as worker:
    time.sleep(5)
    assert worker.is_running() and not any(map(os.path.exists, alive_files()))
    assert worker.stop() == -signal.SIGTERM
