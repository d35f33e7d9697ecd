# What the scripts share: a catalog, the built program's commands, its worker and a log.
import json
import os
import resource
import signal
import subprocess
import time

from fakes import SETTINGS

PROGRAM = os.environ["PROGRAM"]
COUNTRIES = "AR AT AU BE BR CA CH DE DK ES FI FR GB IE IT JP MX NL SE US".split()


def recording(number):
    return f"GBAYE{number:07}"


def license(number, countries, last_day):
    return {"recording": recording(number), "countries": countries, "first_day": "2000-01-01", "last_day": last_day}


# `more` has a number and a last day for each further license.
def write_licenses(recordings, countries, expired, more=()):
    last_days = [(number, "2000-12-31" if number < expired else "9999-12-31") for number in range(recordings)]
    licenses = [license(number, countries, last_day) for number, last_day in [*last_days, *more]]
    with open("licenses.new", "w") as file:
        json.dump({"licenses": licenses}, file)
    os.rename("licenses.new", "licenses.json")


def command(*words):
    return subprocess.run([PROGRAM, *words, "--state", "state"], text=True, capture_output=True, timeout=30)


# Runs a command that has to succeed.
def output_of(*words):
    result = command(*words)
    assert result.returncode == 0, result
    return result.stdout


def alive_files():
    return [f"state/{name}.alive" for name in "ab"]


def signs_of_life():
    return [os.stat(path).st_mtime_ns for path in alive_files()]


# `with Worker() as worker` makes the state folder and starts a worker, which is killed at the end.
class Worker:
    def __init__(self, **how):
        output_of("init")
        self.start(**how)

    def __enter__(self):
        return self

    def __exit__(self, *failure):
        self.kill()

    def start(self, stdout=subprocess.DEVNULL, stderr=None, options=()):
        words = [PROGRAM, "run", "--licenses", "licenses.json", "--state", "state", *options]
        self.process = subprocess.Popen(words, env={**os.environ, **SETTINGS}, stdout=stdout, stderr=stderr)

    def kill(self):
        self.process.kill()
        self.process.wait()

    # Sends SIGTERM, and returns the exit code.
    def stop(self):
        self.process.send_signal(signal.SIGTERM)
        return self.process.wait(30)

    def is_running(self):
        return self.process.poll() is None

    def wait_until(self, condition, seconds=300):
        deadline = time.monotonic() + seconds
        while not condition():
            assert self.is_running(), "the worker has exited"
            assert time.monotonic() < deadline, "the worker took too long"
            time.sleep(0.5)


# A log that can be stopped from growing, by a limit on the size of the worker's files. It starts out
# larger than a ledger, so those can still be saved.
class LogFile:
    EARLIER = "earlier\n" * 100_000

    def __init__(self, path):
        self.file = open(path, "a")
        self.file.write(self.EARLIER)
        self.file.flush()

    def leave_room(self, worker, room):
        size = os.path.getsize(self.file.name) + room
        resource.prlimit(worker.process.pid, resource.RLIMIT_FSIZE, (size, resource.RLIM_INFINITY))

    def let_grow(self, worker):
        resource.prlimit(worker.process.pid, resource.RLIMIT_FSIZE, (resource.RLIM_INFINITY, resource.RLIM_INFINITY))

    def text(self):
        return open(self.file.name).read()[len(self.EARLIER):]
