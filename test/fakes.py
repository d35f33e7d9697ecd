# What the scripts share: two distributors on real sockets, a catalog, a log and the built worker.
# PROGRAM is its path, and PORT and the port after it are free.
import http.server
import json
import os
import resource
import subprocess
import threading
import time

PROGRAM = os.environ["PROGRAM"]
PORT = int(os.environ["PORT"])


class Distributor(http.server.ThreadingHTTPServer):
    request_queue_size = 64

    def __init__(self, port):
        super().__init__(("127.0.0.1", port), Handler)
        self.lock = threading.Lock()
        self.notices = {}
        self.withdrawn = set()
        threading.Thread(target=self.serve_forever, daemon=True).start()

    def handle_error(self, request, address):
        pass  # The kill resets its connections.


class Handler(http.server.BaseHTTPRequestHandler):
    protocol_version = "HTTP/1.1"
    disable_nagle_algorithm = True

    # A notice is done once it's polled, and can be canceled until then.
    def respond(self):
        body = self.rfile.read(int(self.headers.get("Content-Length", 0)))
        notice_id = self.path.split("/")[2]
        with self.server.lock:
            notices = self.server.notices
            if self.command == "PUT":
                notices.setdefault(notice_id, {**json.loads(body), "status": "pending"})
            elif self.command == "POST":
                notices.setdefault(notice_id, {"status": "canceled"})

            notice = notices.get(notice_id, {"status": "unknown"})
            if notice["status"] == "pending" and self.command == "POST":
                notice["status"] = "canceled"
            elif notice["status"] == "pending" and self.command == "GET":
                notice["status"] = "done"
                withdrawn = self.server.withdrawn
                change = withdrawn.add if notice["action"] == "withdraw" else withdrawn.discard
                change((notice["recording"], notice["country"]))
            reply = json.dumps({"id": notice_id, "status": notice["status"]}).encode()

        self.send_response(200)
        self.send_header("Content-Length", str(len(reply)))
        self.end_headers()
        self.wfile.write(reply)

    do_GET = do_PUT = do_POST = respond

    def log_message(self, *args):
        pass


# A log that can be stopped from growing, by a limit on the size of the worker's files. It starts out
# larger than a ledger, so those can still be saved.
class LogFile:
    EARLIER = "earlier\n" * 100_000

    def __init__(self, path):
        self.file = open(path, "a")
        self.file.write(self.EARLIER)
        self.file.flush()

    def leave_room(self, worker, room):
        size = os.path.getsize(self.file.name) + room
        resource.prlimit(worker.pid, resource.RLIMIT_FSIZE, (size, resource.RLIM_INFINITY))

    def let_grow(self, worker):
        resource.prlimit(worker.pid, resource.RLIMIT_FSIZE, (resource.RLIM_INFINITY, resource.RLIM_INFINITY))

    def text(self):
        return open(self.file.name).read()[len(self.EARLIER):]


def recording(number):
    return f"GBAYE{number:07}"


# `more` has a number and a last day for each further license.
def write_licenses(recordings, countries, expired, more=()):
    last_days = [(number, "2000-12-31" if number < expired else "9999-12-31") for number in range(recordings)]
    licenses = [
        {"recording": recording(number), "countries": countries, "first_day": "2000-01-01", "last_day": last_day}
        for number, last_day in [*last_days, *more]
    ]
    with open("licenses.new", "w") as file:
        json.dump({"licenses": licenses}, file)
    os.rename("licenses.new", "licenses.json")


def start(stdout=subprocess.DEVNULL, stderr=None, options=()):
    settings = {
        "DISTRIBUTOR_A_URL": f"http://127.0.0.1:{PORT}",
        "DISTRIBUTOR_A_TOKEN": "token-a",
        "DISTRIBUTOR_B_URL": f"http://127.0.0.1:{PORT + 1}",
        "DISTRIBUTOR_B_TOKEN": "token-b",
    }
    command = [PROGRAM, "run", "--licenses", "licenses.json", "--state", "state", *options]
    return subprocess.Popen(command, env={**os.environ, **settings}, stdout=stdout, stderr=stderr)


def wait_until(worker, condition, seconds=300):
    deadline = time.monotonic() + seconds
    while not condition():
        assert worker.poll() is None, "the worker has exited"
        assert time.monotonic() < deadline, "the worker took too long"
        time.sleep(0.5)
