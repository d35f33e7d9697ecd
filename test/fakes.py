# Both distributors, on real sockets. PORT and the port after it are free.
import http.server
import json
import os
import threading

PORT = int(os.environ["PORT"])
SETTINGS = {
    "DISTRIBUTOR_A_URL": f"http://127.0.0.1:{PORT}",
    "DISTRIBUTOR_A_TOKEN": "token-a",
    "DISTRIBUTOR_B_URL": f"http://127.0.0.1:{PORT + 1}",
    "DISTRIBUTOR_B_TOKEN": "token-b",
}


def start_distributors():
    return [Distributor(PORT), Distributor(PORT + 1)]


class Distributor(http.server.ThreadingHTTPServer):
    request_queue_size = 64

    def __init__(self, port):
        super().__init__(("127.0.0.1", port), Handler)
        self.lock = threading.Lock()
        self.notices = {}
        self.withdrawn = set()
        threading.Thread(target=self.serve_forever, daemon=True).start()

    def handle_error(self, request, address):
        pass  # The kill resets its connections.


class Handler(http.server.BaseHTTPRequestHandler):
    protocol_version = "HTTP/1.1"
    disable_nagle_algorithm = True

    # A notice is done once it's polled, and can be canceled until then.
    def respond(self):
        body = self.rfile.read(int(self.headers.get("Content-Length", 0)))
        notice_id = self.path.split("/")[2]
        with self.server.lock:
            notices = self.server.notices
            if self.command == "PUT":
                notices.setdefault(notice_id, {**json.loads(body), "status": "pending"})
            elif self.command == "POST":
                notices.setdefault(notice_id, {"status": "canceled"})

            notice = notices.get(notice_id, {"status": "unknown"})
            if notice["status"] == "pending" and self.command == "POST":
                notice["status"] = "canceled"
            elif notice["status"] == "pending" and self.command == "GET":
                notice["status"] = "done"
                withdrawn = self.server.withdrawn
                change = withdrawn.add if notice["action"] == "withdraw" else withdrawn.discard
                change((notice["recording"], notice["country"]))
            reply = json.dumps({"id": notice_id, "status": notice["status"]}).encode()

        self.send_response(200)
        self.send_header("Content-Length", str(len(reply)))
        self.end_headers()
        self.wfile.write(reply)

    do_GET = do_PUT = do_POST = respond

    def log_message(self, *args):
        pass
