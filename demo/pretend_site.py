"""A license service, its tools and a messenger, all on one port, to try the reclaimer against.

    python3 demo/pretend_site.py PORT

ann and bob have left sessions idle, and cy needs the licenses of both, for 20 seconds of work.
It stops by itself after ten minutes.
"""
import collections
import contextlib
import http.server
import json
import sys
import threading
import time


class Site:
    def __init__(self, work_seconds=20):
        self.work_seconds = work_seconds
        self.free = collections.Counter()
        self.held = {}
        self.queue = []
        self.reservations = {}
        self.working_until = {}
        self.tools = {}
        self.messages = []
        self.lock = threading.Lock()

    def add_idle(self, session, owner, licenses):
        self.held[session] = licenses
        self.tools[session] = {
            "owner": owner, "state": "running", "activity": 0,
            "last_used": time.monotonic() - 3600, "licenses": licenses,
        }

    def enqueue(self, session, user, needs):
        self.queue.append({"session": session, "user": user, "needs": needs})

    def check_out(self, session, needs):
        usable = self.free + self.reservations.get(session, {}).get("so_far", collections.Counter())
        if any(usable[kind] < number for kind, number in needs.items()):
            return False
        self.unreserve(session)
        self.free.subtract(needs)
        self.held[session] = needs
        return True

    def check_in(self, session):
        given_up = collections.Counter(self.held.pop(session, {}))
        self.free.update(given_up)
        for reservation in self.reservations.values():
            if session in reservation["from"]:
                given_up -= self.set_aside(reservation, given_up)
        self.serve_queue()

    def set_aside(self, reservation, at_most):
        taken = at_most & self.free & (reservation["needs"] - reservation["so_far"])
        self.free.subtract(taken)
        reservation["so_far"] += taken
        return taken

    def reserve(self, session, needs, sources, seconds):
        self.unreserve(session)
        reservation = self.reservations[session] = {
            "needs": collections.Counter(needs), "from": sources,
            "so_far": collections.Counter(), "until": time.monotonic() + seconds,
        }
        coming = collections.Counter()
        for source in sources:
            coming.update(self.held.get(source, {}))
        self.set_aside(reservation, reservation["needs"] - coming)

    def unreserve(self, session):
        if session in self.reservations:
            self.free.update(self.reservations.pop(session)["so_far"])

    def serve_queue(self):
        for waiter in list(self.queue):
            if self.check_out(waiter["session"], waiter["needs"]):
                self.queue.remove(waiter)
                self.working_until[waiter["session"]] = time.monotonic() + self.work_seconds

    def respond(self, path, call):
        now = time.monotonic()
        for session in [session for session, end in self.working_until.items() if end <= now]:
            del self.working_until[session]
            self.check_in(session)
        for session in [session for session, it in self.reservations.items() if it["until"] <= now]:
            self.unreserve(session)
            self.serve_queue()

        if path == "/licenses":
            reserved = {session: it["so_far"] for session, it in self.reservations.items()}
            return 200, {"free": self.free, "held": self.held, "queue": self.queue, "reserved": reserved}
        if path == "/sessions":
            return 200, {"sessions": {
                session: {
                    "owner": tool["owner"], "state": tool["state"], "activity": tool["activity"],
                    "idle_seconds": int(now - tool["last_used"]),
                } for session, tool in self.tools.items()
            }}
        if path == "/messages":
            self.messages.append(call)
            return 200, {}

        session = call.get("session")
        if path == "/reserve":
            self.reserve(session, call["needs"], call["from"], call["seconds"])
            self.serve_queue()
            return 200, {}
        if path == "/unreserve":
            self.unreserve(session)
            self.serve_queue()
            return 200, {}

        tool = self.tools.get(session)
        if tool and path == "/save":
            return 200, {"checkpoint": f"{session}-{tool['activity']}.chk"}
        if tool and path == "/release":
            if call["activity"] != tool["activity"]:
                return 409, {}
            tool["state"] = "parked"
            self.check_in(session)
            return 200, {}
        if tool and path == "/resume":
            if tool["state"] == "parked":
                if not self.check_out(session, tool["licenses"]):
                    return 409, {}
                tool.update(state="running", activity=tool["activity"] + 1, last_used=now)
            return 200, {}
        return 404, {}


def serve(site, port):
    class Handler(http.server.BaseHTTPRequestHandler):
        # A watcher that's killed hangs up in the middle of its calls. That mustn't print a traceback:
        # Python aborts if one of these threads is writing to stderr when the script ends.
        def handle(self):
            with contextlib.suppress(ConnectionError):
                super().handle()

        def do_POST(self):
            length = int(self.headers.get("Content-Length", 0))
            sent = self.rfile.read(length)
            if len(sent) < length:
                raise ConnectionAbortedError
            call = json.loads(sent or "{}")
            with site.lock:
                status, reply = site.respond(self.path, call)
                body = json.dumps(reply).encode()
            self.send_response(status)
            self.send_header("Content-Length", str(len(body)))
            self.end_headers()
            self.wfile.write(body)

        do_GET = do_POST

        def log_message(self, *_):
            pass

    class Server(http.server.ThreadingHTTPServer):
        request_queue_size = 4096

    threading.Thread(target=Server(("127.0.0.1", port), Handler).serve_forever, daemon=True).start()


def small_team(work_seconds=20):
    site = Site(work_seconds)
    site.add_idle("ann-1", "ann", {"sim": 1})
    site.add_idle("bob-1", "bob", {"wave": 1})
    site.add_idle("dee-1", "dee", {"lint": 1})
    site.enqueue("cy-1", "cy", {"sim": 1, "wave": 1})
    return site


if __name__ == "__main__":
    serve(small_team(), int(sys.argv[1]))
    time.sleep(600)
