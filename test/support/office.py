"""Starts the built program, and calls it as the people in an office would."""
import contextlib
import json
import os
import subprocess
import time
import urllib.error
import urllib.request

ADMIN_TOKEN = "the-admins-token-for-scripts"
PORT = int(os.environ["PORT"])
CLERK_ID, OFFICER_ID, SUPERVISOR_ID = 1, 2, 3  # the accounts that Office adds


def call(token, method, path, body=None, port=PORT):
    """Returns the reply's status and its JSON."""
    request = urllib.request.Request(
        f"http://127.0.0.1:{port}{path}",
        method=method,
        data=None if body is None else json.dumps(body, ensure_ascii=False).encode(),
        headers={"authorization": f"Bearer {token}", "content-type": "application/json"},
    )
    try:
        with urllib.request.urlopen(request, timeout=120) as reply:
            return reply.status, json.load(reply)
    except urllib.error.HTTPError as refusal:
        return refusal.code, json.load(refusal)


def ok(token, method, path, body=None):
    status, reply = call(token, method, path, body)
    assert status in (200, 201), (method, path, status, reply)
    return reply


def every(token, path):
    """Yields the items of each page."""
    page = ok(token, "GET", path)
    while True:
        yield from page["items"]
        if not page.get("next"):
            return
        page = ok(token, "GET", f"{path}{'&' if '?' in path else '?'}after={page['next']}")


@contextlib.contextmanager
def server(port=PORT):
    settings = dict(os.environ, ADMIN_TOKEN=ADMIN_TOKEN, PORT=str(port))
    with open(f"server-{port}.log", "w") as log:
        process = subprocess.Popen([os.environ["PROGRAM"]], env=settings, stdout=log, stderr=log)
    try:
        for _ in range(600):
            with contextlib.suppress(OSError):
                urllib.request.urlopen(f"http://127.0.0.1:{port}/healthz", timeout=5).close()
                break
            time.sleep(0.1)
        yield
    except BaseException:
        with open(f"server-{port}.log") as log:
            print("".join(log.readlines()[-10:]))
        raise
    finally:
        process.terminate()
        process.wait(60)


class Office:
    """A clerk, an officer and a supervisor, and the villages 1, 2 and 3."""

    def __init__(self):
        self.clerk, self.officer, self.supervisor = (
            ok(ADMIN_TOKEN, "POST", "/accounts", {"name": role, "role": role})["token"]
            for role in ("clerk", "officer", "supervisor")
        )
        for name in ("Amlapur", "Belgaon", "Chikhli"):
            ok(self.supervisor, "POST", "/villages", {"name": name})

    def propose(self, changes):
        return ok(self.clerk, "POST", "/proposals", {"changes": changes})["id"]

    def approve(self, proposal):
        return ok(self.officer, "POST", f"/proposals/{proposal}/approve", {"revision": 1})

    def enact(self, changes):
        for start in range(0, len(changes), 10):
            self.approve(self.propose(changes[start : start + 10]))


def open_file(file, name="Asha Devi"):
    pensioner = {"name": name, "born_on": "1950-04-02"}
    return {"type": "open", "file": file, "pensioner": pensioner, "village": 1}


def nominate(file, id_number, share, name="Ravi"):
    nominee = {"id_number": id_number, "name": name, "relation": name, "share": share}
    return {"type": "add_nominee", "file": file, "nominee": nominee}


def move(file, village):
    return {"type": "move", "file": file, "village": village}


def merge(duplicate, survivor):
    return {"type": "merge", "duplicate": duplicate, "survivor": survivor}


def unmerge(duplicate, survivor, nominees, grounds="Two people"):
    pair = {"duplicate": duplicate, "survivor": survivor}
    return {"type": "unmerge", **pair, "nominees": nominees, "grounds": grounds}
