"""Runs the built program and speaks HTTP to it, for every script in test/ and slow/.

A function that's named for a route, such as `sign_in`, only builds a request. To send requests:
- `send` sends one, on a connection of its own. Call it from a pool's threads to race them.
- `send_all` sends them in rounds, and waits for a round's replies before it starts the next.
- `send_steadily` sends each connection's next request as soon as its last is answered.
"""
import contextlib
import ctypes
import itertools
import json
import os
import platform
import secrets
import socket
import struct
import subprocess
import sys
import tempfile
import time
from collections import Counter
from concurrent.futures import ThreadPoolExecutor
from urllib.parse import quote

APP_TOKEN = secrets.token_hex(32)
ENV = {**os.environ, "APP_TOKEN": APP_TOKEN, "TOKEN_KEY": secrets.token_hex(32)}
DAY = 86_400


# The server

class Server:
    """Runs the program for one `with` block, and then kills it. Without DATA, it gets a new folder."""

    def __init__(self, shows_log=False, **settings):
        self.data = tempfile.TemporaryDirectory()
        self.settings = {**ENV, "DATA": self.data.name, **settings}
        self.log = None if shows_log else subprocess.DEVNULL
        self.days_ahead = 0

    def __enter__(self):
        self.process = subprocess.Popen([self.settings["PROGRAM"]], env=self.settings,
                                        stdout=subprocess.PIPE, stderr=self.log)
        try:
            assert self.process.stdout.readline().startswith(b"ready")
            if self.days_ahead:
                self.move_clock(0)
        except BaseException:
            self.kill()
            raise
        return self

    def __exit__(self, *_):
        self.kill()
        self.data.cleanup()

    def kill(self):
        self.process.kill()
        self.process.wait()

    def restart(self, **settings):
        self.kill()
        self.settings.update(settings)
        self.__enter__()

    def move_clock(self, days):
        """The program is linked statically, so this replaces `clock_gettime` in its own vDSO."""
        self.days_ahead += days
        ours = ctypes.cast(ctypes.CDLL("linux-vdso.so.1").clock_gettime, ctypes.c_void_p).value
        start, end = vdso_of(self.process.pid)
        entry, spare = start + ours - vdso_of("self")[0], end - 32

        # mov eax, SYS_clock_gettime; syscall; test edi, edi; jnz done; add [rsi], seconds; done: ret
        code = bytes.fromhex("b8e4000000 0f05 85ff 7507 488106") + struct.pack("<i", self.days_ahead * DAY) + b"\xc3"
        with open(f"/proc/{self.process.pid}/mem", "r+b", buffering=0) as memory:
            os.pwrite(memory.fileno(), code, spare)
            os.pwrite(memory.fileno(), b"\xe9" + struct.pack("<i", spare - entry - 5), entry)  # jmp


def run_until_exit(**settings):
    """For settings that have to stop the program. Returns its exit code and what it printed."""
    return subprocess.run([ENV["PROGRAM"]], env={**ENV, **settings}, capture_output=True, text=True, timeout=30)


def vdso_of(pid):
    with open(f"/proc/{pid}/maps") as maps:
        return [int(bound, 16) for bound in next(line for line in maps if "[vdso]" in line).split()[0].split("-")]


def skip_unless_the_clock_can_move():
    if (platform.system(), platform.machine()) != ("Linux", "x86_64"):
        with open(os.environ.get("SKIP_FILE", "/dev/stderr"), "w") as reason:
            reason.write("Moving a server's clock needs Linux on x86-64.\n")
        sys.exit(0)


# Building requests

def http_request(method, path, token, body=None, headers=""):
    text = json.dumps(body) if body else ""
    return (f"{method} {path} HTTP/1.1\r\nhost: localhost\r\nauthorization: Bearer {token}\r\n{headers}"
            f"content-type: application/json\r\ncontent-length: {len(text)}\r\n\r\n{text}")


def sign_in(user, device="phone", location=None, key=None, token=APP_TOKEN):
    body = {"user": user, "device": device, "location": location}
    return http_request("POST", "/sessions", token, body, f"idempotency-key: {key}\r\n" if key else "")


def renew(grant, location=None):
    return http_request("POST", "/renew", grant["renewal_token"], location and {"location": location})


def identify(grant):
    return http_request("GET", "/session", grant["access_token"])


def listing(grant, cursor=""):
    return http_request("GET", f"/sessions?from={cursor}", grant["access_token"])


def end_others(grant):
    return http_request("POST", "/sessions/end-others", grant["access_token"])


def account(user):
    return http_request("GET", f"/account?user={quote(user)}", APP_TOKEN)


def end_by_support(user, grant):
    return http_request("POST", "/account/end", APP_TOKEN, {"user": user, "session_id": grant["session_id"]})


def end_all(user, **fields):
    return http_request("POST", "/account/end-all", APP_TOKEN, {"user": user, "reason": "password_changed", **fields})


def lock(user):
    return http_request("POST", "/account/lock", APP_TOKEN, {"user": user})


def unlock(user):
    return http_request("POST", "/account/unlock", APP_TOKEN, {"user": user})


def name(size):
    return secrets.token_hex(size)[:size]


# Sending requests. A reply is its status and its body.

class Connection:
    """Stays open for one `with` block."""

    def __enter__(self):
        self.socket = socket.create_connection(("127.0.0.1", int(ENV["PORT"])), timeout=30)
        self.stream = self.socket.makefile("rb")
        return self

    def __exit__(self, *_):
        self.stream.close()
        self.socket.close()

    def write(self, request):
        self.socket.sendall(request.encode())

    def read_reply(self):
        first_line = self.stream.readline()
        assert first_line, "there was no reply"
        status, size = int(first_line.split()[1]), 0
        while line := self.stream.readline().strip():
            if line.lower().startswith(b"content-length:"):
                size = int(line.split(b":")[1])

        return status, json.loads(self.stream.read(size) or "null")

    def send(self, request):
        self.write(request)
        return self.read_reply()


def send(request):
    with Connection() as connection:
        return connection.send(request)


def send_all(requests, connections=16):
    """Returns the replies, in order. Each round has one request on each connection."""
    requests, replies = iter(requests), []
    with contextlib.ExitStack() as stack:
        opened = [stack.enter_context(Connection()) for _ in range(connections)]
        while batch := list(itertools.islice(requests, connections)):
            for connection, request in zip(opened, batch):
                connection.write(request)
            replies += [connection.read_reply() for connection in opened[:len(batch)]]

    return replies


def send_steadily(requests, connections):
    """Shares a list of requests among the connections. Returns how many replies had each status."""
    def send_share(first):
        with Connection() as connection:
            return Counter(connection.send(request)[0] for request in requests[first::connections])

    with ThreadPoolExecutor(connections) as pool:
        return sum(pool.map(send_share, range(connections)), Counter())


# Steps that the scripts share

def expect(got, wanted):
    assert got == wanted, got


def expect_one(status, request):
    """Returns the body."""
    got, body = send(request)
    assert got == status, (got, body)
    return body


def expect_each(status, requests, pool):
    """Returns the bodies. Each of the pool's threads has one request on its way, on a new connection."""
    return list(pool.map(lambda request: expect_one(status, request), requests))


def expect_all(status, requests, connections=16):
    """Returns the bodies. It sends the requests in rounds."""
    replies = send_all(requests, connections)
    statuses = Counter(got for got, _ in replies)
    assert set(statuses) <= {status}, statuses
    return [body for _, body in replies]


def until_refused(status, requests):
    """Sends requests until some get 507, and returns the bodies of those that got `status`."""
    requests, bodies = iter(requests), []
    while replies := send_all(itertools.islice(requests, 256)):
        statuses = Counter(got for got, _ in replies)
        assert set(statuses) <= {status, 507}, statuses
        bodies += [body for got, body in replies if got == status]
        if 507 in statuses:
            break

    return bodies


def fill(size=256, most=1_000_000):
    """Signs in new users whose names have this size, and returns their grants."""
    return until_refused(201, (sign_in(name(size), name(size)) for _ in range(most)))


def devices(user, count):
    return expect_all(201, (sign_in(user, name(256)) for _ in range(count)))


def pages(grant):
    """Follows the cursors to the end of the device's list."""
    found = [expect_one(200, listing(grant))]
    while (cursor := found[-1]["next"]) is not None:
        found.append(expect_one(200, listing(grant, cursor)))

    return found


def refusals(grants):
    """Returns the reasons for which their renewal tokens have to be refused."""
    return {body["error"] for body in expect_all(401, map(renew, grants))}


def within_two_minutes(condition):
    give_up_at = time.monotonic() + 120
    while not condition():
        assert time.monotonic() < give_up_at, "it took too long"
        time.sleep(1)


def expect_deleted(grants):
    within_two_minutes(lambda: refusals(grants[::100] + grants[-1:]) == {"unknown_session"})
