"""Runs the built program and sends it many requests, for the scripts that fill its memory."""
import contextlib
import ctypes
import itertools
import json
import os
import platform
import secrets
import socket
import struct
import subprocess
import sys
import tempfile
import time
from collections import Counter

APP_TOKEN = secrets.token_hex(32)
ENV = {**os.environ, "APP_TOKEN": APP_TOKEN, "TOKEN_KEY": secrets.token_hex(32)}
DAY = 86_400


class Server:
    """A server with a data folder of its own, for one `with` block."""

    def __init__(self, **settings):
        self.data = tempfile.TemporaryDirectory()
        self.settings = {**ENV, "DATA": self.data.name, **settings}
        self.days_ahead = 0

    def __enter__(self):
        self.process = subprocess.Popen([self.settings["PROGRAM"]], env=self.settings,
                                        stdout=subprocess.PIPE, stderr=subprocess.DEVNULL)
        assert self.process.stdout.readline().startswith(b"ready")
        if self.days_ahead:
            self.move_clock(0)
        return self

    def __exit__(self, *_):
        self.kill()
        self.data.cleanup()

    def kill(self):
        self.process.kill()
        self.process.wait()

    def restart(self, **settings):
        self.kill()
        self.settings.update(settings)
        self.__enter__()

    def move_clock(self, days):
        """The program is linked statically, so this replaces `clock_gettime` in its own vDSO."""
        self.days_ahead += days
        ours = ctypes.cast(ctypes.CDLL("linux-vdso.so.1").clock_gettime, ctypes.c_void_p).value
        start, end = vdso_of(self.process.pid)
        entry, spare = start + ours - vdso_of("self")[0], end - 32

        # mov eax, SYS_clock_gettime; syscall; test edi, edi; jnz done; add [rsi], seconds; done: ret
        code = bytes.fromhex("b8e4000000 0f05 85ff 7507 488106") + struct.pack("<i", self.days_ahead * DAY) + b"\xc3"
        with open(f"/proc/{self.process.pid}/mem", "r+b", buffering=0) as memory:
            os.pwrite(memory.fileno(), code, spare)
            os.pwrite(memory.fileno(), b"\xe9" + struct.pack("<i", spare - entry - 5), entry)  # jmp


def vdso_of(pid):
    with open(f"/proc/{pid}/maps") as maps:
        return [int(bound, 16) for bound in next(line for line in maps if "[vdso]" in line).split()[0].split("-")]


def skip_unless_the_clock_can_move():
    if (platform.system(), platform.machine()) != ("Linux", "x86_64"):
        with open(os.environ.get("SKIP_FILE", "/dev/stderr"), "w") as reason:
            reason.write("Moving a server's clock needs Linux on x86-64.\n")
        sys.exit(0)


def post(path, token, body=None, headers=""):
    """Returns a request, for `send` or `send_all`."""
    text = json.dumps(body) if body else ""
    return (f"POST {path} HTTP/1.1\r\nhost: localhost\r\nauthorization: Bearer {token}\r\n{headers}"
            f"content-type: application/json\r\ncontent-length: {len(text)}\r\n\r\n{text}")


def account(user):
    return f"GET /account?user={user} HTTP/1.1\r\nhost: localhost\r\nauthorization: Bearer {APP_TOKEN}\r\n\r\n"


def sign_in(user, device="phone", location=None, has_key=False):
    headers = f"idempotency-key: {name(36)}\r\n" if has_key else ""
    return post("/sessions", APP_TOKEN, {"user": user, "device": device, "location": location}, headers)


def renew(grant, location=None):
    return post("/renew", grant["renewal_token"], location and {"location": location})


def end_all(user):
    return post("/account/end-all", APP_TOKEN, {"user": user, "reason": "password_changed"})


def end_others(grant):
    return post("/sessions/end-others", grant["access_token"])


def lock(user):
    return post("/account/lock", APP_TOKEN, {"user": user})


def unlock(user):
    return post("/account/unlock", APP_TOKEN, {"user": user})


def name(size):
    return secrets.token_hex(size)[:size]


def read_reply(stream):
    first_line = stream.readline()
    assert first_line, "there was no reply"
    status, size = int(first_line.split()[1]), 0
    while line := stream.readline().strip():
        if line.lower().startswith(b"content-length:"):
            size = int(line.split(b":")[1])

    return status, json.loads(stream.read(size) or "null")


def send_all(requests, connections=16):
    """Returns each request's status and body, in order. It has one on its way on each connection."""
    requests, replies = iter(requests), []
    with contextlib.ExitStack() as stack:
        sockets = [stack.enter_context(socket.create_connection(("127.0.0.1", int(ENV["PORT"])), 60))
                   for _ in range(connections)]
        streams = [stack.enter_context(it.makefile("rb")) for it in sockets]
        while batch := list(itertools.islice(requests, connections)):
            for connection, request in zip(sockets, batch):
                connection.sendall(request.encode())
            replies += [read_reply(stream) for stream in streams[:len(batch)]]

    return replies


def send(request):
    return send_all([request], 1)[0]


def expect(got, wanted):
    assert got == wanted, got


def expect_all(status, requests, connections=16):
    """Returns the bodies."""
    replies = send_all(requests, connections)
    statuses = Counter(got for got, _ in replies)
    assert set(statuses) <= {status}, statuses
    return [body for _, body in replies]


def until_refused(status, requests):
    """Sends requests until some get 507, and returns the bodies of those that got `status`."""
    requests, bodies = iter(requests), []
    while replies := send_all(itertools.islice(requests, 256)):
        statuses = Counter(got for got, _ in replies)
        assert set(statuses) <= {status, 507}, statuses
        bodies += [body for got, body in replies if got == status]
        if 507 in statuses:
            break

    return bodies


def fill(size=256, most=1_000_000):
    """Signs in new users whose names have this size, and returns their grants."""
    return until_refused(201, (sign_in(name(size), name(size)) for _ in range(most)))


def devices(user, count):
    return expect_all(201, (sign_in(user, name(256)) for _ in range(count)))


def refusals(grants):
    """Returns the reasons for which their renewal tokens have to be refused."""
    return {body["error"] for body in expect_all(401, map(renew, grants))}


def within_two_minutes(condition):
    give_up_at = time.monotonic() + 120
    while not condition():
        assert time.monotonic() < give_up_at, "it took too long"
        time.sleep(1)


def expect_deleted(grants):
    within_two_minutes(lambda: refusals(grants[::100] + grants[-1:]) == {"unknown_session"})
