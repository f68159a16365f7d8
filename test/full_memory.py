#!/usr/bin/env python3
"""Takes back large accounts, on a server whose memory is too full for sign-ins.

The largest take a few minutes: PROGRAM=tmp/main PORT=8091 test/full_memory.py 1000
"""
import contextlib
import http.client
import itertools
import json
import os
import secrets
import subprocess
import sys
import tempfile
from concurrent.futures import ThreadPoolExecutor
from urllib.parse import quote

APP_TOKEN = secrets.token_hex(32)
DEVICES = int(sys.argv[1]) if sys.argv[1:] else 96
ENV = {**os.environ, "APP_TOKEN": APP_TOKEN, "TOKEN_KEY": secrets.token_hex(32), "MAX_DEVICES": str(DEVICES),
       "STET_MEMORY": f"{DEVICES // 2}M"}  # the least that README.md asks for
WORKERS = 16


def call(method, path, token, body=None):
    headers = {"authorization": f"Bearer {token}", "content-type": "application/json"}
    connection = http.client.HTTPConnection("127.0.0.1", int(ENV["PORT"]), timeout=60)
    with contextlib.closing(connection):
        connection.request(method, path, body and json.dumps(body), headers)
        reply = connection.getresponse()
        return reply.status, json.loads(reply.read() or "null")


def longest(name):
    return name.ljust(256, "\x01")  # Each of these takes six bytes in JSON.


def sign_in(user):
    return call("POST", "/sessions", APP_TOKEN, {"user": user, "device": longest("phone")})


def act(action, user, **fields):
    return call("POST", f"/account/{action}", APP_TOKEN, {"user": user, **fields})


def expect(got, wanted):
    assert got == wanted, got


def fill_memory(pool):
    def one_share(_):
        statuses = (sign_in(longest(secrets.token_hex(8)))[0] for _ in range(100_000))
        return next(itertools.dropwhile(lambda status: status == 201, statuses))

    expect(set(pool.map(one_share, range(WORKERS))), {507})


def every_call_works(pool):
    ann, bo, cy = people = [longest(name) for name in ["ann", "bo", "cy"]]
    grants = {user: [grant for _, grant in pool.map(sign_in, [user] * DEVICES)] for user in people}
    for request, reply in [
        (lambda: act("lock", ann), (200, {"ended": DEVICES})),
        (lambda: sign_in(ann)[0], 403),
        (lambda: call("GET", f"/account?user={quote(bo)}", APP_TOKEN)[0], 200),
        (lambda: act("end", bo, session_id=grants[bo][0]["session_id"]), (204, None)),
        (lambda: act("end-all", bo, reason="password_changed"), (200, {"ended": DEVICES - 1})),
        (lambda: call("POST", "/sessions/end-others", grants[cy][0]["access_token"]),
         (200, {"ended": DEVICES - 1})),
        (lambda: act("lock", longest("stranger")), (200, {"ended": 0})),
        (lambda: act("unlock", ann), (204, None)),
    ]:
        fill_memory(pool)
        expect(request(), reply)


with tempfile.TemporaryDirectory() as data, ThreadPoolExecutor(WORKERS) as workers:
    process = subprocess.Popen([ENV["PROGRAM"]], env={**ENV, "DATA": data},
                               stdout=subprocess.PIPE, stderr=subprocess.DEVNULL)
    try:
        assert process.stdout.readline().startswith(b"ready")
        every_call_works(workers)
    finally:
        process.kill()
        process.wait()
