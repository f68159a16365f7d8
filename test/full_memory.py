#!/usr/bin/env python3
"""Renews and takes back large accounts, on a server whose memory is too full for sign-ins.

To try 1,000 devices on a server of another size, run it by hand:
PROGRAM=tmp/main PORT=8091 test/full_memory.py 1000M
"""
import contextlib
import http.client
import itertools
import json
import os
import secrets
import subprocess
import sys
import tempfile
from concurrent.futures import ThreadPoolExecutor
from urllib.parse import quote

APP_TOKEN = secrets.token_hex(32)
ENV = {**os.environ, "APP_TOKEN": APP_TOKEN, "TOKEN_KEY": secrets.token_hex(32)}
WORKERS = 16
LOCATION = "\x01" * 64


def call(method, path, token, body=None):
    headers = {"authorization": f"Bearer {token}", "content-type": "application/json"}
    connection = http.client.HTTPConnection("127.0.0.1", int(ENV["PORT"]), timeout=60)
    with contextlib.closing(connection):
        connection.request(method, path, body and json.dumps(body), headers)
        reply = connection.getresponse()
        return reply.status, json.loads(reply.read() or "null")


def longest(name):
    return name.ljust(256, "\x01")  # Each of these takes six bytes in JSON.


def sign_in(user, location=None):
    return call("POST", "/sessions", APP_TOKEN, {"user": user, "device": longest("phone"), "location": location})


def act(action, user, **fields):
    return call("POST", f"/account/{action}", APP_TOKEN, {"user": user, **fields})


def expect(got, wanted):
    assert got == wanted, got


def fill_memory(pool):
    def one_share(_):
        statuses = (sign_in(longest(secrets.token_hex(8)))[0] for _ in range(100_000))
        return next(itertools.dropwhile(lambda status: status == 201, statuses))

    expect(set(pool.map(one_share, range(WORKERS))), {507})


def every_device_renews(pool, grants):
    """Each of these has no location, and sends the longest."""
    replies = list(pool.map(
        lambda grant: call("POST", "/renew", grant["renewal_token"], {"location": LOCATION}), grants))
    expect({status for status, _ in replies}, {200})
    status, page = call("GET", "/sessions", replies[0][1]["access_token"])
    expect(status, 200)
    expect({entry["location"] for entry in page["active"]} - {LOCATION, None}, set())


def every_call_works(pool, devices, has_locations):
    ann, bo, cy = [longest(name) for name in ["ann", "bo", "cy"]]
    located = LOCATION if has_locations else None
    grants = {user: [grant for _, grant in pool.map(sign_in, [user] * devices, [location] * devices)]
              for user, location in [(ann, located), (bo, None), (cy, located)]}
    if has_locations:
        fill_memory(pool)
        every_device_renews(pool, grants[bo])

    for request, reply in [
        (lambda: act("lock", ann), (200, {"ended": devices})),
        (lambda: sign_in(ann)[0], 403),
        (lambda: call("GET", f"/account?user={quote(cy)}", APP_TOKEN)[0], 200),
        (lambda: act("end", bo, session_id=grants[bo][0]["session_id"]), (204, None)),
        (lambda: act("end-all", bo, reason="password_changed"), (200, {"ended": devices - 1})),
        (lambda: call("POST", "/sessions/end-others", grants[cy][0]["access_token"]),
         (200, {"ended": devices - 1})),
        (lambda: act("lock", longest("stranger")), (200, {"ended": 0})),
        (lambda: act("unlock", ann), (204, None)),
        (lambda: sign_in(ann)[0], 201),  # It forgets more than it adds.
    ]:
        fill_memory(pool)
        expect(request(), reply)


def try_server(memory, devices, has_locations=True):
    with tempfile.TemporaryDirectory() as data, ThreadPoolExecutor(WORKERS) as pool:
        settings = {"DATA": data, "STET_MEMORY": memory, "MAX_DEVICES": str(devices), "MAX_HISTORY": "1"}
        process = subprocess.Popen([ENV["PROGRAM"]], env={**ENV, **settings},
                                   stdout=subprocess.PIPE, stderr=subprocess.DEVNULL)
        try:
            assert process.stdout.readline().startswith(b"ready")
            every_call_works(pool, devices, has_locations)
        finally:
            process.kill()
            process.wait()


if sys.argv[1:]:
    try_server(sys.argv[1], 1000)
else:
    for cap in [48, 96]:
        try_server("48M", cap)

    # The build that `stet test` makes has about 6 MB more code, which leaves too little of 48 MB to
    # list 1,000 of the longest locations. Pass 48M by hand to try that on the real one.
    try_server("48M", 1000, has_locations=False)
    try_server("64M", 1000)
