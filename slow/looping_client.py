#!/usr/bin/env python3
"""Signs one person in over and over, on a server with little memory.

It takes over a minute: PROGRAM=tmp/main PORT=8091 slow/looping_client.py
"""
import contextlib
import http.client
import json
import os
import secrets
import subprocess
import tempfile
from collections import Counter
from concurrent.futures import ThreadPoolExecutor

APP_TOKEN = secrets.token_hex(32)
ENV = {**os.environ, "APP_TOKEN": APP_TOKEN, "TOKEN_KEY": secrets.token_hex(32), "STET_MEMORY": "48M"}
WORKERS = 50  # A server this small turns requests away if many more come at once.


@contextlib.contextmanager
def server(**settings):
    process = subprocess.Popen([ENV["PROGRAM"]], env={**ENV, **settings},
                               stdout=subprocess.PIPE, stderr=subprocess.DEVNULL)
    try:
        assert process.stdout.readline().startswith(b"ready")
        yield
    finally:
        process.kill()
        process.wait()


def connect():
    return contextlib.closing(http.client.HTTPConnection("127.0.0.1", int(ENV["PORT"]), timeout=60))


def call(connection, method, path, token, body=None):
    headers = {"authorization": f"Bearer {token}", "content-type": "application/json"}
    connection.request(method, path, body and json.dumps(body), headers)
    reply = connection.getresponse()
    return reply.status, json.loads(reply.read())


def sign_in(connection, user):
    return call(connection, "POST", "/sessions", APP_TOKEN, {"user": user, "device": "x" * 256})


def loop(user, times):
    def one_share(_):
        with connect() as connection:
            return Counter(sign_in(connection, user)[0] for _ in range(times // WORKERS))

    with ThreadPoolExecutor(WORKERS) as pool:
        statuses = sum(pool.map(one_share, range(WORKERS)), Counter())

    assert statuses == {201: times}, statuses


def sign_in_and_count(user):
    """Returns how many active and ended sessions the new device's pages show."""
    with connect() as connection:
        status, grant = sign_in(connection, user)
        assert status == 201, grant
        ended, cursor = 0, ""
        while cursor is not None:
            _, page = call(connection, "GET", f"/sessions?from={cursor}", grant["access_token"])
            ended, cursor = ended + len(page["ended"]), page["next"]

    return len(page["active"]), ended


def nobody_is_locked_out():
    with tempfile.TemporaryDirectory() as data, server(DATA=data):
        loop("ann", 100_000)
        assert sign_in_and_count("ann") == (10, 1000)
        assert sign_in_and_count("bob") == (1, 0)


def a_history_that_takes_most_of_the_memory_is_trimmed():
    with tempfile.TemporaryDirectory() as data:
        with server(DATA=data, MAX_HISTORY="100000", STET_MEMORY="128M"):
            loop("ann", 50_000)

        with server(DATA=data):
            loop("ann", WORKERS)
            assert sign_in_and_count("ann") == (10, 1000)


a_history_that_takes_most_of_the_memory_is_trimmed()
nobody_is_locked_out()
