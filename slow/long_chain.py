#!/usr/bin/env python3
"""Renews one session over 8,192 times, on a store that's too full for even one more byte.

A row grows at its 64th and 8,192nd renewals. The store refuses that once about 80% of memory is in
use, and a few percent later the runtime stops requests, so this needs a large server to land between.
It takes about a minute: PROGRAM=tmp/main PORT=8091 slow/long_chain.py
"""
import contextlib
import http.client
import json
import os
import secrets
import subprocess
import tempfile
from concurrent.futures import ThreadPoolExecutor

APP_TOKEN = secrets.token_hex(32)
ENV = {**os.environ, "APP_TOKEN": APP_TOKEN, "TOKEN_KEY": secrets.token_hex(32)}
WORKERS = 16
SESSIONS = 125_000  # These take just over 80% of 180 MB.


@contextlib.contextmanager
def server(data, memory):
    process = subprocess.Popen([ENV["PROGRAM"]], env={**ENV, "DATA": data, "STET_MEMORY": memory},
                               stdout=subprocess.PIPE, stderr=subprocess.DEVNULL)
    try:
        assert process.stdout.readline().startswith(b"ready")
        yield
    finally:
        process.kill()
        process.wait()


def connect():
    return contextlib.closing(http.client.HTTPConnection("127.0.0.1", int(ENV["PORT"]), timeout=60))


def post(connection, path, token, body=None):
    connection.request("POST", path, body and json.dumps(body), {"authorization": f"Bearer {token}"})
    reply = connection.getresponse()
    return reply.status, json.loads(reply.read())


def sign_in(connection):
    return post(connection, "/sessions", APP_TOKEN, {"user": secrets.token_hex(128), "device": "x" * 256})


def sign_in_a_share(_):
    with connect() as connection:
        return all(sign_in(connection)[0] == 201 for _ in range(SESSIONS // WORKERS))


with tempfile.TemporaryDirectory() as data, ThreadPoolExecutor(WORKERS) as pool:
    with server(data, "512M"), connect() as connection:
        _, grant = sign_in(connection)
        assert all(pool.map(sign_in_a_share, range(WORKERS)))

    with server(data, "180M"), connect() as connection:
        assert sign_in(connection)[0] == 507
        for count in range(8_200):
            status, grant = post(connection, "/renew", grant["renewal_token"])
            assert status == 200, (count, grant)
