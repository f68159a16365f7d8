#!/usr/bin/env python3
"""Signs in more people under idempotency keys than the library lets one caller have in a day.

It takes about a minute: PROGRAM=tmp/main PORT=8091 slow/busy_day.py
"""
import contextlib
import http.client
import json
import os
import secrets
import subprocess
import tempfile
from collections import Counter
from concurrent.futures import ThreadPoolExecutor

APP_TOKEN = secrets.token_hex(32)
ENV = {**os.environ, "APP_TOKEN": APP_TOKEN, "TOKEN_KEY": secrets.token_hex(32)}
PEOPLE = 101_000
WORKERS = 32


def sign_in_each(people):
    """Returns how many replies had each status."""
    statuses = Counter()
    headers = {"authorization": f"Bearer {APP_TOKEN}", "content-type": "application/json"}
    connection = http.client.HTTPConnection("127.0.0.1", int(ENV["PORT"]), timeout=30)
    with contextlib.closing(connection):
        for person in people:
            body = json.dumps({"user": f"person {person}", "device": "phone"})
            connection.request("POST", "/sessions", body, {**headers, "idempotency-key": f"key-{person}"})
            reply = connection.getresponse()
            reply.read()
            statuses[reply.status] += 1

    return statuses


with tempfile.TemporaryDirectory() as data, ThreadPoolExecutor(WORKERS) as pool:
    process = subprocess.Popen([ENV["PROGRAM"]], env={**ENV, "DATA": data},
                               stdout=subprocess.PIPE, stderr=subprocess.DEVNULL)
    try:
        assert process.stdout.readline().startswith(b"ready")
        shares = [range(worker, PEOPLE, WORKERS) for worker in range(WORKERS)]
        total = sum(pool.map(sign_in_each, shares), Counter())
        assert total == {201: PEOPLE}, total
        assert sign_in_each([0, PEOPLE - 1]) == {409: 2}
    finally:
        process.kill()
        process.wait()
