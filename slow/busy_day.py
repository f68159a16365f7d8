#!/usr/bin/env python3
"""Signs in more people under idempotency keys than the library lets one caller have in a day.

It takes about a minute: PROGRAM=tmp/main PORT=8091 slow/busy_day.py
"""
import os
import sys

sys.path.insert(0, os.path.join(os.path.dirname(__file__), "../test"))
from harness import Server, expect, send_steadily, sign_in

PEOPLE = 101_000

with Server():
    requests = [sign_in(f"person {person}", key=f"key-{person}") for person in range(PEOPLE)]
    expect(send_steadily(requests, connections=32), {201: PEOPLE})
    expect(send_steadily([requests[0], requests[-1]], connections=1), {409: 2})
