#!/usr/bin/env python3
"""Renews one session over 8,192 times, on a store that's too full for even one more byte.

A row grows at its 64th and 8,192nd renewals. The store refuses that once about 80% of memory is in
use, and a few percent later the runtime stops requests, so this needs a large server to land between.
It takes about a minute: PROGRAM=tmp/main PORT=8091 slow/long_chain.py
"""
import os
import sys

sys.path.insert(0, os.path.join(os.path.dirname(__file__), "../test"))
from harness import Connection, Server, expect, expect_one, name, renew, send_steadily, sign_in

SESSIONS = 124_992  # These take just over 80% of 180 MB.


def new_person():
    return sign_in(name(256), "x" * 256)


with Server(STET_MEMORY="512M") as server:
    grant = expect_one(201, new_person())
    expect(send_steadily([new_person() for _ in range(SESSIONS)], connections=16), {201: SESSIONS})

    server.restart(STET_MEMORY="180M")
    with Connection() as connection:
        expect(connection.send(new_person())[0], 507)
        for count in range(8_200):
            status, grant = connection.send(renew(grant))
            assert status == 200, (count, grant)
