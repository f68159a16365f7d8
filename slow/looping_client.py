#!/usr/bin/env python3
"""Signs one person in over and over, on a server with little memory.

It takes over a minute: PROGRAM=tmp/main PORT=8091 slow/looping_client.py
"""
import os
import sys

sys.path.insert(0, os.path.join(os.path.dirname(__file__), "../test"))
from harness import Server, expect, expect_one, pages, send_steadily, sign_in

CONNECTIONS = 50  # A server this small turns requests away if many more come at once.
DEVICE = "x" * 256


def loop(user, times):
    expect(send_steadily([sign_in(user, DEVICE)] * times, CONNECTIONS), {201: times})


def sessions_seen_by_a_new_device(user):
    """Returns how many active and ended sessions its pages show."""
    seen = pages(expect_one(201, sign_in(user, DEVICE)))
    return len(seen[-1]["active"]), sum(len(page["ended"]) for page in seen)


def nobody_is_locked_out():
    with Server(STET_MEMORY="48M"):
        loop("ann", 100_000)
        expect(sessions_seen_by_a_new_device("ann"), (10, 1000))
        expect(sessions_seen_by_a_new_device("bob"), (1, 0))


def a_history_that_takes_most_of_the_memory_is_trimmed():
    with Server(STET_MEMORY="128M", MAX_HISTORY="100000") as server:
        loop("ann", 50_000)
        server.restart(STET_MEMORY="48M", MAX_HISTORY="1000")
        loop("ann", CONNECTIONS)
        expect(sessions_seen_by_a_new_device("ann"), (10, 1000))


a_history_that_takes_most_of_the_memory_is_trimmed()
nobody_is_locked_out()
