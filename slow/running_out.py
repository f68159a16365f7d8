#!/usr/bin/env python3
"""Lets a full server's sessions run out in real time, and takes accounts back as they do.

It takes about four minutes: PROGRAM=tmp/main PORT=8091 slow/running_out.py
"""
import os
import sys
import time
from datetime import datetime

sys.path.insert(0, os.path.join(os.path.dirname(__file__), "../test"))
from harness import (Server, account, devices, end_all, expect, expect_all, expect_deleted, fill, lock, name,
                     refusals, renew, send, sign_in, skip_unless_the_clock_can_move)


def runs_out_at(grant):
    return datetime.fromisoformat(grant["renew_before"].replace("Z", "+00:00")).timestamp()


def sleep_until(moment):
    time.sleep(max(moment - time.time(), 0))


def sessions_that_run_out_jam_nothing_and_are_deleted():
    with Server(STET_MEMORY="64M") as server:
        devices("ann", 10), devices("bo", 10)
        server.restart(IDLE_LIMIT="100s")
        grants = fill(16, most=160_000)
        sleep_until(max(map(runs_out_at, grants)) + 5)
        expect(send(end_all("ann")), (200, {"ended": 10}))
        expect(send(lock("bo")), (200, {"ended": 10}))
        expect(refusals(grants[-1:]), {"idle"})
        [ending] = send(account(grants[-1]["user"]))[1]["ended"]
        expect((ending["reason"], ending["ended_at"]), ("idle", grants[-1]["renew_before"]))

        server.move_clock(days=367)
        expect_deleted(grants)
        expect(len(fill(16, most=10_000)), 10_000)
        expect(refusals(grants), {"unknown_session"})
        status, body = send(sign_in("bo"))
        expect((status, body["error"]), (403, "account_locked"))


def others_renew_while_sessions_run_out():
    with Server(STET_MEMORY="48M") as server:
        devices("ann", 10), devices("bo", 10)
        others = expect_all(201, (sign_in(name(256), name(256)) for _ in range(64)))
        server.restart(IDLE_LIMIT="30s")
        start = min(map(runs_out_at, fill())) - 1
        for request, end in [(end_all("ann"), start + 20), (lock("bo"), start + 40)]:
            sleep_until(start)
            while (now := time.time()) < end:
                others = expect_all(200, map(renew, others))
                sleep_until(now + len(others) / 1000)

            expect(send(request), (200, {"ended": 10}))


skip_unless_the_clock_can_move()
for case in [sessions_that_run_out_jam_nothing_and_are_deleted, others_renew_while_sessions_run_out]:
    case()
