#!/usr/bin/env python3
"""Fills a server in every way that a caller can, in a drawn order and with drawn sizes and settings.

Whatever came before, devices renew, people are signed out, a lock works unless there are many, and a
year later the sessions are gone and others take their room. To try other draws, name their seeds:
PROGRAM=tmp/main PORT=8091 test/filled_in_random_ways.py 4 5 6
"""
import random
import sys

from harness import (Server, devices, end_all, end_others, expect, expect_all, expect_deleted, fill, lock, name,
                     renew, send, sign_in, skip_unless_the_clock_can_move, until_refused, within_two_minutes)


class History:
    def __init__(self, server, draw):
        self.server, self.draw = server, draw
        self.grants, self.locks = [], 0
        self.regulars = [devices(name(16), 2)[0]["user"] for _ in range(3)]

    def size(self):
        return self.draw.choice([8, 16, 16, 64, 256])

    def new_people_sign_in(self, most):
        user, device = self.size(), self.size()
        location, has_key = self.draw.choice([None, name(64)]), self.draw.random() < 0.25
        requests = (sign_in(name(user), name(device), location, name(36) if has_key else None) for _ in range(most))
        self.grants += until_refused(201, requests)

    def people_sign_in_with_longer_names(self, most):
        users = [grant["user"] for grant in self.grants[:most]]
        self.grants += until_refused(201, (sign_in(user, name(256), name(64)) for user in users))

    def one_person_signs_in_under_new_keys(self, most):
        self.server.restart(MAX_DEVICES="1", MAX_HISTORY="1")  # so that each sign-in forgets a session
        user = self.regulars.pop()
        self.grants += until_refused(201, (sign_in(user, key=name(36)) for _ in range(most)))

    def people_sign_in_and_send_locations(self, most):
        size = self.size()
        grants = fill(size, most)
        self.grants += expect_all(200, (renew(grant, name(64)) for grant in grants))

    def strangers_are_locked(self, most):
        size = self.size()
        self.locks += len(until_refused(200, (lock(name(size)) for _ in range(most))))

    def people_are_signed_out(self, most):
        users = list(dict.fromkeys(grant["user"] for grant in self.grants))
        expect_all(200, map(end_all, users[-most:]))

    def sessions_run_out(self, _):
        self.server.move_clock(days=self.draw.choice([1, 200, 370]))

    def it_restarts(self, _):
        self.server.restart(MAX_DEVICES=self.draw.choice(["1", "10", "1000"]),
                            MAX_HISTORY=self.draw.choice(["1", "1000"]))

    STEPS = [new_people_sign_in, people_sign_in_with_longer_names, one_person_signs_in_under_new_keys,
             people_sign_in_and_send_locations, strangers_are_locked, people_are_signed_out, sessions_run_out,
             it_restarts]


def expect_lock(history, user, ended):
    reply = send(lock(user))
    if reply[0] != 507 or history.locks < 3_072:  # README.md gives 64 for each MB.
        expect(reply, (200, {"ended": ended}))
        history.locks += 1


def try_seed(seed):
    draw = random.Random(seed)
    with Server(STET_MEMORY="48M", MAX_DEVICES="1000", IDLE_LIMIT="36500d", LIFETIME="36500d") as server:
        history = History(server, draw)
        large = [devices(name(256), 1000)[0] for _ in range(3)]
        small = [devices(name(256), 10)[0] for _ in range(6 * len(History.STEPS))]
        server.restart(IDLE_LIMIT="1d")
        history.it_restarts(None)

        # The earlier rounds are short, so that no one step takes all of the room.
        for most in [draw.randrange(1, 2_000), 10_000, 1_000_000]:
            for step in draw.sample(History.STEPS, len(History.STEPS)):
                step(history, most)
                print(seed, step.__name__, len(history.grants), "grants", history.locks, "locks", flush=True)
                expect(send(renew(small[-1], name(64)))[0], 200)
                expect(send(end_all(small.pop()["user"])), (200, {"ended": 10}))
                expect_lock(history, small.pop()["user"], 10)

        history.new_people_sign_in(1_000_000)
        history.people_are_signed_out(1_000_000)
        expect(send(end_all(large[0]["user"])), (200, {"ended": 1000}))
        expect_lock(history, large[1]["user"], 1000)
        [renewed] = expect_all(200, [renew(large[2])])
        expect(send(end_others(renewed)), (200, {"ended": 999}))

        server.move_clock(days=380)
        expect_deleted(history.grants + large)
        within_two_minutes(lambda: len(fill(most=2_000)) == 2_000)  # Old idempotency keys go separately.


skip_unless_the_clock_can_move()
for seed in sys.argv[1:] or ["3"]:
    try_seed(int(seed))
