#!/usr/bin/env python3
"""Runs the built program: its settings, its largest inputs, real races and a restored backup."""
import os
import secrets
import shutil
from concurrent.futures import ThreadPoolExecutor

from harness import (Server, account, end_all, end_by_support, end_others, expect, expect_each, expect_one, identify,
                     listing, lock, pages, renew, run_until_exit, send, sign_in, unlock)


def server(DATA="data", **settings):
    """The cases share one data folder, so each also has the sessions of those before it."""
    return Server(shows_log=True, DATA=DATA, **settings)


def refusal(grant):
    return expect_one(401, renew(grant))["error"]


def history(grant, active):
    """Returns the endings on all of the pages, each of which has to show that many active sessions."""
    seen = pages(grant)
    expect({len(page["active"]) for page in seen}, {active})
    return [entry for page in seen for entry in page["ended"]]


def bad_settings_stop_it():
    for name, value in [("APP_TOKEN", ""), ("TOKEN_KEY", ""), ("TOKEN_KEY", "x"), ("TOKEN_KEY", "x" * 31),
                        ("IDLE_LIMIT", "0"), ("LIFETIME", "36501d"), ("GRACE_PERIOD", "soon"),
                        ("MAX_DEVICES", "0"), ("MAX_DEVICES", "1001")]:
        ran = run_until_exit(DATA="data", **{name: value})
        assert ran.returncode == 2 and name in ran.stderr, (name, ran)


def the_app_token_needs_16_bytes():
    token = secrets.token_hex(8)
    ran = run_until_exit(APP_TOKEN=token[:15], DATA="fresh")
    assert ran.returncode == 2 and "APP_TOKEN" in ran.stderr and "16 bytes" in ran.stderr, ran
    assert token[:15] not in ran.stdout + ran.stderr and not os.path.exists("fresh")

    with server(APP_TOKEN=token, DATA="fresh"):
        expect_one(201, sign_in("ann", token=token))


def racing_retries_agree():
    with server(GRACE_PERIOD="10m"), ThreadPoolExecutor(16) as pool:
        grant = first = expect_one(201, sign_in("ann"))
        for _ in range(50):
            spent = grant
            grant, *others = expect_each(200, [renew(spent)] * 16, pool)
            assert "error" not in grant and all(other == grant for other in others)

    with server(GRACE_PERIOD="10m"):
        expect(send(renew(spent)), (200, grant))
        assert refusal(first) == refusal(grant) == "token_reused"


def the_largest_account_works():
    name = "\x01" * 256  # Each of these takes six bytes in JSON.
    longest = {"LIFETIME": "36500d", "IDLE_LIMIT": "36500d"}
    with server(MAX_DEVICES="1000", **longest), ThreadPoolExecutor(16) as pool:
        grants = expect_each(201, [sign_in(name, name, "\x02" * 64)] * 1000, pool)
        expect_each(200, [renew(grant, name[:64]) for grant in grants], pool)
        newest = expect_one(201, sign_in(name, name, name[:64]))
        for request in [listing(newest), account(name)]:
            seen = expect_one(200, request)
            assert (len(seen["active"]), len(seen["ended"])) == (1000, 1)
            assert {entry["location"] for entry in seen["active"] + seen["ended"]} == {name[:64]}

        for size, status in [(65_000, 400), (70_000, 413)]:
            expect_one(status, renew(newest, "x" * size))

        expect_one(413, sign_in("x" * 70_000, "x"))
        expect_one(401, renew({"renewal_token": "x" * 30_000 + ".00"}))

    with server(MAX_DEVICES="1", MAX_HISTORY="100000"):
        ended = history(expect_one(201, sign_in(name)), active=1)
        assert len({entry["id"] for entry in ended}) == len(ended) == 1001
        assert {entry["reason"] for entry in ended} == {"device_limit"}


def the_largest_account_is_taken_back():
    name = "\x02" * 256
    with server(MAX_DEVICES="1000"), ThreadPoolExecutor(16) as pool:
        kept, lost, *_ = expect_each(201, [sign_in(name, name)] * 1000, pool)
        assert len(expect_one(200, account(name))["active"]) == 1000
        expect(send(end_by_support(name, lost)), (204, None))
        expect(send(end_all(name, keep=kept["session_id"])), (200, {"ended": 998}))
        assert len({entry["ended_at"] for entry in history(kept, active=1)[:998]}) == 1

        expect_each(201, [sign_in(name, name)] * 999, pool)
        expect(send(end_others(kept)), (200, {"ended": 999}))
        assert len(history(kept, active=1)) == 1998


def nothing_that_races_with_a_lock_gets_past_it():
    with server(MAX_DEVICES="1000"), ThreadPoolExecutor(65) as pool:
        grants = expect_each(201, [sign_in("di")] * 1000, pool)
        sign_ins, renewals = [], []
        for i in range(32):
            if i == 16:
                locking = pool.submit(send, lock("di"))
            sign_ins.append(pool.submit(send, sign_in("di", "x")))
            renewals.append(pool.submit(send, renew(grants[-1 - i])))

        expect(locking.result(), (200, {"ended": 1000}))
        assert {racer.result()[0] for racer in sign_ins} <= {201, 403}
        for status, body in (racer.result() for racer in renewals):
            assert status == (401 if "error" in body else 200), body

        replies = [racer.result()[1] for racer in sign_ins + renewals]
        expect(expect_one(200, account("di"))["active"], [])
        for grant in grants + [reply for reply in replies if "error" not in reply]:
            assert refusal(grant) in ("account_locked", "device_limit")
            expect_one(401, identify(grant))


def a_long_history_is_trimmed_by_the_next_sign_in():
    with server(MAX_HISTORY="100000"), ThreadPoolExecutor(16) as pool:
        expect_each(201, [sign_in("cy")] * 5009, pool)
        last = expect_one(201, sign_in("cy"))

    with server():
        active, before = expect_one(200, listing(last))["active"], history(last, active=10)
        made_way, *rest = history(expect_one(201, sign_in("cy")), active=10)
        assert len(before) == 5000 and rest == before[:999]
        assert made_way["id"] in [entry["id"] for entry in active]


def tokens_from_another_key_or_history_are_refused():
    with server():
        first = expect_one(201, sign_in("bo"))

    shutil.copytree("data", "backup")
    with server():
        second = expect_one(200, renew(first))

    with server(TOKEN_KEY=secrets.token_hex(32)):
        expect_one(401, renew(second))
        expect([entry["id"] for entry in expect_one(200, account("bo"))["active"]], [second["session_id"]])

    with server(DATA="backup"):
        assert refusal(second) == refusal(first) == "out_of_step"


def a_restore_takes_locks_back_to_the_backup():
    with server():
        expect_one(200, lock("ed"))

    shutil.copytree("data", "before the locks changed")
    with server():
        expect_one(204, unlock("ed"))
        expect_one(200, lock("flo"))

    with server(DATA="before the locks changed", TOKEN_KEY=secrets.token_hex(32)):
        assert expect_one(200, account("ed"))["locked_at"] and not expect_one(200, account("flo"))["locked_at"]


bad_settings_stop_it()
the_app_token_needs_16_bytes()
racing_retries_agree()
the_largest_account_works()
the_largest_account_is_taken_back()
nothing_that_races_with_a_lock_gets_past_it()
a_long_history_is_trimmed_by_the_next_sign_in()
tokens_from_another_key_or_history_are_refused()
a_restore_takes_locks_back_to_the_backup()
