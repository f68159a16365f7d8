#!/usr/bin/env python3
"""Runs the built program: its settings, its largest inputs, real races and a restored backup."""
import contextlib
import http.client
import json
import os
import secrets
import shutil
import subprocess
from concurrent.futures import ThreadPoolExecutor
from urllib.parse import quote

APP_TOKEN = secrets.token_hex(32)
ENV = {**os.environ, "APP_TOKEN": APP_TOKEN, "TOKEN_KEY": secrets.token_hex(32), "DATA": "data"}


@contextlib.contextmanager
def server(**settings):
    """Runs the server for one block, and then kills it without warning."""
    process = subprocess.Popen([ENV["PROGRAM"]], env={**ENV, **settings}, stdout=subprocess.PIPE)
    try:
        assert process.stdout.readline().startswith(b"ready")
        yield
    finally:
        process.kill()
        process.wait()


def call(method, path, token, body=None):
    headers = {"authorization": f"Bearer {token}", "content-type": "application/json"}
    connection = http.client.HTTPConnection("127.0.0.1", int(ENV["PORT"]), timeout=30)
    with contextlib.closing(connection):
        connection.request(method, path, body and json.dumps(body), headers)
        reply = connection.getresponse()
        return reply.status, json.loads(reply.read() or "null")


def sign_in(user, device="phone", **fields):
    status, grant = call("POST", "/sessions", APP_TOKEN, {"user": user, "device": device, **fields})
    assert status == 201, grant
    return grant


def renew(grant, **fields):
    status, body = call("POST", "/renew", grant["renewal_token"], fields or None)
    assert status == (401 if "error" in body else 200), body
    return body


def listing(grant, cursor=""):
    status, body = call("GET", f"/sessions?from={cursor}", grant["access_token"])
    assert status == 200, body
    return body


def account(user):
    status, body = call("GET", f"/account?user={quote(user)}", APP_TOKEN)
    assert status == 200, body
    return body


def act(action, user, **fields):
    return call("POST", f"/account/{action}", APP_TOKEN, {"user": user, **fields})


def history(grant, active):
    """Returns the endings on all of the pages, each of which has to show that many active sessions."""
    ended, cursor = [], ""
    while cursor is not None:
        page = listing(grant, cursor)
        assert len(page["active"]) == active
        ended, cursor = ended + page["ended"], page["next"]

    return ended


def bad_settings_stop_it():
    for name, value in [("APP_TOKEN", ""), ("TOKEN_KEY", ""), ("TOKEN_KEY", "x"), ("TOKEN_KEY", "x" * 31),
                        ("IDLE_LIMIT", "0"), ("LIFETIME", "36501d"), ("GRACE_PERIOD", "soon"),
                        ("MAX_DEVICES", "0"), ("MAX_DEVICES", "1001")]:
        ran = subprocess.run([ENV["PROGRAM"]], env={**ENV, name: value}, capture_output=True, timeout=30)
        assert ran.returncode == 2 and name.encode() in ran.stderr, (name, ran)


def the_app_token_needs_16_bytes():
    token = secrets.token_hex(8)
    ran = subprocess.run([ENV["PROGRAM"]], env={**ENV, "APP_TOKEN": token[:15], "DATA": "fresh"},
                         capture_output=True, text=True, timeout=30)
    assert ran.returncode == 2 and "APP_TOKEN" in ran.stderr and "16 bytes" in ran.stderr, ran
    assert token[:15] not in ran.stdout + ran.stderr and not os.path.exists("fresh")

    with server(APP_TOKEN=token, DATA="fresh"):
        assert call("POST", "/sessions", token, {"user": "ann", "device": "phone"})[0] == 201


def racing_retries_agree():
    with server(GRACE_PERIOD="10m"), ThreadPoolExecutor(16) as pool:
        grant = first = sign_in("ann")
        for _ in range(50):
            spent = grant
            grant, *others = pool.map(renew, [spent] * 16)
            assert "error" not in grant and all(other == grant for other in others)

    with server(GRACE_PERIOD="10m"):
        assert renew(spent) == grant
        assert renew(first)["error"] == renew(grant)["error"] == "token_reused"


def the_largest_account_works():
    name = "\x01" * 256  # Each of these takes six bytes in JSON.
    longest = {"LIFETIME": "36500d", "IDLE_LIMIT": "36500d"}
    with server(MAX_DEVICES="1000", **longest), ThreadPoolExecutor(16) as pool:
        grants = list(pool.map(lambda _: sign_in(name, name, location="\x02" * 64), range(1000)))
        list(pool.map(lambda grant: renew(grant, location=name[:64]), grants))
        newest = sign_in(name, name, location=name[:64])
        for seen in [listing(newest), account(name)]:
            assert (len(seen["active"]), len(seen["ended"])) == (1000, 1)
            assert {entry["location"] for entry in seen["active"] + seen["ended"]} == {name[:64]}

        for size, status in [(65_000, 400), (70_000, 413)]:
            assert call("POST", "/renew", newest["renewal_token"], {"location": "x" * size})[0] == status

        assert call("POST", "/sessions", APP_TOKEN, {"user": "x" * 70_000, "device": "x"})[0] == 413
        assert call("POST", "/renew", "x" * 30_000 + ".00")[0] == 401

    with server(MAX_DEVICES="1", MAX_HISTORY="100000"):
        ended = history(sign_in(name), active=1)
        assert len({entry["id"] for entry in ended}) == len(ended) == 1001
        assert {entry["reason"] for entry in ended} == {"device_limit"}


def the_largest_account_is_taken_back():
    name = "\x02" * 256
    with server(MAX_DEVICES="1000"), ThreadPoolExecutor(16) as pool:
        kept, lost, *_ = pool.map(lambda _: sign_in(name, name), range(1000))
        assert len(account(name)["active"]) == 1000
        assert act("end", name, session_id=lost["session_id"]) == (204, None)
        assert act("end-all", name, reason="password_changed", keep=kept["session_id"]) == (200, {"ended": 998})
        assert len({entry["ended_at"] for entry in history(kept, active=1)[:998]}) == 1

        list(pool.map(lambda _: sign_in(name, name), range(999)))
        assert call("POST", "/sessions/end-others", kept["access_token"]) == (200, {"ended": 999})
        assert len(history(kept, active=1)) == 1998


def nothing_that_races_with_a_lock_gets_past_it():
    with server(MAX_DEVICES="1000"), ThreadPoolExecutor(65) as pool:
        grants = list(pool.map(sign_in, ["di"] * 1000))
        sign_ins, renewals = [], []
        for i in range(32):
            if i == 16:
                locking = pool.submit(act, "lock", "di")
            sign_ins.append(pool.submit(call, "POST", "/sessions", APP_TOKEN, {"user": "di", "device": "x"}))
            renewals.append(pool.submit(renew, grants[-1 - i]))

        assert locking.result() == (200, {"ended": 1000})
        assert {racer.result()[0] for racer in sign_ins} <= {201, 403}
        replies = [racer.result()[1] for racer in sign_ins] + [racer.result() for racer in renewals]
        assert account("di")["active"] == []
        for grant in grants + [reply for reply in replies if "error" not in reply]:
            assert renew(grant)["error"] in ("account_locked", "device_limit")
            assert call("GET", "/session", grant["access_token"])[0] == 401


def a_long_history_is_trimmed_by_the_next_sign_in():
    with server(MAX_HISTORY="100000"), ThreadPoolExecutor(16) as pool:
        list(pool.map(sign_in, ["cy"] * 5009))
        last = sign_in("cy")

    with server():
        active, before = listing(last)["active"], history(last, active=10)
        made_way, *rest = history(sign_in("cy"), active=10)
        assert len(before) == 5000 and rest == before[:999]
        assert made_way["id"] in [entry["id"] for entry in active]


def tokens_from_another_key_or_history_are_refused():
    with server():
        first = sign_in("bo")

    shutil.copytree("data", "backup")
    with server():
        second = renew(first)

    with server(TOKEN_KEY=secrets.token_hex(32)):
        assert call("POST", "/renew", second["renewal_token"])[0] == 401
        assert [entry["id"] for entry in account("bo")["active"]] == [second["session_id"]]

    with server(DATA="backup"):
        assert renew(second)["error"] == renew(first)["error"] == "out_of_step"


def a_restore_takes_locks_back_to_the_backup():
    with server():
        assert act("lock", "ed")[0] == 200

    shutil.copytree("data", "before the locks changed")
    with server():
        assert act("unlock", "ed")[0] == 204 and act("lock", "flo")[0] == 200

    with server(DATA="before the locks changed", TOKEN_KEY=secrets.token_hex(32)):
        assert account("ed")["locked_at"] and not account("flo")["locked_at"]


bad_settings_stop_it()
the_app_token_needs_16_bytes()
racing_retries_agree()
the_largest_account_works()
the_largest_account_is_taken_back()
nothing_that_races_with_a_lock_gets_past_it()
a_long_history_is_trimmed_by_the_next_sign_in()
tokens_from_another_key_or_history_are_refused()
a_restore_takes_locks_back_to_the_backup()
