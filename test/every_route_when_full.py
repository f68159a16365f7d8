#!/usr/bin/env python3
"""Renews and takes back large accounts, on a server whose memory is too full for sign-ins.

To try 1,000 devices on a server of another size, run it by hand:
PROGRAM=tmp/main PORT=8091 test/every_route_when_full.py 1000M
"""
import itertools
import sys
from concurrent.futures import ThreadPoolExecutor

from harness import (Server, account, end_all, end_by_support, end_others, expect, expect_each, expect_one, listing,
                     lock, name, renew, send, sign_in, unlock)

WORKERS = 16
LOCATION = "\x01" * 64


def longest(text):
    return text.ljust(256, "\x01")  # Each of these takes six bytes in JSON.


PHONE = longest("phone")


def fill_until_every_worker_is_refused(pool):
    def one_share(_):
        statuses = (send(sign_in(longest(name(16)), PHONE))[0] for _ in range(100_000))
        return next(itertools.dropwhile(lambda status: status == 201, statuses))

    expect(set(pool.map(one_share, range(WORKERS))), {507})


def every_device_renews(pool, grants):
    """Each of these has no location, and sends the longest."""
    renewed = expect_each(200, [renew(grant, LOCATION) for grant in grants], pool)
    page = expect_one(200, listing(renewed[0]))
    expect({entry["location"] for entry in page["active"]} - {LOCATION, None}, set())


def every_call_works(pool, devices, has_locations):
    ann, bo, cy = map(longest, ["ann", "bo", "cy"])
    located = LOCATION if has_locations else None
    grants = {user: expect_each(201, [sign_in(user, PHONE, location)] * devices, pool)
              for user, location in [(ann, located), (bo, None), (cy, located)]}
    if has_locations:
        fill_until_every_worker_is_refused(pool)
        every_device_renews(pool, grants[bo])

    for request, status, ended in [
        (lock(ann), 200, devices),
        (sign_in(ann, PHONE), 403, None),
        (account(cy), 200, None),
        (end_by_support(bo, grants[bo][0]), 204, None),
        (end_all(bo), 200, devices - 1),
        (end_others(grants[cy][0]), 200, devices - 1),
        (lock(longest("stranger")), 200, 0),
        (unlock(ann), 204, None),
        (sign_in(ann, PHONE), 201, None),  # It forgets more than it adds.
    ]:
        fill_until_every_worker_is_refused(pool)
        body = expect_one(status, request)
        if status == 204:
            expect(body, None)
        if ended is not None:
            expect(body, {"ended": ended})


def try_server(memory, devices, has_locations=True):
    with Server(STET_MEMORY=memory, MAX_DEVICES=str(devices), MAX_HISTORY="1"), ThreadPoolExecutor(WORKERS) as pool:
        every_call_works(pool, devices, has_locations)


if sys.argv[1:]:
    try_server(sys.argv[1], 1000)
else:
    for cap in [48, 96]:
        try_server("48M", cap)

    # The build that `stet test` makes has about 6 MB more code, which leaves too little of 48 MB to
    # list 1,000 of the longest locations. Pass 48M by hand to try that on the real one.
    try_server("48M", 1000, has_locations=False)
    try_server("64M", 1000)
