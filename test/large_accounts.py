#!/usr/bin/env python3
"""Takes back accounts of 1,000 devices on the smallest server that README.md allows."""
from harness import (Server, devices, end_all, end_others, expect, fill, lock, name, refusals, renew, send,
                     unlock, until_refused)


def a_lowered_cap_leaves_room_for_the_devices_from_before():
    with Server(STET_MEMORY="48M", MAX_DEVICES="1000") as server:
        _, _, [cy, *_] = [devices(user, 1000) for user in ["ann", "bo", "cy"]]
        server.restart(MAX_DEVICES="10")
        fill()
        expect(send(lock("ann")), (200, {"ended": 1000}))
        expect(send(end_all("bo")), (200, {"ended": 1000}))
        expect(send(end_others(cy)), (200, {"ended": 999}))
        expect(send(renew(cy))[0], 200)


def locks_leave_room_for_signing_out():
    with Server(STET_MEMORY="48M", MAX_DEVICES="1000"):
        anns = devices("ann", 1000)
        fill()
        locked = [name(256) for _ in range(100_000)]
        expect(len(until_refused(200, map(lock, locked))), 48 * 64)
        expect(send(end_all("ann")), (200, {"ended": 1000}))
        expect(refusals(anns), {"password_changed"})

        # Locking someone again takes no room, and an unlock gives theirs back.
        expect(send(lock(locked[0])), (200, {"ended": 0}))
        expect(send(lock("ann"))[0], 507)
        expect(send(unlock(locked[0])), (204, None))
        expect(send(lock("ann")), (200, {"ended": 0}))


a_lowered_cap_leaves_room_for_the_devices_from_before()
locks_leave_room_for_signing_out()
