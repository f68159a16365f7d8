#!/usr/bin/env python3
"""Opens data that fills over three quarters of memory, as an earlier release or a larger server may leave."""
import time

from harness import (Server, devices, end_all, expect, expect_all, expect_deleted, fill, refusals, renew, send,
                     skip_unless_the_clock_can_move, within_two_minutes)

skip_unless_the_clock_can_move()
with Server(STET_MEMORY="256M", IDLE_LIMIT="30d") as server:
    anns = devices("ann", 10)
    server.restart(IDLE_LIMIT="1d")
    grants = fill(16, most=150_000)
    server.restart(STET_MEMORY="48M")
    expect(fill(), [])

    # There's no room to save their endings.
    server.move_clock(days=2)
    time.sleep(10)
    expect(refusals(grants[::100]), {"idle"})
    expect_all(200, map(renew, anns))
    expect(send(end_all("ann")), (200, {"ended": 10}))

    server.move_clock(days=367)
    expect_deleted(grants + anns)
    within_two_minutes(lambda: len(fill(16, most=10_000)) == 10_000)
