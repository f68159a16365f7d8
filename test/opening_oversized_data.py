#!/usr/bin/env python3
"""Opens data that fills over three quarters of memory, as an earlier release or a larger server may leave."""
import os
import time

from harness import (ENV, Server, devices, end_all, expect, expect_all, expect_deleted, fill, refusals, renew, send,
                     skip_unless_the_clock_can_move, within_two_minutes)

# Code counts too. A development build has 6 MB more of it, which is three quarters of the extra 8.
MEMORY = "56M" if os.path.getsize(ENV["PROGRAM"]) > 14 << 20 else "48M"

skip_unless_the_clock_can_move()
with Server(STET_MEMORY="256M", IDLE_LIMIT="30d") as server:
    anns = devices("ann", 10)
    server.restart(IDLE_LIMIT="1d")
    grants = fill(16, most=141_000)  # An earlier release took this many in 48 MB.
    server.restart(STET_MEMORY=MEMORY)
    expect(fill(), [])

    # There's no room to save their endings.
    server.move_clock(days=2)
    time.sleep(10)
    expect(refusals(grants[::100]), {"idle"})
    expect_all(200, map(renew, anns))
    expect(send(end_all("ann")), (200, {"ended": 10}))

    server.move_clock(days=367)
    expect_deleted(grants + anns)
    within_two_minutes(lambda: len(fill(16, most=10_000)) == 10_000)
