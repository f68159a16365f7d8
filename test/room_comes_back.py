#!/usr/bin/env python3
"""Deletes half of a full server's sessions, which leaves only gaps in memory, and fills them again."""
from harness import Server, expect, expect_deleted, fill, refusals, skip_unless_the_clock_can_move

skip_unless_the_clock_can_move()
with Server(STET_MEMORY="48M", IDLE_LIMIT="1d") as server:
    older = fill(16, most=22_000)
    server.move_clock(days=200)
    newer = fill(16)
    assert len(older + newer) >= 44_000, len(older + newer)  # as README.md says

    server.move_clock(days=200)
    expect_deleted(older)
    expect(refusals(newer[::100]), {"idle"})
    expect(len(fill(16, most=20_000)), 20_000)
