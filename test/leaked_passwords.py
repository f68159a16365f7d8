#!/usr/bin/env python3
"""Signs everyone out of a full server, one person at a time."""
from harness import Server, devices, end_all, expect, expect_all, fill, refusals, send

with Server(STET_MEMORY="64M") as server:
    anns = devices("ann", 10)
    grants = fill(16)
    assert len(grants) >= 80_000, len(grants)

    replies = expect_all(200, (end_all(grant["user"]) for grant in grants), connections=8)
    expect({reply["ended"] for reply in replies}, {1})
    expect(send(end_all("ann")), (200, {"ended": 10}))
    expect(refusals(anns + grants[::10]), {"password_changed"})
    server.restart()
    expect(refusals(anns + grants), {"password_changed"})
