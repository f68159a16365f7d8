#!/usr/bin/env python3
"""Sends a sign-in that a full server refuses, and sends it again with the same idempotency key once there's room."""
from harness import Server, account, expect, expect_one, fill, sign_in

with Server(STET_MEMORY="48M") as server:
    fill()
    request = sign_in("ann", key="one")
    expect(expect_one(507, request)["error"], "memory")
    expect(expect_one(200, account("ann"))["active"], [])

    server.restart(STET_MEMORY="128M")
    expect_one(201, request)
    expect_one(409, request)
    expect(len(expect_one(200, account("ann"))["active"]), 1)
