#!/usr/bin/env python3
"""Signs the same person in again on a full server. Each sign-in forgets a session for the one it adds."""
from harness import Server, expect, expect_all, fill, name, send, sign_in

with Server(STET_MEMORY="48M", MAX_DEVICES="1", MAX_HISTORY="1"):
    expect_all(201, [sign_in("ann"), sign_in("ann")])
    fill()
    expect(send(sign_in("ann"))[0], 201)
    expect(send(sign_in("ann", name(256)))[0], 507)
    expect(send(sign_in("ann", location=name(64)))[0], 507)
    expect(send(sign_in("ann", key=name(36)))[0], 507)
