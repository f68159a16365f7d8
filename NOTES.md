# Notes

## Rules that must always hold
1. Each of my renewal tokens is replaced once. If I retry the latest one within the grace period, I get exactly the same replacement, and nothing changes.
2. If a spent token of mine comes back in any other way, that whole chain ends, and my other devices stay signed in.
3. No session of mine outlives its idle limit or its total lifetime, and renewing never extends the lifetime. Only a renewal moves the idle deadline, so a retry doesn't, and nor does using an access token.
4. A session that has ended never works again, and the reason and the time that I'm shown are true, and never change. Nor do a session's device and start.
5. Signing in never leaves me on more devices than the cap, and none is signed out to make room while there is room.
6. Nobody but me and the application can see or end my sessions, or learn of them, of where my devices are or of my lock from a list, a cursor or a refusal.
7. A made-up token does nothing, and ends nothing. Nor does an access token that's been replaced or has expired, or a token that's sent to the wrong route.
8. Every device that's signed in as me is on every page of my list.
9. However often I sign in, each sign-in leaves at most `MAX_DEVICES` plus `MAX_HISTORY` of my sessions stored. After a crash or a stall, a long history may be trimmed to that late.
10. A session of mine is listed for 365 days after it ends. It's forgotten early only by my own sign-in, only if it's over, and only if `MAX_HISTORY` of my endings that are listed ahead of it stay.
11. While my account is locked, I have no active session and can get none, whatever sign-ins and renewals raced with the lock.
12. Once signing me out everywhere has succeeded, no earlier token of mine works, except those of the one session kept. Nobody else's sessions change.
13. Only the application can lock or unlock me, or end my session as `password_changed`, `ended_by_support` or `account_locked`.
14. A location in my list is one that was sent for that very session, and it outlasts a restart.
15. However memory came to be full, I can be signed out everywhere, and devices that are signed in can renew.
16. However full memory is, a session is deleted once it has been over for 365 days, and its room can be used again without a restart. A full disk can hold the deletion up.

Rules 15 and 16 are for servers of 48 MB and up. README.md says what an earlier release's data needs.

## Other rules
- The grace period runs on while the service is down, so a retry after a longer outage is taken for a copy.
- A limit is reached at its very moment: a retry exactly 30 s after the renewal is late. If both deadlines fall together, the reason is `lifetime_over`.
- A copy that's presented within the grace period can't be told from a retry, and gets the same replacement.
- Each sign-in is a new session, even under a device name that's in use. User names are compared byte for byte.
- Active sessions are listed by their last renewal, latest first. Of endings at the same moment, the one with the highest id comes first. A `from` that doesn't begin as a cursor does gets the first page.
- Ending a session that's already over gets 204.
- A `session_id` or a `keep` may be any text, so an empty one is just a session that doesn't exist. A null `keep` keeps nothing. A body with an unknown field gets 400.
- Every session that's over counts toward `MAX_HISTORY`, including one that has only just run out, and one that the sign-in pushes out. Between sign-ins, a history may grow past the limit.
- A sign-in is never refused for the length of a history, and one that isn't saved forgets nothing.
- A sign-in with over 100 endings to forget is saved first, and answered once the rest have gone, oldest first. If that stalls for 5 s, as on a full disk, it gets its 201 anyway. The rest then go as soon as they can, even after a restart or a lock, down to the `MAX_HISTORY` of that time. Endings that have come since count too.
- The tokens of a session that was forgotten or deleted get 401 `unknown_session`, and ending it gets 404. A cursor from before still leads to the older endings that remain.
- A changed `LIFETIME` applies to new sessions, a changed `IDLE_LIMIT` from each session's next renewal, and a lowered `MAX_DEVICES` or `MAX_HISTORY` from the person's next sign-in. A changed `GRACE_PERIOD` applies at once.
- Time is the machine's clock, so setting it back makes each period end that much later. The grace period and an access token's 15 minutes also count backward from the renewal, and no further, so after a step back of over a minute a prompt retry can be taken for a copy.
- A deadline's ending is saved within seconds, and then stands even if the clock is set back. While the disk is full, or over three quarters of memory is in use, it may stay unsaved.
- A `POST /sessions` that repeats an `idempotency-key` within a day gets 409, since replies with tokens aren't stored. It does so even if the person has been locked since. A sign-in that got 403 doesn't use up its key. There's no limit on how many keys the application uses. The other routes ignore that header.
- If an ending can't be saved, as on a full disk, the request gets a 5xx and no tokens, and the session may go on. A request that changes nothing, such as a retry, needs no room.
- A full server still takes a sign-in that forgets at least as much as it adds, counting its idempotency key.
- A lock that gets 507 ends no session. Locking someone who is locked already needs no room.
- A renewal's reply doesn't say if its location was left out for lack of memory. A full disk never drops a location, but fails the renewal.
