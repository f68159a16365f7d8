# Reviews

## 2027-01-07, at 5bc0134
I ran the built program. I tried odd bodies, names, cursors and tokens, each limit's edge, strangers, racing renewals and locks, 12 kills during renewals, a damaged, linked or shared data folder, and full servers of 48 to 512 MB. With memory to spare, only bug 4 turned up. I didn't try a full disk, a changed clock, or the deletion after 365 days.

Below, to *fill* a server is to sign in new users from 16 connections until each gets 507. Their `user` and `device` have 256 bytes unless it says otherwise.

### Bugs
**1. Once sessions run out on a full server, an account can't be taken back, and some renewals fail.**
- Input: with `STET_MEMORY=48M` and the default cap, sign ann in on 10 devices, and 64 other people on one each. Restart with `IDLE_LIMIT=30s`, which stands in for waiting 14 days, and fill the server. From just before those new sessions run out, have the 64 renew from 16 connections, up to 1,000 times a second in all. Then send ann's `POST /account/end-all`, and lock another account like hers.
- Right: 200 `{"ended": 10}`, and 200 for each renewal. README.md says "Accounts can still be taken back when sign-ins get 507" and "Renewals still work too". NOTES.md lets a lock get 507, but says that signing out everywhere still works then.
- Seen: both calls got 507 `memory`, try after try for about a minute, and in five runs even 15 s after the renewals had stopped. The devices stayed signed in, and could renew. Ending one session at a time worked, and so did end-all after a restart. The log repeats "background task 1 was stopped by its memory limit".
- It happened in all 7 such runs, two of them with 16-byte users and 20-byte devices. In 5 of them some renewals got 500, 503, 507 or no reply, at worst 652 of 44,032. It also happened at 128 MB with 100 devices, and in 1 of 3 runs with no renewals at all. It didn't when no session ran out, with only 50 renewals a second, or at 128 MB with 10 devices.

**2. After `MAX_DEVICES` is lowered, a full server can't take back an account that still has more devices.**
- Input: with `STET_MEMORY=48M MAX_DEVICES=1000`, sign ann, bo and cy in on 1,000 devices each. Restart with `MAX_DEVICES=10`, and fill the server. Lock ann, send bo's end-all, and send `POST /sessions/end-others` from one of cy's devices.
- Right: 200 each, with 1000, 1000 and 999 ended, as it gives if the cap stays at 1000. NOTES.md leaves those devices signed in until the person's next sign-in, and README.md says that 48 MB is enough for such an account.
- Seen: all three got 507 `memory`, three times over, and ann's and bo's tokens still renewed. So they did going from 300 to 10 at 64 MB, with 256-byte names. From 1000 to 10 at 128 MB, end-all worked and the other two didn't.

**3. Once locks have used up the reserve, signing out everywhere fails too.**
- Input: with `STET_MEMORY=48M MAX_DEVICES=1000`, sign ann in on 1,000 devices, and fill the server. Lock new 256-byte names until that gets 507, which takes about 45,000. Send ann's end-all.
- Right: 200. NOTES.md says of just this case, "Signing the person out everywhere still works then."
- Seen: 507 `memory` in both runs, still after 20 s in one and after a restart in the other. With caps of 10, 48 and 100 it worked. In place of the locks, 67,000 sign-ins by one person, each with a new `idempotency-key` and with `MAX_HISTORY=1`, did the same for some seconds in 1 run of 3.

**4. A renewal's body of over 64 KiB is refused before its token is judged (minor).**
- Input: `POST /renew` with a `location` of 70,000 `x`s, once with the current token, once as a prompt retry, and once with a token that's two renewals old.
- Right: 400, the same replacement, and 401 `token_reused`, as with 65,000 `x`s. The ticket gives 400 for a location that's too long, and README.md says that a reused token ends its chain "whatever comes with" it.
- Seen: 413 `too_large` each time, and the chain went on. No token was spent or handed out. An owner may prefer to keep the 413 and have README.md say so.

### For the owner to decide
README.md or NOTES.md names each of these, but they could hurt a user.
- **Should a full server show an old location as if it were new?** A device at `Oslo` that renews with a longer location is listed with the new `renewed_at`, and still at `Oslo`. So a thief's device can look as if it was just used from home. The ticket allows it. On a full 48 MB server, about 97% of the sessions that sent their first location got none.
- **Should locations be able to use up the room for locks?** I filled 48 MB with 141,000 ordinary sessions, and renewed each with a location, three times over. Straight after the second and third rounds every lock got 507, with under 20 accounts locked. They worked 3 s later, and end-all worked throughout. Without locations, no lock failed.
- **Should a retry from another place be shown?** A copy that's presented within the grace period gets the owner's tokens, and its location is ignored, so the list gives no sign of it until the next renewal. This is NOTES.md's first open question.

### What's called proved
In a scratch copy, I made a renewal discard the ending that a reused token brings, and made `DELETE /sessions/:id` refuse every real id. Every claim was still proved, though the tests failed. README.md now says that those jobs are only tested. The proofs refused a third slip, a sign-in that ended the person's other sessions.
