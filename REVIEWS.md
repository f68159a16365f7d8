# Reviews

Bugs 1, 2, 3, 5 and 6 below have since been fixed. Bugs 4 and 7 are open.

## 2027-01-07, at 5bc0134
I ran the built program. I tried odd bodies, names, cursors and tokens, each limit's edge, strangers, racing renewals and locks, 12 kills during renewals, a damaged, linked or shared data folder, and full servers of 48 to 512 MB. With memory to spare, only bug 4 turned up. I didn't try a full disk, a changed clock, or the deletion after 365 days.

Below, to *fill* a server is to sign in new users from 16 connections until each gets 507. Their `user` and `device` have 256 bytes unless it says otherwise.

### Bugs
**1. Once sessions run out on a full server, an account can't be taken back, and some renewals fail.**
- Input: with `STET_MEMORY=48M` and the default cap, sign ann in on 10 devices, and 64 other people on one each. Restart with `IDLE_LIMIT=30s`, which stands in for waiting 14 days, and fill the server. From just before those new sessions run out, have the 64 renew from 16 connections, up to 1,000 times a second in all. Then send ann's `POST /account/end-all`, and lock another account like hers.
- Right: 200 `{"ended": 10}`, and 200 for each renewal. README.md says "Accounts can still be taken back when sign-ins get 507" and "Renewals still work too". NOTES.md lets a lock get 507, but says that signing out everywhere still works then.
- Seen: both calls got 507 `memory`, try after try for about a minute, and in five runs even 15 s after the renewals had stopped. The devices stayed signed in, and could renew. Ending one session at a time worked, and so did end-all after a restart. The log repeats "background task 1 was stopped by its memory limit".
- It happened in all 7 such runs, two of them with 16-byte users and 20-byte devices. In 5 of them some renewals got 500, 503, 507 or no reply, at worst 652 of 44,032. It also happened at 128 MB with 100 devices, and in 1 of 3 runs with no renewals at all. It didn't when no session ran out, with only 50 renewals a second, or at 128 MB with 10 devices.

**2. After `MAX_DEVICES` is lowered, a full server can't take back an account that still has more devices.**
- Input: with `STET_MEMORY=48M MAX_DEVICES=1000`, sign ann, bo and cy in on 1,000 devices each. Restart with `MAX_DEVICES=10`, and fill the server. Lock ann, send bo's end-all, and send `POST /sessions/end-others` from one of cy's devices.
- Right: 200 each, with 1000, 1000 and 999 ended, as it gives if the cap stays at 1000. NOTES.md leaves those devices signed in until the person's next sign-in, and README.md says that 48 MB is enough for such an account.
- Seen: all three got 507 `memory`, three times over, and ann's and bo's tokens still renewed. So they did going from 300 to 10 at 64 MB, with 256-byte names. From 1000 to 10 at 128 MB, end-all worked and the other two didn't.

**3. Once locks have used up the reserve, signing out everywhere fails too.**
- Input: with `STET_MEMORY=48M MAX_DEVICES=1000`, sign ann in on 1,000 devices, and fill the server. Lock new 256-byte names until that gets 507, which takes about 45,000. Send ann's end-all.
- Right: 200. NOTES.md says of just this case, "Signing the person out everywhere still works then."
- Seen: 507 `memory` in both runs, still after 20 s in one and after a restart in the other. With caps of 10, 48 and 100 it worked. In place of the locks, 67,000 sign-ins by one person, each with a new `idempotency-key` and with `MAX_HISTORY=1`, did the same for some seconds in 1 run of 3.

**4. A renewal's body of over 64 KiB is refused before its token is judged (minor).**
- Input: `POST /renew` with a `location` of 70,000 `x`s, once with the current token, once as a prompt retry, and once with a token that's two renewals old.
- Right: 400, the same replacement, and 401 `token_reused`, as with 65,000 `x`s. The ticket gives 400 for a location that's too long, and README.md says that a reused token ends its chain "whatever comes with" it.
- Seen: 413 `too_large` each time, and the chain went on. No token was spent or handed out. An owner may prefer to keep the 413 and have README.md say so.

### For the owner to decide
README.md or NOTES.md names each of these, but they could hurt a user.
- **Should a full server show an old location as if it were new?** A device at `Oslo` that renews with a longer location is listed with the new `renewed_at`, and still at `Oslo`. So a thief's device can look as if it was just used from home. The ticket allows it. On a full 48 MB server, about 97% of the sessions that sent their first location got none.
- **Should locations be able to use up the room for locks?** I filled 48 MB with 141,000 ordinary sessions, and renewed each with a location, three times over. Straight after the second and third rounds every lock got 507, with under 20 accounts locked. They worked 3 s later, and end-all worked throughout. Without locations, no lock failed.
- **Should a retry from another place be shown?** A copy that's presented within the grace period gets the owner's tokens, and its location is ignored, so the list gives no sign of it until the next renewal. This is NOTES.md's first open question.

### What's called proved
In a scratch copy, I made a renewal discard the ending that a reused token brings, and made `DELETE /sessions/:id` refuse every real id. Every claim was still proved, though the tests failed. README.md now says that those jobs are only tested. The proofs refused a third slip, a sign-in that ended the person's other sessions.

## 2027-01-07, second review, at 6931d51
The code is the same as above, so those four bugs are still open. I ran the built program, and looked where that review didn't: a clock moved forward and back, the deletion after 365 days, and a full disk. I moved the clock for the server's process alone, and made its writes fail past a set size, so the disk wasn't really full.

These all went right: each deadline and the deletion with room to spare, 90,000 racing renewals and retries on a disk that kept filling and emptying, taking an account back on a full disk, a full 48 MB store from before locations, 64 sign-ins at once after lowering both caps on 30,000 sessions, odd headers, content types and settings, and 838 odd names through `GET /account`. I didn't try HTTP/2 or a proxy.

Below, each new user signs in once, with a `user` and a `device` of 16 bytes unless it says otherwise.

### Bugs
**5. Sessions that run out can fill a server that had room. They then aren't deleted after 365 days, and nobody can sign in until a restart.**
- Input: with `STET_MEMORY=128M`, sign 30 people in on 10 devices each. Restart with `IDLE_LIMIT=90s`, and sign in 350,000 new users, who all get 201. Send nothing until they have run out. Try a sign-in, and end-all and lock for some of the 30. Then move the clock on by 367 days, and try a sign-in and the old tokens.
- Right: 200 for end-all, as README.md says. After the year, the tokens get `unknown_session` and sign-ins get 201. README.md keeps a session "until 365 days after" it ends, and NOTES.md says that on a full store it's "still deleted on time".
- Seen: once they had run out, the log gave 118 of 128 MB in use, and sign-ins got 507, though no session had been added. End-all and lock got 507 at some tries and 200 at others. After the year, none of 70 sampled sessions had been deleted, and every sign-in still got 507. I left two such servers for 20 minutes past the year. Both still listed the old sessions and refused sign-ins, while `/healthz` gave 200.
- It happened in all 9 runs with names of 16 or 36 bytes in which the sessions ran out first, at 64, 128 and 512 MB. Three of those servers had never refused a sign-in, and in two others the sessions ran out gradually, about 1% at a time. With 256-byte names, the deletion came within 20 s. A restart after the year cleared it within a minute, but one before then didn't bring sign-ins back.
- The log has the same line as in bug 1. But this needs no renewals and no full or small server, and it doesn't pass by itself.

**6. On a full server, signing many people out stops the rest from being signed out.**
- Input: with `STET_MEMORY=64M` and the default settings, sign ann in on 10 devices. Sign in new users until they get 507, which takes about 208,000. As after a leak of passwords, send `POST /account/end-all` for each of them, from 8 connections. Wait 10 s, and send ann's.
- Right: 200 for each. README.md says "Accounts can still be taken back when sign-ins get 507", and NOTES.md says that signing out everywhere works even when a lock doesn't.
- Seen: the first 60,000 got 200. Of the next 20,000, 5,884 got 500, 503, 507 or no reply, and I stopped there. Ann's end-all and lock then got 507, and her 10 devices could still renew. After a restart her end-all worked, and her lock still got 507.
- It happened in all 3 runs, one at 48 MB and one with 36-byte names. Unlike bugs 1 to 3, no session ran out, nobody had been locked, and the cap was the default.

**7. On a full disk, not every session is deleted after 365 days (minor).**
- Input: with `IDLE_LIMIT=20s` and 3 MB of disk left, sign in new users until they get 507, which takes about 19,000. Let them run out, and move the clock on by 367 days.
- Right: all are deleted, if NOTES.md's "still deleted on time" covers a full disk. An owner may prefer to have it say that it doesn't.
- Seen: after 70 s, 10 of 38 sampled sessions were still there, in both runs, and sign-ins got 507. With 8 MB left and 51,000 users, 48 of 50 were. In the two runs where I then freed space, they had gone a minute later.

### For the owner to decide
- **Should a list show devices as active after `TOKEN_KEY` has changed?** README.md says that a new key signs everyone out, and the old tokens do get 401. But their sessions stay under `active`. I revoked a thief's device, restored an earlier backup and changed the key, as README.md says to. Ann's list then showed the thief as signed in again, which she can't tell from a real break-in. Her own old device was shown as ended by `device_limit`, though with a cap of 2 she had only one that worked.
