# Signed In Devices

This is an HTTP service that keeps people signed in on their devices for weeks, without trusting any one token for long. Your application checks who someone is, and asks the service to start a session. The device gets two tokens. It shows the *access token* with each request, and trades the *renewal token* for a fresh pair, so that its tokens form a chain.

If a spent renewal token comes back, the service tells a harmless retry from a copy. A prompt retry of the latest one gets the same replacement, and any other reuse ends that device's session. People can list their sessions, see where each device was last and why each one ended, and end any of them. Your application can take an account back from a thief, by signing it out everywhere or locking it.

## An example
Run this in bash, from the project's folder. It needs curl 7.82 or later, openssl and python3, and the first build takes a minute or two.

```bash
# Build the service, start it with new secrets and no data, and wait until it's ready.
stet build
export APP_TOKEN=$(openssl rand -hex 32) TOKEN_KEY=$(openssl rand -hex 32)
DATA=$(mktemp -d) tmp/main > tmp/example.log 2>&1 &
curl -s -o /dev/null --retry 5 --retry-connrefused 127.0.0.1:8080/healthz

call() { curl -s -X "$1" "127.0.0.1:8080$2" -H "authorization: Bearer $3" "${@:4}"; }
field() { python3 -c "import json, sys; print(json.load(sys.stdin)['$1'])"; }
renew() { call POST /renew "$(field renewal_token <<< "$1")"; }

# Your application signs Ann in on her laptop and on her phone.
laptop=$(call POST /sessions "$APP_TOKEN" --json '{"user": "ann", "device": "laptop"}')
first=$(call POST /sessions "$APP_TOKEN" --json '{"user": "ann", "device": "phone"}')

# The phone renews. If that reply were lost, a retry would get exactly the same one.
second=$(renew "$first")
[ "$(renew "$first")" = "$second" ] && echo same    # same

# The phone renews again. A thief then tries a copy of its first token, which ends the chain.
third=$(renew "$second")
renew "$first" | field error    # token_reused
renew "$third" | field error    # token_reused

# Ann's laptop is still signed in, and her list says what happened to the phone.
call GET /sessions "$(field access_token <<< "$laptop")" | field ended
# [{'id': '…', 'device': 'phone', …, 'reason': 'token_reused'}]

kill $!
```

## Signing in, renewing and listing
Each request has a token in its `authorization: Bearer` header. A *grant* is a reply that hands a device its tokens.

| Route | Bearer token | Reply |
|-|-|-|
| `POST /sessions` | `APP_TOKEN` | 201 and a grant. The body has `user` and `device`, of 1 to 256 bytes each, and optionally `location`. A user who is locked gets 403 `account_locked` |
| `POST /renew` | renewal | A grant, whose two tokens replace the device's old ones. The body is optional, and is a JSON object that may have `location` |
| `GET /session` | access | `session_id` and `user`. This is how your application learns who a device is |
| `GET /sessions` | access | The person's `active` sessions, and their `ended` ones, latest first and 50 to a page. Pass `next` as `?from=` until it's null |
| `DELETE /sessions/:id` | access | 204, or 404 unless the session is this person's |
| `POST /sessions/end-others` | access | `{"ended": N}`, after it revokes the person's other active sessions |

A grant has `session_id`, `user`, `renewal_token`, `renew_before`, `access_token`, `access_expires_at` and `expires_at`, which is the end of the lifetime. An access token works for 15 minutes, or until the next renewal. If a renewal gets no reply or a 5xx, send it again at once.

A `location` is any text of 1 to 64 bytes, such as `Lyon, France`. **The service doesn't check a location, so it's only as true as whoever sent it,** and a thief's device can claim to be anywhere. It's kept as given, so escape it when you show it. A renewal's replaces the session's old one, and one that's missing or null leaves that as it was. Any other value gets 400 and spends no token, as does a renewal's body that isn't a JSON object or has an unknown field. The body only counts if the token is replaced, so a retry changes nothing, and a reused token ends its chain, even if the body is bad. **But a body of over 64 KiB gets 413 `too_large` before its token is judged, so it ends no chain.**

A listed session has `id`, `device`, `location` (the last that it had, or null), `is_current`, `started_at`, `renewed_at`, `expires_at`, `ended_at` and `reason`. Once a session has ended, its tokens get 401 with that reason as the `error`:

| Reason | What happened |
|-|-|
| `signed_out` | The device ended its own session |
| `revoked` | Another of the person's devices ended it |
| `token_reused` | A spent renewal token came back, and wasn't a prompt retry of the latest one |
| `idle`, `lifetime_over` | It reached `IDLE_LIMIT` or `LIFETIME` |
| `device_limit` | A new device needed its place, and it was the one renewed longest ago |
| `out_of_step` | Its token was newer than the service's data, as after a restore from a backup |
| `password_changed`, `ended_by_support` | Your application ended it, and gave this reason |
| `account_locked` | Your application locked the account |

A 401 may also say `access_expired`, which calls for a renewal, or `unknown_session` or `wrong_kind_of_token`. A token that this service didn't sign gets a plain 401.

## Taking an account back
These routes take `APP_TOKEN`, and each `POST` has a JSON body.

| Route | Input | Reply |
|-|-|-|
| `GET /account` | `?user=`, percent-encoded, and `from` | The person's list, paged as they see it, with no current session. It also has `locked_at`, a time or null |
| `POST /account/end` | `user`, `session_id` | 204, after it ends that session as `ended_by_support`, or 404 unless the session is this person's |
| `POST /account/end-all` | `user`, `reason`, and optionally `keep` | `{"ended": N}`, after it ends their active sessions, except the one whose id is `keep`. The reason is `password_changed` or `ended_by_support` |
| `POST /account/lock` | `user` | `{"ended": N}`, after it ends their active sessions as `account_locked`. They can't sign in until they're unlocked. Locking again keeps the first `locked_at` |
| `POST /account/unlock` | `user` | 204, locked or not. It revives no session |

**Stop accepting the old password before you call end-all,** since a sign-in that comes after it works. A `keep` that isn't one of the person's active sessions keeps nothing, and the rest still end.

Anyone can be locked, even before their first sign-in, and only an unlock lifts it. `N` leaves out sessions that were over already, which keep their own reason and time. All of a call is saved or none of it, so after a 5xx, send it again. These routes and end-others forget no history, and ignore `idempotency-key`.

## Running it for real
`stet build` writes the program to tmp/main, and `stet release` makes one to ship. It reads these settings from its environment:

| Setting | Default | Meaning |
|-|-|-|
| `APP_TOKEN` | required | Lets your application start, list and end anyone's sessions, and lock any account. It needs at least 16 bytes. Wrong guesses aren't slowed, so make it random and different from `TOKEN_KEY`, and never give it to a device |
| `TOKEN_KEY` | required | At least 32 random bytes, which sign every token. Keep it across restarts, since a new one signs everyone out. Whoever has it can forge tokens |
| `GRACE_PERIOD` | `30s` | How long after a renewal its retry is forgiven. `0` forgives none |
| `IDLE_LIMIT` | `14d` | How long a session lasts without a renewal, from `1s` to `36500d` |
| `LIFETIME` | `90d` | How long it lasts at most, in the same range |
| `MAX_DEVICES` | `10` | Active sessions for each person, from 1 to 1000 |
| `MAX_HISTORY` | `1000` | Ended sessions that a person's sign-in leaves them, from 1 to 100000. It keeps those that come first in their list, and forgets the rest |
| `HOST`, `PORT`, `DATA` | `127.0.0.1`, `8080`, `data` | Where it listens, and the folder for its data |

It speaks plain HTTP, so put it behind a proxy that ends TLS, and set `HOSTS` to its public names. `GET /healthz` says whether it's ready.

A history that's far over the limit, as after you lower it, makes that person's next sign-in wait for about a second for every 20,000 endings that go.

### Backups
**Change `TOKEN_KEY` whenever you restore a backup,** which signs everyone out. A restore signs nobody out by itself. Sessions that have ended since the backup would work again, even one that was ended because it was stolen, and so would tokens that have been spent since. After the key changes, earlier sessions are still listed as active until they end, though their tokens don't work. **A restore also takes locks back to the backup's,** whatever the key, so repeat each lock and unlock that was made since.

### Memory
Sessions are kept in memory until 365 days after they end, or until `MAX_HISTORY` leaves no room for them, so allow for `MAX_DEVICES` plus `MAX_HISTORY` sessions a person. `STET_MEMORY` sets the limit. **Give the server at least 48 MB.** Then however it came to be full, anyone can be signed out everywhere, devices can renew, and sessions are deleted on time, unless a full disk holds that up.

To leave room for that, sign-ins get 507 once about half of memory is spoken for. A session counts the same whether it's active or has ended:

| `STET_MEMORY` | Sessions with a 16-byte `user` and `device` | With 256-byte ones | Locks, once it's full |
|-|-|-|-|
| `48M` | 44,000 | 11,000 | 3,072 |
| `64M` | 83,000 | 20,000 | 4,096 |
| `128M` | 166,000 | 41,000 | 8,192 |
| `1G` | 1,329,000 | 332,000 | 65,536 |

Such sessions count as 420 and 1,680 bytes each, and a location adds up to 168. Fewer fit beside many locks or idempotency keys. A sign-in's `idempotency-key` takes about 200 bytes for a day, so if your application sends those, have it limit how often a person can sign in. A deleted session's room is used again, but sessions with much longer names may have to wait until more of the old ones have gone.

On a full server, a lock gets 507 only if 64 accounts for each MB are locked already. Signing out everywhere still works then. A renewal's location is left out if it's longer than the session's old one, so **on a full server, a session may show a new `renewed_at` beside its old location.**

### Upgrading, and lowering memory
**If an earlier release filled the server, give it three times the memory.** That release took more sessions than it had room to end. Its data opens in the same memory, where its tokens work and sessions are deleted on time. But sign-ins get 507 there, and so may signing out a large account, or very many people. Don't lower `STET_MEMORY` below what the data needs either: from about 85% in use, any request may fail.

## What's proved
The compiler proves the rules in this section for every input, except where one says that it's tested or checked. In short, they cover how each token is judged, who can see or end a session, and the limits on time and devices. HTTP, the settings, memory, and what happens in a crash or a race are only tested. `stet prove --thorough` runs the proofs, and `stet test --thorough --scripts` runs the tests.

The proofs assume that the library's store, router and signatures work. They don't rule out a request that fails, as by a panic or for lack of memory.

The first five groups are proved of the code that decides a request. Whether its route then carries that out is proved only where it says so. In particular, **it's only tested that the ending which a reused token brings is saved,** that a sign-in is saved before its 201, and that no route refuses a request that it should allow.

**Renewing** (src/session.stet, src/renewing.stet, src/harms.stet)
- A token is replaced exactly when it's the current one of an active session. A retry is forgiven exactly when the session is active, the token is the latest spent one, and it's within the grace period. A retry changes nothing.
- Any other spent token ends an active session as `token_reused`, and a token that's newer than the service's data ends it as `out_of_step`. No renewal touches another session.
- A session's location changes only when its token is replaced, and only to one that came with that renewal. A copy of a spent token changes no location.
- A chain never forks. Once a token's replacement has been spent, using that token again signs out everyone who holds the session.

**Signing in** (src/signing_in.stet, src/trimming.stet)
- The new session is active, and has the named user, device and location.
- The person is left within the cap. None of their devices is signed out while there is room, and at the cap only as many as it takes, starting with the one renewed longest ago. A session that has run out takes up no place. Nobody else is signed out.
- It forgets only that person's sessions, and only ones that are over or have just made way. The oldest endings go first. How many it may forget is checked at run time.

**Access tokens, lists and endings** (src/callers.stet, src/replies.stet, src/listing.stet)
- An access token works exactly when it's the newest one of an active session, and is within 15 minutes of being handed out. If its session is over, the refusal has the true reason.
- A device can end any of its owner's sessions, and no other. The reason is `signed_out` for its own and `revoked` for another, unless the session was over already.
- A session that runs out has the reason and the time of the deadline that came first, however late that's noticed.
- Each entry of a list is a true account of one of the person's own sessions, with that session's saved location, and every page has all of their active ones.

**Taking an account back** (src/ending.stet, src/account.stet, src/replies.stet, src/harms.stet)
- Signing out everywhere, locking and ending the others each end exactly the person's active sessions, apart from one that's kept, at one moment and for the given reason. The count is of just those. One that was over keeps its own ending, none is forgotten, and the kept one and everyone else's don't change.
- A session that isn't kept then refuses both of its tokens, even if the clock is set back or the account is unlocked.
- Locking again keeps the first time. Locking and unlocking touch nobody else's lock, and unlocking touches no session.
- The routes that end, lock or unlock report success only after the store has confirmed the change. Those under `/account` act on the person who was named.

**Privacy** (src/privacy.stet)
- A device's answers don't depend on other people's sessions or locations, or on who is locked. That covers who it is, its list and cursor, its renewal, and ending sessions, refusals included.
- This says nothing of how long a reply takes, or of memory or a disk that others have filled.

**Every route and job,** including one that's added later (src/rules.stet)
- A session's owner, device, start and lifetime never change, and a spent token is never current again.
- A new session gets the operator's limits, and is never added past the cap. None is ended as `device_limit` while a place is free. A session that has run out counts here until its ending is saved, so a new route has to save those endings first, as signing in does.
- A location is never cleared, and changes only when one of its session's tokens is spent.
- Only a renewal moves the idle deadline, and it moves it to `IDLE_LIMIT` from then.
- A session that has reached a deadline can't be renewed or ended for another reason, even before its ending is saved. One that's ended early shows the true time, and is never said to have run out.
- A change that ends a chain for reuse touches no other session.
- An ended session never changes. No session is deleted until 365 days after it ends, except when its owner's sign-in trims their history. Even then it has to be over, or be making way at the cap.
- A sign-in leaves at most `MAX_HISTORY` saved endings, or else leaves a job to trim the rest. Only that person's sign-in starts such a job, and it isn't dropped until they're within the limit. It's only tested that the store counts their endings right.
- A lock leaves the person no active session, and no session is added for them while it lasts. Its time is true and never moves. No session is ended as `account_locked` without a lock.

These are about changes, so they say nothing of rows that were saved before a rule was added.

**Handlers and tokens** (src/routes.stet, src/tokens.stet, src/callers.stet)
- A caller is taken for a device only after its token's signature was checked, and for the application only after its token was checked against `APP_TOKEN`. No token can pass for one of another kind, another session or another position in the chain.
- A renewal is decided on the presented token, the change's time and the operator's settings. It gets a grant exactly when a renewal or a retry was allowed and the store confirmed the change. That grant has the next tokens in the chain, and the saved session's deadlines. After a 5xx, the renewal may still have been saved.
- A renewal never saves a location other than the one that was read from its own request. It's only tested that it's read right, and that it's saved whenever memory allows.
- Only signing in and renewing can sign a token.

## What's checked at run time
- Each change is checked for who made it. Only the application can lock, unlock, start a session, or end one as `device_limit`, `password_changed`, `ended_by_support` or `account_locked`. Only a session's own tokens can renew it, or end it as `signed_out`, `token_reused` or `out_of_step`. Only another active session of the same person can end it as `revoked`. This isn't proved for a route that's added later. The check knows which session a token is for, but not its kind or whether it's stale, which is left to each route.
- Each session that's forgotten early is checked to have `MAX_HISTORY` of its owner's endings left ahead of it.
- The proved rules on every route and job are also checked on each change. A change that breaks any rule saves nothing, and gets 500.
- Each list checks that the store gave no ended session twice, which the proof of privacy relies on.

## What's only tested
- HTTP and JSON are only tested. That covers which handler and kind of token each route has, reading the bearer token, and turning a decision into a status and a body. So it's tested that a retry's reply is the same byte for byte, and that an outsider is sent the same bytes whether or not someone else has signed in.
- Tests check that a locked person's sign-in gets 403, that nothing but `/account/unlock` lifts a lock, and that `GET /account` shows the named person's list and lock.
- What this page says about memory is measured and tested. test/filled_in_random_ways.py fills 48 MB in random ways, and checks that devices renew, accounts of up to 1,000 devices are taken back, and sessions are deleted. Other scripts call the routes of a full server, sign everyone out of a full 64 MB, use deleted sessions' room again, and open data that's too large for the server. Those that move its clock need Linux on x86-64.
- Tests check that a bad location or body gets 400 and spends no token, that a body of over 64 KiB ends no chain, that a location outlasts a restart, and that data from before locations opens.
- Tests check that a forged signature is refused, and that no token is saved or logged. No location is logged either.
- Reading the settings, their defaults and refusing a short secret are only tested.
- It's only tested that each handler gives its decision the store's own state, and not a copy, and that a request which changes nothing writes nothing.
- The order of a list is only tested, and so is that following the cursors shows each ended session once.
- It's only tested that the background jobs find each session when it's due. What they then do to it is proved.
- It's only tested that the trimming job gets to the end of a long history, even after a crash, and that the sign-in waits for it.
- Calls at the same time, crashes, power failures and a full disk are tested in simulation. Generated histories are compared with a plain model, and test/real_server.py runs the built program on its largest account, and races a lock against sign-ins and renewals.
- The scripts in slow/ are run by hand. They let a full server's sessions run out in real time, sign in over 100,000 people, sign in one person 100,000 times in 48 MB, and renew one session 8,200 times on a store that's well past full.
