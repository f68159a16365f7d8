# Signed In Devices

An HTTP service that keeps people signed in on their devices for weeks. Your application checks who someone is, and starts a session. The device then trades its renewal token for a fresh one each time it uses it. A prompt retry gets the same replacement, and any other reuse ends that device's session. People can list their sessions, see why each one ended, and end any of them.

## Running it

    stet build
    export APP_TOKEN=$(openssl rand -hex 32) TOKEN_KEY=$(openssl rand -hex 32)
    tmp/main &

| Setting | Default | |
|-|-|-|
| `APP_TOKEN` | required | Lets your application start sessions. Never give it to a device |
| `TOKEN_KEY` | required | At least 32 random bytes, which sign every token. Keep it across restarts, since a new one signs everyone out. Whoever has it can forge tokens |
| `GRACE_PERIOD` | `30s` | How long after a renewal its retry is forgiven. `0` forgives none |
| `IDLE_LIMIT` | `14d` | How long a session lasts without a renewal, from `1s` to `36500d` |
| `LIFETIME` | `90d` | How long it lasts at most, in the same range |
| `MAX_DEVICES` | `10` | Active sessions for each person, from 1 to 1000 |
| `HOST`, `PORT`, `DATA` | `127.0.0.1`, `8080`, `data` | Where it listens, and the folder for its data |

It speaks plain HTTP, so put it behind a proxy that ends TLS, and set `HOSTS` to its public names. `GET /healthz` says whether it's ready.

## Using it

    field() { python3 -c "import json, sys; print(json.load(sys.stdin)['$1'])"; }
    call() { curl -s -X "$1" "127.0.0.1:8080$2" -H "authorization: Bearer $3" "${@:4}"; }

    first=$(call POST /sessions "$APP_TOKEN" --json '{"user": "ann", "device": "phone"}')
    second=$(call POST /renew "$(field renewal_token <<< "$first")")
    access=$(field access_token <<< "$second")
    call GET /sessions "$access"
    call DELETE "/sessions/$(field session_id <<< "$second")" "$access"
    call GET /session "$access"    # {"error":"signed_out", …}

| Route | Bearer token | Reply |
|-|-|-|
| `POST /sessions` | `APP_TOKEN` | 201 and a grant. The body has `user` and `device`, of 1 to 256 bytes each |
| `POST /renew` | renewal | A grant, whose two tokens replace the device's old ones |
| `GET /session` | access | `session_id` and `user`. This is how your application learns who a device is |
| `GET /sessions` | access | The person's `active` sessions, and their `ended` ones, latest first and 50 to a page. Pass `next` as `?from=` until it's null |
| `DELETE /sessions/:id` | access | 204, or 404 unless the session is this person's |

A grant has `session_id`, `user`, `renewal_token`, `renew_before`, `access_token`, `access_expires_at` and `expires_at`, which is the end of the lifetime. An access token works for 15 minutes, or until the next renewal. If a renewal gets no reply or a 5xx, send it again at once.

A listed session has `id`, `device`, `is_current`, `started_at`, `renewed_at`, `expires_at`, `ended_at` and `reason`. Once a session has ended, its tokens get 401 with that reason as the `error`:

| Reason | |
|-|-|
| `signed_out` | The device ended its own session |
| `revoked` | Another of the person's devices ended it |
| `token_reused` | A spent renewal token came back, and wasn't a prompt retry of the latest one |
| `idle`, `lifetime_over` | It reached `IDLE_LIMIT` or `LIFETIME` |
| `device_limit` | A new device needed its place, and it was the one renewed longest ago |
| `out_of_step` | Its token was newer than the service's data, as after a restore from a backup |

A 401 may also say `access_expired`, which calls for a renewal, or `unknown_session` or `wrong_kind_of_token`. A token that this service didn't sign gets a plain 401.

## What's proved
These are about the decisions and the stored sessions, and assume that the library's store works.

- A renewal is allowed exactly when the session is active and the token is its current one. A retry is forgiven exactly when the session is active, the token is the latest spent one, and it's within the grace period, and it changes nothing. Both leave the chain at the position after the token that was presented.
- Any other spent token ends an active session as `token_reused`. No renewal touches another session.
- Neither a renewal nor an access token is accepted from the idle limit or the end of the lifetime on.
- No route or job can move a session's lifetime, give it to someone else, make a spent token current again, change a session that has ended, or delete one until 365 days after it ended. These five are also checked on every change.
- Starting a session leaves the person within the cap, and signs out nobody else. Making room ends no more sessions than it has to.
- Ending a session in a person's name works on any of theirs, and on no one else's.

## What's only tested
- Signing and checking tokens: that a forged one does nothing, that a retry's reply is the same byte for byte, and that no token is saved or logged.
- That each route passes the right person, token, time and settings to the proved decisions.
- What the list shows, and that it shows only the person's own sessions.
- Which device makes way at the cap, and that one which has already run out goes first. The reasons other than `token_reused` are only tested too.
- Calls at the same time, crashes, power failures and a full disk, in simulation. Generated histories are compared with a plain model, and test/real_server.py runs the built program on its largest account.
