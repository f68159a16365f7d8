// Taking an account back, on the real server with a simulated network, disk and clock.
import json
import runtime
import tasks
import server/scenarios {
  Reply, anonymous, day, kill, move_clock, power_loss, start, stored_rows, wait,
}
import ./clients {
  account_of, app_token, bearing, end_by_support, end_others, listed, lock_account, refusal, renew,
  sign_in, sign_out_everywhere, unlock_account, using, with_server,
}

with scenarios

// Returns how many active and ended sessions a page has.
fn sizes(page: Reply) -> (Int, Int) { (page.int_at("active.size"), page.int_at("ended.size")) }

fn id_of(grant: Reply) -> Text { grant.text_at("session_id") }

// Returns the reason for which both of a grant's tokens have to be refused.
fn why_ended(grant: Reply) -> Text {
  reason = refusal(using(grant).get("/session"))
  expect refusal(renew(grant)) == reason
  reason
}

test "the application sees a person's own pages, with no current session" {
  with_server(() => {
    _ = sign_in("anna")
    for _ in 0..69 { _ = sign_in("ann") }
    ann = using(sign_in("ann"))
    second = account_of("ann").text_at("next")
    for (cursor, ended) in [("", 50), (second[..], 10)] {
      (page, own) = (account_of("ann", cursor), ann.get("/sessions?from={cursor}"))
      expect sizes(page) == (10, ended)
      for field in ["active", "ended", "next"] {
        expect page.json_at(field)
          == own.json_at(field).replace(`"is_current":true`, `"is_current":false`)
      }
    }
  })
}

test "an account is found by its exact name, and an unknown one is empty" {
  with_server(() => {
    names: List<Str> = ["a/b +&é%", "a b", "a+b", "a%20b", "A B", "a b ", "a b\u{0}", " "]
    for name in names {
      unknown = account_of(name)
      expect sizes(unknown) == (0, 0) and unknown.json_at("next") == "null"
      id = id_of(sign_in(name))
      expect account_of(name).text_at("active.0.id") == id
    }
  })
}

test "only the application's token works on an account" {
  with_server(() => {
    ann = sign_in("ann")
    before = account_of("ann")
    own_session = json.object().put("user", "ann").put("session_id", id_of(ann)).finish()
    for (method, path, body) in [
      ("GET", "/account?user=ann", ""),
      ("POST", "/account/end", own_session[..]),
      ("POST", "/account/end-all", `{"user":"ann","reason":"password_changed"}`),
      ("POST", "/account/lock", `{"user":"ann"}`),
      ("POST", "/account/unlock", `{"user":"ann"}`),
    ] {
      expect anonymous().call(method, path, body).status() == 401
      for token in ["access_token", "renewal_token"] {
        expect refusal(bearing(ann.text_at(token)).call(method, path, body))
          == "wrong_kind_of_token"
      }
    }

    expect account_of("ann").body == before.body
  })
}

test "each account route needs a user of 1 to 256 bytes" {
  with_server(() => {
    for user in ["", "x".repeat(257), "é".repeat(129)] {
      for reply in [
        account_of(user),
        end_by_support(user, "a"),
        sign_out_everywhere(user),
        lock_account(user),
        unlock_account(user),
      ] {
        expect reply.status() == 400
      }
    }

    for query in ["", "?user=%FF", "?user=ann&user=bob"] {
      expect bearing(app_token).get("/account{query}").status() == 400
    }
  })
}

test "support ends a session only under its owner's name" {
  with_server(() => {
    (a, x, y) = (sign_in("ann"), sign_in("bob"), sign_in("bob"))
    for id in [id_of(x), "", "x".repeat(60_000)] {
      expect end_by_support("ann", id).status() == 404
    }

    expect bearing(app_token).post("/account/end", `{"user":"bob"}`).status() == 400
    expect using(x).get("/session").status() == 200

    expect end_by_support("bob", id_of(x)).status() == 204
    first = account_of("bob")
    expect end_by_support("bob", id_of(x)).status() == 204
    expect why_ended(x) == "ended_by_support" and account_of("bob").body == first.body
    expect renew(a).status() == 200 and renew(y).status() == 200
  })
}

test "a new password signs out every device but the one that's kept" {
  with_server(() => {
    (a, b, c, x) = (sign_in("ann", "a"), sign_in("ann", "b"), sign_in("ann", "c"), sign_in("bob"))
    renewed = renew(b)
    kept = using(renewed).get("/sessions").json_at("active.0")
    reply = sign_out_everywhere("ann", keep: b)
    expect reply.status() == 200 and reply.body == `{"ended":2}`
    expect why_ended(a) == "password_changed" and why_ended(c) == "password_changed"

    page = using(renewed).get("/sessions")
    expect listed(page, "ended", "reason") == ["password_changed", "password_changed"]
    expect listed(page, "ended", "ended_at") is [first, second] and first == second
    expect page.json_at("active.0") == kept and renew(b).body == renewed.body
    expect sign_out_everywhere("ann", keep: b).int_at("ended") == 0
    expect renew(x).status() == 200 and renew(sign_in("ann", "d")).status() == 200
  })
}

test "keeping someone else's session keeps nothing, and even a prompt retry is refused" {
  with_server(() => {
    (a, x) = (sign_in("ann"), sign_in("bob"))
    expect renew(a).status() == 200
    expect sign_out_everywhere("ann", "ended_by_support", keep: x).int_at("ended") == 1
    expect refusal(renew(a)) == "ended_by_support" and renew(x).status() == 200
  })
}

test "keeping a session that's over, or that never was, keeps nothing" {
  with_server(() => {
    over = sign_in("ann")
    expect end_by_support("ann", id_of(over)).status() == 204
    for keep in [json.quote(id_of(over)), json.quote(""), json.quote("x".repeat(60_000)), "null"] {
      thief = sign_in("ann")
      body = `{"user":"ann","reason":"password_changed","keep":` + keep + "}"
      expect bearing(app_token).post("/account/end-all", body).int_at("ended") == 1
      expect why_ended(thief) == "password_changed" and why_ended(over) == "ended_by_support"
    }
  })
}

test "signing out everywhere needs one of its two reasons" {
  with_server(() => {
    ann = sign_in("ann")
    expect bearing(app_token).post("/account/end-all", `{"user":"ann"}`).status() == 400
    for reason in ["", "idle", "account_locked", "revoked", "device_limit"] {
      expect sign_out_everywhere("ann", reason).status() == 400
    }

    expect renew(ann).status() == 200
  })
}

test "whatever fails, a person is signed out everywhere or nowhere" {
  set_time_limit(120s)
  with_server(() => {
    (kept, _, _) = (sign_in("ann"), sign_in("ann"), sign_in("ann"))
    reply = simulate(() => sign_out_everywhere("ann", keep: kept))
    power_loss()
    start([])
    was_saved = sizes(account_of("ann")) == (1, 2)
    expect was_saved or sizes(account_of("ann")) == (3, 0)
    if reply.end is :status(200) { expect was_saved }
    expect renew(kept).status() == 200
  })
}

test "a person ends their other sessions, but not with a stale token" {
  with_server(() => {
    (a, b, c, x) = (sign_in("ann", "a"), sign_in("ann", "b"), sign_in("ann", "c"), sign_in("bob"))
    renewed = renew(a)
    expect refusal(end_others(a)) == "access_expired" and sizes(account_of("ann")) == (3, 0)
    expect end_others(renewed).body == `{"ended":2}`
    expect why_ended(b) == "revoked" and why_ended(c) == "revoked"
    expect renew(a).body == renewed.body and renew(x).status() == 200
  })
}

test "when two devices each end all the others at the same time, just one is left" {
  with_server(() => {
    devices = [renew(sign_in("ann", "a")), sign_in("ann", "d")]
    replies = simulate(only: [], () => tasks.map_index(2, i => end_others(devices[i])))
    winner = if replies[0].status() == 200 { 0 } else { 1 }
    expect replies[winner].int_at("ended") == 1 and renew(devices[winner]).status() == 200
    expect refusal(replies[1 - winner]) == "revoked" and why_ended(devices[1 - winner]) == "revoked"
  })
}

test "a lock ends every session, forgets none, and refuses sign-ins until it's lifted" {
  with_server(["MAX_HISTORY=1"], () => {
    (a, _, _) = (sign_in("ann", "a"), sign_in("ann", "b"), sign_in("ann", "c"))
    expect not using(a).get("/sessions").contains("locked_at")
    expect lock_account("ann").body == `{"ended":3}`
    refused = sign_in("ann")
    expect refused.status() == 403 and refused.text_at("error") == "account_locked"

    page = account_of("ann")
    expect sizes(page) == (0, 3)
      and listed(page, "ended", "reason").all(it => it == "account_locked")
    expect listed(page, "ended", "ended_at").all(it => it == page.text_at("locked_at"))

    kill()
    start([])
    expect sign_in("ann").status() == 403
    expect lock_account("ann").int_at("ended") == 0 and account_of("ann").body == page.body
    expect sign_in("ANN").status() == 201

    expect unlock_account("ann").status() == 204 and why_ended(a) == "account_locked"
    d = sign_in("ann", "d")
    after = account_of("ann")
    expect sizes(after) == (1, 1) and after.text_at("active.0.id") == id_of(d)
    expect after.json_at("locked_at") == "null"
  })
}

test "someone who never signed in can be locked, and a refusal doesn't use up their key" {
  with_server(() => {
    user = "a/b +&é%"
    expect account_of(user).body == `{"active":[],"ended":[],"next":null,"locked_at":null}`
    expect unlock_account(user).status() == 204
    expect lock_account(user).int_at("ended") == 0
    expect account_of(user).text_at("locked_at").starts_with("2027-03-01T09:00")

    app = bearing(app_token).with_header("idempotency-key", "one")
    body = json.object().put("user", user).put("device", "phone").finish()
    expect app.post("/sessions", body).status() == 403
    expect unlock_account(user).status() == 204
    expect app.post("/sessions", body).status() == 201

    // A repeat isn't a new sign-in.
    expect lock_account(user).int_at("ended") == 1
    expect app.post("/sessions", body).status() == 409
  })
}

test "a lock outlasts every session, and nothing but an unlock lifts it" {
  with_server(["IDLE_LIMIT=2s"], () => {
    _ = sign_in("ann", "a")
    move_clock(1s)
    b = sign_in("ann", "b")
    move_clock(1s)
    expect lock_account("ann").int_at("ended") == 1
    expect end_by_support("ann", id_of(b)).status() == 204
    expect sign_out_everywhere("ann", keep: b).int_at("ended") == 0
    expect unlock_account("an").status() == 204
    expect listed(account_of("ann"), "ended", "reason") == ["account_locked", "idle"]

    move_clock(day * 366)
    wait(5s)
    expect sizes(account_of("ann")) == (0, 0) and stored_rows("sessions").is_empty()
    expect sign_in("ann").status() == 403
  })
}

test "no sign-in or renewal that races with a lock gets past it" {
  with_server(() => {
    stolen = sign_in("ann")
    (locking, joined, renewed) = simulate(only: [], () => {
      tasks.all(() => lock_account("ann"), () => sign_in("ann"), () => renew(stolen))
    })

    expect joined.status() is 201 | 403
    count = if joined.status() == 201 { 2 } else { 1 }
    expect locking.int_at("ended") == count and sizes(account_of("ann")) == (0, count)
    for grant in [stolen, joined, renewed] {
      if grant.status() < 300 { expect why_ended(grant) == "account_locked" }
    }
  })
}

test "whatever fails, a lock and its endings are saved together or not at all" {
  set_time_limit(120s)
  with_server(() => {
    for _ in 0..2 { _ = sign_in("ann") }
    reply = simulate(() => lock_account("ann"))
    power_loss()
    start([])
    page = account_of("ann")
    was_saved = page.json_at("locked_at") != "null"
    expect sizes(page) == if was_saved { (0, 2) } else { (2, 0) }
    expect sign_in("ann").status() == if was_saved { 403 } else { 201 }
    if reply.end is :status(200) { expect was_saved }
  })
}

test "a repeated idempotency key skips none of these calls" {
  with_server(() => {
    app = bearing(app_token).with_header("idempotency-key", "one")
    bob = using(sign_in("bob")).with_header("idempotency-key", "one")
    for _ in 0..2 {
      (a, _, _) = (sign_in("ann"), sign_in("ann"), sign_in("bob"))
      expect bob.post("/sessions/end-others", "").int_at("ended") == 1
      one = json.object().put("user", "ann").put("session_id", id_of(a)).finish()
      expect app.post("/account/end", one).status() == 204
      all = `{"user":"ann","reason":"password_changed"}`
      expect app.post("/account/end-all", all).int_at("ended") == 1
      expect app.post("/account/lock", `{"user":"ann"}`).int_at("ended") == 0
      expect sign_in("ann").status() == 403
      expect app.post("/account/unlock", `{"user":"ann"}`).status() == 204
    }

    expect sizes(account_of("bob")) == (1, 2) and sign_in("ann").status() == 201
  })
}

// This shortage leaves the store no reserve at all. test/every_route_when_full.py fills real
// memory, and also locks someone who has no session.
test "large accounts can be taken back when memory is too full for sign-ins" {
  set_time_limit(120s)
  with_server(["MAX_DEVICES=100"], () => {
    (ann, bo, cy) = ("a".repeat(256), "\u{0}".repeat(256), "cy")
    grants = List.filled_by(100, _ => (sign_in(ann), sign_in(bo), sign_in(cy)))
    runtime.simulate_memory_shortage(true)
    expect sign_in("di").status() == 507

    expect lock_account(ann).body == `{"ended":100}` and sign_in(ann).status() == 403
    expect end_by_support(bo, id_of(grants[0].1)).status() == 204
    expect sign_out_everywhere(bo).body == `{"ended":99}`
    expect end_others(grants[0].2).body == `{"ended":99}`
    expect sizes(account_of(cy)) == (1, 50)
    expect unlock_account(ann).status() == 204 and sign_in(ann).status() == 507
  })
}
