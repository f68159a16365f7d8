// These tests run the real server on a simulated network, disk and clock.
import runtime
import tasks
import server/scenarios {
  day, move_clock, power_loss, set_disk_fault, wait, anonymous, checkpoint, count_writes_containing,
  kill, start, stored_rows,
}
import ./clients {
  account_of, app_token, bearing, end, end_others, listed, refusal, renew, renew_at, sign_in, using,
  with_server,
}

with scenarios

test "the application starts a session, which survives a crash" {
  with_server(() => {
    grant = sign_in("ann")
    expect grant.status() == 201 and grant.text_at("user") == "ann"
    kill()
    start([])
    expect renew(grant).text_at("session_id") == grant.text_at("session_id")
  })
}

test "nobody else can start a session" {
  with_server(() => {
    body = `{"user":"ann","device":"phone"}`
    expect anonymous().post("/sessions", body).status() == 401
    expect bearing("a-guess-at-the-application's-token").post("/sessions", body).status() == 401
    expect stored_rows("sessions").is_empty()
  })
}

test "a user and a device have names of 1 to 256 bytes" {
  with_server(() => {
    longest = "x".repeat(256)
    expect sign_in(longest, longest).status() == 201
    for bad in ["", "{longest}x"] {
      expect sign_in(bad, "phone").status() == 400 and sign_in("ann", bad).status() == 400
    }
  })
}

test "each renewal gives a new token" {
  with_server(() => {
    var grant = sign_in("ann"), seen = Set<Text>()
    for _ in 0..12 {
      expect not seen.has(grant.text_at("renewal_token"))
      expect grant.header("cache-control").contains("no-store")
      seen.add(grant.text_at("renewal_token"))
      grant = renew(grant)
    }
  })
}

test "an older token ends its whole chain for good, and no other" {
  with_server(() => {
    laptop = sign_in("ann", "laptop")
    first = sign_in("ann", "phone")
    third = renew(renew(first))
    expect refusal(renew(first)) == "token_reused"
    kill()
    start([])
    expect refusal(renew(third)) == "token_reused"
    expect renew(laptop).status() == 200
  })
}

test "a body of over 64 KiB is refused before its token is judged, so it ends no chain" {
  with_server(() => {
    first = sign_in("ann")
    third = renew(renew(first))
    too_large = renew_at(first, "x".repeat(70_000))
    expect too_large.status() == 413 and too_large.text_at("error") == "too_large"
    expect using(third).get("/session").status() == 200
    expect refusal(renew_at(first, "x".repeat(65_000))) == "token_reused"
    expect refusal(renew(third)) == "token_reused"
  })
}

test "a made-up token does nothing" {
  with_server(() => {
    first = sign_in("ann")
    current = renew(renew(first))
    token = current.text_at("renewal_token")
    (label, _) = first.text_at("renewal_token").cut('.')
    bos = sign_in("bo")
    for forged in [
      copy label,
      "{label}.",
      "{label}.{"0".repeat(64)}",
      token.replace("_2.", "_0."),
      token.replace("_2.", "_3."),
      token.replace("_2.", "_02."),
      first.text_at("access_token").replace("access_", "renewal_"),
      copy token[..token.size - 2],
      bos.text_at("renewal_token").replace(bos.text_at("session_id"), first.text_at("session_id")),
    ] {
      expect bearing(forged).post("/renew", "").status() == 401
    }

    expect renew(current).status() == 200
  })
}

test "a made-up access token shows nothing, and ends nothing" {
  with_server(() => {
    (ann, bo) = (sign_in("ann"), sign_in("bo"))
    id = ann.text_at("session_id")
    stranger = bearing("access_{"0".repeat(32)}_0.{"0".repeat(64)}").get("/sessions")
    for forged in [
      "access_{id}_0.{"0".repeat(64)}",
      ann.text_at("renewal_token").replace("renewal_", "access_"),
      bo.text_at("access_token").replace(bo.text_at("session_id"), id),
    ] {
      thief = bearing(forged)
      for reply in [thief.get("/session"), thief.get("/sessions"), thief.delete("/sessions/{id}")] {
        expect reply.status() == 401 and reply.body == stranger.body
      }
    }

    expect renew(ann).status() == 200
  })
}

test "a token only does its own job" {
  with_server(() => {
    grant = sign_in("ann")
    app = bearing(app_token)
    renewer = bearing(grant.text_at("renewal_token"))
    for reply in [
      renewer.post("/sessions", `{"user":"bo","device":"x"}`),
      using(grant).post("/sessions", `{"user":"bo","device":"x"}`),
      app.post("/renew", ""),
      using(grant).post("/renew", ""),
      app.get("/session"),
      app.delete("/sessions/{grant.text_at("session_id")}"),
      renewer.delete("/sessions/{grant.text_at("session_id")}"),
      app.get("/sessions"),
      renewer.get("/sessions"),
      renewer.get("/session"),
      app.post("/sessions/end-others", ""),
      renewer.post("/sessions/end-others", ""),
    ] {
      expect refusal(reply) == "wrong_kind_of_token"
    }
  })
}

test "no token is saved or logged, even under an idempotency key" {
  with_server(() => {
    since = checkpoint()
    app = bearing(app_token).with_header("idempotency-key", "one")
    first = app.post("/sessions", `{"user":"ann","device":"ann's phone"}`)
    expect app.post("/sessions", `{"user":"ann","device":"ann's phone"}`).status() == 409
    second = renew(first)
    third = renew(second)
    expect refusal(renew(first)) == "token_reused"
    expect count_writes_containing("ann's phone") > 0
    for grant in [first, second, third] {
      for name in ["renewal_token", "access_token"] {
        signature = grant.text_at(name).last_bytes(64)
        expect count_writes_containing(signature) == 0 and not since.was_logged(signature)
      }
    }
  })
}

test "a retry gets exactly the same reply, even after a power failure" {
  with_server(() => {
    first = sign_in("ann")
    second = renew(first)
    power_loss()
    start([])
    wait(20s)
    expect renew(first).body == second.body
    expect renew(second).status() == 200
  })
}

test "a late retry ends the chain, whatever its idempotency key" {
  with_server(() => {
    device = bearing(sign_in("ann").text_at("renewal_token")).with_header("idempotency-key", "one")
    second = device.post("/renew", "")
    wait(20s)
    expect device.post("/renew", "").body == second.body
    wait(11s)
    expect refusal(device.post("/renew", "")) == "token_reused"
    expect refusal(renew(second)) == "token_reused"
  })
}

test "with no grace period, no retry is forgiven" {
  with_server(["GRACE_PERIOD=0"], () => {
    first = sign_in("ann")
    expect renew(first).status() == 200
    expect refusal(renew(first)) == "token_reused"
  })
}

test "tabs that renew at the same time all get the same replacement" {
  with_server(() => {
    first = sign_in("ann")
    replies = simulate(only: [], () => tasks.map_index(3, _ => renew(first)))
    expect replies.all(reply => reply.body == replies[0].body)
    expect renew(replies[0]).status() == 200
  })
}

test "when a copy races the owner's next renewal, the chain never forks" {
  with_server(() => {
    first = sign_in("ann")
    second = renew(first)
    (owner, thief) = simulate(only: [], () => tasks.all(() => renew(second), () => renew(first)))
    if thief.status() == 200 {
      expect thief.body == second.body and renew(owner).status() == 200
    } else {
      expect refusal(thief) == "token_reused" and refusal(renew(owner)) == "token_reused"
    }
  })
}

test "a device that keeps renewing is signed out when its lifetime is over" {
  with_server(() => {
    first = sign_in("ann")
    expect first.text_at("renew_before").starts_with("2027-03-15T09:00")
    expect first.text_at("expires_at").starts_with("2027-05-30T09:00")
    var grant = copy first
    for _ in 0..6 {
      move_clock(day * 13)
      grant = renew(grant)
      expect grant.text_at("expires_at") == first.text_at("expires_at")
    }

    expect grant.text_at("renew_before") == first.text_at("expires_at")
    move_clock(day * 12)
    expect refusal(renew(grant)) == "lifetime_over"
  })
}

test "an idle session stays ended when the clock is set back" {
  with_server(() => {
    grant = sign_in("ann")
    move_clock(day * 14)
    wait(5s)
    move_clock(day * -14)
    expect refusal(renew(grant)) == "idle"
  })
}

test "new settings don't extend a session that has started" {
  with_server(["LIFETIME=1h"], () => {
    first = sign_in("ann")
    kill()
    start(["LIFETIME=30d"])
    second = renew(first)
    move_clock(1h)
    expect refusal(renew(second)) == "lifetime_over"
  })
}

test "a new idle limit applies from a session's next renewal" {
  with_server(() => {
    first = sign_in("ann")
    kill()
    start(["IDLE_LIMIT=1h"])
    move_clock(2h)
    second = renew(first)
    move_clock(1h)
    expect refusal(renew(second)) == "idle"
  })
}

test "a new grace period applies at once" {
  with_server(() => {
    first = sign_in("ann")
    expect renew(first).status() == 200
    kill()
    start(["GRACE_PERIOD=5s"])
    wait(5s)
    expect refusal(renew(first)) == "token_reused"
  })
}

test "a longer grace period forgives a retry that the old one wouldn't" {
  with_server(["GRACE_PERIOD=1s"], () => {
    first = sign_in("ann")
    second = renew(first)
    wait(2s)
    start(["GRACE_PERIOD=10m"])
    retry = renew(first)
    expect retry.status() == 200 and retry.body == second.body
    expect renew(retry).status() == 200
  })
}

test "a longer idle limit doesn't revive a session that ran out while the service was down" {
  with_server(["IDLE_LIMIT=2s"], () => {
    grant = sign_in("ann")
    kill()
    wait(3s)
    start(["IDLE_LIMIT=14d"])
    expect refusal(renew(grant)) == "idle"
    page = account_of("ann")
    expect page.text_at("ended.0.reason") == "idle"
    expect page.text_at("ended.0.ended_at") == grant.text_at("renew_before")
  })
}

test "neither a retry nor an access token keeps a session from going idle" {
  with_server(["IDLE_LIMIT=10m", "GRACE_PERIOD=1h"], () => {
    first = sign_in("ann")
    second = renew(first)
    expect second.text_at("access_expires_at") == second.text_at("renew_before")
    move_clock(9m)
    expect renew(first).body == second.body
    expect ["/session", "/sessions"].all(path => using(second).get(path).status() == 200)
    move_clock(1m)
    expect refusal(using(second).get("/session")) == "idle"
    expect refusal(renew(first)) == "idle" and refusal(renew(second)) == "idle"
  })
}

test "an access token names its user for 15 minutes, or until it's replaced" {
  with_server(() => {
    first = sign_in("ann")
    expect first.text_at("access_expires_at").starts_with("2027-03-01T09:15")
    move_clock(14m)
    expect using(first).get("/session").text_at("user") == "ann"
    move_clock(1m)
    expect refusal(using(first).get("/session")) == "access_expired"

    second = renew(first)
    expect refusal(using(first).get("/session")) == "access_expired"
    expect using(second).get("/session").text_at("session_id") == first.text_at("session_id")
  })
}

test "an access token stops working as soon as its chain ends" {
  with_server(() => {
    first = sign_in("ann")
    third = renew(renew(first))
    expect refusal(renew(first)) == "token_reused"
    expect refusal(using(third).get("/session")) == "token_reused"
  })
}

test "a person sees their own sessions, and why each one ended" {
  with_server(() => {
    _ = sign_in("ann", "old tablet")
    move_clock(day * 15)
    wait(5s)
    stolen = sign_in("ann", "phone")
    _ = renew(renew(stolen))
    _ = renew(stolen)
    laptop = sign_in("ann", "laptop")
    wait(1s)
    _ = sign_in("ann", "new phone")
    others = sign_in("anna", "anna's phone")

    seen = using(laptop).get("/sessions")
    expect seen.int_at("active.size") == 2 and seen.int_at("ended.size") == 2
    expect seen.text_at("active.0.device") == "new phone"
    expect seen.json_at("active.0.is_current") == "false"
    expect seen.text_at("active.1.id") == laptop.text_at("session_id")
    expect seen.json_at("active.1.is_current") == "true"
    expect seen.text_at("ended.0.device") == "phone"
    expect seen.text_at("ended.0.reason") == "token_reused"
    expect seen.text_at("ended.1.reason") == "idle"
    expect seen.text_at("ended.1.ended_at").starts_with("2027-03-15T09:00")

    annas = using(others).get("/sessions")
    expect annas.int_at("active.size") == 1 and annas.int_at("ended.size") == 0
    expect refusal(using(stolen).get("/sessions")) == "token_reused"
  })
}

test "a long history comes in pages, whose cursor is no use to anyone else" {
  with_server(() => {
    for _ in 0..52 { _ = sign_in("ann") }
    move_clock(day * 15)
    wait(5s)
    ann = using(sign_in("ann"))
    first = ann.get("/sessions")
    rest = "/sessions?from={first.text_at("next")}"
    second = ann.get(rest)
    expect first.int_at("ended.size") == 50 and second.int_at("ended.size") == 2
    expect second.json_at("next") == "null" and second.int_at("active.size") == 1
    expect [0, 1].all(i => not first.contains(second.text_at("ended.{i}.id")))
    expect using(sign_in("bo")).get(rest).int_at("ended.size") == 0

    expect ann.get(rest + "0".repeat(20_000)).status() == 200
    for junk in ["0", "%00", "%C3%A9".repeat(9), "f".repeat(20_000), "8{"0".repeat(14)}"] {
      expect ann.get("/sessions?from={junk}").body == first.body
    }
  })
}

test "a person ends another device, and then signs out" {
  with_server(() => {
    laptop = sign_in("ann", "laptop")
    first = sign_in("ann", "phone")
    phone = renew(first)
    expect end(by: laptop, target: phone).status() == 204
    expect refusal(renew(first)) == "revoked"  // though it's within the grace period
    expect refusal(renew(phone)) == "revoked"
    expect refusal(end(by: phone, target: laptop)) == "revoked"

    expect end(by: laptop, target: laptop).status() == 204
    expect refusal(renew(laptop)) == "signed_out"

    // Ending it again keeps the first reason.
    expect end(by: sign_in("ann"), target: laptop).status() == 204
    expect refusal(renew(laptop)) == "signed_out"
  })
}

test "someone else's session looks like one that doesn't exist" {
  with_server(() => {
    ann = sign_in("ann")
    bo = sign_in("bo")
    refused = end(by: bo, target: ann)
    expect refused.status() == 404 and refused.body == using(bo).delete("/sessions/none").body
    expect renew(ann).status() == 200
  })
}

test "names that are nearly the same are different people" {
  with_server(["MAX_DEVICES=1"], () => {
    names: List<Str> = ["zoe", "Zoe", "zoe ", "zoe\u{0}", "zoe\u{0}8", "zoe\u{308}", "zo\u{eb}"]
    people = names.map(name => (sign_in(name), sign_in(name)))
    for (earlier, later) in people {
      seen = using(later).get("/sessions")
      expect seen.int_at("active.size") == 1 and seen.int_at("ended.size") == 1
      expect seen.text_at("ended.0.id") == earlier.text_at("session_id")
    }
  })
}

test "a thief who renews just as the owner ends that session is still locked out" {
  with_server(() => {
    (laptop, stolen) = (sign_in("ann", "laptop"), sign_in("ann", "phone"))
    (ending, thief) =
      simulate(only: [], () => tasks.all(() => end(laptop, stolen), () => renew(stolen)))
    expect ending.status() == 204
    expect refusal(if thief.status() == 200 { renew(thief) } else { thief }) == "revoked"
    expect refusal(renew(stolen)) == "revoked"
  })
}

test "when two devices end each other at the same time, just one is left" {
  with_server(() => {
    devices = [sign_in("ann"), sign_in("ann")]
    statuses =
      simulate(only: [], () => tasks.map_index(2, i => end(devices[i], devices[1 - i]).status()))
    expect statuses.has(204) and statuses.has(401)
    for i, device in devices {
      expect (renew(device).status() == 200) == (statuses[i] == 204)
    }
  })
}

// A scene's full disk refuses every write, even one to the store's reserve.
test "what can't be saved isn't acknowledged, and spends no token" {
  with_server(() => {
    laptop = sign_in("ann", "laptop")
    phone = sign_in("ann", "phone")
    set_disk_fault(:full)
    expect end(by: laptop, target: phone).status() == 507
    expect renew(laptop).status() == 507
    wait(1m)
    set_disk_fault(:ok)
    wait(5s)
    expect end(by: renew(laptop), target: phone).status() == 204
    expect refusal(renew(phone)) == "revoked"
  })
}

test "a retry gets its replacement even if the disk has filled since the renewal" {
  with_server(() => {
    first = sign_in("ann")
    second = renew(first)
    set_disk_fault(:full)
    expect sign_in("bo").status() == 507
    expect renew(first).body == second.body
  })
}

test "at the cap, a new device takes the place of the one renewed longest ago" {
  with_server(["MAX_DEVICES=2"], () => {
    bo = sign_in("bo")
    first = sign_in("ann", "laptop")
    phone = sign_in("ann", "phone")
    laptop = renew(first)
    tablet = sign_in("ann", "tablet")
    expect refusal(renew(phone)) == "device_limit"
    expect [bo, laptop, tablet].all(grant => renew(grant).status() == 200)

    // It stays out once there's room again.
    expect end(by: renew(tablet), target: laptop).status() == 204
    expect refusal(renew(phone)) == "device_limit"
  })
}

test "a lowered cap waits for the next sign-in, which ends the stalest devices together" {
  with_server(() => {
    (a, b, c) = (sign_in("ann", "a"), sign_in("ann", "b"), sign_in("ann", "c"))
    start(["MAX_DEVICES=2"])
    for grant in [c, b, a] {
      expect renew(grant).status() == 200
      wait(1s)
    }

    _ = sign_in("ann", "d")
    page = account_of("ann")
    expect listed(page, "active", "device") == ["d", "a"]
    expect listed(page, "ended", "id")
      == [b, c].map(it => it.text_at("session_id")).sorted().reversed()
    expect [0, 1].all(i => page.text_at("ended.{i}.reason") == "device_limit")
    expect page.text_at("ended.0.ended_at") == page.text_at("ended.1.ended_at")
  })
}

test "sessions from before a new TOKEN_KEY still count toward the cap, and can be ended" {
  with_server(["MAX_DEVICES=2"], () => {
    _ = sign_in("ann", "a")
    wait(1s)
    _ = sign_in("ann", "b")
    start(["TOKEN_KEY=another-key-that-signs-tokens-in-these-tests"])
    reply = end_others(sign_in("ann", "c"))
    expect reply.status() == 200 and reply.body == `{"ended":1}`
    page = account_of("ann")
    expect listed(page, "active", "device") == ["c"]
    expect listed(page, "ended", "device") == ["b", "a"]
    expect listed(page, "ended", "reason") == ["revoked", "device_limit"]
  })
}

test "sign-ins at the same time don't get past the cap" {
  with_server(["MAX_DEVICES=2"], () => {
    grants = simulate(only: [], () => tasks.map_index(4, _ => sign_in("ann")))
    expect grants.count(grant => renew(grant).status() == 200) == 2
  })
}

test "an ended session is listed for 365 days, and then deleted" {
  with_server(() => {
    phone = sign_in("ann")
    expect end(by: phone, target: phone).status() == 204
    move_clock(day * 365 - 1m)
    wait(5s)
    laptop = sign_in("ann", "laptop")
    expect using(laptop).get("/sessions").text_at("ended.0.reason") == "signed_out"
    wait(1m)
    expect using(laptop).get("/sessions").int_at("ended.size") == 0
    expect stored_rows("sessions").size == 1
    expect refusal(renew(phone)) == "unknown_session"
    expect refusal(using(phone).get("/session")) == "unknown_session"
  })
}

// test/opening_oversized_data.py does this with real memory.
test "when memory is overrun, endings stay unsaved and sessions are still deleted on time" {
  with_server(() => {
    phones = List.filled_by(20, i => sign_in("user {i}"))
    move_clock(day * 13)
    laptop = sign_in("ann")
    runtime.simulate_memory_shortage(true)
    move_clock(day * 366)
    wait(5s)
    expect phones.all(phone => refusal(renew(phone)) == "unknown_session")
    expect stored_rows("sessions").map(row => row.value.contains("\"reason\"")) == [false]

    runtime.simulate_memory_shortage(false)
    wait(5s)
    expect stored_rows("sessions").map(row => row.value.contains("\"reason\"")) == [true]
    expect refusal(renew(laptop)) == "idle"
  })
}

test "the jobs catch up within a minute after a full disk has room again" {
  with_server(() => {
    phone = sign_in("ann")
    move_clock(day * 13)
    laptop = sign_in("ann")
    set_disk_fault(:full)
    move_clock(day * 366)
    wait(10m)
    set_disk_fault(:ok)
    wait(1m + 5s)
    move_clock(day * -366)
    expect refusal(renew(phone)) == "unknown_session" and refusal(renew(laptop)) == "idle"
  })
}

// These run many times, with a crash, a power loss, a full disk or a failed sync at each write.
test "whatever fails, a retry gets the replacement that was sent, if one was" {
  set_time_limit(120s)
  with_server(["GRACE_PERIOD=7d"], () => {
    first = sign_in("ann")
    attempt = simulate(() => renew(first))
    retry = renew(first)
    expect retry.status() == 200
    if attempt.end is :status(200) { expect retry.body == attempt.body }
    expect renew(retry).status() == 200
  })
}

// A retry writes nothing itself, so it mustn't be answered before the renewal is safely on disk.
test "whatever fails, a replacement that any of several tabs was sent still works" {
  set_time_limit(120s)
  with_server(["GRACE_PERIOD=7d"], () => {
    first = sign_in("ann")
    replies = simulate(() => tasks.map_index(2, _ => renew(first)))
    power_loss()
    start([])
    for reply in replies {
      if reply.end is :status(200) { expect renew(reply).status() == 200 }
    }
  })
}

test "whatever fails, a chain that was reported as ended stays ended" {
  set_time_limit(120s)
  with_server(() => {
    laptop = sign_in("ann", "laptop")
    tablet = sign_in("ann", "tablet")
    stolen = sign_in("ann", "phone")
    phone = renew(renew(stolen))
    (reuse, ending) = simulate(() => tasks.all(() => renew(stolen), () => end(laptop, tablet)))
    power_loss()
    start([])
    expect reuse.end is not :status(200)
    if reuse.end is :status(401) { expect refusal(renew(phone)) == "token_reused" }
    if ending.end is :status(204) { expect refusal(renew(tablet)) == "revoked" }
    expect renew(laptop).status() == 200
  })
}

test "whatever fails, a device makes way only if the new one is saved" {
  set_time_limit(120s)
  with_server(["MAX_DEVICES=1"], () => {
    phone = sign_in("ann", "phone")
    laptop = simulate(() => sign_in("ann", "laptop"))
    power_loss()
    start([])
    if laptop.end is :status(201) { expect renew(laptop).status() == 200 }
    if stored_rows("sessions").size == 2 {
      expect refusal(renew(phone)) == "device_limit"
    } else {
      expect renew(phone).status() == 200
    }
  })
}
