// Which tokens work where, and that none leaks.
import server/scenarios { checkpoint, count_writes_containing, move_clock }
import ./clients { app_token, bearing, refusal, renew, sign_in, using, with_server }

with scenarios

test "a made-up token does nothing" {
  with_server(() => {
    first = sign_in("ann")
    current = renew(renew(first))
    token = current.text_at("renewal_token")
    (label, _) = first.text_at("renewal_token").cut('.')
    bos = sign_in("bo")
    for forged in [
      copy label,
      "{label}.",
      "{label}.{"0".repeat(64)}",
      token.replace("_2.", "_0."),
      token.replace("_2.", "_3."),
      token.replace("_2.", "_02."),
      first.text_at("access_token").replace("access_", "renewal_"),
      copy token[..token.size - 2],
      bos.text_at("renewal_token").replace(bos.text_at("session_id"), first.text_at("session_id")),
    ] {
      expect bearing(forged).post("/renew", "").status() == 401
    }

    expect renew(current).status() == 200
  })
}

test "a made-up access token shows nothing, and ends nothing" {
  with_server(() => {
    (ann, bo) = (sign_in("ann"), sign_in("bo"))
    id = ann.text_at("session_id")
    stranger = bearing("access_{"0".repeat(32)}_0.{"0".repeat(64)}").get("/sessions")
    for forged in [
      "access_{id}_0.{"0".repeat(64)}",
      ann.text_at("renewal_token").replace("renewal_", "access_"),
      bo.text_at("access_token").replace(bo.text_at("session_id"), id),
    ] {
      thief = bearing(forged)
      for reply in [thief.get("/session"), thief.get("/sessions"), thief.delete("/sessions/{id}")] {
        expect reply.status() == 401 and reply.body == stranger.body
      }
    }

    expect renew(ann).status() == 200
  })
}

test "a token only does its own job" {
  with_server(() => {
    grant = sign_in("ann")
    app = bearing(app_token)
    renewer = bearing(grant.text_at("renewal_token"))
    for reply in [
      renewer.post("/sessions", `{"user":"bo","device":"x"}`),
      using(grant).post("/sessions", `{"user":"bo","device":"x"}`),
      app.post("/renew", ""),
      using(grant).post("/renew", ""),
      app.get("/session"),
      app.delete("/sessions/{grant.text_at("session_id")}"),
      renewer.delete("/sessions/{grant.text_at("session_id")}"),
      app.get("/sessions"),
      renewer.get("/sessions"),
      renewer.get("/session"),
      app.post("/sessions/end-others", ""),
      renewer.post("/sessions/end-others", ""),
    ] {
      expect refusal(reply) == "wrong_kind_of_token"
    }
  })
}

test "no token is saved or logged, even under an idempotency key" {
  with_server(() => {
    since = checkpoint()
    app = bearing(app_token).with_header("idempotency-key", "one")
    first = app.post("/sessions", `{"user":"ann","device":"ann's phone"}`)
    expect app.post("/sessions", `{"user":"ann","device":"ann's phone"}`).status() == 409
    second = renew(first)
    third = renew(second)
    expect refusal(renew(first)) == "token_reused"
    expect count_writes_containing("ann's phone") > 0
    for grant in [first, second, third] {
      for name in ["renewal_token", "access_token"] {
        signature = grant.text_at(name).last_bytes(64)
        expect count_writes_containing(signature) == 0 and not since.was_logged(signature)
      }
    }
  })
}

test "an access token names its user for 15 minutes, or until it's replaced" {
  with_server(() => {
    first = sign_in("ann")
    expect first.text_at("access_expires_at").starts_with("2027-03-01T09:15")
    move_clock(14m)
    expect using(first).get("/session").text_at("user") == "ann"
    move_clock(1m)
    expect refusal(using(first).get("/session")) == "access_expired"

    second = renew(first)
    expect refusal(using(first).get("/session")) == "access_expired"
    expect using(second).get("/session").text_at("session_id") == first.text_at("session_id")
  })
}

test "an access token stops working as soon as its chain ends" {
  with_server(() => {
    first = sign_in("ann")
    third = renew(renew(first))
    expect refusal(renew(first)) == "token_reused"
    expect refusal(using(third).get("/session")) == "token_reused"
  })
}
