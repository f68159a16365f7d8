// The idle limit and the lifetime, and what a restart with other time limits does.
import server/scenarios { day, kill, move_clock, start, wait }
import ./clients { account_of, refusal, renew, sign_in, using, with_server }

with scenarios

test "a device that keeps renewing is signed out when its lifetime is over" {
  with_server(() => {
    first = sign_in("ann")
    expect first.text_at("renew_before").starts_with("2027-03-15T09:00")
    expect first.text_at("expires_at").starts_with("2027-05-30T09:00")
    var grant = copy first
    for _ in 0..6 {
      move_clock(day * 13)
      grant = renew(grant)
      expect grant.text_at("expires_at") == first.text_at("expires_at")
    }

    expect grant.text_at("renew_before") == first.text_at("expires_at")
    move_clock(day * 12)
    expect refusal(renew(grant)) == "lifetime_over"
  })
}

test "neither a retry nor an access token keeps a session from going idle" {
  with_server(["IDLE_LIMIT=10m", "GRACE_PERIOD=1h"], () => {
    first = sign_in("ann")
    second = renew(first)
    expect second.text_at("access_expires_at") == second.text_at("renew_before")
    move_clock(9m)
    expect renew(first).body == second.body
    expect ["/session", "/sessions"].all(path => using(second).get(path).status() == 200)
    move_clock(1m)
    expect refusal(using(second).get("/session")) == "idle"
    expect refusal(renew(first)) == "idle" and refusal(renew(second)) == "idle"
  })
}

test "an idle session stays ended when the clock is set back" {
  with_server(() => {
    grant = sign_in("ann")
    move_clock(day * 14)
    wait(5s)
    move_clock(day * -14)
    expect refusal(renew(grant)) == "idle"
  })
}

test "new settings don't extend a session that has started" {
  with_server(["LIFETIME=1h"], () => {
    first = sign_in("ann")
    kill()
    start(["LIFETIME=30d"])
    second = renew(first)
    move_clock(1h)
    expect refusal(renew(second)) == "lifetime_over"
  })
}

test "a new idle limit applies from a session's next renewal" {
  with_server(() => {
    first = sign_in("ann")
    kill()
    start(["IDLE_LIMIT=1h"])
    move_clock(2h)
    second = renew(first)
    move_clock(1h)
    expect refusal(renew(second)) == "idle"
  })
}

test "a longer idle limit doesn't revive a session that ran out while the service was down" {
  with_server(["IDLE_LIMIT=2s"], () => {
    grant = sign_in("ann")
    kill()
    wait(3s)
    start(["IDLE_LIMIT=14d"])
    expect refusal(renew(grant)) == "idle"
    page = account_of("ann")
    expect page.text_at("ended.0.reason") == "idle"
    expect page.text_at("ended.0.ended_at") == grant.text_at("renew_before")
  })
}

test "a new grace period applies at once" {
  with_server(() => {
    first = sign_in("ann")
    expect renew(first).status() == 200
    kill()
    start(["GRACE_PERIOD=5s"])
    wait(5s)
    expect refusal(renew(first)) == "token_reused"
  })
}

test "a longer grace period forgives a retry that the old one wouldn't" {
  with_server(["GRACE_PERIOD=1s"], () => {
    first = sign_in("ann")
    second = renew(first)
    wait(2s)
    start(["GRACE_PERIOD=10m"])
    retry = renew(first)
    expect retry.status() == 200 and retry.body == second.body
    expect renew(retry).status() == 200
  })
}
