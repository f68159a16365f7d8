// Renewals, retries and copied tokens.
import tasks
import server/scenarios { kill, power_loss, start, wait }
import ./clients { bearing, refusal, renew, renew_at, sign_in, using, with_server }

with scenarios

test "each renewal gives a new token" {
  with_server(() => {
    var grant = sign_in("ann"), seen = Set<Text>()
    for _ in 0..12 {
      expect not seen.has(grant.text_at("renewal_token"))
      expect grant.header("cache-control").contains("no-store")
      seen.add(grant.text_at("renewal_token"))
      grant = renew(grant)
    }
  })
}

test "an older token ends its whole chain for good, and no other" {
  with_server(() => {
    laptop = sign_in("ann", "laptop")
    first = sign_in("ann", "phone")
    third = renew(renew(first))
    expect refusal(renew(first)) == "token_reused"
    kill()
    start([])
    expect refusal(renew(third)) == "token_reused"
    expect renew(laptop).status() == 200
  })
}

test "a body of over 64 KiB is refused before its token is judged, so it ends no chain" {
  with_server(() => {
    first = sign_in("ann")
    third = renew(renew(first))
    too_large = renew_at(first, "x".repeat(70_000))
    expect too_large.status() == 413 and too_large.text_at("error") == "too_large"
    expect using(third).get("/session").status() == 200
    expect refusal(renew_at(first, "x".repeat(65_000))) == "token_reused"
    expect refusal(renew(third)) == "token_reused"
  })
}

test "a retry gets exactly the same reply, even after a power failure" {
  with_server(() => {
    first = sign_in("ann")
    second = renew(first)
    power_loss()
    start([])
    wait(20s)
    expect renew(first).body == second.body
    expect renew(second).status() == 200
  })
}

test "a late retry ends the chain, whatever its idempotency key" {
  with_server(() => {
    device = bearing(sign_in("ann").text_at("renewal_token")).with_header("idempotency-key", "one")
    second = device.post("/renew", "")
    wait(20s)
    expect device.post("/renew", "").body == second.body
    wait(11s)
    expect refusal(device.post("/renew", "")) == "token_reused"
    expect refusal(renew(second)) == "token_reused"
  })
}

test "with no grace period, no retry is forgiven" {
  with_server(["GRACE_PERIOD=0"], () => {
    first = sign_in("ann")
    expect renew(first).status() == 200
    expect refusal(renew(first)) == "token_reused"
  })
}

test "tabs that renew at the same time all get the same replacement" {
  with_server(() => {
    first = sign_in("ann")
    replies = simulate(only: [], () => tasks.map_index(3, _ => renew(first)))
    expect replies.all(reply => reply.body == replies[0].body)
    expect renew(replies[0]).status() == 200
  })
}

test "when a copy races the owner's next renewal, the chain never forks" {
  with_server(() => {
    first = sign_in("ann")
    second = renew(first)
    (owner, thief) = simulate(only: [], () => tasks.all(() => renew(second), () => renew(first)))
    if thief.status() == 200 {
      expect thief.body == second.body and renew(owner).status() == 200
    } else {
      expect refusal(thief) == "token_reused" and refusal(renew(owner)) == "token_reused"
    }
  })
}
