// A person lists their sessions, and ends one.
import tasks
import server/scenarios { day, move_clock, wait }
import ./clients { end, refusal, renew, sign_in, using, with_server }

with scenarios

test "a person sees their own sessions, and why each one ended" {
  with_server(() => {
    _ = sign_in("ann", "old tablet")
    move_clock(day * 15)
    wait(5s)
    stolen = sign_in("ann", "phone")
    _ = renew(renew(stolen))
    _ = renew(stolen)
    laptop = sign_in("ann", "laptop")
    wait(1s)
    _ = sign_in("ann", "new phone")
    others = sign_in("anna", "anna's phone")

    seen = using(laptop).get("/sessions")
    expect seen.int_at("active.size") == 2 and seen.int_at("ended.size") == 2
    expect seen.text_at("active.0.device") == "new phone"
    expect seen.json_at("active.0.is_current") == "false"
    expect seen.text_at("active.1.id") == laptop.text_at("session_id")
    expect seen.json_at("active.1.is_current") == "true"
    expect seen.text_at("ended.0.device") == "phone"
    expect seen.text_at("ended.0.reason") == "token_reused"
    expect seen.text_at("ended.1.reason") == "idle"
    expect seen.text_at("ended.1.ended_at").starts_with("2027-03-15T09:00")

    annas = using(others).get("/sessions")
    expect annas.int_at("active.size") == 1 and annas.int_at("ended.size") == 0
    expect refusal(using(stolen).get("/sessions")) == "token_reused"
  })
}

test "a long history comes in pages, whose cursor is no use to anyone else" {
  with_server(() => {
    for _ in 0..52 { _ = sign_in("ann") }
    move_clock(day * 15)
    wait(5s)
    ann = using(sign_in("ann"))
    first = ann.get("/sessions")
    rest = "/sessions?from={first.text_at("next")}"
    second = ann.get(rest)
    expect first.int_at("ended.size") == 50 and second.int_at("ended.size") == 2
    expect second.json_at("next") == "null" and second.int_at("active.size") == 1
    expect [0, 1].all(i => not first.contains(second.text_at("ended.{i}.id")))
    expect using(sign_in("bo")).get(rest).int_at("ended.size") == 0

    expect ann.get(rest + "0".repeat(20_000)).status() == 200
    for junk in ["0", "%00", "%C3%A9".repeat(9), "f".repeat(20_000), "8{"0".repeat(14)}"] {
      expect ann.get("/sessions?from={junk}").body == first.body
    }
  })
}

test "names that are nearly the same are different people" {
  with_server(["MAX_DEVICES=1"], () => {
    names: List<Str> = ["zoe", "Zoe", "zoe ", "zoe\u{0}", "zoe\u{0}8", "zoe\u{308}", "zo\u{eb}"]
    people = names.map(name => (sign_in(name), sign_in(name)))
    for (earlier, later) in people {
      seen = using(later).get("/sessions")
      expect seen.int_at("active.size") == 1 and seen.int_at("ended.size") == 1
      expect seen.text_at("ended.0.id") == earlier.text_at("session_id")
    }
  })
}

test "a person ends another device, and then signs out" {
  with_server(() => {
    laptop = sign_in("ann", "laptop")
    first = sign_in("ann", "phone")
    phone = renew(first)
    expect end(by: laptop, target: phone).status() == 204
    expect refusal(renew(first)) == "revoked"  // though it's within the grace period
    expect refusal(renew(phone)) == "revoked"
    expect refusal(end(by: phone, target: laptop)) == "revoked"

    expect end(by: laptop, target: laptop).status() == 204
    expect refusal(renew(laptop)) == "signed_out"

    // Ending it again keeps the first reason.
    expect end(by: sign_in("ann"), target: laptop).status() == 204
    expect refusal(renew(laptop)) == "signed_out"
  })
}

test "someone else's session looks like one that doesn't exist" {
  with_server(() => {
    ann = sign_in("ann")
    bo = sign_in("bo")
    refused = end(by: bo, target: ann)
    expect refused.status() == 404 and refused.body == using(bo).delete("/sessions/none").body
    expect renew(ann).status() == 200
  })
}

test "a thief who renews just as the owner ends that session is still locked out" {
  with_server(() => {
    (laptop, stolen) = (sign_in("ann", "laptop"), sign_in("ann", "phone"))
    (ending, thief) =
      simulate(only: [], () => tasks.all(() => end(laptop, stolen), () => renew(stolen)))
    expect ending.status() == 204
    expect refusal(if thief.status() == 200 { renew(thief) } else { thief }) == "revoked"
    expect refusal(renew(stolen)) == "revoked"
  })
}

test "when two devices end each other at the same time, just one is left" {
  with_server(() => {
    devices = [sign_in("ann"), sign_in("ann")]
    statuses =
      simulate(only: [], () => tasks.map_index(2, i => end(devices[i], devices[1 - i]).status()))
    expect statuses.has(204) and statuses.has(401)
    for i, device in devices {
      expect (renew(device).status() == 200) == (statuses[i] == 204)
    }
  })
}
