// Where each device was last, on the real server with a simulated network, disk and clock.
import json
import runtime
import tasks
import server/scenarios { Reply, kill, power_loss, set_disk_fault, start, stored_rows, wait }
import ./clients {
  account_of, app_token, bearing, listed, lock_account, refusal, renew, renew_at, secrets, sign_in,
  sign_in_at, using, with_server,
}
import ./main

with scenarios

const longest: Text = "é".repeat(32)

// These are in JSON.
const bad_locations: List<Text> = [`"` + longest + `x"`, `""`, "7", "true", `["Oslo"]`]

fn bad_bodies() -> List<Text> {
  others: List<Text> = [
    "junk",
    " ",
    "null",
    "[]",
    `"Oslo"`,
    `{"city": "Oslo"}`,
    `{"location": "Oslo", "city": 1}`,
  ]

  bad_locations.map(bad => `{"location":` + bad + "}") + others
}

// Returns each device in one section of a page, with its location in JSON, as in
// `a "Lyon", b null`.
fn locations(page: Reply, section: Str = "active") -> Text {
  var entries = listed(page, section, "device")
  for i in 0..entries.size { entries[i] += " " + page.json_at("{section}.{i}.location") }
  entries.join(", ")
}

fn sign_in_with_json(device: Str, location: Str) -> Reply {
  body = `{"user":"ann","device":` + json.quote(device) + `,"location":` + location + "}"
  bearing(app_token).post("/sessions", body)
}

test "a sign-in's location is in the list and the account, and in no other reply" {
  with_server(() => {
    a = sign_in_at("ann", "a", "Lyon, France")
    expect sign_in("ann", "b").status() == 201 and sign_in_with_json("c", "null").status() == 201
    for page in [using(a).get("/sessions"), account_of("ann")] {
      expect locations(page) == `c null, b null, a "Lyon, France"`
    }

    identity = using(a).get("/session")
    expect identity.status() == 200
    expect not a.contains("location") and not identity.contains("location")
  })
}

test "a location is kept as it was given, even after a restart" {
  location = each(copy longest, " ", " lyon\n", "\u{0}", "e\u{308}", `"<b>\`, "null")
  with_server(() => {
    expect sign_in_at("ann", "a", location).status() == 201
    kill()
    start([])
    expect account_of("ann").text_at("active.0.location") == location
  })
}

test "a sign-in with a bad location adds no session" {
  with_server(() => {
    for bad in bad_locations { expect sign_in_with_json("a", bad).status() == 400 }
    expect stored_rows("sessions").is_empty()
  })
}

test "a renewal's location replaces the old one, and one without keeps it" {
  with_server(() => {
    var a = sign_in_at("ann", "a", "Lyon")
    _ = sign_in_at("ann", "b", "Oslo")
    before = account_of("ann")
    a = renew_at(a, "Zürich")
    after = using(a).get("/sessions")
    expect locations(after) == `a "Zürich", b "Oslo"` and not a.contains("location")
    for field in ["device", "started_at", "expires_at"] {
      expect after.text_at("active.0.{field}") == before.text_at("active.1.{field}")
    }

    for body in ["", "\{}", `{"location": null}`] {
      a = renew(a, body)
      expect a.status() == 200 and locations(using(a).get("/sessions")) == `a "Zürich", b "Oslo"`
    }

    kill()
    start([])
    expect locations(using(a).get("/sessions")) == `a "Zürich", b "Oslo"`
  })
}

test "a renewal with a bad body spends no token" {
  with_server(() => {
    a = sign_in_at("ann", "a", longest)
    before = using(a).get("/sessions")
    for body in bad_bodies() {
      expect renew(a, body).status() == 400 and using(a).get("/sessions").body == before.body
    }

    wait(1m)  // so that this can't pass as a retry
    expect locations(using(renew_at(a, "Oslo")).get("/sessions")) == `a "Oslo"`
  })
}

test "a location has no say in which device makes way, and stays once its session ends" {
  with_server(["MAX_DEVICES=2"], () => {
    (a, b) = (sign_in_at("ann", "a", "Lyon"), sign_in_at("ann", "b", "Oslo"))
    expect renew_at(a, "Rome").status() == 200
    c = sign_in_at("ann", "c", "Oslo")
    expect refusal(renew_at(b, "Bern")) == "device_limit"
    page = using(c).get("/sessions")
    expect locations(page, "ended") == `b "Oslo"`
      and page.text_at("ended.0.reason") == "device_limit"

    // The two that end together are in the order of their ids.
    expect lock_account("ann").int_at("ended") == 2
    locked = account_of("ann")
    expect locations(locked, "ended") is `a "Rome", c "Oslo", b "Oslo"`
      | `c "Oslo", a "Rome", b "Oslo"`
    expect [0, 1].all(i => locked.text_at("ended.{i}.reason") == "account_locked")
  })
}

test "a device doesn't move someone else's that has the same name" {
  with_server(() => {
    (ann, bob) = (sign_in_at("ann", "phone", "Lyon"), sign_in_at("bob", "phone", "Lyon"))
    before = using(ann).get("/sessions")
    expect locations(using(renew_at(bob, "Oslo")).get("/sessions")) == `phone "Oslo"`
    expect using(ann).get("/sessions").body == before.body
  })
}

test "a retry gets the same replacement and changes nothing, whatever its body" {
  with_server(() => {
    first = sign_in("ann", "a")
    second = renew(first, each("", `{"location": "Lyon"}`))
    before = account_of("ann")
    expect renew_at(first, "Oslo").body == second.body
    for body in bad_bodies() { expect renew(first, body).body == second.body }
    expect account_of("ann").body == before.body
  })
}

test "a copied token ends its chain and doesn't move it, whatever its body" {
  with_server(() => {
    first = sign_in_at("ann", "a", "Lyon")
    second = renew_at(first, "Rome")
    wait(1m)
    body = each(`{"location": "Oslo"}`, `{"location": ""}`, "junk")
    expect refusal(renew(first, body)) == "token_reused"
    expect refusal(renew(second, body)) == "token_reused"
    expect locations(account_of("ann"), "ended") == `a "Rome"`
  })
}

test "devices that renew at the same time each get their own location" {
  with_server(() => {
    (a, b) = (sign_in("ann", "a"), sign_in("ann", "b"))
    (lyon, rome, oslo) = simulate(only: [], () => {
      tasks.all(() => renew_at(a, "Lyon"), () => renew_at(a, "Rome"), () => renew_at(b, "Oslo"))
    })

    expect lyon.status() == 200 and rome.body == lyon.body
    expect renew(oslo).status() == 200
    expect locations(account_of("ann")) is `b "Oslo", a "Lyon"` | `b "Oslo", a "Rome"`
  })
}

test "whatever fails, a location is saved exactly when its renewal is" {
  set_time_limit(120s)
  with_server(() => {
    a = sign_in_at("ann", "a", "Lyon")
    reply = simulate(() => renew_at(a, "Zürich"))
    power_loss()
    start([])
    was_saved = json.parse(stored_rows("sessions")[0].value).at("position").int() == 1
    expect locations(account_of("ann")) == if was_saved { `a "Zürich"` } else { `a "Lyon"` }
    if reply.end is :status(200) { expect was_saved }
  })
}

// test/every_route_when_full.py does this with real memory.
test "a renewal works when memory is too full for sign-ins" {
  with_server(() => {
    var a = sign_in("ann", "a"), b = sign_in_at("ann", "b", "Lyon")
    runtime.simulate_memory_shortage(true)
    expect sign_in("bob").status() == 507
    expect renew(a, "junk").status() == 400
    a = renew_at(a, each(copy longest, "x"))
    b = renew_at(b, "Oslo")  // This takes no more room than the old one.
    expect locations(using(a).get("/sessions")) == `b "Oslo", a null`

    runtime.simulate_memory_shortage(false)
    expect locations(using(renew_at(a, "Rome")).get("/sessions")) == `a "Rome", b "Oslo"`
  })
}

test "a renewal works if memory fills up while it's on its way" {
  delay = 1ms * each(0..12)
  with_server(() => {
    a = sign_in("ann", "a")
    set_disk_fault(:slow(50ms))
    (_, reply, _) = simulate(only: [], () => {
      tasks.all(
        () => sign_in("bob"),
        () => renew_at(a, longest),
        () => {
          _ = tasks.sleep(delay)
          runtime.simulate_memory_shortage(true)
        },
      )
    })

    expect using(reply).get("/session").status() == 200
  })
}

// The build from before locations wrote this on 2027-01-07, under the tests' TOKEN_KEY and an
// IDLE_LIMIT of 90d. Ann signed in on a and on b, and then a ended b.
const old_journal: [u8] = embed "../test/data/before-locations.journal"

const old_token: Text = "renewal_7af1985d77e87a762c1c791fae1f5ca9_0."
  + "969aaf0fdf2257ca391cfc610cafede5492db516f4d87cc10918a8750bdfde12"

test "data from before locations opens with none, and its tokens work" {
  scenarios.run(main.main, settings: secrets, files: [("data/state.1", old_journal)], () => {
    before = account_of("ann")
    expect locations(before) == "a null" and locations(before, "ended") == "b null"

    a = bearing(old_token).post("/renew", `{"location": "Lyon"}`)
    kill()
    start([])
    after = using(a).get("/sessions")
    expect locations(after) == `a "Lyon"` and after.json_at("ended") == before.json_at("ended")
  })
}
