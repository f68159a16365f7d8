// The limit on a person's history, as their devices see it.
import tasks
import server/scenarios {
  Reply, kill, move_clock, power_loss, set_disk_fault, start, stored_rows, wait,
}
import ./clients { end, listed, refusal, renew, sign_in, using, with_server }

with scenarios

fn with_limits(devices: Int, history: Int, scene: fn()) {
  limits = ["MAX_DEVICES={devices}", "MAX_HISTORY={history}"]
  with_server([limits[0][..], limits[1][..]], scene)
}

// Returns the names of the active devices, and of the ended ones on this page.
fn devices(viewer: Reply, cursor: Str = "") -> (Text, Text) {
  page = using(viewer).get("/sessions?from={cursor}")
  (listed(page, "active", "device").join(" "), listed(page, "ended", "device").join(" "))
}

test "a sign-in forgets the oldest ending for good" {
  with_limits(devices: 1, history: 2, () => {
    (a, b) = (sign_in("ann", "a"), sign_in("ann", "b"))
    _ = sign_in("ann", "c")
    d = sign_in("ann", "d")
    for _ in 0..2 {
      page = using(d).get("/sessions")
      expect devices(d) == ("d", "c b") and page.json_at("next") == "null"
      expect [0, 1].all(i => page.text_at("ended.{i}.reason") == "device_limit")
      expect refusal(renew(a)) == "unknown_session" and refusal(renew(b)) == "device_limit"
      expect refusal(using(a).get("/session")) == "unknown_session"
      expect end(by: d, target: a).status() == 404 and end(by: d, target: b).status() == 204
      kill()
      start([])
    }
  })
}

test "one person's sign-ins forget nothing of another's" {
  with_limits(devices: 1, history: 2, () => {
    _ = sign_in("bob", "x")
    y = sign_in("bob", "y")
    for _ in 0..10 { expect sign_in("ann").status() == 201 }
    expect devices(y) == ("y", "x")
  })
}

test "a history grows past the limit until the next sign-in, which keeps the latest endings" {
  with_limits(devices: 10, history: 2, () => {
    (a, b) = (sign_in("ann", "a"), sign_in("ann", "b"))
    (c, d) = (sign_in("ann", "c"), sign_in("ann", "d"))
    for target in [d, b, c] { expect end(a, target).status() == 204 }
    renewed = renew(a)
    expect devices(renewed) == ("a", "c b d")
    expect devices(sign_in("ann", "e")) == ("e a", "c b")
    expect renew(a).body == renewed.body
  })
}

test "a lowered limit applies at the next sign-in, and an older cursor leads to what remains" {
  with_limits(devices: 1, history: 1_000, () => {
    last = copy List.filled_by(55, i => sign_in("ann", "{i}"))[54]
    cursor = using(last).get("/sessions").text_at("next")
    start(["MAX_HISTORY=53"])
    wait(5s)
    expect devices(last, cursor) == ("54", "3 2 1 0")
    expect devices(sign_in("ann", "a"), cursor) == ("a", "3 2")

    // This forgets the cursor's own ending too.
    start(["MAX_HISTORY=1"])
    expect devices(sign_in("ann", "b"), cursor) == ("b", "")
  })
}

test "after the clock is set back, the device that makes way may be the one that's forgotten" {
  with_limits(devices: 1, history: 1, () => {
    _ = sign_in("ann", "a")
    b = sign_in("ann", "b")
    move_clock(-1h)
    expect devices(sign_in("ann", "c")) == ("c", "a")
    expect refusal(renew(b)) == "unknown_session"
  })
}

test "sign-ins at the same time don't get past the limit" {
  with_limits(devices: 1, history: 1, () => {
    grants = simulate(only: [], () => tasks.map_index(4, _ => sign_in("ann")))
    expect grants.all(grant => grant.status() == 201) and stored_rows("sessions").size == 2
  })
}

test "whatever fails, an ending is forgotten exactly when the sign-in is saved" {
  set_time_limit(120s)
  with_limits(devices: 1, history: 1, () => {
    (a, b) = (sign_in("ann", "a"), sign_in("ann", "b"))
    c = simulate(() => sign_in("ann", "c"))
    power_loss()
    start([])
    was_saved = renew(b).status() == 401
    expect refusal(renew(a)) == if was_saved { "unknown_session" } else { "device_limit" }
    if c.end is :status(201) { expect was_saved }
  })
}

// Ann has more endings than one batch, and the limit has just been lowered to 1.
fn with_long_history(scene: fn()) {
  with_limits(devices: 1, history: 1_000, () => {
    for i in 0..105 { _ = sign_in("ann", "{i}") }
    start(["MAX_HISTORY=1"])
    scene()
  })
}

test "a long history is within the limit by the time that each sign-in is answered" {
  set_time_limit(120s)
  with_long_history(() => {
    start(["MAX_DEVICES=2"])  // so that both new devices can look
    set_disk_fault(:slow(50ms))
    pages =
      simulate(only: [], () => tasks.map_index(2, _ => using(sign_in("ann")).get("/sessions")))
    expect pages.all(page => page.int_at("ended.size") == 1)
    expect stored_rows("sessions").size == 3
  })
}

test "whatever fails, a long history is either left alone or trimmed all the way" {
  set_time_limit(5m)
  with_long_history(() => {
    grant = simulate(() => sign_in("ann", "the new laptop"))
    power_loss()
    start([])
    wait(1s)
    rows = stored_rows("sessions")
    was_saved = rows.any(row => row.value.contains("the new laptop"))
    expect rows.size == if was_saved { 2 } else { 105 }
    if grant.end is :status(201) { expect was_saved }
    if grant.end is :status(507) { expect not was_saved }
  })
}
