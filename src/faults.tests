// Full disks, crashes and power failures.
import tasks
import server/scenarios { power_loss, set_disk_fault, start, stored_rows, wait }
import ./clients { end, refusal, renew, sign_in, with_server }

with scenarios

// A scene's full disk refuses every write, even one to the store's reserve.
test "what can't be saved isn't acknowledged, and spends no token" {
  with_server(() => {
    laptop = sign_in("ann", "laptop")
    phone = sign_in("ann", "phone")
    set_disk_fault(:full)
    expect end(by: laptop, target: phone).status() == 507
    expect renew(laptop).status() == 507
    wait(1m)
    set_disk_fault(:ok)
    wait(5s)
    expect end(by: renew(laptop), target: phone).status() == 204
    expect refusal(renew(phone)) == "revoked"
  })
}

test "a retry gets its replacement even if the disk has filled since the renewal" {
  with_server(() => {
    first = sign_in("ann")
    second = renew(first)
    set_disk_fault(:full)
    expect sign_in("bo").status() == 507
    expect renew(first).body == second.body
  })
}

// These run many times, with a crash, a power loss, a full disk or a failed sync at each write.
test "whatever fails, a retry gets the replacement that was sent, if one was" {
  set_time_limit(120s)
  with_server(["GRACE_PERIOD=7d"], () => {
    first = sign_in("ann")
    attempt = simulate(() => renew(first))
    retry = renew(first)
    expect retry.status() == 200
    if attempt.end is :status(200) { expect retry.body == attempt.body }
    expect renew(retry).status() == 200
  })
}

// A retry writes nothing itself, so it mustn't be answered before the renewal is safely on disk.
test "whatever fails, a replacement that any of several tabs was sent still works" {
  set_time_limit(120s)
  with_server(["GRACE_PERIOD=7d"], () => {
    first = sign_in("ann")
    replies = simulate(() => tasks.map_index(2, _ => renew(first)))
    power_loss()
    start([])
    for reply in replies {
      if reply.end is :status(200) { expect renew(reply).status() == 200 }
    }
  })
}

test "whatever fails, a chain that was reported as ended stays ended" {
  set_time_limit(120s)
  with_server(() => {
    laptop = sign_in("ann", "laptop")
    tablet = sign_in("ann", "tablet")
    stolen = sign_in("ann", "phone")
    phone = renew(renew(stolen))
    (reuse, ending) = simulate(() => tasks.all(() => renew(stolen), () => end(laptop, tablet)))
    power_loss()
    start([])
    expect reuse.end is not :status(200)
    if reuse.end is :status(401) { expect refusal(renew(phone)) == "token_reused" }
    if ending.end is :status(204) { expect refusal(renew(tablet)) == "revoked" }
    expect renew(laptop).status() == 200
  })
}

test "whatever fails, a device makes way only if the new one is saved" {
  set_time_limit(120s)
  with_server(["MAX_DEVICES=1"], () => {
    phone = sign_in("ann", "phone")
    laptop = simulate(() => sign_in("ann", "laptop"))
    power_loss()
    start([])
    if laptop.end is :status(201) { expect renew(laptop).status() == 200 }
    if stored_rows("sessions").size == 2 {
      expect refusal(renew(phone)) == "device_limit"
    } else {
      expect renew(phone).status() == 200
    }
  })
}
