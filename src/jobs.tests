// The jobs that delete old sessions, and save the endings that deadlines bring.
import runtime
import server/scenarios { day, move_clock, set_disk_fault, stored_rows, wait }
import ./clients { end, refusal, renew, sign_in, using, with_server }

with scenarios

test "an ended session is listed for 365 days, and then deleted" {
  with_server(() => {
    phone = sign_in("ann")
    expect end(by: phone, target: phone).status() == 204
    move_clock(day * 365 - 1m)
    wait(5s)
    laptop = sign_in("ann", "laptop")
    expect using(laptop).get("/sessions").text_at("ended.0.reason") == "signed_out"
    wait(1m)
    expect using(laptop).get("/sessions").int_at("ended.size") == 0
    expect stored_rows("sessions").size == 1
    expect refusal(renew(phone)) == "unknown_session"
    expect refusal(using(phone).get("/session")) == "unknown_session"
  })
}

// test/opening_oversized_data.py does this with real memory.
test "when memory is overrun, endings stay unsaved and sessions are still deleted on time" {
  with_server(() => {
    phones = List.filled_by(20, i => sign_in("user {i}"))
    move_clock(day * 13)
    laptop = sign_in("ann")
    runtime.simulate_memory_shortage(true)
    move_clock(day * 366)
    wait(5s)
    expect phones.all(phone => refusal(renew(phone)) == "unknown_session")
    expect stored_rows("sessions").map(row => row.value.contains("\"reason\"")) == [false]

    runtime.simulate_memory_shortage(false)
    wait(5s)
    expect stored_rows("sessions").map(row => row.value.contains("\"reason\"")) == [true]
    expect refusal(renew(laptop)) == "idle"
  })
}

test "the jobs catch up within a minute after a full disk has room again" {
  with_server(() => {
    phone = sign_in("ann")
    move_clock(day * 13)
    laptop = sign_in("ann")
    set_disk_fault(:full)
    move_clock(day * 366)
    wait(10m)
    set_disk_fault(:ok)
    wait(1m + 5s)
    move_clock(day * -366)
    expect refusal(renew(phone)) == "unknown_session" and refusal(renew(laptop)) == "idle"
  })
}
