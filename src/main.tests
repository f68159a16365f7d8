// Starting a session. Each other subject has its scenes in a file of its own.
import server/scenarios { anonymous, kill, start, stored_rows }
import ./clients { bearing, renew, sign_in, with_server }

with scenarios

test "the application starts a session, which survives a crash" {
  with_server(() => {
    grant = sign_in("ann")
    expect grant.status() == 201 and grant.text_at("user") == "ann"
    kill()
    start([])
    expect renew(grant).text_at("session_id") == grant.text_at("session_id")
  })
}

test "nobody else can start a session" {
  with_server(() => {
    body = `{"user":"ann","device":"phone"}`
    expect anonymous().post("/sessions", body).status() == 401
    expect bearing("a-guess-at-the-application's-token").post("/sessions", body).status() == 401
    expect stored_rows("sessions").is_empty()
  })
}

test "a user and a device have names of 1 to 256 bytes" {
  with_server(() => {
    longest = "x".repeat(256)
    expect sign_in(longest, longest).status() == 201
    for bad in ["", "{longest}x"] {
      expect sign_in(bad, "phone").status() == 400 and sign_in("ann", bad).status() == 400
    }
  })
}
