// Where each device was last, on the real server with a simulated network, disk and clock.
import json
import server/scenarios { Reply, kill, start, stored_rows }
import ./clients { account_of, app_token, bearing, secrets, sign_in, sign_in_at, using }
import ./main

with scenarios

fn with_server(scene: fn()) { scenarios.run(main.main, settings: secrets, scene) }

const longest: Text = "é".repeat(32)

// These are in JSON.
const bad_locations: List<Text> = [`"` + longest + `x"`, `""`, "7", "true", `["Oslo"]`]

// Returns each device in one section of a page, with its location in JSON, as in
// `a "Lyon", b null`.
fn places(page: Reply, section: Str = "active") -> Text {
  entries = List.filled_by(page.int_at("{section}.size"), i => {
    "{page.text_at("{section}.{i}.device")} {page.json_at("{section}.{i}.location")}"
  })

  entries.join(", ")
}

fn sign_in_with_json(device: Str, location: Str) -> Reply {
  body = `{"user":"ann","device":` + json.quote(device) + `,"location":` + location + "}"
  bearing(app_token).post("/sessions", body)
}

test "a sign-in's location is in the list and the account, and in no other reply" {
  with_server(() => {
    a = sign_in_at("ann", "a", "Lyon, France")
    expect sign_in("ann", "b").status() == 201 and sign_in_with_json("c", "null").status() == 201
    for page in [using(a).get("/sessions"), account_of("ann")] {
      expect places(page) == `c null, b null, a "Lyon, France"`
    }

    identity = using(a).get("/session")
    expect identity.status() == 200
    expect not a.contains("location") and not identity.contains("location")
  })
}

test "a location is kept as it was given, even after a restart" {
  location = each(copy longest, " ", " lyon\n", "\u{0}", "e\u{308}", `"<b>\`, "null")
  with_server(() => {
    expect sign_in_at("ann", "a", location).status() == 201
    kill()
    start([])
    expect account_of("ann").text_at("active.0.location") == location
  })
}

test "a sign-in with a bad location adds no session" {
  with_server(() => {
    for bad in bad_locations { expect sign_in_with_json("a", bad).status() == 400 }
    expect stored_rows("sessions").is_empty()
  })
}
