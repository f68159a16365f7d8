// What the scenes share: the server, and the application and the devices as they play them.
import json
import server/scenarios { Reply, TestClient, anonymous }
import ./main

pub const app_token = "the-application's-token-in-tests"

pub const secrets: List<Str> = [
  "APP_TOKEN={app_token}",
  "TOKEN_KEY=the-key-that-signs-tokens-in-these-tests",
]

// Runs the real server on a simulated network, disk and clock, with these settings and the secrets.
pub fn with_server(settings: [Str] = [], scene: fn()) {
  scenarios.run(main.main, settings: secrets[..] + settings, scene)
}

pub fn bearing(token: Str) -> TestClient {
  anonymous().with_header("authorization", "Bearer {token}")
}

pub fn sign_in(user: Str, device: Str = "phone") -> Reply {
  bearing(app_token)
    .post("/sessions", json.object().put("user", user).put("device", device).finish())
}

pub fn sign_in_at(user: Str, device: Str, location: Str) -> Reply {
  body = json.object().put("user", user).put("device", device).put("location", location)
  bearing(app_token).post("/sessions", body.finish())
}

// Presents the renewal token that came in an earlier reply.
pub fn renew(grant: Reply, body: Str = "") -> Reply {
  bearing(grant.text_at("renewal_token")).post("/renew", body)
}

pub fn renew_at(grant: Reply, location: Str) -> Reply {
  renew(grant, json.object().put("location", location).finish())
}

// Returns the code of a reply that has to be a 401.
pub fn refusal(reply: Reply) -> Text {
  expect reply.status() == 401
  reply.text_at("error")
}

// A client that has the access token from an earlier reply.
pub fn using(grant: Reply) -> TestClient { bearing(grant.text_at("access_token")) }

pub fn end(by: Reply, target: Reply) -> Reply {
  using(by).delete("/sessions/{target.text_at("session_id")}")
}

pub fn end_others(by: Reply) -> Reply { using(by).post("/sessions/end-others", "") }

pub fn account_of(user: Str, cursor: Str = "") -> Reply {
  bearing(app_token).get("/account?user={user.percent_encode()}&from={cursor}")
}

pub fn end_by_support(user: Str, id: Str) -> Reply {
  bearing(app_token)
    .post("/account/end", json.object().put("user", user).put("session_id", id).finish())
}

pub fn sign_out_everywhere(
  user: Str,
  reason: Str = "password_changed",
  keep: Reply? = none,
) -> Reply {
  var body = json.object().put("user", user).put("reason", reason)
  if keep is some(grant) { body = body.put("keep", grant.text_at("session_id")) }
  bearing(app_token).post("/account/end-all", body.finish())
}

pub fn lock_account(user: Str) -> Reply {
  bearing(app_token).post("/account/lock", json.object().put("user", user).finish())
}

pub fn unlock_account(user: Str) -> Reply {
  bearing(app_token).post("/account/unlock", json.object().put("user", user).finish())
}

// Returns this field of each entry in a page's section, which is "active" or "ended".
pub fn listed(page: Reply, section: Str, field: Str) -> List<Text> {
  List.filled_by(page.int_at("{section}.size"), i => page.text_at("{section}.{i}.{field}"))
}
