// Taking an account back, on the real server with a simulated network, disk and clock.
import json
import server/scenarios { Reply, anonymous }
import ./clients {
  account_of, app_token, bearing, end_by_support, refusal, renew, secrets, sign_in, using,
}
import ./main

with scenarios

fn with_server(scene: fn()) { scenarios.run(main.main, settings: secrets, scene) }

// Returns how many active and ended sessions a page has.
fn sizes(page: Reply) -> (Int, Int) { (page.int_at("active.size"), page.int_at("ended.size")) }

fn id_of(grant: Reply) -> Text { grant.text_at("session_id") }

// Returns the reason for which both of a grant's tokens have to be refused.
fn why_ended(grant: Reply) -> Text {
  reason = refusal(using(grant).get("/session"))
  expect refusal(renew(grant)) == reason
  reason
}

test "the application sees a person's own pages, with no current session" {
  with_server(() => {
    _ = sign_in("anna")
    for _ in 0..69 { _ = sign_in("ann") }
    ann = using(sign_in("ann"))
    second = account_of("ann").text_at("next")
    for (cursor, ended) in [("", 50), (second[..], 10)] {
      (page, own) = (account_of("ann", cursor), ann.get("/sessions?from={cursor}"))
      expect sizes(page) == (10, ended)
      for field in ["active", "ended", "next"] {
        expect page.json_at(field)
          == own.json_at(field).replace(`"is_current":true`, `"is_current":false`)
      }
    }
  })
}

test "an account is found by its exact name, and an unknown one is empty" {
  with_server(() => {
    names: List<Str> = ["a/b +&é%", "a b", "a+b", "a%20b", "A B", "a b ", "a b\u{0}", " "]
    for name in names {
      unknown = account_of(name)
      expect sizes(unknown) == (0, 0) and unknown.json_at("next") == "null"
      id = id_of(sign_in(name))
      expect account_of(name).text_at("active.0.id") == id
    }
  })
}

test "only the application's token works on an account" {
  with_server(() => {
    ann = sign_in("ann")
    before = account_of("ann")
    own_session = json.object().put("user", "ann").put("session_id", id_of(ann)).finish()
    for (method, path, body) in [
      ("GET", "/account?user=ann", ""),
      ("POST", "/account/end", own_session[..]),
    ] {
      expect anonymous().call(method, path, body).status() == 401
      for token in ["access_token", "renewal_token"] {
        expect refusal(bearing(ann.text_at(token)).call(method, path, body))
          == "wrong_kind_of_token"
      }
    }

    expect account_of("ann").body == before.body
  })
}

test "each account route needs a user of 1 to 256 bytes" {
  with_server(() => {
    for user in ["", "x".repeat(257), "é".repeat(129)] {
      for reply in [account_of(user), end_by_support(user, "a")] { expect reply.status() == 400 }
    }

    for query in ["", "?user=%FF", "?user=ann&user=bob"] {
      expect bearing(app_token).get("/account{query}").status() == 400
    }
  })
}

test "support ends a session only under its owner's name" {
  with_server(() => {
    (a, x, y) = (sign_in("ann"), sign_in("bob"), sign_in("bob"))
    for id in [id_of(x), "", "x".repeat(60_000)] {
      expect end_by_support("ann", id).status() == 404
    }

    expect bearing(app_token).post("/account/end", `{"user":"bob"}`).status() == 400
    expect using(x).get("/session").status() == 200

    expect end_by_support("bob", id_of(x)).status() == 204
    first = account_of("bob")
    expect end_by_support("bob", id_of(x)).status() == 204
    expect why_ended(x) == "ended_by_support" and account_of("bob").body == first.body
    expect renew(a).status() == 200 and renew(y).status() == 200
  })
}
