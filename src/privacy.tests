// The proofs stop at the handlers, so this compares what the real server sends, byte for byte.
import server/scenarios {
  Reply, TestClient, anonymous, as_user, checkpoint, count_writes_containing,
}
import server/two_worlds
import ./clients {
  app_token, end, lock_account, renew, renew_at, sign_in, sign_in_at, using, with_server,
}

with scenarios

// Under this cap, the outsider's 53 sign-ins leave a history of more than one page.
fn with_two_devices_each(scene: fn()) { with_server(["MAX_DEVICES=2"], scene) }

fn holder(name: Str, grant: Reply, token: Str) -> TestClient {
  as_user(name).with_header("authorization", "Bearer {grant.text_at(token)}")
}

// The outsider's name is the start of Ann's, so that their sessions are neighbors in each index.
test "nobody else can tell that Ann has signed in, or that a session of hers has ended" {
  set_time_limit(120s)
  two_worlds.run(with_two_devices_each, worlds => {
    ann = sign_in("ann", "laptop")
    for _ in 0..51 { _ = sign_in("an", "old phone") }
    (phone, laptop) = (sign_in("an", "phone"), sign_in("an", "laptop"))
    hidden = worlds.secretly(
      owner: holder("ann", ann, "access_token"),
      outsiders: [
        holder("phone", phone, "access_token"),
        holder("laptop", laptop, "renewal_token"),
        anonymous(),
      ],
      () => {
        stolen = sign_in("ann", "phone")
        _ = renew(renew(stolen))
        expect renew(stolen).status() == 401
        sign_in("ann", "tablet")
      },
    )

    expect end(by: phone, target: hidden).status() == 404
    cursor = using(phone).get("/sessions").text_at("next")
    worlds.also_get(["/sessions?from={cursor}", "/sessions?from=8{"7".repeat(15)}"])
  })
}

test "nobody else can tell that Ann is locked" {
  set_time_limit(120s)
  two_worlds.run(with_two_devices_each, worlds => {
    _ = sign_in("ann")
    (phone, laptop) = (sign_in("an", "phone"), sign_in("an", "laptop"))
    _ = worlds.secretly(
      owner: as_user("application").with_header("authorization", "Bearer {app_token}"),
      outsiders: [
        holder("phone", phone, "access_token"),
        holder("laptop", laptop, "renewal_token"),
        anonymous(),
      ],
      () => lock_account("ann"),
    )

    worlds.also_get(["/account?user=ann"])
  })
}

test "nobody else can tell where Ann's devices are" {
  set_time_limit(120s)
  two_worlds.run(with_two_devices_each, worlds => {
    (ann, anns_phone) = (sign_in("ann", "laptop"), sign_in_at("ann", "phone", "Lyon"))
    (phone, laptop) = (sign_in_at("an", "phone", "Lyon"), sign_in("an", "laptop"))
    _ = worlds.secretly(
      owner: holder("ann", ann, "access_token"),
      outsiders: [
        holder("phone", phone, "access_token"),
        holder("laptop", laptop, "renewal_token"),
        anonymous(),
      ],
      () => renew_at(anns_phone, "Oslo"),
    )

    worlds.also_get(["/account?user=ann"])
  })
}

test "no location is logged, even from a request that's refused" {
  with_two_devices_each(() => {
    since = checkpoint()
    too_long = "Narvik".repeat(11)
    first = sign_in_at("ann", "phone", "Lyon")
    expect sign_in_at("ann", "phone", too_long).status() == 400
    expect renew_at(first, too_long).status() == 400
    expect renew(renew_at(first, "Oslo")).status() == 200
    expect renew_at(first, "Rome").status() == 401
    expect count_writes_containing("Oslo") > 0
    for location in ["Lyon", "Narvik", "Oslo", "Rome"] {
      expect since.places_reached(location) == []
    }
  })
}
