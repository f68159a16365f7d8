// The cap on a person's devices.
import tasks
import server/scenarios { start, wait }
import ./clients { account_of, end, end_others, listed, refusal, renew, sign_in, with_server }

with scenarios

test "at the cap, a new device takes the place of the one renewed longest ago" {
  with_server(["MAX_DEVICES=2"], () => {
    bo = sign_in("bo")
    first = sign_in("ann", "laptop")
    phone = sign_in("ann", "phone")
    laptop = renew(first)
    tablet = sign_in("ann", "tablet")
    expect refusal(renew(phone)) == "device_limit"
    expect [bo, laptop, tablet].all(grant => renew(grant).status() == 200)

    // It stays out once there's room again.
    expect end(by: renew(tablet), target: laptop).status() == 204
    expect refusal(renew(phone)) == "device_limit"
  })
}

test "a lowered cap waits for the next sign-in, which ends the stalest devices together" {
  with_server(() => {
    (a, b, c) = (sign_in("ann", "a"), sign_in("ann", "b"), sign_in("ann", "c"))
    start(["MAX_DEVICES=2"])
    for grant in [c, b, a] {
      expect renew(grant).status() == 200
      wait(1s)
    }

    _ = sign_in("ann", "d")
    page = account_of("ann")
    expect listed(page, "active", "device") == ["d", "a"]
    expect listed(page, "ended", "id")
      == [b, c].map(it => it.text_at("session_id")).sorted().reversed()
    expect [0, 1].all(i => page.text_at("ended.{i}.reason") == "device_limit")
    expect page.text_at("ended.0.ended_at") == page.text_at("ended.1.ended_at")
  })
}

test "sessions from before a new TOKEN_KEY still count toward the cap, and can be ended" {
  with_server(["MAX_DEVICES=2"], () => {
    _ = sign_in("ann", "a")
    wait(1s)
    _ = sign_in("ann", "b")
    start(["TOKEN_KEY=another-key-that-signs-tokens-in-these-tests"])
    reply = end_others(sign_in("ann", "c"))
    expect reply.status() == 200 and reply.body == `{"ended":1}`
    page = account_of("ann")
    expect listed(page, "active", "device") == ["c"]
    expect listed(page, "ended", "device") == ["b", "a"]
    expect listed(page, "ended", "reason") == ["revoked", "device_limit"]
  })
}

test "sign-ins at the same time don't get past the cap" {
  with_server(["MAX_DEVICES=2"], () => {
    grants = simulate(only: [], () => tasks.map_index(4, _ => sign_in("ann")))
    expect grants.count(grant => renew(grant).status() == 200) == 2
  })
}
