// Runs generated histories on the real server and on a plain model of SPEC.md, which keeps every
// token that it has seen in a list, and calls nothing of the server's.
import json
import server/scenarios { Reply, checkpoint, kill, move_clock, set_disk_fault, start }
import ./clients {
  account_of, end, end_by_support, end_others, lock_account, refusal, renew, sign_in, sign_in_at,
  sign_out_everywhere, unlock_account, using, with_server,
}

with scenarios

// Time passes in tens of minutes, and each limit is five minutes off those, so the moments that
// the calls themselves take never decide an answer.
const limits: List<Str> = ["GRACE_PERIOD=25m", "IDLE_LIMIT=45m", "LIFETIME=75m", "MAX_DEVICES=2"]

type Person = ann | bo
type Pick = Int where 0 <= it <= 2  // counts back from the newest
type Tens = Int where 1 <= it <= 4

table History | limit: Int {
  one         | 1
  two         | 2
  roomy       | 1_000
}

type Cause = password_changed | ended_by_support

// What's sent with a renewal token.
type Body = empty | located | junk

type TakeBack =
  | end_one(owner: Person, target: Pick)
  | end_all(owner: Person, cause: Cause, keep: Pick?)
  | end_others(Pick)
  | lock(Person)
  | unlock(Person)

type Action =
  | join(Person, is_located: Bool)
  | keep_up(Pick, Body)
  | present(chain: Pick, token: Pick, body: Body)
  | finish(by: Pick, target: Pick)
  | take_back(TakeBack)
  | pass(Tens)
  | crash

type Actions = List<Action> where it.size <= 30

data Chain {
  owner: Person,
  grants: List<Reply>,
  started: Int,  // in minutes
  started_turn: Int,
  renewed: Int,
  renewed_turn: Int,  // orders the renewals within one minute
  location: Text?,
  reason: Text? = none,
  ended: (Int, Int) = (0, 0),  // the minute, and the turn that orders it within that
}

const forgotten = "unknown_session"

data Model {
  max_history: Int,
  chains: List<Chain> = [],
  locked: Set<Text> = Set(),
  minute: Int = 0,
  turn: Int = 0,
}

fn from_end(size: Int, pick: Pick) -> Int { size - 1 - pick % size }

fn Chain.newest(self) -> Reply { @grants[@grants.size - 1] }

fn Chain.id(self) -> Text { @newest().text_at("session_id") }

fn Chain.end(edit self, reason: Str, minute: Int, turn: Int) {
  if @reason is not none { return }
  @reason = reason
  @ended = (minute, turn)
}

// A request that changes nothing has nothing to save, so a full disk makes no difference to it.
fn on_a_full_disk(request: fn() -> Reply) -> Reply {
  set_disk_fault(:full, optional: true)
  reply = request()
  set_disk_fault(:ok)
  reply
}

// Returns the positions of the chains on this person's list of endings, latest first.
fn Model.endings(self, owner: Person) -> List<Int> {
  var found = List<Int>()
  for i, chain in @chains {
    if chain.owner == owner and chain.reason is some(reason) and reason != forgotten {
      found.push(i)
    }
  }

  found.sorted_by(i => (@chains[i].ended, @chains[i].id())).reversed()
}

// No two turns have the same one, so a location can't pass for another session's.
fn Model.location(self) -> Text { "location {@turn}" }

fn Model.join(edit self, owner: Person, is_located: Bool) {
  if @locked.has(owner.name) {
    expect sign_in(owner.name).status() == 403
    return
  }

  var active = List<Int>()
  for i, chain in @chains {
    if chain.owner == owner and chain.reason is none { active.push(i) }
  }

  if active is [a, b] {
    stalest = if @chains[a].renewed_turn < @chains[b].renewed_turn { a } else { b }
    @chains[stalest].end("device_limit", @minute, @turn)
  }

  for ahead, at in @endings(owner) {
    if ahead >= @max_history { @chains[at].reason = forgotten }
  }

  @chains.push(Chain {
    owner,
    grants: [
      if is_located { sign_in_at(owner.name, "phone", @location()) } else { sign_in(owner.name) },
    ],
    started: @minute,
    started_turn: @turn,
    renewed: @minute,
    renewed_turn: @turn,
    location: if is_located { @location() } else { none },
  })
}

fn Model.present(edit self, chain_pick: Pick, token_pick: Pick, body: Body) {
  location = @location()
  sent: Text = match body {
    :empty => ""
    :located => `{"location":"` + location + `"}`
    :junk => "junk"
  }

  at = from_end(@chains.size, chain_pick)
  edit chain = @chains[at]
  token = from_end(chain.grants.size, token_pick)
  reply = renew(chain.grants[token], sent)
  expect on_a_full_disk(() => renew(chain.grants[token], sent)).body == reply.body
  if chain.reason is some(reason) {
    expect refusal(reply) == reason
  } else if token == chain.grants.size - 1 and body is :junk {
    expect reply.status() == 400
  } else if token == chain.grants.size - 1 {
    expect chain.grants.all(
      grant => grant.text_at("renewal_token") != reply.text_at("renewal_token")
    )
    expect reply.text_at("expires_at") == chain.grants[0].text_at("expires_at")
    chain.grants.push(reply)
    chain.renewed = @minute
    chain.renewed_turn = @turn
    if body is :located { chain.location = location }
  } else if token == chain.grants.size - 2 and @minute - chain.renewed < 25 {
    expect reply.body == chain.newest().body
  } else {
    expect refusal(reply) == "token_reused"
    chain.end("token_reused", @minute, @turn)
  }
}

// Returns why the chain's newest access token doesn't work.
fn Model.access_refusal(self, chain: Chain) -> Text? {
  if chain.reason is none and @minute - chain.renewed > 15 {
    "access_expired"
  } else {
    chain.reason
  }
}

fn Model.finish(edit self, by_pick: Pick, target_pick: Pick) {
  by = from_end(@chains.size, by_pick)
  target = from_end(@chains.size, target_pick)
  reply = end(@chains[by].newest(), @chains[target].newest())
  if @access_refusal(@chains[by]) is some(code) {
    expect refusal(reply) == code
  } else if @chains[by].owner != @chains[target].owner or @chains[target].reason == forgotten {
    expect reply.status() == 404
  } else {
    expect reply.status() == 204
    @chains[target].end(if by == target { "signed_out" } else { "revoked" }, @minute, @turn)
  }

  again = on_a_full_disk(() => end(@chains[by].newest(), @chains[target].newest()))
  expect again.status() == if by == target { 401 } else { reply.status() }
}

// Returns how many it ended.
fn Model.end_all(edit self, owner: Person, reason: Str, keep: Int?) -> Int {
  var count = 0
  for i in 0..@chains.size {
    if @chains[i].owner == owner and @chains[i].reason is none and keep != i {
      @chains[i].end(reason, @minute, @turn)
      count += 1
    }
  }

  count
}

fn Model.take_back(edit self, step: TakeBack) {
  match step {
    :end_one(owner, pick) => {
      edit chain = @chains[from_end(@chains.size, pick)]
      is_theirs = chain.owner == owner and chain.reason != forgotten
      expect end_by_support(owner.name, chain.id()).status() == if is_theirs { 204 } else { 404 }
      if is_theirs { chain.end("ended_by_support", @minute, @turn) }
    }
    :end_all(owner, cause, pick) => {
      keep = pick.map(it => from_end(@chains.size, it))
      reply = sign_out_everywhere(owner.name, cause.name, keep.map(at => @chains[at].newest()))
      expect reply.int_at("ended") == @end_all(owner, cause.name, keep)
    }
    :end_others(pick) => {
      by = from_end(@chains.size, pick)
      reply = end_others(@chains[by].newest())
      if @access_refusal(@chains[by]) is some(code) {
        expect refusal(reply) == code
      } else {
        expect reply.int_at("ended") == @end_all(@chains[by].owner, "revoked", by)
      }
    }
    :lock(owner) => {
      expect lock_account(owner.name).int_at("ended") == @end_all(owner, "account_locked", none)
      @locked.add(owner.name)
    }
    :unlock(owner) => {
      expect unlock_account(owner.name).status() == 204
      @locked.retain(name => name != owner.name)
    }
  }
}

fn Model.pass(edit self, minutes: Int) {
  move_clock(1m * minutes)
  for _ in 0..minutes {
    @minute += 1
    for edit chain in @chains {
      if @minute - chain.started == 75 { chain.end("lifetime_over", @minute, chain.started_turn) }
      if @minute - chain.renewed == 45 { chain.end("idle", @minute, chain.renewed_turn) }
    }
  }
}

// Every device asks for its list, and the application for each account.
fn Model.compare(self) {
  for viewer in @chains {
    reply = using(viewer.newest()).get("/sessions")
    if @access_refusal(viewer) is some(code) {
      expect refusal(reply) == code
    } else {
      @compare_list(viewer.owner, reply)
    }
  }

  for owner in Person.all {
    reply = account_of(owner.name)
    @compare_list(owner, reply)
    expect (reply.json_at("locked_at") != "null") == @locked.has(owner.name)
  }
}

fn Model.compare_list(self, owner: Person, reply: Reply) {
  var shown = List<(Text, Text, Text)>()
  for section in ["active", "ended"] {
    for i in 0..reply.int_at("{section}.size") {
      at = "{section}.{i}"
      status: Text = if section == "active" { "active" } else { reply.text_at("{at}.reason") }
      shown.push((reply.text_at("{at}.id"), status, reply.json_at("{at}.location")))
    }
  }

  own = @chains.filter(chain => chain.owner == owner and chain.reason != forgotten)
  expected =
    own.map(chain => (chain.id(), copy (chain.reason else "active"), json.encode(chain.location)))
  expect shown.sorted() == expected.sorted()
}

fn play(history: History, actions: [Action]) {
  max_history = "MAX_HISTORY={history.limit}"
  with_server(limits + [max_history[..]], () => {
    var model = Model { max_history: history.limit }
    model.join(:ann, false)
    for action in actions {
      model.turn += 1
      match action {
        :join(owner, is_located) => model.join(owner, is_located)
        :keep_up(chain, body) => model.present(chain, 0, body)
        :present(chain, token, body) => model.present(chain, token, body)
        :finish(by, target) => model.finish(by, target)
        :take_back(step) => model.take_back(step)
        :pass(tens) => model.pass(tens * 10)
        :crash => {
          kill()
          start([])
        }
      }

      model.compare()
    }
  })
}

test "the server agrees with a plain model" (history: History, actions: Actions) {
  set_time_limit(120s)
  play(history, actions)
}

test "the server agrees with the model over a whole lifetime" {
  play(:roomy, [
    :pass(4),
    :keep_up(0, :located),
    :pass(2),
    :present(0, 1, :located),
    :join(:ann, true),
    :pass(2),
    :keep_up(0, :empty),
    :keep_up(1, :located),
  ])
}

test "the server agrees with the model on which of a lock's endings a sign-in forgets" {
  play(:one, [
    :join(:ann, false),
    :take_back(:lock(:ann)),
    :join(:ann, false),
    :take_back(:unlock(:ann)),
    :join(:ann, false),
  ])
}
