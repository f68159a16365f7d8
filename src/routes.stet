// The HTTP API, apart from the routes in account.stet. README.md describes it for callers.
import codec
import error
import json { Json }
import settings
import tasks
import server/http { Created, Reply, Request, Response }
import server/saved_state { Database }
import server/verbs { Verbs }
import ./callers { Application, Bearer, Device, Renewer }
import ./listing { Listing }
import ./memory
import ./policy { Policy }
import ./replies { Ended, Identity }
import ./session { DeviceName, Location, Position, Renewal, Session, User }
import ./state { State, database }
import ./tokens { Purpose, Signer, Token }

fn policy() -> Policy { settings.Given<Policy>.get() }

pub fn add_routes(edit router: http.Router<Bearer>) {
  router.write("POST /sessions", start)
  router.write("POST /renew", renew)
  router.read("GET /session", identify)
  router.read("GET /sessions", list)
  router.write("DELETE /sessions/:id", end)
  router.write("POST /sessions/end-others", end_others)
}

// A change can't use the key, so these are signed before it, and only sent if it allows.
data Signed { session_id: Text, renewal_token: Text, access_token: Text }

spec fn was_signed(text: Str, purpose: Purpose, session_id: Str, position: Int) -> Bool {
  any Signer.sign(_, token) returned signed {
    signed == text
      and token.purpose == purpose
      and token.session_id == session_id
      and token.position == position
  }
}

fn sign(session_id: Str, position: Position) -> Signed {
  // Each text is the signed token for its own purpose, at this position of this session.
  claim if succeeds {
    result.session_id == session_id
      and was_signed(result.renewal_token, :renewal, session_id, position)
      and was_signed(result.access_token, :access, session_id, position)
  }

  signer = settings.Given<Signer>.get()
  Signed {
    session_id,
    renewal_token: signer.sign(Token { purpose: :renewal, session_id, position }),
    access_token: signer.sign(Token { purpose: :access, session_id, position }),
  }
}

data Grant is Json {
  session_id: Text,
  user: Text,
  renewal_token: Text,
  renew_before: Moment,
  access_token: Text,
  access_expires_at: Moment,
  expires_at: Moment,
}

fn grant(signed: Signed, session: Session) -> Grant {
  // It names the session and its owner, and gives the moment when each token really stops working.
  claim result.session_id == signed.session_id and result.user == session.user
  claim result.expires_at == session.expires_at
  claim result.renew_before == min(session.idle_at, session.expires_at)
  claim result.access_expires_at == min(session.renewed_at + 15m, result.renew_before)

  Grant {
    session_id: signed.session_id,
    user: session.user,
    renewal_token: signed.renewal_token,
    renew_before: session.deadline(),
    access_token: signed.access_token,
    access_expires_at: session.access_expires_at(),
    expires_at: session.expires_at,
  }
}

data NewSession is Json { user: User, device: DeviceName, location: Location? }

fn start(app: Application, request: Request, new: NewSession) -> Response {
  // The session is for the user, the device and the location that the application named.
  claim before State.start(_, _, user, device, _, _, location) {
    user == new.user and device == new.device and location == new.location
  }

  // Its grant has that session's first tokens.
  claim before grant(signed, session) {
    State.start(id: signed.session_id) returned session
      and was_signed(signed.renewal_token, :renewal, signed.session_id, 0)
      and was_signed(signed.access_token, :access, signed.session_id, 0)
  }

  id = codec.hex(Random.bytes(16))
  first = sign(id, 0)
  is_full = memory.is_full(database.state())
  has_key = request.header_bytes("idempotency-key") is not none
  response = database.write(request, app.by, (state, tx) => {
    if state.locks.has(new.user) { fail callers.account_locked() }
    before = copy state.sessions
    session = state.start(id, new.user, new.device, tx.now, policy(), new.location)
    memory.check_sign_in(before, state.sessions, has_key, is_full)
    tx.mark_response_secret()
    Created(grant(first, session)).respond()
  })

  // A million endings take longer than a request's time limit.
  tasks.uncanceled(forever, () => wait_until_trimmed(new.user))
  response
}

// This gives up if the job stalls, as on a full disk or at a shutdown, since a sign-in that's saved
// is owed its grant. It polls because under `database.watch`, the job ran a full store out of
// memory.
fn wait_until_trimmed(user: Str) {
  loop {
    due = database.state().trimming.get(user) else return
    if (Clock.now() - due).abs() > 5s or tasks.sleep(10ms) is not :woke { return }
  }
}

data Whereabouts is Json { location: Location? }

// What came with a renewal token.
type RenewalBody = valid(Location?) | invalid(error.Error)

fn read_body(raw: http.Body, parsed: http.Later<Whereabouts>) -> RenewalBody {
  if raw.bytes.is_empty() { return :valid(none) }
  whereabouts = parsed.read() catch problem { return :invalid(problem) }
  :valid(whereabouts.location)
}

fn RenewalBody.location(self) -> Location? {
  if self is :valid(location) { location } else { none }
}

fn renew(caller: Renewer, raw: http.Body, parsed: http.Later<Whereabouts>) -> Grant {
  // It's this request's token and body that are acted on, and only by `save_renewal`.
  claim before save_renewal(renewer, sent, _) {
    renewer.token == caller.token and read_body returned sent
  }

  claim never uses State.renew except [save_renewal]

  // Tokens are sent exactly when a renewal or a retry has been allowed and saved.
  claim succeeds
    == any Database<State>.change<(Renewal, Session)?>(_, _) returned saved {
      saved is some((:replaced | :repeated, _))
    }

  // The grant is made from the saved session alone, so a retry's has the same times.
  claim if succeeds {
    any State.renew(_, _, _, _, _, _) returned answer {
      answer is some((:replaced | :repeated, saved)) and grant(session: saved) returned result
    }
  }

  // They're the next in the chain.
  claim if succeeds {
    was_signed(result.renewal_token, :renewal, caller.token.session_id, caller.token.position + 1)
      and was_signed(
        result.access_token,
        :access,
        caller.token.session_id,
        caller.token.position + 1,
      )
  }

  presented = caller.token
  body = read_body(raw, parsed)
  replacement = sign(presented.session_id, presented.position + 1)

  // Only a location needs room, so a renewal without one doesn't ask.
  is_full = body.location() is not none and memory.is_full(database.state())
  answer = save_renewal(caller, body, is_full) catch e {
    // Memory may have filled up since, and the device is still owed its tokens.
    if not memory.was_short(e) { fail e }
    save_renewal(caller, body, is_full: true)
  }

  (renewal, session) = answer else fail callers.unknown_session()
  match renewal {
    :replaced | :repeated => grant(replacement, session)
    :refused(reason) => fail callers.session_ended(reason)
  }
}

// This isn't a `database.write`, which would discard the ending along with the refusal, and would
// let an idempotency key answer for a spent token.
fn save_renewal(caller: Renewer, body: RenewalBody, is_full: Bool) -> (Renewal, Session)? {
  // The decision is about the token that was presented.
  claim before State.renew(_, session_id, position, _, _, _) {
    session_id == caller.token.session_id and position == caller.token.position
  }

  // Its location is the one in the body, which is left out only if memory is full.
  claim before State.renew(_, _, _, _, _, saved) {
    if body is :valid(sent) { saved == sent or (saved is none and is_full) } else { saved is none }
  }

  (id, sent) = (caller.token.session_id, body.location())
  database.change(caller.by, (state, tx) => {
    // It goes by the change's own time, and the operator's settings.
    claim before State.renew(_, _, _, now, limits, _) {
      now == old tx.now and policy() returned limits
    }

    location = memory.location_to_save(state, id, sent, is_full)
    renewed = state.renew(id, caller.token.position, tx.now, policy(), location)

    // A bad body undoes a renewal, but a spent token is forgiven or caught whatever comes with it.
    if renewed is some((:replaced, _)) and body is :invalid(problem) { fail problem }
    if renewed is some((:refused(_), _)) { tx.allow_when_full() }
    renewed
  })
}

fn identify(device: Device, request: Request) -> Identity {
  claim if succeeds { replies.identify returned result }
  claim before replies.identify(_, _, now) { Clock.now returned now }

  now = Clock.now()
  database.read(request, state => replies.identify(state, device, now))
}

data Wanted is http.Query { from: Text = "" }

fn list(device: Device, request: Request, wanted: Wanted) -> Listing {
  claim if succeeds { replies.list(cursor: wanted.from) returned result }
  claim before replies.list(_, _, _, now) { Clock.now returned now }

  now = Clock.now()
  database.read(request, state => replies.list(state, device, wanted.from, now))
}

// Ending a session twice does no harm, so this stores no response under an idempotency key.
fn end(device: Device, id: Str) {
  // A 204 means that this session's ending has been saved.
  claim if succeeds {
    replies.end(id: id) returned _ and Database.change returned _
  }

  database.change(device.by, (state, tx) => {
    replies.end(edit state, device, id, tx.now)
    tx.allow_when_full()
  })
}

fn end_others(device: Device) -> Ended {
  // A 200 means that the endings have been saved.
  claim if succeeds {
    replies.end_others returned result and Database.change returned _
  }

  database.change(device.by, (state, tx) => {
    tx.allow_when_full()
    replies.end_others(edit state, device, tx.now)
  })
}
