// The HTTP API. README.md describes it for callers.
import codec
import json { Json }
import settings
import server/http { Created, Reply, Request, Response }
import server/verbs { Verbs }
import ./callers { Application, Bearer, Device, Renewer }
import ./listing { Listing }
import ./policy { Policy }
import ./replies { Identity }
import ./session { DeviceName, Position, Session, User }
import ./state { database }
import ./tokens { Signer, Token }

fn policy() -> Policy { settings.Given<Policy>.get() }

pub fn add_routes(edit router: http.Router<Bearer>) {
  router.write("POST /sessions", start)
  router.write("POST /renew", renew)
  router.read("GET /session", identify)
  router.read("GET /sessions", list)
  router.write("DELETE /sessions/:id", end)
}

// A change can't use the key, so these are signed before it, and only sent if it allows.
data Signed { session_id: Text, renewal_token: Text, access_token: Text }

fn sign(session_id: Str, position: Position) -> Signed {
  signer = settings.Given<Signer>.get()
  Signed {
    session_id,
    renewal_token: signer.sign(Token { purpose: :renewal, session_id, position }),
    access_token: signer.sign(Token { purpose: :access, session_id, position }),
  }
}

data Grant is Json {
  session_id: Text,
  user: Text,
  renewal_token: Text,
  renew_before: Moment,
  access_token: Text,
  access_expires_at: Moment,
  expires_at: Moment,
}

fn grant(signed: Signed, session: Session) -> Grant {
  Grant {
    session_id: signed.session_id,
    user: session.user,
    renewal_token: signed.renewal_token,
    renew_before: session.deadline(),
    access_token: signed.access_token,
    access_expires_at: session.access_expires_at(),
    expires_at: session.expires_at,
  }
}

data NewSession is Json { user: User, device: DeviceName }

fn start(app: Application, request: Request, new: NewSession) -> Response {
  id = codec.hex(Random.bytes(16))
  first = sign(id, 0)
  database.write(request, app.by, (state, tx) => {
    session = state.start(id, new.user, new.device, tx.now, policy())
    tx.mark_response_secret()
    Created(grant(first, session)).respond()
  })
}

// This isn't a `database.write`, which would discard the ending along with the refusal, and would
// let an idempotency key answer for a spent token.
fn renew(caller: Renewer) -> Grant {
  presented = caller.token
  replacement = sign(presented.session_id, presented.position + 1)
  answer = database.change(caller.by, (state, tx) => {
    renewed = state.renew(presented.session_id, presented.position, tx.now, policy())
    if renewed is some((:refused(_), _)) { tx.allow_when_full() }
    renewed
  })

  (renewal, session) = answer else fail callers.unknown_session()
  match renewal {
    :replaced | :repeated => grant(replacement, session)
    :refused(reason) => fail callers.session_ended(reason)
  }
}

fn identify(device: Device, request: Request) -> Identity {
  now = Clock.now()
  database.read(request, state => replies.identify(state, device, now))
}

data Wanted is http.Query { from: Text = "" }

fn list(device: Device, request: Request, wanted: Wanted) -> Listing {
  now = Clock.now()
  database.read(request, state => replies.list(state, device, wanted.from, now))
}

// Ending a session twice does no harm, so this stores no response under an idempotency key.
fn end(device: Device, id: Str) {
  database.change(device.by, (state, tx) => {
    replies.end(edit state, device, id, tx.now)
    tx.allow_when_full()
  })
}
