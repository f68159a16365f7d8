// Who is calling. Each kind of caller has a type, which a handler takes as its first parameter.
import error
import settings
import server/auth
import server/config
import server/credentials
import server/http { SignedIn }
import server/verbs
import ./session { Reason, Session }
import ./state { State, application_account, device_account_prefix }
import ./tokens { Signer, Token }

// What a request's bearer token turned out to be. For a device, that only means that this service
// signed it. Whether it still counts depends on its session.
pub type Bearer = application | device(Token)

// Whoever guesses this token can sign in as anyone, and the library only warns of a short one.
pub fn app_token_from_settings() -> config.Tokens {
  is_long_enough = settings.secret("APP_TOKEN") is some(token) and token.expose().size >= 16
  if not is_long_enough {
    fail settings.invalid("APP_TOKEN", "set it to at least 16 bytes")
  }

  config.token_from_env("APP_TOKEN", "application")
}

pub fn sign_in(
  request: http.SignInRequest,
  app_token: config.Tokens,
  signer: Signer,
) -> auth.SignIn<Bearer> {
  // Nobody is taken for the application without its token, or for a device without a signed one.
  claim before known(_, bearer) {
    match bearer {
      :application => auth.verify_token returned some(_)
      :device(token) => any Signer.verify(_, _) returned some((signed, _)) { signed == token }
    }
  }

  claim if result is :known(_) { known called }

  if auth.verify_token(request.bearer(), app_token) is some(evidence) {
    return known(evidence, :application)
  }

  given = request.bearer() else return :unknown
  verified = signer.verify(credentials.any_credential_text(given)) catch e {
    return auth.key_unavailable(e)
  }

  (token, evidence) = verified else return :bad
  known(evidence, :device(token))
}

fn known(evidence: auth.Proof, bearer: Bearer) -> auth.SignIn<Bearer> {
  auth.by_proof_lookup_with_id(evidence, _ => :found(copy bearer, 0), account_id)
}

fn account_id(bearer: Bearer) -> Text {
  match bearer {
    :application => application_account
    :device(token) => device_account_prefix + token.session_id
  }
}

// The application's own server, which has checked a person's password or the like.
pub check Application { pub readonly by: SignedIn<Bearer> }

pub Application is verbs.Caller<Bearer> {
  checks = ["application"]
  fn admit(take by: SignedIn<Bearer>, _given: (), edit _tx: verbs.NoDatabase) -> Application {
    claim succeeds == (old by.id is :application)

    if by.id is not :application { fail wrong_kind() }
    Application { by }
  }
}

// Someone who has a renewal token, which may be spent.
pub check Renewer { pub readonly by: SignedIn<Bearer>, pub readonly token: Token }

pub Renewer is verbs.Caller<Bearer> {
  checks = ["renewal token"]
  fn admit(take by: SignedIn<Bearer>, _given: (), edit _tx: verbs.NoDatabase) -> Renewer {
    claim succeeds == (old by.id is :device(sent) and sent.purpose is :renewal)
    claim if succeeds { old by.id == :device(result.token) }

    :device(token) = copy by.id else fail wrong_kind()
    if token.purpose is not :renewal { fail wrong_kind() }
    Renewer { by, token }
  }
}

// Someone who has an access token, which may be stale. A handler calls `session` in its own read or
// change, so that a device that has just been signed out can't do anything more.
pub check Device { pub readonly by: SignedIn<Bearer>, token: Token }

pub Device is verbs.Caller<Bearer> {
  checks = ["access token"]
  fn admit(take by: SignedIn<Bearer>, _given: (), edit _tx: verbs.NoDatabase) -> Device {
    claim succeeds == (old by.id is :device(sent) and sent.purpose is :access)
    claim if succeeds { old by.id == :device(result.token) }

    :device(token) = copy by.id else fail wrong_kind()
    if token.purpose is not :access { fail wrong_kind() }
    Device { by, token }
  }
}

pub spec fn Device.session_id(self) -> Text { @token.session_id }

pub spec fn Device.belongs_to(self, state: State, user: Str) -> Bool {
  state.sessions.row(@token.session_id) is some(own) and own.user == user
}

// Whether its token is an active session's newest, and is under 15 minutes old.
pub spec fn Device.is_signed_in(self, state: State, now: Moment) -> Bool {
  state.sessions.row(@token.session_id) is some(own)
    and own.is_active(now)
    and @token.position == own.position
    and now - own.renewed_at < 15m
    and own.renewed_at - now < 15m
}

// Returns the device's own session and its id, or fails with 401 if its token no longer works.
pub fn Device.session(self, state: State, now: Moment) -> (Text, Session) {
  // A device only ever acts as its own session, while that's active.
  claim if succeeds {
    result.0 == @token.session_id
      and state.sessions.row(result.0) == result.1
      and result.1.is_active(now)
  }

  // It's let in exactly when its token is neither stale nor expired.
  claim succeeds == @is_signed_in(state, now)

  // A device whose session is over is told the true reason.
  claim if state.sessions.row(@token.session_id)?.as_of(now).ending is some(ending) {
    fails refusal and identical(refusal, session_ended(ending.reason))
  }

  session = state.sessions.get(@token.session_id) else fail unknown_session()
  match session.access(@token.position, now) {
    :allowed => (copy @token.session_id, session)
    :expired => fail error.new(401, "This token is out of date. Renew it.", code: "access_expired")
    :ended(reason) => fail session_ended(reason)
  }
}

fn wrong_kind() -> error.Error {
  error.new(401, "This route takes another kind of token.", code: "wrong_kind_of_token")
}

pub fn unknown_session() -> error.Error {
  error.new(401, "There is no such session. Sign in again.", code: "unknown_session")
}

pub fn session_ended(reason: Reason) -> error.Error {
  error.new(401, "This session has ended. Sign in again.", code: "{reason}")
}

pub fn account_locked() -> error.Error {
  error.new(403, "This account is locked.", code: "account_locked")
}
