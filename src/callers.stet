// Who is calling. Each kind of caller has a type, which a handler takes as its first parameter.
import error
import server/auth
import server/config
import server/http { SignedIn }
import server/verbs

// What a request's bearer token turned out to be.
pub type Bearer = application

pub fn sign_in(request: http.SignInRequest, app_token: config.Tokens) -> auth.SignIn<Bearer> {
  evidence = auth.verify_token(request.bearer(), app_token)
  auth.by_proof_lookup_with_id(evidence, _ => :found(Bearer.application, 0), _ => "application")
}

// The application's own server, which has checked a person's password or the like.
pub check Application { pub readonly by: SignedIn<Bearer> }

pub Application is verbs.Caller<Bearer> {
  checks = ["application"]
  fn admit(take by: SignedIn<Bearer>, _given: (), edit _tx: verbs.NoDatabase) -> Application {
    if by.id is not :application { fail wrong_kind() }
    Application { by }
  }
}

fn wrong_kind() -> error.Error {
  error.new(401, "This route takes another kind of token.", code: "wrong_kind_of_token")
}
