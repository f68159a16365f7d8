// The routes by which the application looks at a person's account, and takes it back from a thief.
// Its writes use `database.change`, so that no idempotency key can make one be skipped.
import error
import json { Json }
import server/http { Request }
import server/saved_state { Database }
import server/verbs { Verbs }
import ./callers { Application, Bearer }
import ./listing { Listing }
import ./replies { Ended }
import ./session { Reason, User }
import ./state { State, database }

pub fn add_routes(edit router: http.Router<Bearer>) {
  router.read("GET /account", show)
  router.write("POST /account/end", end)
  router.write("POST /account/end-all", end_all)
}

data Wanted is http.Query { user: User, from: Text = "" }

fn show(_: Application, request: Request, wanted: Wanted) -> Listing {
  now = Clock.now()
  database.read(request, state => listing.list(state, wanted.user, none, wanted.from, now))
}

data OneSession is Json { user: User, session_id: Text }

fn end(app: Application, target: OneSession) {
  // A 204 means that the session is this person's, and that its ending has been saved.
  claim if succeeds {
    State.end(user: target.user, id: target.session_id, reason: :ended_by_support) returned true
      and Database.change returned _
  }

  database.change(app.by, (state, tx) => {
    is_theirs = state.end(target.user, target.session_id, :ended_by_support, tx.now)
    if not is_theirs { fail error.not_found() }
    tx.allow_when_full()
  })
}

// The reasons that the application may give.
table GivenReason  | saved: Reason {
  password_changed | :password_changed
  ended_by_support | :ended_by_support
}

data AllSessions is Json { user: User, reason: GivenReason, keep: Text? }

fn end_all(app: Application, target: AllSessions) -> Ended {
  // A 200 means that the endings that were asked for have been saved, and has their count.
  claim if succeeds {
    State.end_all(
      user: target.user,
      keep: target.keep,
      reason: target.reason.saved,
    ) returned result.ended and Database.change returned _
  }

  database.change(app.by, (state, tx) => {
    tx.allow_when_full()
    Ended { ended: state.end_all(target.user, target.keep, target.reason.saved, tx.now) }
  })
}
