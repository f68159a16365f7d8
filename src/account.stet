// The routes by which the application looks at a person's account, and takes it back from a thief.
// Its writes use `database.change`, so that no idempotency key can make one be skipped.
import error
import format
import json { Json }
import server/http { Request }
import server/saved_state { Database }
import server/verbs { Verbs }
import ./callers { Application, Bearer }
import ./listing { Listing }
import ./memory
import ./replies { Ended }
import ./session { Reason, User }
import ./state { State, database }

pub fn add_routes(edit router: http.Router<Bearer>) {
  router.read("GET /account", show)
  router.write("POST /account/end", end)
  router.write("POST /account/end-all", end_all)
  router.write("POST /account/lock", lock)
  router.write("POST /account/unlock", unlock)
}

data Wanted is http.Query { user: User, from: Text = "" }

data Account { sessions: format.Flat<Listing>, locked_at: Moment? }
Account is Json { writes_null = true }

fn show(_: Application, request: Request, wanted: Wanted) -> Account {
  now = Clock.now()
  database.read(request, state => Account {
    sessions: format.Flat(listing.list(state, wanted.user, none, wanted.from, now)),
    locked_at: state.locks.get(wanted.user),
  })
}

data OneSession is Json { user: User, session_id: Text }

fn end(app: Application, target: OneSession) {
  // A 204 means that the session is this person's, and that its ending has been saved.
  claim if succeeds {
    State.end(user: target.user, id: target.session_id, reason: :ended_by_support) returned true
      and Database.change returned _
  }

  database.change(app.by, (state, tx) => {
    is_theirs = state.end(target.user, target.session_id, :ended_by_support, tx.now)
    if not is_theirs { fail error.not_found() }
    tx.allow_when_full()
  })
}

// The reasons that the application may give.
table GivenReason  | saved: Reason {
  password_changed | :password_changed
  ended_by_support | :ended_by_support
}

spec fn GivenReason.is_saved_as(self, reason: Reason) -> Bool {
  match self {
    :password_changed => reason is :password_changed
    :ended_by_support => reason is :ended_by_support
  }
}

data AllSessions is Json { user: User, reason: GivenReason, keep: Text? }

fn end_all(app: Application, target: AllSessions) -> Ended {
  // A 200 means that the endings that were asked for have been saved, and has their count.
  claim if succeeds {
    State.end_all returned result.ended and Database.change returned _
  }

  claim before State.end_all(_, user, keep, reason, _) {
    user == target.user and keep == target.keep and target.reason.is_saved_as(reason)
  }

  database.change(app.by, (state, tx) => {
    tx.allow_when_full()
    Ended { ended: state.end_all(target.user, target.keep, target.reason.saved, tx.now) }
  })
}

data Person is Json { user: User }

fn lock(app: Application, target: Person) -> Ended {
  // A 200 means that this person's lock and endings have been saved, and has their count.
  claim if succeeds {
    State.lock(user: target.user) returned result.ended and Database.change returned _
  }

  most_locks = memory.most_locks(database.state())
  database.change(app.by, (state, tx) => {
    memory.check_lock(state, target.user, most_locks)
    tx.allow_when_full()
    Ended { ended: state.lock(target.user, tx.now) }
  })
}

fn unlock(app: Application, target: Person) {
  // It only unlocks the person who was named, and a 204 means that this has been saved.
  claim before State.unlock(_, user) { user == target.user }
  claim if succeeds { State.unlock returned _ and Database.change returned _ }

  database.change(app.by, (state, tx) => {
    state.unlock(target.user)
    tx.allow_when_full()
  })
}
