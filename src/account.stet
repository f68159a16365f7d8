// The routes by which the application looks at a person's account, and takes it back from a thief.
import server/http { Request }
import server/verbs { Verbs }
import ./callers { Application, Bearer }
import ./listing { Listing }
import ./session { User }
import ./state { database }

pub fn add_routes(edit router: http.Router<Bearer>) { router.read("GET /account", show) }

data Wanted is http.Query { user: User, from: Text = "" }

fn show(_: Application, request: Request, wanted: Wanted) -> Listing {
  now = Clock.now()
  database.read(request, state => listing.list(state, wanted.user, none, wanted.from, now))
}
