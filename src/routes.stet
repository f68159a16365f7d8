// The HTTP API. README.md describes it for callers.
import codec
import json { Json }
import server/http { Created, Request, Response, Reply }
import server/verbs { Verbs }
import ./callers { Application, Bearer }
import ./session { DeviceName, Session, User }
import ./state { database }

pub fn add_routes(edit router: http.Router<Bearer>) { router.write("POST /sessions", start) }

data NewSession is Json { user: User, device: DeviceName }
data Grant is Json { session_id: Text, user: Text }

fn start(app: Application, request: Request, new: NewSession) -> Response {
  id = codec.hex(Random.bytes(16))
  database.write(request, app.by, (state, tx) => {
    state.sessions.insert(id, Session(new.user, new.device, tx.now))
    Created(Grant { session_id: id, user: new.user }).respond()
  })
}
