// These find the routes for themselves, so they also cover one that's added later.
import server/access_test { Customer }
import server/request_search
import server/scenarios { as_user }
import ./clients { app_token, bearing, sign_in, with_server }

with scenarios

fn set_up_person(name: Str) -> Customer {
  phone = as_user("{name}-phone").with_login(sign_in(name, "{name}'s phone"), "renewal_token")
  laptop = as_user("{name}-laptop").with_login(sign_in(name, "{name}'s laptop"), "access_token")
  lost = sign_in(name, "{name}'s lost tablet")
  finder = as_user("{name}-tablet").with_login(lost, "access_token")
  old_id = sign_in(name, "{name}'s old phone").text_at("session_id")
  expect finder.delete("/sessions/{old_id}").status() == 204
  Customer {
    people: [laptop, phone],
    staff: [bearing(app_token)],
    staff_only: ["POST /sessions", "/account/*"],
    leavers: [(finder, laptop.new_request("DELETE", "/sessions/{lost.text_at("session_id")}", ""))],
  }
}

test "each route keeps people apart, and shuts out a device that was ended" {
  set_time_limit(5m)
  access_test.run(with_server, set_up_person)
}

test "no request breaks a rule or panics" (seed: request_search.Seed) {
  set_time_limit(5m)
  request_search.run(with_server, seed, set_up_person)
}
