// The application and the devices, as the scenes play them.
import json
import server/scenarios { Reply, TestClient, anonymous }

pub const app_token = "the-application's-token-in-tests"
pub const secrets: List<Str> = ["APP_TOKEN=the-application's-token-in-tests"]

pub fn bearing(token: Str) -> TestClient {
  anonymous().with_header("authorization", "Bearer {token}")
}

pub fn sign_in(user: Str, device: Str = "phone") -> Reply {
  bearing(app_token)
    .post("/sessions", json.object().put("user", user).put("device", device).finish())
}
