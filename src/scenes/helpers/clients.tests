// The people who call the server in a scene, and what their calls get.
import json
import tasks
import server/scenarios { Reply, TestClient, as_user }
import /src/access { Role }
import /src/main { admin_token }

pub fn with_token(name: Str, token: Str) -> TestClient {
  as_user(name).with_header("authorization", "Bearer {token}")
}

pub fn admin() -> TestClient { with_token("admin", admin_token) }

pub fn add_member(name: Str, role: Role) -> TestClient {
  body = json.object().put("name", name).put("role", role.name).finish()
  id = admin().post("/accounts", body).int_at("id")
  with_token(name, admin().post("/accounts/{id}/token", "").text_at("token"))
}

pub fn is_refused(reply: Reply, status: Int, code: Str) -> Bool {
  reply.status() == status and reply.text_at("code") == code
}

// Runs both calls at once, in many orders, and returns their statuses.
pub fn race(first: concurrent fn() -> Reply, second: concurrent fn() -> Reply) -> List<Int> {
  simulate(only: [], () => {
    tasks.map_index(2, i => if i == 0 { first().status() } else { second().status() })
  })
}

// Starts a call whose body takes a second to arrive, and does `meanwhile` once it has signed in.
// The library itself turns away a much slower one, if its token has ended.
pub fn held_open(
  client: TestClient,
  method: Str,
  path: Str,
  meanwhile: concurrent fn() -> Reply,
) -> Reply {
  replies = tasks.map_index(2, i => {
    if i == 0 {
      return client.with_slow_body(1s).call(method, path, "\{    }")
    }

    _ = tasks.sleep(200ms)
    meanwhile()
  })

  expect replies[1].status() < 300
  replies[0]
}
