// These tests run the real server beside an empty database, on a simulated network and clock.
import json
import keys { FakeKeys }
import server/db { Schema }
import server/scenarios { Reply, TestClient, anonymous, as_user }
import server/test_db

with scenarios

const admin_token: Str = "the admin's token for tests"

// The test database accepts any client, so its password is empty.
with Keys, KeyChecks =
  FakeKeys.with_keys([("DATABASE_URL", "".bytes), ("ADMIN_TOKEN", admin_token.bytes)])

fn with_server(scene: fn()) { test_db.run(main, database.Migrations.steps, scene) }

fn with_token(name: Str, token: Str) -> TestClient {
  as_user(name).with_header("authorization", "Bearer {token}")
}

fn admin() -> TestClient { with_token("admin", admin_token) }

fn add_member(name: Str, role: Role) -> TestClient {
  body = json.object().put("name", name).put("role", role.name).finish()
  id = admin().post("/accounts", body).int_at("id")
  with_token(name, admin().post("/accounts/{id}/token", "").text_at("token"))
}

fn is_refused(reply: Reply, status: Int, code: Str) -> Bool {
  reply.status() == status and reply.text_at("code") == code
}

// ## Accounts

test "only the integration lead hands out tokens, and a new token ends the last one" {
  with_server(() => {
    amani = add_member("amani", :subsystem_lead)
    expect amani.get("/boards").status() == 200 and anonymous().get("/boards").status() == 401
    expect amani.post("/accounts/2/token", "").status() == 403
    expect admin().post("/accounts/2/token", "").status() == 201
    expect amani.get("/boards").status() == 401
  })
}

// ## Boards

test "a lead records a board, and the workshop can only read it" {
  with_server(() => {
    (amani, juma) = (add_member("amani", :subsystem_lead), add_member("juma", :workshop))
    body = `{"name":"EPS","subsystem":"power"}`
    expect juma.post("/boards", body).status() == 403
    expect amani.post("/boards", body).status() == 201
    expect is_refused(amani.post("/boards", body), 409, "name_taken")
    expect amani.post("/boards", `{"name":" OBC","subsystem":"data"}`).status() == 400

    listed = juma.get("/boards")
    expect listed.int_at("items.size") == 1 and listed.text_at("items.0.subsystem") == "power"
  })
}
