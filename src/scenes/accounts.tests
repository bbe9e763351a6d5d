// Accounts and their tokens.
import sql
import server/scenarios { anonymous }
import server/test_db
import /src/main { admin_token, with_old_database, with_server }
import ./helpers/clients { add_member, admin, held_open, is_refused, race, with_token }

with main

test "only the integration lead hands out tokens, and a new token ends the last one" {
  with_server(() => {
    amani = add_member("amani", :subsystem_lead)
    expect amani.get("/boards").status() == 200 and anonymous().get("/boards").status() == 401
    expect amani.post("/accounts/2/token", "").status() == 403
    expect admin().post("/accounts/2/token", "").status() == 201
    expect amani.get("/boards").status() == 401
  })
}

test "someone who has left is shut out, and stays on the list of accounts" {
  with_server(() => {
    amani = add_member("amani", :subsystem_lead)
    expect amani.get("/accounts").status() == 403
    expect admin().delete("/accounts/2/token").status() == 204
    expect amani.get("/boards").status() == 401
    expect admin().get("/accounts").text_at("items.1.name") == "amani"
  })
}

test "a lead who has been shut out can't finish asking for a new token" {
  with_server(() => {
    amani = add_member("amani", :integration_lead)
    reply = held_open(amani, "POST", "/accounts/2/token", () => admin().delete("/accounts/2/token"))
    expect reply.status() == 401
    expect test_db.rows("select id from account where token_hash is not null").is_empty()
  })
}

test "a token is shown once, and isn't sent again for a retry or a list" {
  with_server(() => {
    _ = add_member("amani", :subsystem_lead)
    lead = admin().with_header("idempotency-key", "a token for amani")
    tokens = [1, 2].map(_ => lead.post("/accounts/2/token", "").text_at("token"))
    expect tokens.map(token => with_token("amani", token).get("/boards").status()) == [401, 200]
    expect admin().get("/accounts").json_at("items.1")
      == `{"id":2,"name":"amani","role":"subsystem_lead"}`
  })
}

test "the first account has ADMIN_TOKEN alone, and no route changes it" {
  with_server(() => {
    (amani, wanjiru) =
      (add_member("amani", :subsystem_lead), add_member("wanjiru", :integration_lead))
    for method in ["POST", "DELETE"] {
      for lead in [admin(), wanjiru] {
        refused = lead.call(method, "/accounts/1/token", "")
        expect is_refused(refused, 409, "admin_account") and refused.contains("in the settings")
      }

      expect amani.call(method, "/accounts/1/token", "").status() == 403
      expect admin().get("/accounts").status() == 200
    }

    expect admin().post("/accounts/2/token", "").status() == 201
    expect admin().delete("/accounts/2/token").status() == 204
  })
}

// Upgrades a database on which the first account was given a token, as was Amani's.
fn with_old_tokens(scene: fn()) {
  inserts: List<Sql> = [
    "update account set token_hash = sha256('an old token of account 1')",
    """
      insert into account (name, role, token_hash)
      values ('amani', 'integration_lead', sha256('an old token of account 2'))
      """,
  ]
  with_old_database(18, inserts, scene)
}

fn signs_in(token: Str) -> Bool {
  status = with_token("someone", token).get("/boards").status()
  expect status == 200 or status == 401
  status == 200
}

test "a token that was stored for the first account no longer signs in" {
  with_old_tokens(() => {
    expect not signs_in("an old token of account 1")
    expect signs_in(admin_token) and signs_in("an old token of account 2")
  })
}

test "a revocation that reuses an idempotency key still ends the account's token" {
  with_server(() => {
    _ = add_member("amani", :subsystem_lead)
    lead = admin().with_header("idempotency-key", "shut amani out")
    for _ in 0..2 {
      token = admin().post("/accounts/2/token", "").text_at("token")
      expect lead.delete("/accounts/2/token").status() == 204 and not signs_in(token)
    }
  })
}

type AccountId = Int where 1 <= it <= 3
data TokenCall { account_id: AccountId, is_revocation: Bool, has_key: Bool }
type TokenCalls = List<TokenCall> where it.size <= 8

// This goes by what the replies say, and tries every token that there has ever been.
test "an account has only the token that it was last given, and none once it's revoked" (
  calls: TokenCalls,
) {
  set_time_limit(120s)
  with_old_tokens(() => {
    expect admin().post("/accounts", `{"name":"juma","role":"workshop"}`).int_at("id") == 3
    var current = Map<Int, Text>.of_pairs([(1, copy admin_token), (2, "an old token of account 2")])
    var tokens = current.values() + ["an old token of account 1"]
    for call in calls {
      path = "/accounts/{call.account_id}/token"
      lead = if call.has_key { admin().with_header("idempotency-key", path) } else { admin() }
      reply = if call.is_revocation { lead.delete(path) } else { lead.post(path, "") }
      match reply.status() {
        204 => _ = current.swap_remove(call.account_id)
        201 => {
          current[call.account_id] = reply.text_at("token")
          tokens.push(reply.text_at("token"))
        }
        else => expect call.account_id == 1 and is_refused(reply, 409, "admin_account")
      }

      expect Set.of(tokens.filter(token => signs_in(token))) == Set.of(current.values())
    }
  })
}

// ## Races

test "a lead who asks for a token as they're shut out is left with none" {
  with_server(() => {
    amani = add_member("amani", :integration_lead)
    statuses =
      race(() => amani.post("/accounts/2/token", ""), () => admin().delete("/accounts/2/token"))
    expect statuses == [201, 204] or statuses == [401, 204]
    expect test_db.rows("select id from account where token_hash is not null").is_empty()
  })
}

test "when two leads shut each other out at once, only one does" {
  with_server(() => {
    (amani, wanjiru) =
      (add_member("amani", :integration_lead), add_member("wanjiru", :integration_lead))
    statuses =
      race(() => amani.delete("/accounts/3/token"), () => wanjiru.delete("/accounts/2/token"))
    expect statuses.sorted() == [204, 401]
    expect test_db.rows("select id from account where token_hash is not null").size == 1
  })
}
