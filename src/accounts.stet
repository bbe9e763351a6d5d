// The integration lead adds accounts, and hands out their tokens.
import error
import json { Json }
import sql { Row }
import server/auth
import server/db { Page, Tx }
import server/http { Created }
import server/owned
import server/row
import server/verbs { Verbs }
import ./access { IntegrationLead, Login, Role }
import ./names { Name }

pub fn add_routes(edit router: http.Router<Login>) {
  router.read("GET /accounts", list_accounts)
  router.change("POST /accounts", add_account)

  // A token is never stored, so a retry can't be sent the same one. It gets a new one.
  router.change("POST /accounts/:id/token", replace_token, key: :ignored)

  // A stored 204 wouldn't be true if the account had been given a token since.
  router.change("DELETE /accounts/:id/token", revoke_token, key: :ignored)
}

data Account is Json, Row { id: Int, name: Text, role: Role }

fn list_accounts(lead: IntegrationLead, paging: owned.Wanted<100>) -> Page<Account> {
  db.page<Account>(access.accounts_for(lead), "id", paging.page())
}

data NewAccount is Json { name: Name, role: Role }
data Added is Json, Row { id: Int }

fn add_account(lead: IntegrationLead, edit tx: Tx, new: NewAccount) -> Created<Added> {
  Created(row.required(tx.execute_one<Added>("""
    insert into {access.accounts_for(lead)} (name, role) values ({new.name}, {new.role})
    returning *
    """)))
}

fn refuse_admin_account(id: Int) {
  if id == access.admin_account_id {
    fail error.conflict(
      "That account's token is ADMIN_TOKEN, which is changed in the settings.",
      code: "admin_account",
    )
  }
}

// The account's last token stops working. `must_change` fails with 404 if no row matches.
fn replace_token(lead: IntegrationLead, edit tx: Tx, id: Int) -> http.Response {
  refuse_admin_account(id)
  token = auth.new_token()
  tx.must_change("update {access.accounts_for(lead)} set token_hash = {token.hash} where id = {id}")
  http.json_with_token(201, "token", token)
}

// For someone who has left the team. The account stays, since past swaps may name it.
fn revoke_token(lead: IntegrationLead, edit tx: Tx, id: Int) {
  refuse_admin_account(id)
  tx.must_change("update {access.accounts_for(lead)} set token_hash = null where id = {id}")
}
