// Who is calling, and which rows they may reach. A statement takes each table from one of these
// functions. The whole team may read the register, and a table can only be written with proof of
// the caller's role.

import error
import json { Json }
import keys
import sql { Everyone, Row, Rows, Writable }
import server/auth
import server/db { Tx }
import server/http { SignedIn }
import server/row_ids
import server/tables
import server/verbs

// ## Callers

// In order of rank, since the library knows a role by its number.
pub type Role = workshop | subsystem_lead | integration_lead
pub Role is Json
pub Role is Row

// Who a request signed in as. It has no hash if that was by ADMIN_TOKEN, which no route can end.
pub type Login { account_id: Int, token_hash: [u8; 32]? }

fn Login.name(self) -> Text { "{@account_id}" }

// The first migration adds this account, which is an integration lead's.
pub const admin_account_id = 1
const admin = Login { account_id: admin_account_id, token_hash: none }

data TokenOwner is Row { id: Int, role: Role }

// The admin's token is a setting. Every other is stored, as its hash.
pub fn sign_in(request: http.SignInRequest, admin_token: keys.Key) -> auth.SignIn<Login> {
  proof = auth.verify_key("ADMIN_TOKEN", request.bearer(), admin_token) catch e {
    return auth.key_unavailable(e)
  }

  if proof is not none {
    return auth.by_proof_lookup_with_id(
      proof,
      _ => :found(admin, Int(Role.integration_lead)),
      Login.name,
    )
  }

  auth.by_hash_with_id(request.bearer(), find_login, Login.name)
}

fn find_login(take hash: [u8; 32]) -> auth.LookupResult<Login> {
  owner = Accounts.whole().find_by_token<TokenOwner>("token_hash", hash) else return :unknown
  :found(Login { account_id: owner.id, token_hash: hash }, Int(owner.role))
}

// A caller who has at least this rank, and whose token hasn't ended.
pub check AtLeast<rank> { pub readonly account_id: Int }

pub AtLeast<rank> is verbs.Caller<Login> {
  role = rank
  checks = ["live token"]

  // A request signs in before its body has arrived, so its token may have ended since. This runs in
  // a change's own transaction, which therefore counts as coming before the token's end, or fails.
  fn admit(take by: SignedIn<Login>, _: (), edit tx: Tx) -> AtLeast<rank> {
    if by.id.token_hash is some(hash)
        and tx.one<Int>("select id from {Accounts.rows()} where token_hash = {hash}") is none {
      fail error.new(401, "That token has ended.", code: "token_ended")
    }

    AtLeast { account_id: by.id.account_id }
  }
}

// Anyone on the team, a lead of either kind, and the integration lead.
pub type Member = AtLeast<0>
pub type Lead = AtLeast<1>
pub type IntegrationLead = AtLeast<2>

expect Role.all == [:workshop, :subsystem_lead, :integration_lead]

// ## Tables
// A line for `row_ids.Table` allows an `Id` of that table. A change that replies with a row's text
// needs one, so that the reply isn't repeated after the row has been deleted.

pub type Accounts {}
Accounts is tables.Shared { name = "account" }

pub fn accounts_for(_: IntegrationLead) -> Writable<Accounts, Everyone> { Accounts.rows() }

pub type Boards {}
Boards is tables.Shared { name = "board" }

pub Boards is row_ids.Table {
  Key = Int
  fn column() -> row_ids.Column { Boards.whole().ids_in("id") }
}

pub fn boards() -> Rows<Boards> { Boards.rows().read_only() }
pub fn boards_for(_: Lead) -> Writable<Boards, Everyone> { Boards.rows() }
pub fn boards_to_swap(_: IntegrationLead) -> Writable<Boards, Everyone> { Boards.rows() }

pub type Revisions {}
Revisions is tables.Shared { name = "revision" }

pub Revisions is row_ids.Table {
  Key = Int
  fn column() -> row_ids.Column { Revisions.whole().ids_in("id") }
}

pub fn revisions() -> Rows<Revisions> { Revisions.rows().read_only() }
pub fn revisions_for(_: Lead) -> Writable<Revisions, Everyone> { Revisions.rows() }

pub type Connectors {}
Connectors is tables.Shared { name = "connector" }

pub fn connectors() -> Rows<Connectors> { Connectors.rows().read_only() }
pub fn connectors_for(_: Lead) -> Writable<Connectors, Everyone> { Connectors.rows() }

pub type Pins {}
Pins is tables.Shared { name = "pin" }

pub Pins is row_ids.Table {
  Key = Int
  fn column() -> row_ids.Column { Pins.whole().ids_in("id") }
}

pub fn pins() -> Rows<Pins> { Pins.rows().read_only() }
pub fn pins_for(_: Lead) -> Writable<Pins, Everyone> { Pins.rows() }

pub type Cables {}
Cables is tables.Shared { name = "cable" }

pub Cables is row_ids.Table {
  Key = Int
  fn column() -> row_ids.Column { Cables.whole().ids_in("id") }
}

pub fn cables() -> Rows<Cables> { Cables.rows().read_only() }
pub fn cables_for(_: Lead) -> Writable<Cables, Everyone> { Cables.rows() }
pub fn cables_to_swap(_: IntegrationLead) -> Writable<Cables, Everyone> { Cables.rows() }

pub type Wires {}
Wires is tables.Shared { name = "wire" }

pub fn wires() -> Rows<Wires> { Wires.rows().read_only() }
pub fn wires_for(_: Lead) -> Writable<Wires, Everyone> { Wires.rows() }
pub fn wires_to_swap(_: IntegrationLead) -> Writable<Wires, Everyone> { Wires.rows() }

pub type DeletedWires {}
DeletedWires is tables.Shared { name = "deleted_wire" }

pub fn deleted_wires() -> Rows<DeletedWires> { DeletedWires.rows().read_only() }
pub fn deleted_wires_for(_: Lead) -> Writable<DeletedWires, Everyone> { DeletedWires.rows() }

pub fn deleted_wires_to_swap(_: IntegrationLead) -> Writable<DeletedWires, Everyone> {
  DeletedWires.rows()
}

pub type Swaps {}
Swaps is tables.Shared { name = "swap" }

pub fn swaps() -> Rows<Swaps> { Swaps.rows().read_only() }
pub fn swaps_for(_: IntegrationLead) -> Writable<Swaps, Everyone> { Swaps.rows() }
