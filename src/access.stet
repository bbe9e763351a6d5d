// Who is calling, and which rows they may reach. A statement takes each table from one of these
// functions. The whole team may read the register, and a table can only be written with proof of
// the caller's role.

import json { Json }
import keys
import sql { Everyone, Row, Rows, Writable }
import server/auth
import server/http { Staff }
import server/row_ids
import server/tables
import server/verbs

// ## Callers

// In order of rank, since the library knows a role by its number.
pub type Role = workshop | subsystem_lead | integration_lead
pub Role is Json
pub Role is Row

// Anyone on the team, a lead of either kind, and the integration lead.
pub type Member = http.SignedIn<Text>
pub type Lead = verbs.HasRole<Text, lead_rank>
pub type IntegrationLead = Staff<Text>

const lead_rank = 1
expect lead_rank == Int(Role.subsystem_lead)

pub fn account_id(lead: IntegrationLead) -> Int {
  lead.id.to_int() else panic("`sign_in` gives an account's number as its id")
}

// The first migration adds this account, which is an integration lead's.
const admin_id: Str = "1"

data TokenOwner is Row { id: Int, role: Role }

// The admin's token is a setting. Every other is stored, as its hash.
pub fn sign_in(request: http.SignInRequest, admin_token: keys.Key) -> auth.SignIn<Text> {
  proof = auth.verify_key("ADMIN_TOKEN", request.bearer(), admin_token) catch e {
    return auth.key_unavailable(e)
  }

  if proof is not none {
    return auth.by_proof_lookup(proof, _ => :found(copy admin_id, Int(Role.integration_lead)))
  }

  auth.by_hash(request.bearer(), hash => {
    owner = Accounts.whole().find_by_token<TokenOwner>("token_hash", hash) else return :unknown
    :found("{owner.id}", Int(owner.role))
  })
}

// ## Tables
// A line for `row_ids.Table` allows an `Id` of that table. A change that replies with a row's text
// needs one, so that the reply isn't repeated after the row has been deleted.

pub type Accounts {}

Accounts is tables.OfMember {
  name = "account"
  member_column = "id"
}

pub fn accounts_for(lead: IntegrationLead) -> Writable<Accounts, Everyone> {
  Accounts.whole().for_staff(lead)
}

pub type Boards {}
Boards is tables.Shared { name = "board" }

pub Boards is row_ids.Table {
  Key = Int
  fn column() -> row_ids.Column { Boards.whole().ids_in("id") }
}

pub fn boards() -> Rows<Boards> { Boards.rows().read_only() }
pub fn boards_for(_: Lead) -> Writable<Boards, Everyone> { Boards.rows() }
pub fn boards_to_swap(_: IntegrationLead) -> Writable<Boards, Everyone> { Boards.rows() }

pub type Revisions {}
Revisions is tables.Shared { name = "revision" }

pub Revisions is row_ids.Table {
  Key = Int
  fn column() -> row_ids.Column { Revisions.whole().ids_in("id") }
}

pub fn revisions() -> Rows<Revisions> { Revisions.rows().read_only() }
pub fn revisions_for(_: Lead) -> Writable<Revisions, Everyone> { Revisions.rows() }

pub type Connectors {}
Connectors is tables.Shared { name = "connector" }

pub fn connectors() -> Rows<Connectors> { Connectors.rows().read_only() }
pub fn connectors_for(_: Lead) -> Writable<Connectors, Everyone> { Connectors.rows() }

pub type Pins {}
Pins is tables.Shared { name = "pin" }

pub fn pins() -> Rows<Pins> { Pins.rows().read_only() }
pub fn pins_for(_: Lead) -> Writable<Pins, Everyone> { Pins.rows() }

pub type Cables {}
Cables is tables.Shared { name = "cable" }

pub Cables is row_ids.Table {
  Key = Int
  fn column() -> row_ids.Column { Cables.whole().ids_in("id") }
}

pub fn cables() -> Rows<Cables> { Cables.rows().read_only() }
pub fn cables_for(_: Lead) -> Writable<Cables, Everyone> { Cables.rows() }

pub type Wires {}
Wires is tables.Shared { name = "wire" }

pub fn wires() -> Rows<Wires> { Wires.rows().read_only() }
pub fn wires_for(_: Lead) -> Writable<Wires, Everyone> { Wires.rows() }
pub fn wires_to_swap(_: IntegrationLead) -> Writable<Wires, Everyone> { Wires.rows() }

pub type Swaps {}
Swaps is tables.Shared { name = "swap" }

pub fn swaps() -> Rows<Swaps> { Swaps.rows().read_only() }
pub fn swaps_for(_: IntegrationLead) -> Writable<Swaps, Everyone> { Swaps.rows() }
