// The routes for wires, and the queries that read them as wiring.stet's values.
import error
import json { Json }
import sql { Row }
import server/db { Page, Tx }
import server/http { Created }
import server/owned
import server/row
import server/row_ids { Id }
import server/verbs { Verbs }
import ./access { Cables, Lead, Login, Member }
import ./cables
import ./deleted_wires
import ./new_wires
import ./pins
import ./wiring { Pin, Wire }

pub fn add_routes(edit router: http.Router<Login>) {
  router.query("GET /wires", list_wires)
  router.change("POST /cables/:id/wires", add_wire)
  router.change("DELETE /wires/:id", delete_wire)
}

// ## Reading

pub data WireRow is Row {
  id: Int,
  cable_id: Int,
  cable: Text,
  a_pin_id: Int,
  b_pin_id: Int,
  is_new: Bool,
}

fn all_wires() -> sql.Rows<WireRow> {
  """
    select wire.id, wire.cable_id, cable.name as cable, wire.a_pin_id, wire.b_pin_id, wire.is_new
    from {access.wires()} join {access.cables()} on cable.id = wire.cable_id
    """
}

// Narrows `rows` to the wires that have an end on this board.
fn touching(edit tx: Tx, rows: sql.Rows<WireRow>, board_id: Int) -> sql.Rows<WireRow> {
  pin_ids = tx.all<Int>("""
    select pin.id from {access.pins()}
    join {access.connectors()} on connector.id = pin.connector_id
    join {access.boards()} on board.installed_revision_id = connector.revision_id
    where board.id = {board_id}
    """)
  rows.where("a_pin_id = any({pin_ids}) or b_pin_id = any({pin_ids})")
}

fn with_ends(edit tx: Tx, rows: [WireRow]) -> List<Wire> {
  ends = pins.by_id(edit tx, rows.map(wire => wire.a_pin_id) + rows.map(wire => wire.b_pin_id))
  rows.map(wire => Wire {
    id: wire.id,
    cable_id: wire.cable_id,
    cable: wire.cable,
    a: ends.get(wire.a_pin_id) else panic("a foreign key keeps a wire's pins"),
    b: ends.get(wire.b_pin_id) else panic("a foreign key keeps a wire's pins"),
  })
}

// Returns the pin at the other end of this one's wire, or none if it holds no wire.
pub fn far_end(edit tx: Tx, pin_id: Int) -> Pin? {
  its_wire = all_wires().where("a_pin_id = {pin_id} or b_pin_id = {pin_id}")
  found = try tx.one<WireRow>("select * from {its_wire}")
  wire = with_ends(edit tx, [found])[0]
  if wire.a.id == pin_id { wire.b } else { wire.a }
}

// Returns the wires that have an end on this board.
pub fn of_board(edit tx: Tx, board_id: Int) -> List<Wire> {
  rows = touching(edit tx, all_wires(), board_id)
  found = tx.all<WireRow>("select * from {rows} order by id")
  with_ends(edit tx, found)
}

// Returns the wires that meet this condition, in order of id.
pub fn matching(edit tx: Tx, condition: sql.Where<WireRow>) -> List<Wire> {
  found = tx.all<WireRow>("select * from {all_wires().where(condition)} order by id")
  with_ends(edit tx, found)
}

data Filter is http.Query { board_id: Int? = none, cable_id: Int? = none }

fn list_wires(_: Member, edit tx: Tx, filter: Filter, paging: owned.Wanted<100>) -> Page<Wire> {
  var rows = all_wires()
  if filter.cable_id is some(cable_id) { rows = rows.where("cable_id = {cable_id}") }
  if filter.board_id is some(board_id) { rows = touching(edit tx, rows, board_id) }
  page = tx.page<WireRow>(rows, "id", paging.page())
  Page { items: with_ends(edit tx, page.items), next: page.next }
}

// ## Recording

// A pin's id belongs to one revision. So a wire that was chosen before a swap is refused after it,
// and doesn't land on whatever has taken that pin's place.
data Ends is Json { a_pin_id: Int, b_pin_id: Int }
data Added is Json, Row { id: Int }

fn free_pin(edit tx: Tx, id: Int) -> Pin {
  pin = pins.find(edit tx, id) else fail error.bad_request("There's no such pin.", "no_such_pin")
  installed = access.boards().where("installed_revision_id = {pin.revision_id}")
  if tx.one<Int>("select id from {installed}") is none {
    fail error.conflict("That pin's revision isn't installed.", code: "not_installed")
  }

  if tx.one<Int>("select id from {access.wires()} where a_pin_id = {id} or b_pin_id = {id}")
      is not none {
    fail error.conflict("That pin already holds a wire.", code: "pin_taken")
  }

  pin
}

fn add_wire(lead: Lead, edit tx: Tx, id: Id<Cables>, ends: Ends) -> Created<Added> {
  error.check(ends.a_pin_id != ends.b_pin_id, "A wire needs two different pins.", code: "same_pin")
  cable = cables.find(edit tx, id)
  (a, b) = (free_pin(edit tx, ends.a_pin_id), free_pin(edit tx, ends.b_pin_id))
  wiring.refuse_clash(a, b)

  undone = deleted_wires.undo(lead, edit tx, id.value, a, b)
  is_new = new_wires.is_new(edit tx, id.value, a, b, undone)
  Created(row.required(tx.execute_one<Added>("""
    insert into {access.wires_for(lead)} (cable_id, a_pin_id, b_pin_id, is_new)
    values ({cable.id}, {a.id}, {b.id}, {is_new}) returning id
    """)))
}

fn delete_wire(lead: Lead, edit tx: Tx, id: Int) {
  found = error.found(tx.find<WireRow>(all_wires(), id))
  wire = with_ends(edit tx, [found])[0]
  tx.must_change("delete from {access.wires_for(lead)} where id = {id}")
  deleted_wires.remember(lead, edit tx, wire, found.is_new)
}
