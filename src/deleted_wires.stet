// The deleted wires that the workshop hasn't been told of. Each counts as still in its real cable,
// so it's kept here until a swap reports it, its pins are wired again, or its cable is deleted.
import json
import server/db { Tx }
import ./access { IntegrationLead, Lead }
import ./wiring { Pin, Wire }

pub fn remember(lead: Lead, edit tx: Tx, wire: Wire, is_new: Bool) {
  (a, b) = (wire.a, wire.b)
  tx.execute("""
    insert into {access.deleted_wires_for(lead)}
      (id, cable_id, a_pin_id, b_pin_id, a_board_id, b_board_id, wire, is_new)
    values ({wire.id}, {wire.cable_id}, {a.id}, {b.id}, {a.board_id}, {b.board_id},
      {json.AsText(wire)}, {is_new})
    """)
}

// A deleted wire whose pins have been wired again.
pub data Undone { was_new: Bool }

// Forgets the deleted wire that joined these pins in this cable, if there is one.
pub fn undo(lead: Lead, edit tx: Tx, cable_id: Int, a: Pin, b: Pin) -> Undone? {
  was_new = try tx.execute_one<Bool>("""
    delete from {access.deleted_wires_for(lead)} where cable_id = {cable_id}
      and (a_pin_id, b_pin_id) in (({a.id}, {b.id}), ({b.id}, {a.id}))
    returning is_new
    """)
  Undone { was_new }
}

// Returns those that a swap of this board reports, in order of id. That's all of them in each cable
// that it lists, which it does for a wire in `on_board` or for a deleted one that had an end there.
pub fn to_report(edit tx: Tx, board_id: Int, on_board: [Wire]) -> List<Wire> {
  cable_ids = on_board.map(wire => wire.cable_id) + tx.all<Int>("""
    select distinct cable_id from {access.deleted_wires()}
    where a_board_id = {board_id} or b_board_id = {board_id}
    """)
  tx.all<json.AsText<Wire>>("""
    select wire from {access.deleted_wires()} where cable_id = any({cable_ids}) order by id
    """)
    .map(saved => saved.value)
}

// The swap's own list has them from now on.
pub fn forget_reported(lead: IntegrationLead, edit tx: Tx, reported: [Wire]) {
  ids = reported.map(wire => wire.id)
  tx.execute("delete from {access.deleted_wires_to_swap(lead)} where id = any({ids})")
}
