// The rule for new wires. A wire is new if the workshop can't be taken to have built it, until a
// swap lists its cable and so reports it. Only this module decides a wire's `is_new` and a cable's
// `is_listed`.
import server/db { Tx }
import ./access { IntegrationLead }
import ./deleted_wires { Undone }
import ./wires
import ./wiring { Pin, Wire }

// Whether a wire that's being recorded is new. `undone` is the deletion that it undoes, if any.
pub fn is_new(edit tx: Tx, cable_id: Int, a: Pin, b: Pin, undone: Undone?) -> Bool {
  if undone is some(deleted) { return deleted.was_new }
  is_listed(edit tx, cable_id) or is_near_deleted_wire(edit tx, cable_id, a, b)
}

// Whether the cable is on any list that a swap has saved.
fn is_listed(edit tx: Tx, cable_id: Int) -> Bool {
  tx.one<Int>("select id from {access.cables()} where id = {cable_id} and is_listed") is not none
}

// Whether one is waiting to be reported in this cable, or on either of these pins.
fn is_near_deleted_wire(edit tx: Tx, cable_id: Int, a: Pin, b: Pin) -> Bool {
  tx.one<Int>("""
    select id from {access.deleted_wires()}
    where cable_id = {cable_id} or a_pin_id in ({a.id}, {b.id}) or b_pin_id in ({a.id}, {b.id})
    limit 1
    """)
    is not none
}

// Returns the new wires in these cables, in order of id, whichever boards they join.
pub fn in_cables(edit tx: Tx, cable_ids: [Int]) -> List<Wire> {
  wires.matching(edit tx, "is_new and cable_id = any({cable_ids})")
}

// A swap has listed these cables. So their wires are no longer new, and later ones will be.
pub fn mark_listed(lead: IntegrationLead, edit tx: Tx, cable_ids: [Int]) {
  tx.execute("""
    update {access.wires_to_swap(lead)} set is_new = false
    where is_new and cable_id = any({cable_ids})
    """)
  tx.execute("""
    update {access.cables_to_swap(lead)} set is_listed = true
    where not is_listed and id = any({cable_ids})
    """)
}
