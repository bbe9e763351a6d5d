// The route that corrects a pin's voltage or direction. It's the only way to edit a revision.
import error
import json { Json }
import server/db { Tx }
import server/http
import server/row_ids { Id }
import server/verbs { Verbs }
import ./access { Lead, Login, Pins }
import ./wires
import ./wiring { Direction, Pin, Volts }

pub fn add_routes(edit router: http.Router<Login>) { router.change("PATCH /pins/:id", correct_pin) }

// A field that's left out is none. Only `volts` may be null, which is `some(none)`.
data Correction { direction: Direction?, volts: Volts?? }
Correction is Json { null_is_none = false }

fn Correction.applied_to(self, pin: Pin) -> Pin {
  Pin { ..pin, direction: @direction else pin.direction, volts: @volts else pin.volts }
}

// Only the pin is sent. The `Id` stops it from being repeated once its revision has been deleted.
data Corrected { id: Id<Pins>, pin: Pin }
Corrected is row_ids.Searchable { skip pin }

Corrected is http.Reply {
  fn respond(take self) -> http.Response { http.json(200, json.encode(@pin)) }
}

fn correct_pin(lead: Lead, edit tx: Tx, id: Id<Pins>, correction: Correction) -> Corrected {
  pin = correction.applied_to(error.found(wires.find_pin(edit tx, id.value)))
  if wires.far_end(edit tx, id.value) is some(far) { wires.refuse_clash(pin, far) }
  save(lead, edit tx, pin)
  Corrected { id, pin }
}

fn save(lead: Lead, edit tx: Tx, pin: Pin) {
  tx.must_change("""
    update {access.pins_for(lead)} set direction = {pin.direction}, volts = {pin.volts}
    where id = {pin.id}
    """)
}
