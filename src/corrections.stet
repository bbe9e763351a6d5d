// The route that corrects a pin's voltage or direction. It's the only way to edit a revision.
import error
import json { Json }
import server/db { Tx }
import server/http
import server/row_ids { Id }
import server/verbs { Verbs }
import ./access { Lead, Login, Pins }
import ./pins
import ./wires
import ./wiring { Direction, Pin, Volts }

pub fn add_routes(edit router: http.Router<Login>) { router.change("PATCH /pins/:id", correct_pin) }

// A field that's left out is none. Only `volts` may be null, which is `some(none)`.
data Correction { direction: Direction?, volts: Volts?? }
Correction is Json { null_is_none = false }

fn Correction.applied_to(self, pin: Pin) -> Pin {
  Pin { ..pin, direction: @direction else pin.direction, volts: @volts else pin.volts }
}

// Rule 12: `now` has each field that was sent, and is otherwise as it was.
spec fn Correction.turns(self, was: Pin, now: Pin) -> Bool {
  has_direction = match @direction {
    some(sent) => now.direction == sent
    none => now.direction == was.direction
  }

  has_volts = match @volts {
    some(sent) => now.volts == sent
    none => now.volts == was.volts
  }

  has_direction and has_volts and was == Pin { ..now, direction: was.direction, volts: was.volts }
}

// Only the pin is sent. The `Id` stops it from being repeated once its revision has been deleted.
data Corrected { id: Id<Pins>, pin: Pin }
Corrected is row_ids.Searchable { skip pin }

Corrected is http.Reply {
  fn respond(take self) -> http.Response { http.json(200, json.encode(@pin)) }
}

fn correct_pin(lead: Lead, edit tx: Tx, id: Id<Pins>, correction: Correction) -> Corrected {
  claim before save(_, _, saved) {
    any pins.find(_, pin_id) returned some(was) {
      pin_id == id.value and correction.turns(was, saved)
    }
  }

  // Rule 3: the pin's wire is never left joining different voltages, or two outputs.
  claim before save(_, _, saved) {
    any wires.far_end(_, pin_id) returned found {
      pin_id == id.value and if found is some(far) { wiring.may_join(saved, far) }
    }
  }

  // Once the pin and its wire have been read, nothing else is a reason to refuse.
  claim every pins.find(_, _) returned named {
    every wires.far_end(_, _) returned found {
      if fails and named is some(was) {
        found is some(far) and not wiring.may_join(correction.applied_to(was), far)
      }
    }
  }

  // Rule 12: it writes nothing if it refuses, and otherwise just the pin that it replies with.
  claim never uses db.Db.write except [save]
  claim if fails { save never called }
  claim if succeeds { save.calls.size == 1 and save(_, _, result.pin) called }

  pin = correction.applied_to(error.found(pins.find(edit tx, id.value)))
  if wires.far_end(edit tx, id.value) is some(far) { wiring.refuse_clash(pin, far) }
  save(lead, edit tx, pin)
  Corrected { id, pin }
}

fn save(lead: Lead, edit tx: Tx, pin: Pin) {
  tx.must_change("""
    update {access.pins_for(lead)} set direction = {pin.direction}, volts = {pin.volts}
    where id = {pin.id}
    """)
}
