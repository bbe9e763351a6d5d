// Pins and wires as plain values, and the rule about which pins a wire may join.
import error
import json { Json }
import sql { Row }

// As seen from the pin's own board. A supply is an output, what it feeds is an input, and a ground
// is passive.
pub type Direction = input | output | bidirectional | passive
pub Direction is Json
pub Direction is Row

// Exact to the millivolt, so that 3.3 and 3.30 are the same.
pub type Volts = Decimal(3)

pub data Pin {
  id: Int,
  board_id: Int,
  board: Text,
  revision_id: Int,
  connector: Text,
  part: Text,  // The connector's.
  number: Text,
  signal: Text,
  direction: Direction,
  volts: Volts?,  // None if it isn't declared.
}

pub Pin is Json { writes_null = true }
pub Pin is Row

pub data Wire { id: Int, cable_id: Int, cable: Text, a: Pin, b: Pin }
pub Wire is Json { is_saved = true }  // A deleted wire is saved like this.

// The spec's rule, for claims.
pub spec fn may_join(a: Pin, b: Pin) -> Bool {
  (a.volts is none or b.volts is none or a.volts == b.volts)
    and (a.direction != :output or b.direction != :output)
}

pub type Clash = different_voltages | two_outputs

// Returns why a wire can't join these pins, or none if it can.
pub fn clash(a: Pin, b: Pin) -> Clash? {
  claim (result is none) == may_join(a, b)

  if a.volts is some(a_volts) and b.volts is some(b_volts) and a_volts != b_volts {
    return :different_voltages
  }

  if a.direction is :output and b.direction is :output { :two_outputs } else { none }
}

// Fails with 409 if a wire can't join these pins.
pub fn refuse_clash(a: Pin, b: Pin) {
  claim succeeds == may_join(a, b)

  if clash(a, b) is some(reason) {
    fail match reason {
      :different_voltages => error.conflict("The pins' voltages differ.", "different_voltages")
      :two_outputs => error.conflict("Both pins are outputs.", "two_outputs")
    }
  }
}
