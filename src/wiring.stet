// Pins, and what they carry.
import json { Json }
import sql { Row }

// As seen from the pin's own board. A supply is an output, what it feeds is an input, and a ground
// is passive.
pub type Direction = input | output | bidirectional | passive
pub Direction is Json
pub Direction is Row

// Exact to the millivolt, so that 3.3 and 3.30 are the same.
pub type Volts = Decimal(3)
