// The registers that the scenes of several subjects start from.
import ./records { Recorded, add_board, add_cable, add_revision, install, install_grounds, join }

// ## Two grounded boards

// The computer and the power board have one pin each, a ground on J1.1. Their next revisions move
// it, to J1.2 and J1.3. The cable is called ground.
pub data Grounded {
  obc: Recorded,
  eps: Recorded,
  next_obc: Recorded,
  next_eps: Recorded,
  cable: Int,
}

// The cable is empty.
pub fn install_grounded() -> Grounded {
  (obc, eps) = (install_grounds("OBC", 1), install_grounds("EPS", 1))
  Grounded {
    obc,
    eps,
    next_obc: add_revision(obc.board_id, "B", ["J1.2 GND passive"]),
    next_eps: add_revision(eps.board_id, "B", ["J1.3 GND passive"]),
    cable: add_cable("ground"),
  }
}

pub const ground_wire = 1

// The cable has one wire, from the computer's ground to the power board's.
pub fn wire_grounded() -> Grounded {
  grounded = install_grounded()
  Grounded { obc, eps, cable, .. } = grounded
  expect join(cable, obc.pin("J1.1"), eps.pin("J1.1")).int_at("id") == ground_wire
  grounded
}

// ## A power board and a computer

// The power board's revisions, and the computer. B and C are the same as A, and in D the supply and
// the ground trade pins.
pub data Powered { a: Recorded, b: Recorded, c: Recorded, d: Recorded, obc: Recorded }

pub const power_cable = 1
pub const spare_cable = 2

pub fn install_computer(enable: Str = "bidirectional") -> Recorded {
  install("OBC", ["J4.1 3V3 input 3.3", "J4.2 GND passive", "J4.3 EN {enable}"])
}

// Power has wire 1 on the boards' first pins, and wire 2 on their second. Spare is empty. Their
// third pins, EN, have no wire, and have the directions and any voltages that are passed.
pub fn wire_powered(
  eps_enable: Str = "bidirectional",
  obc_enable: Str = "bidirectional",
) -> Powered {
  enable = "J1.3 EN {eps_enable}"
  pins: List<Str> = ["J1.1 3V3 output 3.3", "J1.2 GND passive", enable]
  (a, obc) = (install("EPS", pins), install_computer(obc_enable))
  expect add_cable("Power") == power_cable and add_cable("Spare") == spare_cable
  for n in 1..=2 { expect wire_up(power_cable, a, obc, n) == n }

  Powered {
    a,
    b: add_revision(a.board_id, "B", pins),
    c: add_revision(a.board_id, "C", pins),
    d: add_revision(a.board_id, "D", ["J1.1 GND passive", "J1.2 3V3 output 3.3", enable]),
    obc,
  }
}

// Joins the two boards' pins of this number, and returns the wire's id.
pub fn wire_up(cable_id: Int, eps: Recorded, obc: Recorded, number: Int) -> Int {
  join(cable_id, eps.pin("J1.{number}"), obc.pin("J4.{number}")).int_at("id")
}

// ## A computer with two plugs

table kind_of(signal: Str) -> Str {
  "3V3"              => "input 3.3"
  "5V" or "VIN"      => "input 5"
  "SDA" or "I2C_SDA" => "bidirectional"
  "TX"               => "output"
  else               => "passive"
}

// Each connector's name is followed by its signals from pin 1, as in "J1 3V3 GND, J2 TX".
pub fn pins_in(layout: Str) -> List<Text> {
  layout.split(',').list().flat_map(connector => {
    words = connector.words().list()
    List.filled_by(words.size - 1, i => "{words[0]}.{i + 1} {words[i + 1]} {kind_of(words[i + 1])}")
  })
}

pub fn add_layout(board_id: Int, layout: Str) -> Recorded {
  pins = pins_in(layout)
  add_revision(board_id, layout, pins.map(text => text[..]))
}

pub const i2c = 1
pub const uart = 2

// Returns the computer. The cable I2C has wires 1 to 3 on its J1, and UART has 4 to 6 on its J2.
pub fn wire_two_plugs() -> Recorded {
  obc = add_layout(add_board("OBC"), "J1 3V3 GND SDA, J2 5V GND TX")
  far = add_layout(add_board("Far"), "J1 NC NC NC, J2 NC NC NC")
  expect add_cable("I2C") == i2c and add_cable("UART") == uart
  for (cable, connector) in [(i2c, "J1"), (uart, "J2")] {
    for n in 1..=3 {
      expect join(cable, obc.pin("{connector}.{n}"), far.pin("{connector}.{n}")).status() == 201
    }
  }

  obc
}
