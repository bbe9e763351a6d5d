// Pins and wires for tests of the pure modules.
import ./renames { Rename }
import ./wiring { Direction, Pin, Volts, Wire }

// Reads a pin such as "J1.3 SDA bidirectional 3.3", where the voltage may be left out.
pub fn pin(text: Str, id: Int = 0, board_id: Int = 1) -> Pin {
  words = text.words().list()
  place = words[0].split('.').list()
  Pin {
    id,
    board_id,
    board: "board {board_id}",
    revision_id: 0,
    connector: place[0],
    part: "PicoBlade",
    number: place[1],
    signal: words[1],
    direction: Direction.from_name(words[2]) else panic("that's a direction"),
    volts: words.get(3).map(volts => Volts.read(volts) else panic("that's a voltage")),
  }
}

pub fn wire(id: Int, a: Pin, b: Pin, cable_id: Int = 1) -> Wire {
  Wire { id, cable_id, cable: "cable {cable_id}", a, b }
}

pub fn place(of_pin: Pin) -> Text { "{of_pin.connector}.{of_pin.number}" }

// Reads a list such as "J1>J2 J2>J1".
pub fn renames_in(text: Str) -> List<Rename> {
  text.words().map(word => {
    names = word.split('>').list()
    Rename { from: names[0], to: names[1] }
  })
}
