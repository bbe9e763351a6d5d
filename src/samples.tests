// Short ways for tests to write pins, wires and renames.
import ./renames { Rename }
import ./wiring { Direction, Pin, Volts, Wire }

// Nothing here is checked, so that a scene can send a bad direction or voltage.
pub data WrittenPin { connector: Text, number: Text, signal: Text, direction: Text, volts: Text? }

// Reads a pin such as "J1.3 SDA bidirectional 3.3", where the voltage may be left out.
pub fn read_pin(text: Str) -> WrittenPin {
  words = text.words().list()
  at = words[0].split('.').list()
  WrittenPin {
    connector: at[0],
    number: at[1],
    signal: words[1],
    direction: words[2],
    volts: words.get(3),
  }
}

pub fn pin(text: Str, id: Int = 0, board_id: Int = 1) -> Pin {
  WrittenPin { connector, number, signal, direction, volts } = read_pin(text)
  Pin {
    id,
    board_id,
    board: "board {board_id}",
    revision_id: 0,
    connector,
    part: "PicoBlade",
    number,
    signal,
    direction: Direction.from_name(direction) else panic("that's a direction"),
    volts: volts.map(written => Volts.read(written) else panic("that's a voltage")),
  }
}

pub fn wire(id: Int, a: Pin, b: Pin, cable_id: Int = 1) -> Wire {
  Wire { id, cable_id, cable: "cable {cable_id}", a, b }
}

pub fn place(of_pin: Pin) -> Text { "{of_pin.connector}.{of_pin.number}" }

// Reads a list such as "J1>J2 J2>J1".
pub fn renames_in(text: Str) -> List<Rename> {
  text.words().map(word => {
    names = word.split('>').list()
    Rename { from: names[0], to: names[1] }
  })
}
