// A swap keeps each plug together, and remakes cables that come to share a connector.
import /src/main { with_server }
import ./helpers/records { add_board, add_cable, add_revision, delete_wire, install_grounds, join }
import ./helpers/setups { add_layout, i2c, uart, wire_two_plugs }
import ./helpers/swapping { Asked, removed_ends, try_swap }

with main

test "plugs that are shuffled within themselves are repinned" {
  with_server(() => {
    next = add_layout(wire_two_plugs().board_id, "J1 GND 3V3 SDA, J2 GND 5V TX")
    expect try_swap(next) == [
      "I2C repin",
      "1 OBC.J1.1 > OBC.J1.2",
      "2 OBC.J1.2 > OBC.J1.1",
      "UART repin",
      "4 OBC.J2.1 > OBC.J2.2",
      "5 OBC.J2.2 > OBC.J2.1",
    ]
  })
}

test "a ground is never offered the one that another plug has taken" {
  with_server(() => {
    obc = wire_two_plugs().board_id
    expect try_swap(add_layout(obc, "J1 GND 3V3 SDA GND, J2 GND 5V TX"))
      == ["2 ambiguous J1.1 J1.4"]
    expect try_swap(add_layout(obc, "J1 3V3 NC SDA, J2 GND 5V TX")) == ["2 homeless"]
  })
}

test "a plug is only split if the lead names its cable" {
  with_server(() => {
    obc = wire_two_plugs()
    next = add_layout(obc.board_id, "J1 3V3 GND SDA, J2 5V GND, J3 TX")
    split: List<Text> = ["4 split_plug J2.1", "5 split_plug J2.2", "6 split_plug J3.1"]
    expect try_swap(next) == split
    expect try_swap(next, Asked { choices: [(obc.pin("J2.3"), next.pin("J3.1"))] }) == split
    expect try_swap(next, Asked { split_cable_ids: [i2c] }) == split

    named = each(Asked { split_cable_ids: [uart] }, Asked { split_cable_ids: [uart, i2c, uart] })
    expect try_swap(next, named) == ["I2C keep", "UART remake", "6 OBC.J2.3 > OBC.J3.1"]
  })
}

test "a retired or deleted wire is no part of its plug" {
  with_server(() => {
    next = add_layout(wire_two_plugs().board_id, "J1 3V3 GND SDA, J2 5V GND, J3 TX")
    var retired = List<Int>()
    if each(true, false) { retired.push(6) } else { delete_wire(6) }
    expect try_swap(next, Asked { retired })
      == ["I2C keep", "UART remake"] + removed_ends(6, "OBC.J2.3", "Far.J2.3")
  })
}

test "a cable that may be split needs a wire on the board, even one that's being retired" {
  with_server(() => {
    next = add_layout(wire_two_plugs().board_id, "J1 3V3 GND SDA, J2 5V GND TX, J3 NC")
    (radio, empty, elsewhere) = (install_grounds("Radio", 2), add_cable("empty"), add_cable("loop"))
    expect join(elsewhere, radio.pin("J1.1"), radio.pin("J1.2")).status() == 201
    for id in 1..=3 { delete_wire(id) }
    for cable in [empty, elsewhere, i2c, 99] {
      expect try_swap(next, Asked { split_cable_ids: [uart, cable] }) == ["no_such_cable"]
    }

    i2c_ends = [1, 2, 3].flat_map(n => removed_ends(n, "OBC.J1.{n}", "Far.J1.{n}"))
    uart_ends = [1, 2, 3].flat_map(n => removed_ends(3 + n, "OBC.J2.{n}", "Far.J2.{n}"))
    expect try_swap(next, Asked { split_cable_ids: [uart], retired: [4, 5, 6] })
      == ["I2C remake"] + i2c_ends + ["UART remake"] + uart_ends
  })
}

test "a cable is remade if its connector also gets another cable's end from elsewhere" {
  with_server(() => {
    (obc, far) =
      (add_layout(add_board("OBC"), "J1 SDA, J2 TX"), add_layout(add_board("Far"), "J1 NC NC"))
    expect join(add_cable("X"), obc.pin("J1.1"), far.pin("J1.1")).status() == 201
    expect join(add_cable("Y"), obc.pin("J2.1"), far.pin("J1.2")).status() == 201

    pins: List<Str> = ["J1.1 SDA bidirectional", "J1.2 TX output"]
    expect try_swap(add_revision(obc.board_id, "B", pins))
      == ["X remake", "1 OBC.J1.1 > OBC.J1.1", "Y remake", "2 OBC.J2.1 > OBC.J1.2"]
    expect try_swap(add_revision(obc.board_id, "C", pins)) == ["X keep", "Y keep"]
  })
}
