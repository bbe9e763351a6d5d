// Swaps that rename signals and connectors.
import /src/main { with_server }
import ./helpers/clients { admin }
import ./helpers/records {
  Recorded, add_cable, add_revision, delete_wire, install, join, listed_wires, refusal_of,
  revision_body,
}
import ./helpers/setups { add_layout, pins_in, wire_two_plugs }
import ./helpers/swapping { removed_ends, renaming, swap_at, try_swap }

with main

test "a wire follows its renamed signal, in that swap alone" {
  with_server(() => {
    obc = wire_two_plugs()
    next = add_layout(obc.board_id, "J1 3V3 I2C_SDA GND, J2 5V GND TX")
    expect try_swap(next) == ["3 homeless"]
    expect try_swap(next, renaming(signals: "SDA>I2C_SDA"))
      == ["I2C repin", "2 OBC.J1.2 > OBC.J1.3", "3 OBC.J1.3 > OBC.J1.2", "UART keep"]

    expect try_swap(obc, renaming(signals: "I2C_SDA>SDA"))
      == ["I2C repin", "2 OBC.J1.3 > OBC.J1.2", "3 OBC.J1.2 > OBC.J1.3", "UART keep"]
    expect try_swap(next) == ["3 homeless"]
  })
}

test "a rename can't take a wire to another voltage" {
  with_server(() => {
    next = add_layout(wire_two_plugs().board_id, "J1 VIN GND SDA, J2 5V GND TX")
    expect try_swap(next, renaming(signals: "3V3>VIN")) == ["1 homeless ~J1.1"]
  })
}

test "a signal rename that can't apply is refused" {
  with_server(() => {
    next = add_layout(wire_two_plugs().board_id, "J1 3V3 GND SDA, J2 5V GND TX, J3 NC")

    // Only the far board has an NC now.
    for bad in [
      "sda>NC",
      "NC>GND",
      "SDA>SCL",
      "SDA>SDA",
      "SDA>NC SDA>TX",
      "SDA>NC SDA>NC",
      ">NC",
      "SDA>",
      "SDA>\u{0}",
    ] {
      expect try_swap(next, renaming(signals: bad)) == ["bad_rename"]
    }
  })
}

test "a signal can be renamed though it has no wire, or its name would now be refused" {
  with_server(() => {
    (obc, eps) = (install("OBC", ["J1.1 GND passive"]), install("EPS", ["J1.1 SDA passive"]))
    expect refusal_of("insert into pin values (99, 1, '2', 'SDA' || chr(8203), 'passive')") is none
    expect join(add_cable("bus"), 99, eps.pin("J1.1")).status() == 201

    next = add_revision(obc.board_id, "B", ["J1.2 SDA passive"])
    expect try_swap(next, renaming(signals: "GND>SDA SDA\u{200b}>SDA")) == ["bus keep"]
  })
}

test "connectors that trade names split their plugs, unless the lead renames them" {
  with_server(() => {
    next = add_layout(wire_two_plugs().board_id, "J1 5V GND TX, J2 3V3 GND SDA")
    places = ["J2.1", "J1.2", "J2.3", "J1.1", "J2.2", "J1.3"]
    expect try_swap(next) == List.filled_by(6, i => "{i + 1} split_plug {places[i]}")
    expect try_swap(next, renaming("J1>J2 J2>J1"))
      == ["I2C keep", "relabel J1>J2", "UART keep", "relabel J2>J1"]
    expect swap_at(0).json_at("cables.0.relabel") == `[{"from":"J1","to":"J2"}]`
    expect listed_wires()[1] == "OBC.J2.2 Far.J1.2" and listed_wires()[4] == "OBC.J1.2 Far.J2.2"
  })
}

// The list's lines for the UART's ends, if they keep their numbers on this connector.
fn uart_moved_to(connector: Str) -> List<Text> {
  [1, 2, 3].map(n => "{3 + n} OBC.J2.{n} > OBC.{connector}.{n}")
}

test "a plug whose connector's name has gone to another is remade" {
  with_server(() => {
    next = add_layout(wire_two_plugs().board_id, "J1 5V GND TX, J2 3V3 GND SDA")
    expect try_swap(next, renaming("J1>J2"))
      == ["I2C keep", "relabel J1>J2", "UART remake"] + uart_moved_to("J1")
  })
}

test "a plug that doesn't follow its renamed connector is remade, even for one of the old name" {
  with_server(() => {
    next = add_layout(wire_two_plugs().board_id, "J1 3V3 GND SDA, J2 5V GND TX, J3 NC")
    expect try_swap(next, renaming("J2>J3")) == ["I2C keep", "UART remake"] + uart_moved_to("J2")
  })
}

test "a cable that's remade for a deleted wire or another part is still relabeled" {
  with_server(() => {
    board_id = wire_two_plugs().board_id
    delete_wire(3)
    pins = pins_in("J5 3V3 GND SDA, J6 5V GND TX")
    body = revision_body("B", pins.map(text => text[..]))
      .replace(`"J6","part":"PicoBlade"`, `"J6","part":"Gecko"`)
    id = admin().post("/boards/{board_id}/revisions", body).int_at("id")
    expect try_swap(Recorded { id, board_id, pins: Map() }, renaming("J1>J5 J2>J6"))
      == ["I2C remake"]
        + removed_ends(3, "OBC.J1.3", "Far.J1.3")
        + ["relabel J1>J5", "UART remake"]
        + uart_moved_to("J6")
        + ["relabel J2>J6"]
  })
}

test "a connector rename that can't apply is refused" {
  with_server(() => {
    next = add_layout(wire_two_plugs().board_id, "J1 3V3 GND SDA, J2 5V GND TX, J3 NC")
    for bad in ["J3>J1", "J1>J9", "J1>J1", "J1>J2 J1>J3", "J1>J3 J2>J3", "SDA>NC", "J1>"] {
      expect try_swap(next, renaming(bad)) == ["bad_rename"]
    }
  })
}

test "a swap that was saved without labels shows none, and is otherwise as it was" {
  with_server(() => {
    _ = install("OBC", [])
    place = `{"board":"OBC","connector":"J1","part":"Gecko","number":"1","signal":"SDA"}`
    change = `{"wire_id":3,"from":` + place + `,"to":null}`
    fields = `"cable_id":1,"cable":"I2C","action":"remake","changes":[` + change + "]"
    saved = "[\{{fields}}]"
    expect refusal_of("""
      insert into swap (board_id, from_revision_id, to_revision_id, account_id, cables)
      values (1, 1, 1, 1, {saved}::text::jsonb)
      """)
      is none
    expect swap_at(0).json_at("cables") == "[\{{fields},\"relabel\":[]}]"
  })
}
