// These tests run the real server beside an empty database, on a simulated network and clock.
import json
import random
import sql
import server/access_test { Customer }
import server/request_search
import server/scenarios { Reply }
import server/test_db
import ./bench { Bench }
import ./model { Extras }
import ./reattach
import ./renames { Rename }
import ./samples
import ./scenes/helpers/clients { add_member, admin, held_open, is_refused, race, with_token }
import ./scenes/helpers/records {
  Recorded, add_board, add_cable, add_revision, correct, delete_wire, install, install_grounds,
  installed_on, join, listed_wires, refusal_of, revision_body, saved_wires,
}
import ./scenes/helpers/setups {
  Grounded, Powered, add_layout, i2c, install_computer, pins_in, power_cable, spare_cable, uart,
  wire_grounds, wire_powered, wire_two_plugs, wire_up,
}
import ./scenes/helpers/swapping {
  additions_in, body_from, cables_in, changes_in, decided_body, jobs_in, preview, put_in, race_swap,
  removals_in, renaming, swap_at, swap_from, swap_in, swap_with, taken_out, try_swap, unresolved_in,
}
import ./wiring { Pin, Wire }
import ./workshop

with main

// ## Swaps

// The computer has a cable to each of three other boards, with two wires in each.
data Satellite { obc: Recorded, eps: Recorded, radio: Recorded }

const obc_pins: List<Str> = [
  "J1.1 3V3 input 3.3",
  "J1.2 GND passive",
  "J2.1 TX output 3.3",
  "J2.2 RX input 3.3",
  "J3.1 SDA bidirectional 3.3",
  "J3.2 SCL output 3.3",
]

const first_wires: List<Text> = [
  "OBC.J1.1 EPS.J1.1",
  "OBC.J1.2 EPS.J1.2",
  "Radio.J1.1 OBC.J2.1",
  "Radio.J1.2 OBC.J2.2",
  "OBC.J3.1 Camera.J1.1",
  "OBC.J3.2 Camera.J1.2",
]

fn wire_satellite() -> Satellite {
  obc = install("OBC", obc_pins)
  eps = install("EPS", ["J1.1 3V3 output 3.3", "J1.2 GND passive"])
  radio = install("Radio", ["J1.1 RX input 3.3", "J1.2 TX output 3.3"])
  camera = install("Camera", ["J1.1 SDA bidirectional 3.3", "J1.2 SCL input 3.3"])
  (power, serial, bus) = (add_cable("power"), add_cable("serial"), add_cable("bus"))
  for n in 1..=2 { _ = join(power, obc.pin("J1.{n}"), eps.pin("J1.{n}")) }
  for n in 1..=2 { _ = join(serial, radio.pin("J1.{n}"), obc.pin("J2.{n}")) }
  for n in 1..=2 { _ = join(bus, obc.pin("J3.{n}"), camera.pin("J1.{n}")) }
  expect listed_wires() == first_wires
  Satellite { obc, eps, radio }
}

// J1 is as it was, J2's pins have changed places, and J3 has become J4.
const shuffled_pins: List<Str> = [
  "J1.1 3V3 input 3.3",
  "J1.2 GND passive",
  "J2.1 RX input 3.3",
  "J2.2 TX output 3.3",
  "J4.1 SDA bidirectional 3.3",
  "J4.2 SCL output 3.3",
]

// The supply is now 5 V, and there are two grounds to choose from. The rest could be reattached.
const troubled_pins: List<Str> = [
  "J1.1 3V3 input 5",
  "J1.3 GND passive",
  "J1.4 GND passive",
  "J1.5 VCC input 3.3",
  "J2.1 RX input 3.3",
  "J2.2 TX output 3.3",
  "J3.1 SDA bidirectional 3.3",
  "J3.2 SCL output 3.3",
]

test "anyone on the team can preview a swap, which changes nothing" {
  with_server(() => {
    (obc, juma) = (wire_satellite().obc, add_member("juma", :workshop))
    ready = preview(add_revision(obc.board_id, "B", shuffled_pins), juma)
    expect ready.json_at("is_ready") == "true" and unresolved_in(ready).is_empty()
    expect cables_in(ready) == ["bus remake", "power keep", "serial repin"]

    troubled = add_revision(obc.board_id, "C", troubled_pins)
    blocked = preview(troubled, juma)
    expect blocked.json_at("is_ready") == "false" and cables_in(blocked).is_empty()
    expect unresolved_in(blocked) == ["OBC.J1.1 homeless", "OBC.J1.2 ambiguous"]
    expect blocked.int_at("unresolved.0.near_misses.0.id") == troubled.pin("J1.1")
    expect blocked.int_at("unresolved.1.candidates.1.id") == troubled.pin("J1.4")

    expect listed_wires() == first_wires and installed_on(obc.board_id) == obc.id
  })
}

test "a swap needs another revision of the same board" {
  with_server(() => {
    (obc, eps) = (install("OBC", []), install("EPS", []))
    expect is_refused(preview(obc), 409, "already_installed")
    expect is_refused(preview(Recorded { ..eps, board_id: obc.board_id }), 400, "no_such_revision")
    expect preview(Recorded { ..obc, board_id: 99 }).status() == 404
  })
}

const shuffled_wires: List<Text> = [
  "OBC.J1.1 EPS.J1.1",
  "OBC.J1.2 EPS.J1.2",
  "Radio.J1.1 OBC.J2.2",
  "Radio.J1.2 OBC.J2.1",
  "OBC.J4.1 Camera.J1.1",
  "OBC.J4.2 Camera.J1.2",
]

test "a swap carries the wires over, and the workshop gets its list" {
  with_server(() => {
    (obc, juma) = (wire_satellite().obc, add_member("juma", :workshop))
    shuffled = add_revision(obc.board_id, "B", shuffled_pins)
    expect swap_in(shuffled, juma).status() == 403
    expect swap_in(shuffled, add_member("amani", :subsystem_lead)).status() == 403

    done = swap_in(shuffled, add_member("wanjiru", :integration_lead))
    expect done.status() == 201 and done.int_at("account_id") == 4
    expect done.int_at("from_revision_id") == obc.id
      and done.int_at("to_revision_id") == shuffled.id
    expect cables_in(done) == ["bus remake", "power keep", "serial repin"]
    expect done.text_at("cables.2.changes.0.from.number") == "1"
    expect done.text_at("cables.2.changes.0.to.number") == "2"
    expect listed_wires() == shuffled_wires and installed_on(obc.board_id) == shuffled.id
    expect is_refused(swap_in(shuffled), 409, "already_installed")
    expect is_refused(admin().delete("/revisions/{obc.id}"), 409, "in_use")

    // Going back is a swap like any other, and leaves the first one's list as it was.
    back = swap_in(obc).int_at("id")
    expect listed_wires() == first_wires
    expect juma.get("/swaps/{done.int_at("id")}").body == done.body
    expect juma.get("/swaps?board_id={obc.board_id}").int_at("items.0.id") == back
    expect juma.get("/swaps?board_id=99").int_at("items.size") == 0
  })
}

test "if a wire is unresolved, the old board stays with all its connections" {
  with_server(() => {
    obc = wire_satellite().obc
    before = admin().get("/wires").body
    refused = swap_in(add_revision(obc.board_id, "B", troubled_pins))
    expect is_refused(refused, 409, "unresolved")
    expect unresolved_in(refused) == ["OBC.J1.1 homeless", "OBC.J1.2 ambiguous"]
    expect admin().get("/wires").body == before and installed_on(obc.board_id) == obc.id
    expect admin().get("/swaps").int_at("items.size") == 0
  })
}

test "the integration lead resolves wires by choosing their pins, but not unsafely" {
  with_server(() => {
    obc = wire_satellite().obc
    troubled = add_revision(obc.board_id, "B", troubled_pins)
    ground = (obc.pin("J1.2"), troubled.pin("J1.4"))
    expect unresolved_in(swap_with(troubled, [ground])) == ["OBC.J1.1 homeless"]
    expect unresolved_in(swap_with(troubled, [ground, (obc.pin("J1.1"), troubled.pin("J1.1"))]))
      == ["OBC.J1.1 different_voltages"]
    expect listed_wires() == first_wires

    done = swap_with(troubled, [ground, (obc.pin("J1.1"), troubled.pin("J1.5"))])
    expect cables_in(done) == ["bus keep", "power repin", "serial repin"]
    expect listed_wires()[..2] == ["OBC.J1.5 EPS.J1.1", "OBC.J1.4 EPS.J1.2"]
  })
}

test "a stored signal that would now be refused is still shown, and its wire can be moved" {
  with_server(() => {
    (obc, eps) = (install("OBC", ["J1.1 GND passive"]), install("EPS", ["J1.1 SDA passive"]))
    expect refusal_of("insert into pin values (99, 1, '2', 'SDA' || chr(8203), 'passive')") is none
    expect admin().get("/revisions/{obc.id}").text_at("connectors.0.pins.1.signal") == "SDA\u{200b}"
    expect join(add_cable("bus"), 99, eps.pin("J1.1")).status() == 201

    next = add_revision(obc.board_id, "B", ["J1.2 SDA passive"])
    expect unresolved_in(swap_in(next)) == ["OBC.J1.2 homeless"]
    expect cables_in(swap_with(next, [(99, next.pin("J1.2"))])) == ["bus keep"]
  })
}

test "a choice that can't apply is refused" {
  with_server(() => {
    Satellite { obc, eps, .. } = wire_satellite()
    next = add_revision(obc.board_id, "B", shuffled_pins)
    bad: List<List<(Int, Int)>> = [
      [(eps.pin("J1.2"), next.pin("J1.2"))],
      [(obc.pin("J1.2"), eps.pin("J1.2"))],
      [(obc.pin("J1.2"), next.pin("J1.2")), (obc.pin("J1.2"), next.pin("J1.1"))],
      [(obc.pin("J1.2"), next.pin("J1.2")), (obc.pin("J1.1"), next.pin("J1.2"))],
    ]
    for choices in bad {
      expect is_refused(swap_with(next, choices), 400, "bad_choice")
    }

    expect installed_on(obc.board_id) == obc.id
  })
}

test "a wire is retired only if the swap goes ahead" {
  with_server(() => {
    obc = wire_satellite().obc
    troubled = add_revision(obc.board_id, "B", troubled_pins)
    supply = admin().get("/wires").int_at("items.0.id")
    ground = (obc.pin("J1.2"), troubled.pin("J1.4"))
    expect unresolved_in(swap_with(troubled, [], retired: [supply])) == ["OBC.J1.2 ambiguous"]
    expect is_refused(swap_with(troubled, [ground], retired: [supply, 99]), 400, "no_such_wire")
    chosen_too = [ground, (obc.pin("J1.1"), troubled.pin("J1.5"))]
    expect is_refused(swap_with(troubled, chosen_too, retired: [supply]), 400, "bad_choice")
    expect listed_wires() == first_wires

    done = swap_with(troubled, [ground], retired: [supply])
    expect cables_in(done) == ["bus keep", "power remake", "serial repin"]
    expect done.int_at("cables.1.changes.1.wire_id") == supply
    expect done.json_at("cables.1.changes.1.to") == "null"
    expect listed_wires().size == 5 and listed_wires()[0] == "OBC.J1.4 EPS.J1.2"
  })
}

test "a swap can't retire a wire that's on other boards" {
  with_server(() => {
    eps = wire_satellite().eps
    next = add_revision(eps.board_id, "B", ["J1.1 3V3 output 3.3", "J1.2 GND passive"])
    (supply, serial) = (saved_wires()[0].id, saved_wires()[2].id)
    expect is_refused(swap_with(next, [], retired: [serial]), 400, "no_such_wire")
    expect is_refused(swap_with(next, [], retired: [supply, serial]), 400, "no_such_wire")
    expect listed_wires() == first_wires and installed_on(eps.board_id) == eps.id

    // Naming a wire twice retires it once.
    done = swap_with(next, [], retired: [supply, supply])
    expect cables_in(done) == ["power remake"] and done.int_at("cables.0.changes.size") == 2
    expect listed_wires() == first_wires[1..]
  })
}

// ## Plugs

test "plugs that are shuffled within themselves are repinned" {
  with_server(() => {
    next = add_layout(wire_two_plugs().board_id, "J1 GND 3V3 SDA, J2 GND 5V TX")
    expect try_swap(next) == ["I2C repin J1.1>J1.2 J1.2>J1.1", "UART repin J2.1>J2.2 J2.2>J2.1"]
  })
}

test "a ground is never offered the one that another plug has taken" {
  with_server(() => {
    obc = wire_two_plugs().board_id
    expect try_swap(add_layout(obc, "J1 GND 3V3 SDA GND, J2 GND 5V TX"))
      == ["2 ambiguous J1.1 J1.4"]
    expect try_swap(add_layout(obc, "J1 3V3 NC SDA, J2 GND 5V TX")) == ["2 homeless"]
  })
}

test "a plug is only split if the lead names its cable" {
  with_server(() => {
    obc = wire_two_plugs()
    next = add_layout(obc.board_id, "J1 3V3 GND SDA, J2 5V GND, J3 TX")
    split: List<Text> = ["4 split_plug J2.1", "5 split_plug J2.2", "6 split_plug J3.1"]
    expect try_swap(next) == split
    expect try_swap(next, choices: [(obc.pin("J2.3"), next.pin("J3.1"))]) == split
    expect try_swap(next, Extras { split_cable_ids: [i2c] }) == split

    named = each(Extras { split_cable_ids: [uart] }, Extras { split_cable_ids: [uart, i2c, uart] })
    expect try_swap(next, named) == ["I2C keep", "UART remake J2.3>J3.1"]
  })
}

test "a retired or deleted wire is no part of its plug" {
  with_server(() => {
    next = add_layout(wire_two_plugs().board_id, "J1 3V3 GND SDA, J2 5V GND, J3 TX")
    var retired = List<Int>()
    if each(true, false) { retired.push(6) } else { delete_wire(6) }
    expect try_swap(next, retired: retired) == ["I2C keep", "UART remake J2.3>null Far.J2.3>null"]
  })
}

test "a cable that may be split needs a wire on the board, even one that's being retired" {
  with_server(() => {
    next = add_layout(wire_two_plugs().board_id, "J1 3V3 GND SDA, J2 5V GND TX, J3 NC")
    (radio, empty, elsewhere) = (install_grounds("Radio", 2), add_cable("empty"), add_cable("loop"))
    expect join(elsewhere, radio.pin("J1.1"), radio.pin("J1.2")).status() == 201
    for id in 1..=3 { delete_wire(id) }
    for cable in [empty, elsewhere, i2c, 99] {
      expect try_swap(next, Extras { split_cable_ids: [uart, cable] }) == ["no_such_cable"]
    }

    _ = try_swap(next, Extras { split_cable_ids: [uart] }, retired: [4, 5, 6])
    expect cables_in(swap_at(0)) == ["I2C remake", "UART remake"]
  })
}

test "a cable is remade if its connector also gets another cable's end from elsewhere" {
  with_server(() => {
    (obc, far) =
      (add_layout(add_board("OBC"), "J1 SDA, J2 TX"), add_layout(add_board("Far"), "J1 NC NC"))
    expect join(add_cable("X"), obc.pin("J1.1"), far.pin("J1.1")).status() == 201
    expect join(add_cable("Y"), obc.pin("J2.1"), far.pin("J1.2")).status() == 201

    pins: List<Str> = ["J1.1 SDA bidirectional", "J1.2 TX output"]
    expect try_swap(add_revision(obc.board_id, "B", pins))
      == ["X remake J1.1>J1.1", "Y remake J2.1>J1.2"]
    expect try_swap(add_revision(obc.board_id, "C", pins)) == ["X keep", "Y keep"]
  })
}

// ## Renames

test "a wire follows its renamed signal, in that swap alone" {
  with_server(() => {
    obc = wire_two_plugs()
    next = add_layout(obc.board_id, "J1 3V3 I2C_SDA GND, J2 5V GND TX")
    expect try_swap(next) == ["3 homeless"]
    expect try_swap(next, renaming(signals: "SDA>I2C_SDA"))
      == ["I2C repin J1.2>J1.3 J1.3>J1.2", "UART keep"]

    expect try_swap(obc, renaming(signals: "I2C_SDA>SDA"))
      == ["I2C repin J1.3>J1.2 J1.2>J1.3", "UART keep"]
    expect try_swap(next) == ["3 homeless"]
  })
}

test "a rename can't take a wire to another voltage" {
  with_server(() => {
    next = add_layout(wire_two_plugs().board_id, "J1 VIN GND SDA, J2 5V GND TX")
    expect try_swap(next, renaming(signals: "3V3>VIN")) == ["1 homeless ~J1.1"]
  })
}

test "a signal rename that can't apply is refused" {
  with_server(() => {
    next = add_layout(wire_two_plugs().board_id, "J1 3V3 GND SDA, J2 5V GND TX, J3 NC")

    // Only the far board has an NC now.
    for bad in [
      "sda>NC",
      "NC>GND",
      "SDA>SCL",
      "SDA>SDA",
      "SDA>NC SDA>TX",
      "SDA>NC SDA>NC",
      ">NC",
      "SDA>",
      "SDA>\u{0}",
    ] {
      expect try_swap(next, renaming(signals: bad)) == ["bad_rename"]
    }
  })
}

test "a signal can be renamed though it has no wire, or its name would now be refused" {
  with_server(() => {
    (obc, eps) = (install("OBC", ["J1.1 GND passive"]), install("EPS", ["J1.1 SDA passive"]))
    expect refusal_of("insert into pin values (99, 1, '2', 'SDA' || chr(8203), 'passive')") is none
    expect join(add_cable("bus"), 99, eps.pin("J1.1")).status() == 201

    next = add_revision(obc.board_id, "B", ["J1.2 SDA passive"])
    expect try_swap(next, renaming(signals: "GND>SDA SDA\u{200b}>SDA")) == ["bus keep"]
  })
}

test "connectors that trade names split their plugs, unless the lead renames them" {
  with_server(() => {
    next = add_layout(wire_two_plugs().board_id, "J1 5V GND TX, J2 3V3 GND SDA")
    places = ["J2.1", "J1.2", "J2.3", "J1.1", "J2.2", "J1.3"]
    expect try_swap(next) == List.filled_by(6, i => "{i + 1} split_plug {places[i]}")
    expect try_swap(next, renaming("J1>J2 J2>J1"))
      == ["I2C keep relabel J1>J2", "UART keep relabel J2>J1"]
    expect swap_at(0).json_at("cables.0.relabel") == `[{"from":"J1","to":"J2"}]`
    expect listed_wires()[1] == "OBC.J2.2 Far.J1.2" and listed_wires()[4] == "OBC.J1.2 Far.J2.2"
  })
}

test "a plug whose connector's name has gone to another is remade" {
  with_server(() => {
    next = add_layout(wire_two_plugs().board_id, "J1 5V GND TX, J2 3V3 GND SDA")
    expect try_swap(next, renaming("J1>J2"))
      == ["I2C keep relabel J1>J2", "UART remake J2.1>J1.1 J2.2>J1.2 J2.3>J1.3"]
  })
}

test "a plug that doesn't follow its renamed connector is remade, even for one of the old name" {
  with_server(() => {
    next = add_layout(wire_two_plugs().board_id, "J1 3V3 GND SDA, J2 5V GND TX, J3 NC")
    expect try_swap(next, renaming("J2>J3"))
      == ["I2C keep", "UART remake J2.1>J2.1 J2.2>J2.2 J2.3>J2.3"]
  })
}

test "a cable that's remade for a deleted wire or another part is still relabeled" {
  with_server(() => {
    board_id = wire_two_plugs().board_id
    delete_wire(3)
    pins = pins_in("J5 3V3 GND SDA, J6 5V GND TX")
    body = revision_body("B", pins.map(text => text[..]))
      .replace(`"J6","part":"PicoBlade"`, `"J6","part":"Gecko"`)
    id = admin().post("/boards/{board_id}/revisions", body).int_at("id")
    expect try_swap(Recorded { id, board_id, pins: Map() }, renaming("J1>J5 J2>J6")) == [
      "I2C remake J1.3>null Far.J1.3>null relabel J1>J5",
      "UART remake J2.1>J6.1 J2.2>J6.2 J2.3>J6.3 relabel J2>J6",
    ]
  })
}

test "a connector rename that can't apply is refused" {
  with_server(() => {
    next = add_layout(wire_two_plugs().board_id, "J1 3V3 GND SDA, J2 5V GND TX, J3 NC")
    for bad in ["J3>J1", "J1>J9", "J1>J1", "J1>J2 J1>J3", "J1>J3 J2>J3", "SDA>NC", "J1>"] {
      expect try_swap(next, renaming(bad)) == ["bad_rename"]
    }
  })
}

test "a swap that was saved without labels shows none, and is otherwise as it was" {
  with_server(() => {
    _ = install("OBC", [])
    place = `{"board":"OBC","connector":"J1","part":"Gecko","number":"1","signal":"SDA"}`
    change = `{"wire_id":3,"from":` + place + `,"to":null}`
    fields = `"cable_id":1,"cable":"I2C","action":"remake","changes":[` + change + "]"
    saved = "[\{{fields}}]"
    expect refusal_of("""
      insert into swap (board_id, from_revision_id, to_revision_id, account_id, cables)
      values (1, 1, 1, 1, {saved}::text::jsonb)
      """)
      is none
    expect swap_at(0).json_at("cables") == "[\{{fields},\"relabel\":[]}]"
  })
}

// ## Deleted wires

// Adds a board with revision A installed, and a revision B that's the same apart from its first
// pin.
fn add_a_and_b(name: Str, a_pin: Str, b_pin: Str, rest: List<Str>) -> (Recorded, Recorded) {
  (board, part) = (add_board(name), "PicoBlade {rest.size + 1}")
  (add_revision(board, "A", [a_pin] + rest, part), add_revision(board, "B", [b_pin] + rest, part))
}

test "a deleted wire is reported once, unless it's wired again or its cable is thrown away" {
  with_server(() => {
    (eps_a, eps_b) = add_a_and_b("EPS", "J1.1 3V3 output 3.3", "J1.1 VBAT output 8.4", [
      "J1.2 GND passive", "J1.3 EN input", "J1.4 SYNC output",
    ])
    (obc_a, obc_b) = add_a_and_b("OBC", "J4.1 3V3 input 3.3", "J4.1 3V3 input 3.3", [
      "J4.2 GND passive", "J4.3 EN output", "J4.4 TRIG output",
    ])
    (cam_a, cam_b) = add_a_and_b("CAM", "J7.1 SYNC input", "J7.1 SYNC input", ["J7.2 TRIG input"])
    harness = add_cable("Main")
    ids = [1, 2, 3].map(n => join(harness, eps_a.pin("J1.{n}"), obc_a.pin("J4.{n}")).int_at("id"))
    expect join(harness, eps_a.pin("J1.4"), cam_a.pin("J7.1")).status() == 201

    // Left in the cable, the supply's wire would put 8.4 V on a 3.3 V input.
    refused = swap_in(eps_b)
    expect refused.status() == 409 and unresolved_in(refused) == ["EPS.J1.1 homeless"]
    delete_wire(ids[0], add_member("amani", :subsystem_lead))
    for reply in [preview(eps_b), preview(eps_b), swap_in(eps_b)] {
      expect cables_in(reply) == ["Main remake"]
      expect changes_in(reply) == taken_out("Main", ids[0], "EPS.J1.1", "OBC.J4.1")
      expect reply.text_at("cables.0.changes.0.from.signal") == "3V3"
    }

    // It isn't reported again, and the list that had it stays as it was.
    later = swap_in(obc_b)
    expect cables_in(later) == ["Main keep"] and changes_in(later).is_empty()
    expect cables_in(swap_at(1)) == ["Main remake"]

    // Wiring the same pins again undoes a deletion, even the other way round.
    delete_wire(ids[2])
    enable = join(harness, obc_b.pin("J4.3"), eps_b.pin("J1.3")).int_at("id")
    expect cables_in(swap_in(obc_a)) == ["Main keep"]

    // This wire has no end on the camera, whose swap lists its cable anyway.
    delete_wire(enable)
    anyway = swap_in(cam_b)
    expect cables_in(anyway) == ["Main remake"]
    expect changes_in(anyway) == taken_out("Main", enable, "OBC.J4.3", "EPS.J1.3")
    expect cables_in(swap_in(obc_b)) == ["Main keep"]

    // A cable with no wires left waits for a swap of one of its boards that goes ahead.
    trigger = add_cable("Trigger")
    only = join(trigger, obc_b.pin("J4.4"), cam_b.pin("J7.2")).int_at("id")
    delete_wire(only)
    expect cables_in(swap_in(eps_a)) == ["Main keep"]
    cam_c =
      add_revision(cam_a.board_id, "C", ["J7.1 SYNC2 input", "J7.2 TRIG input"], "PicoBlade 2")
    expect is_refused(swap_in(cam_c), 409, "unresolved")
    emptied = swap_in(cam_a)
    expect cables_in(emptied) == ["Main keep", "Trigger remake"]
    expect changes_in(emptied) == taken_out("Trigger", only, "OBC.J4.4", "CAM.J7.2")

    // A cable that's thrown away has nothing to report.
    delete_wire(join(trigger, obc_b.pin("J4.4"), cam_a.pin("J7.2")).int_at("id"))
    expect admin().delete("/cables/{trigger}").status() == 204
    expect cables_in(swap_in(cam_b)) == ["Main keep"]
  })
}

test "deleted wires follow a cable's moved and retired ones, in order of id" {
  with_server(() => {
    (obc, eps, cable) = (install_grounds("OBC", 4), install_grounds("EPS", 4), add_cable("ground"))
    ids = [1, 2, 3, 4].map(n => join(cable, obc.pin("J1.{n}"), eps.pin("J1.{n}")).int_at("id"))
    for id in [ids[1], ids[0]] { delete_wire(id) }

    next = add_revision(obc.board_id, "B", ["J1.9 GND passive"])
    expect is_refused(swap_with(next, [], retired: [ids[0]]), 400, "no_such_wire")
    expect changes_in(swap_with(next, [], retired: [ids[2]]))
      == ["ground {ids[3]} OBC.J1.4 > OBC.J1.9"]
        + [3, 1, 2].flat_map(n => taken_out("ground", ids[n - 1], "OBC.J1.{n}", "EPS.J1.{n}"))
  })
}

test "a deletion isn't undone in another cable, or by a wire on just one of its pins" {
  with_server(() => {
    (obc, eps) = (install_grounds("OBC", 1), install_grounds("EPS", 2))
    (first, second) = (add_cable("first"), add_cable("second"))
    wire = join(first, obc.pin("J1.1"), eps.pin("J1.1")).int_at("id")
    delete_wire(wire)
    (cable, name, far_pin) = each((second, "second", "J1.1"), (first, "first", "J1.2"))
    other = join(cable, obc.pin("J1.1"), eps.pin(far_pin)).int_at("id")

    done = swap_in(add_revision(obc.board_id, "B", ["J1.1 GND passive"]))
    expect changes_in(done)
      == taken_out("first", wire, "OBC.J1.1", "EPS.J1.1")
        + put_in(name, other, "OBC.J1.1", "EPS.{far_pin}")
  })
}

test "a wire is still reported after its boards are deleted, with the rest of its cable's" {
  with_server(() => {
    boards = ["EPS", "Radio", "OBC"].map(name => install_grounds(name, 2))
    (eps, radio, obc, cable) = (boards[0], boards[1], boards[2], add_cable("ground"))
    far = join(cable, eps.pin("J1.1"), radio.pin("J1.1")).int_at("id")
    near = join(cable, eps.pin("J1.2"), obc.pin("J1.1")).int_at("id")
    for id in [far, near] { delete_wire(id) }
    for board in [eps, radio] {
      expect admin().delete("/boards/{board.board_id}").status() == 204
    }

    // Another board of the same name has other pins, so this undoes nothing.
    again = join(cable, install_grounds("EPS", 2).pin("J1.2"), obc.pin("J1.1")).int_at("id")
    delete_wire(again)

    done = swap_in(add_revision(obc.board_id, "B", []))
    expect cables_in(done) == ["ground remake"]
    expect changes_in(done)
      == taken_out("ground", far, "EPS.J1.1", "Radio.J1.1")
        + [near, again].flat_map(id => taken_out("ground", id, "EPS.J1.2", "OBC.J1.1"))
  })
}

// ## New wires

test "a wire that goes to another cable is taken out of the one, and put into the other" {
  with_server(() => {
    Powered { a, b, c, obc, .. } = wire_powered()
    delete_wire(1)
    expect wire_up(spare_cable, a, obc, 1) == 3

    (previewed, done) = (preview(b), swap_in(b))
    for reply in [previewed, done] {
      expect cables_in(reply) == ["Power remake", "Spare remake"]
      expect changes_in(reply)
        == taken_out("Power", 1, "EPS.J1.1", "OBC.J4.1")
          + put_in("Spare", 3, "EPS.J1.1", "OBC.J4.1")
      expect reply.json_at("cables.1.changes.0.from") == "null"
    }

    expect try_swap(c) == ["Power keep", "Spare keep"]
    expect admin().get("/swaps/{done.int_at("id")}").body == done.body
  })
}

// Retires the supply's wire in a swap to B, and records it again as wire 3.
fn record_supply_again() -> Powered {
  powered = wire_powered()
  expect swap_with(powered.b, [], retired: [1]).status() == 201
  expect wire_up(power_cable, powered.b, powered.obc, 1) == 3
  powered
}

test "a wire that's retired and recorded again is put in at its place after the swap" {
  with_server(() => {
    Powered { b, d, obc, .. } = record_supply_again()
    id = each(3, 4)
    if id == 4 {
      delete_wire(3)
      expect wire_up(power_cable, b, obc, 1) == 4
    }

    done = swap_in(d)
    expect cables_in(done) == ["Power remake"]
    expect changes_in(done)
      == ["Power 2 EPS.J1.2 > EPS.J1.1"] + put_in("Power", id, "EPS.J1.2", "OBC.J4.1")
  })
}

test "a new wire that's deleted or retired is only taken out" {
  with_server(() => {
    d = record_supply_again().d
    var retired = List<Int>()
    if each(true, false) { retired.push(3) } else { delete_wire(3) }
    expect changes_in(swap_with(d, [], retired))
      == ["Power 2 EPS.J1.2 > EPS.J1.1"] + taken_out("Power", 3, "EPS.J1.1", "OBC.J4.1")
  })
}

test "a wire to a board that's deleted and recorded again is taken out, and then put in" {
  with_server(() => {
    Powered { a, b, obc, .. } = wire_powered()
    for id in 1..=2 { delete_wire(id) }
    expect admin().delete("/boards/{obc.board_id}").status() == 204
    expect wire_up(power_cable, a, install_computer(), 1) == 3

    done = swap_in(b)
    expect cables_in(done) == ["Power remake"]
    expect changes_in(done)
      == [1, 2].flat_map(n => taken_out("Power", n, "EPS.J1.{n}", "OBC.J4.{n}"))
        + put_in("Power", 3, "EPS.J1.1", "OBC.J4.1")
  })
}

test "a listed cable's wire is new wherever its ends are, unless it undoes a deletion" {
  with_server(() => {
    Powered { b, c, obc, .. } = wire_powered()
    expect try_swap(b) == ["Power keep"]
    delete_wire(1)
    expect wire_up(power_cable, b, obc, 1) == 3 and wire_up(spare_cable, b, obc, 3) == 4
    expect try_swap(c) == ["Power keep", "Spare keep"]

    third = install("CAM", ["J7.1 NC passive", "J7.2 NC passive"])
    expect join(power_cable, third.pin("J7.1"), third.pin("J7.2")).int_at("id") == 5
    done = swap_in(b)
    expect cables_in(done) == ["Power remake", "Spare keep"]
    expect changes_in(done) == put_in("Power", 5, "CAM.J7.1", "CAM.J7.2")
  })
}

test "a new wire waits through a refused swap, and one that doesn't list its cable" {
  with_server(() => {
    Powered { a, c, .. } = record_supply_again()
    expect try_swap(add_revision(a.board_id, "E", [])) == ["2 homeless", "3 homeless"]
    expect try_swap(add_revision(install("CAM", []).board_id, "B", [])).is_empty()
    expect try_swap(c) == ["Power remake null>EPS.J1.1 null>J4.1"]
  })
}

test "a cable is relabeled for a new wire's end, as for any other" {
  with_server(() => {
    Powered { b, obc, .. } = wire_powered()
    expect swap_with(b, [], retired: [1, 2]).status() == 201
    expect wire_up(power_cable, b, obc, 2) == 3
    expect try_swap(add_layout(b.board_id, "J5 GND"), renaming("J1>J5"))
      == ["Power remake null>EPS.J5.1 null>J4.2 relabel J1>J5"]
  })
}

test "after an upgrade, earlier lists count, and no earlier wire is new" {
  inserts: List<Sql> = [
    """
      insert into board (name, subsystem) values ('OBC', 'bus');
      insert into revision (board_id, label) values (1, 'A');
      insert into connector (revision_id, name, part) values (1, 'J1', 'PicoBlade');
      insert into pin (connector_id, number, signal, direction)
        select 1, n, 'GND', 'passive' from generate_series(1, 8) n;
      update board set installed_revision_id = 1;
      insert into cable (name) values ('listed'), ('unlisted');
      insert into wire (cable_id, a_pin_id, b_pin_id) values (1, 1, 2)
      """,
    """
      insert into swap (board_id, from_revision_id, to_revision_id, account_id, cables) values
        (1, 1, 1, 1, '[]'),
        (1, 1, 1, 1, '[\{"cable_id":9,"cable":"gone","action":"keep","changes":[]},
          \{"cable_id":1,"cable":"listed","action":"keep","changes":[]}]')
      """,
  ]
  with_old_database(22, inserts, () => {
    expect join(1, 3, 4).status() == 201 and join(2, 5, 6).status() == 201
    expect try_swap(add_layout(1, "J1 GND GND GND GND GND GND"))
      == ["listed remake null>J1.3 null>J1.4", "unlisted keep"]
  })
}

// ## Stale swaps

test "a swap that was previewed before another went ahead doesn't cross a good cable" {
  with_server(() => {
    a = install("OBC", ["J1.1 SCL passive", "J1.2 SDA passive"])
    fixed: List<Str> = ["J1.1 SDA passive", "J1.2 SCL passive"]
    (b, c) = (add_revision(a.board_id, "B", fixed), add_revision(a.board_id, "C", fixed))
    (camera, cable) = (install("CAM", fixed), add_cable("I2C"))
    for place in ["J1.1", "J1.2"] {
      expect join(cable, a.pin(place), camera.pin(place)).status() == 201
    }

    traded = renaming(signals: "SDA>SCL SCL>SDA")
    previewed = admin().post("/boards/{a.board_id}/swaps/preview", decided_body(c, [], [], traded))
    expect cables_in(previewed) == ["I2C keep"] and try_swap(b, traded) == ["I2C keep"]

    rest = `,"renamed_signals":` + json.encode(traded.signals)
    expect is_refused(
      swap_from(previewed.int_at("from_revision_id"), c, rest),
      409,
      "stale_revision",
    )
    expect listed_wires() == ["OBC.J1.1 CAM.J1.1", "OBC.J1.2 CAM.J1.2"]
  })
}

test "a swap or a preview that names another revision than the installed one is refused" {
  with_server(() => {
    Powered { a, b, c, obc, .. } = wire_powered()
    expect preview(c).int_at("from_revision_id") == a.id and swap_in(b).status() == 201

    blocked = preview(add_revision(a.board_id, "E", []))
    expect blocked.json_at("is_ready") == "false" and blocked.int_at("from_revision_id") == b.id

    for path in ["/boards/{a.board_id}/swaps/preview", "/boards/{a.board_id}/swaps"] {
      stale = [body_from(a.id, b), body_from(a.id, c, `,"retired_wire_ids":[99]`)]
      for body in stale + [a.id, c.id, obc.id, 99, 0, -1].map(id => body_from(id, c)) {
        expect is_refused(admin().post(path, body), 409, "stale_revision")
      }

      expect is_refused(admin().post(path, body_from(a.id, obc)), 400, "no_such_revision")
      expect is_refused(admin().post(path, body_from(b.id, b)), 409, "already_installed")
      expect admin().post(path, body_from(0, c).replace(":0", ":null")).status() == 400
    }

    expect installed_on(a.board_id) == b.id and admin().get("/swaps").int_at("items.size") == 1
    previewed = admin().post("/boards/{a.board_id}/swaps/preview", body_from(b.id, c))
    expect previewed.body == preview(c).body

    lead = admin().with_header("idempotency-key", "B to C")
    (done, again) = (swap_from(b.id, c, client: lead), swap_from(b.id, c, client: lead))
    expect done.status() == 201 and again.status() == 201 and again.body == done.body
  })
}

// ## Races and failures

test "the boards at both ends of a cable can be swapped at once" {
  with_server(() => {
    (obc, eps) = (install("OBC", ["J1.1 GND passive"]), install("EPS", ["J1.1 GND passive"]))
    _ = join(add_cable("ground"), obc.pin("J1.1"), eps.pin("J1.1"))
    next_obc = add_revision(obc.board_id, "B", ["J1.2 GND passive"])
    next_eps = add_revision(eps.board_id, "B", ["J1.3 GND passive"])
    expect race(() => swap_in(next_obc), () => swap_in(next_eps)) == [201, 201]
    expect listed_wires() == ["OBC.J1.2 EPS.J1.3"]
  })
}

// Each choice is safe with the far board as it was, but together they'd join two outputs.
test "two swaps at once can't make an unsafe wire between them" {
  with_server(() => {
    (obc, eps) = (install("OBC", ["J1.1 IO input"]), install("EPS", ["J1.1 IO input"]))
    _ = join(add_cable("signal"), obc.pin("J1.1"), eps.pin("J1.1"))
    next_obc = add_revision(obc.board_id, "B", ["J1.1 IO output"])
    next_eps = add_revision(eps.board_id, "B", ["J1.1 IO output"])
    statuses = race(
      () => swap_with(next_obc, [(obc.pin("J1.1"), next_obc.pin("J1.1"))]),
      () => swap_with(next_eps, [(eps.pin("J1.1"), next_eps.pin("J1.1"))]),
    )
    expect statuses.sorted() == [201, 409]
    expect admin().get("/wires").body.count("output") == 1
  })
}

test "a wire that's added during a swap is carried over or refused" {
  with_server(() => {
    (obc, eps) = (install("OBC", ["J1.1 GND passive"]), install("EPS", ["J1.1 GND passive"]))
    (cable, next) = (add_cable("ground"), add_revision(obc.board_id, "B", ["J1.2 GND passive"]))
    statuses = race(() => swap_in(next), () => join(cable, obc.pin("J1.1"), eps.pin("J1.1")))
    jobs = cables_in(swap_at(0))
    if statuses == [201, 201] {
      expect listed_wires() == ["OBC.J1.2 EPS.J1.1"] and jobs == ["ground repin"]
    } else {
      expect statuses == [201, 409] and listed_wires().is_empty() and jobs.is_empty()
    }
  })
}

test "two swaps of one board at once take turns, and the second starts from the first" {
  with_server(() => {
    (obc, eps) = (install("OBC", ["J1.1 GND passive"]), install("EPS", ["J1.1 GND passive"]))
    _ = join(add_cable("ground"), obc.pin("J1.1"), eps.pin("J1.1"))
    b = add_revision(obc.board_id, "B", ["J1.2 GND passive"])
    c = add_revision(obc.board_id, "C", ["J1.3 GND passive"])
    expect race(() => swap_in(b), () => swap_in(c)) == [201, 201]

    (first, second) = (swap_at(1), swap_at(0))
    (middle, last) = if first.int_at("to_revision_id") == b.id { ("2", c) } else { ("3", b) }
    expect second.int_at("from_revision_id") == first.int_at("to_revision_id")
    expect second.text_at("cables.0.changes.0.from.number") == middle
    expect installed_on(obc.board_id) == last.id
    expect saved_wires().map(wire => wire.a.id) == last.pins.values()
  })
}

test "of two swaps at once that name the revision they're from, only one goes ahead" {
  with_server(() => {
    Powered { a, b, d, .. } = wire_powered()
    statuses = race(() => swap_from(a.id, b), () => swap_from(a.id, d))
    expect statuses.sorted() == [201, 409] and admin().get("/swaps").int_at("items.size") == 1
    expect installed_on(a.board_id) == if statuses[0] == 201 { b.id } else { d.id }
  })
}

test "when both its boards' swaps retire a wire at once, only one does" {
  with_server(() => {
    (obc, eps) = (install("OBC", ["J1.1 GND passive"]), install("EPS", ["J1.1 GND passive"]))
    wire = join(add_cable("ground"), obc.pin("J1.1"), eps.pin("J1.1")).int_at("id")
    next = [obc, eps].map(board => add_revision(board.board_id, "B", []))
    statuses = race(() => swap_with(next[0], [], [wire]), () => swap_with(next[1], [], [wire]))
    expect statuses.sorted() == [201, 400] and listed_wires().is_empty()
    for i, board in [obc, eps] {
      expect installed_on(board.board_id) == if statuses[i] == 201 { next[i].id } else { board.id }
    }

    expect admin().get("/swaps").int_at("items.size") == 1
    expect cables_in(swap_at(0)) == ["ground remake"]
  })
}

fn race_deletion(next: Recorded, wire_id: Int) -> List<Int> {
  race_swap(next, () => admin().delete("/wires/{wire_id}"))
}

test "a wire that's deleted during its board's swap is reported by that one, or else the next" {
  with_server(() => {
    Grounded { next_obc, next_eps, shared_id, .. } = wire_grounds()
    expect race_deletion(next_obc, shared_id) == [201, 204]

    (first, second) = (changes_in(swap_at(0)), changes_in(swap_in(next_eps)))
    if second.is_empty() {
      expect first == taken_out("ground", shared_id, "OBC.J1.1", "EPS.J1.1")
    } else {
      expect first == ["ground {shared_id} OBC.J1.1 > OBC.J1.2"]
      expect second == taken_out("ground", shared_id, "OBC.J1.2", "EPS.J1.1")
    }
  })
}

test "a wire that's deleted as its cable is listed for another board is reported once" {
  with_server(() => {
    Grounded { next_obc, next_eps, far_id, .. } = wire_grounds()
    expect race_deletion(next_obc, far_id) == [201, 204]
    expect removals_in(swap_at(0)) + removals_in(swap_in(next_eps))
      == taken_out("ground", far_id, "Radio.J1.1", "Radio.J1.2")
  })
}

test "when both its boards are swapped at once, only one reports a deleted wire" {
  with_server(() => {
    Grounded { next_obc, next_eps, shared_id, .. } = wire_grounds()
    delete_wire(shared_id)
    expect race(() => swap_in(next_obc), () => swap_in(next_eps)) == [201, 201]
    expect changes_in(swap_at(0)) + changes_in(swap_at(1))
      == taken_out("ground", shared_id, "OBC.J1.1", "EPS.J1.1")
  })
}

test "when two leads delete a wire at once, it's reported once" {
  with_server(() => {
    Grounded { next_obc, shared_id, .. } = wire_grounds()
    path = "/wires/{shared_id}"
    expect race(() => admin().delete(path), () => admin().delete(path)).sorted() == [204, 404]
    expect changes_in(swap_in(next_obc)) == taken_out("ground", shared_id, "OBC.J1.1", "EPS.J1.1")
  })
}

test "a deleted wire that's wired again during a swap is either carried over or reported" {
  with_server(() => {
    Grounded { next_obc, next_eps, cable, shared_id, .. } = wire_grounds()
    wire = saved_wires()[0]
    delete_wire(shared_id)
    statuses = race(() => swap_in(next_obc), () => join(cable, wire.b.id, wire.a.id))
    if statuses == [201, 201] {
      expect cables_in(swap_at(0)) == ["ground repin"]
    } else {
      expect statuses == [201, 409]
      expect changes_in(swap_at(0)) == taken_out("ground", shared_id, "OBC.J1.1", "EPS.J1.1")
    }

    expect removals_in(swap_in(next_eps)).is_empty()
  })
}

test "whatever fails, a deletion and a swap that are retried report the wire once" {
  set_time_limit(5m)
  with_server(() => {
    Grounded { next_obc, next_eps, shared_id, .. } = wire_grounds()
    (deleter, swapper) = (
      admin().with_header("idempotency-key", "delete"),
      admin().with_header("idempotency-key", "to B"),
    )
    is_deletion_faulty = each(true, false)
    if is_deletion_faulty { _ = simulate(() => deleter.delete("/wires/{shared_id}")) }
    delete_wire(shared_id, deleter)
    if not is_deletion_faulty { _ = simulate(() => swap_in(next_obc, swapper)) }

    done = swap_in(next_obc, swapper)
    expect changes_in(done) == taken_out("ground", shared_id, "OBC.J1.1", "EPS.J1.1")
    expect swap_at(0).body == done.body and cables_in(swap_in(next_eps)).is_empty()
  })
}

test "a new wire that's recorded during a swap is reported by that one, or else the next" {
  with_server(() => {
    Powered { b, c, d, obc, .. } = wire_powered()
    expect swap_in(b).status() == 201
    third = install_grounds("CAM", 1)
    statuses = race_swap(c, () => join(power_cable, obc.pin("J4.3"), third.pin("J1.1")))
    expect statuses == [201, 201]

    id = saved_wires()[2].id
    expect changes_in(swap_at(0)) + additions_in(swap_in(d))
      == put_in("Power", id, "OBC.J4.3", "CAM.J1.1")
  })
}

// The swap takes out the deleted wire, so either order makes the other one new.
test "a wire that's recorded as its cable is first listed is new, if a deleted one was waiting" {
  with_server(() => {
    Powered { b, c, obc, .. } = wire_powered()
    delete_wire(1)
    third = install_grounds("CAM", 1)
    expect race_swap(b, () => join(power_cable, obc.pin("J4.3"), third.pin("J1.1"))) == [201, 201]

    id = saved_wires()[1].id
    expect additions_in(swap_at(0)) + additions_in(swap_in(c))
      == put_in("Power", id, "OBC.J4.3", "CAM.J1.1")
  })
}

test "a new wire that's deleted and wired again during a swap is put in once" {
  with_server(() => {
    Powered { b, c, d, obc, .. } = wire_powered()
    expect swap_in(b).status() == 201
    (near, far) = (obc.pin("J4.3"), install_grounds("CAM", 1).pin("J1.1"))
    delete_wire(join(power_cable, near, far).int_at("id"))
    expect race_swap(c, () => join(power_cable, near, far)) == [201, 201]

    id = saved_wires()[2].id
    expect additions_in(swap_at(0)) + additions_in(swap_in(d))
      == put_in("Power", id, "OBC.J4.3", "CAM.J1.1")
  })
}

test "when both its boards are swapped at once, only one reports a new wire" {
  with_server(() => {
    Powered { c, obc, .. } = record_supply_again()
    next_obc = add_revision(obc.board_id, "B", ["J4.1 3V3 input 3.3", "J4.2 GND passive"])
    expect race(() => swap_in(c), () => swap_in(next_obc)) == [201, 201]
    expect changes_in(swap_at(0)) + changes_in(swap_at(1))
      == put_in("Power", 3, "EPS.J1.1", "OBC.J4.1")
  })
}

test "whatever fails, a swap that's retried reports a new wire once" {
  set_time_limit(5m)
  with_server(() => {
    Powered { b, c, .. } = record_supply_again()
    lead = admin().with_header("idempotency-key", "to C")
    _ = simulate(() => swap_in(c, lead))

    done = swap_in(c, lead)
    expect changes_in(done) == put_in("Power", 3, "EPS.J1.1", "OBC.J4.1")
    expect swap_at(0).body == done.body and cables_in(swap_in(b)) == ["Power keep"]
  })
}

test "a revision that's deleted as it's swapped in is either installed or gone" {
  with_server(() => {
    (obc, eps) = (install("OBC", ["J1.1 GND passive"]), install("EPS", ["J1.1 GND passive"]))
    _ = join(add_cable("ground"), obc.pin("J1.1"), eps.pin("J1.1"))
    next = add_revision(obc.board_id, "B", ["J1.2 GND passive"])
    statuses = race(() => swap_in(next), () => admin().delete("/revisions/{next.id}"))
    if statuses == [201, 409] {
      expect listed_wires() == ["OBC.J1.2 EPS.J1.1"] and installed_on(obc.board_id) == next.id
    } else {
      expect statuses == [400, 204] and listed_wires() == ["OBC.J1.1 EPS.J1.1"]
    }
  })
}

test "whatever fails, a swap is all or nothing, and a retry does it once" {
  set_time_limit(5m)
  with_server(() => {
    obc = wire_satellite().obc
    next = add_revision(obc.board_id, "B", shuffled_pins)
    lead = admin().with_header("idempotency-key", "swap to B")
    first = simulate(() => swap_in(next, lead))

    // One statement, since a commit that was cut off may still be on its way.
    state = test_db.rows("""
      select (select installed_revision_id from board where name = 'OBC'),
        (select count(*) from swap),
        (select count(*) from wire
          join pin on pin.id in (a_pin_id, b_pin_id)
          join connector on connector.id = pin.connector_id
          join revision on revision.id = connector.revision_id where revision.label = 'B')
      """)
    seen = state[0].map(cell => cell else "null").join(" ")
    expect seen == "{next.id} 1 6" or (seen == "{obc.id} 0 0" and first.end is not :status(201))

    again = swap_in(next, lead)
    expect again.status() == 201
      and cables_in(again) == ["bus remake", "power keep", "serial repin"]
    expect listed_wires() == shuffled_wires and admin().get("/swaps").int_at("items.size") == 1
  })
}

test "whatever fails, a wire is only retired with the rest of its swap" {
  set_time_limit(5m)
  with_server(() => {
    obc = install("OBC", ["J1.1 3V3 input 3.3", "J1.2 GND passive"])
    eps = install("EPS", ["J1.1 3V3 output 3.3", "J1.2 GND passive"])
    cable = add_cable("power")
    ids = [1, 2].map(n => join(cable, obc.pin("J1.{n}"), eps.pin("J1.{n}")).int_at("id"))
    next = add_revision(obc.board_id, "B", ["J1.3 GND passive", "J1.4 GND passive"])
    ground = (obc.pin("J1.2"), next.pin("J1.4"))
    lead = admin().with_header("idempotency-key", "swap to B")
    first = simulate(() => swap_with(next, [ground], [ids[0]], lead))

    // One statement, as above. It has the revision, the count of swaps, and each wire's near end.
    state = test_db.rows("""
      select (select installed_revision_id from board where name = 'OBC'),
        (select count(*) from swap),
        (select string_agg(id || ':' || a_pin_id, ' ' order by id) from wire)
      """)
    seen = state[0].map(cell => cell else "null").join(" ")
    untouched = "{obc.id} 0 {ids[0]}:{obc.pin("J1.1")} {ids[1]}:{ground.0}"
    expect seen == "{next.id} 1 {ids[1]}:{ground.1}"
      or (seen == untouched and first.end is not :status(201))

    again = swap_with(next, [ground], [ids[0]], lead)
    expect again.status() == 201 and cables_in(again) == ["power remake"]
    expect again.int_at("cables.0.changes.size") == 3 and swap_at(0).body == again.body
    expect listed_wires() == ["OBC.J1.4 EPS.J1.2"]
      and admin().get("/swaps").int_at("items.size") == 1
  })
}

test "a swap that was refused is planned afresh when it's sent again under the same key" {
  with_server(() => {
    (obc, eps) = (install("OBC", ["J1.1 GND passive"]), install("EPS", ["J1.1 GND passive"]))
    wire = join(add_cable("ground"), obc.pin("J1.1"), eps.pin("J1.1")).int_at("id")
    (next, lead) =
      (add_revision(obc.board_id, "B", []), admin().with_header("idempotency-key", "to B"))
    expect is_refused(swap_in(next, lead), 409, "unresolved")
    expect admin().delete("/wires/{wire}").status() == 204
    expect swap_in(next, lead).status() == 201
  })
}

// ## Generated histories
// The search below seldom gets a wire or a swap saved, so this makes those on purpose. Each step
// is taken on the server and on a plain list of wires, and the two have to agree exactly.

type Few = Int where 0 <= it <= 2

// This picks an item of a list, going round if it has to.
type Nth = Int where 0 <= it <= 11
type Choices = List<(Nth, Nth)> where it.size <= 2
type Nths = List<Nth> where it.size <= 2

// What an `adapt` step adds to a swap. A rename is from one of the pinouts' names to another.
data Adapted { split_cables: Nths = [], connectors: Choices = [], signals: Choices = [] }

// What a correction sends, as JSON, and the voltage that it means.
table SentVolts | text: Str | volts: wiring.Volts? {
  cleared       | "null"    | none
  low           | "3.3"     | 3.3
  high          | "5"       | 5
}

// A wire joins two of the installed pins. A choice is from an installed pin of the board, and a
// swap may ask to retire any wire in the register. `rewire` joins the pins of a deleted wire again.
// A correction that names no revision is of the installed one.
type Step =
  | wire(cable: Few, a: Nth, b: Nth)
  | delete(wire: Nth)
  | rewire(cable: Few, deleted: Nth, is_reversed: Bool)
  | replace_cable(cable: Few)
  | swap(board: Few, revision: Nth, choices: Choices, retired: Nths)
  | adapt(board: Few, revision: Nth, choices: Choices, retired: Nths, adapted: Adapted)
  | correct(board: Few, revision: Nth?, pin: Nth, direction: wiring.Direction?, volts: SentVolts?)

type Steps = List<Step> where it.size <= 10

// Every board has these revisions, each with its connectors' part and its pins.
const pinouts: List<(Str, List<Str>)> = [
  (
    "PicoBlade",
    ["J1.0 IO output 3.3", "J1.1 IO input 3.3", "J1.2 GND passive", "J2.0 GND passive"],
  ),
  (
    "PicoBlade",
    ["J1.0 GND passive", "J1.1 IO output 3.3", "J1.2 IO input 3.3", "J2.0 GND passive"],
  ),
  ("PicoBlade", ["J1.0 GND passive", "J1.1 GND passive", "J1.2 IO input 5", "J2.2 IO output 3.3"]),
  ("Gecko", ["J1.0 IO output 3.3", "J1.1 IO input 3.3", "J1.2 GND passive", "J2.0 IO input"]),

  // Only an `adapt` step goes to these, which have other names.
  (
    "PicoBlade",
    ["J1.0 IO output 3.3", "J1.1 IO input 3.3", "J1.2 RTN passive", "J2.0 RTN passive"],
  ),
  (
    "PicoBlade",
    ["J2.0 IO output 3.3", "J2.1 IO input 3.3", "J2.2 GND passive", "J1.0 GND passive"],
  ),
]

const plain_pinouts = 4

// A revision, with its pins as the test wrote them. Only their ids come from the server.
data Pinout { recorded: Recorded, pins: List<Pin> }

fn add_pinout(board_id: Int, board: Str, index: Int) -> Pinout {
  (part, texts) = pinouts[index]
  recorded = add_revision(board_id, "{index}", texts, part)
  pins = texts.map(text => {
    pin = samples.pin(text, board_id: board_id)
    Pin { ..pin, id: recorded.pin(samples.place(pin)), board, revision_id: recorded.id, part }
  })

  Pinout { recorded, pins }
}

// What the server should hold.
data Register {
  pinouts: List<List<Pinout>> = [],  // For each board.
  installed: List<Pinout> = [],
  cables: List<(Int, Text)> = [],
  wires: List<Wire> = [],
  deleted: List<Wire> = [],   // Those that are still to be reported.
  new_ids: Set<Int> = Set(),  // Of those wires and these, the ones that are new.
  listed_cable_ids: Set<Int> = Set(),
  bench: Bench = Bench(),
  swaps: List<(Int, Text)> = [],  // Each swap's id, and the reply that it got.
  endings: Set<Text> = Set(),     // The ways in which steps have ended.
}

// It starts with a few wires, so that even a short history has some to carry over.
fn Register.new() -> Register {
  var register = Register {}
  for name in ["EPS", "OBC", "Radio"] {
    id = add_board(name)
    register.pinouts.push(List.filled_by(pinouts.size, index => add_pinout(id, name, index)))
  }

  register.installed = register.pinouts.map(its_pinouts => its_pinouts[0])
  for name in ["serial", "ground", "power"] { register.cables.push((add_cable(name), name)) }
  for step in [Step.wire(0, 0, 5), :wire(1, 6, 2), :wire(0, 9, 4)] { register.apply(step) }
  register
}

fn Register.add_wire(edit self, cable: Few, a: Pin, b: Pin) {
  (cable_id, name) = @cables[cable]
  reply = join(cable_id, a.id, b.id)
  ends = @wires.flat_map(wire => [wire.a, wire.b])
  if a == b { return @expect_refusal(reply, 400, "same_pin") }
  if ends.has(a) or ends.has(b) { return @expect_refusal(reply, 409, "pin_taken") }
  if model.danger(a, b) is some(code) { return @expect_refusal(reply, 409, code) }

  expect reply.status() == 201
  wire = Wire { id: reply.int_at("id"), cable_id, cable: name, a, b }
  @wires.push(wire)
  @bench.build(wire)
  is_new = model.is_new(wire, @listed_cable_ids, @deleted, @new_ids)
  if is_new { @new_ids.add(wire.id) }
  if @deleted.any(gone => model.undoes(wire, gone)) {
    @endings.add(if is_new { "undone_new" } else { "undone" })
  } else if is_new and not @listed_cable_ids.has(cable_id) {
    @endings.add("new_in_unlisted")
  }

  @deleted.retain(gone => not model.undoes(wire, gone))
}

// Deletes a cable, and adds another of the same name.
fn Register.replace_cable(edit self, cable: Few) {
  (cable_id, name) = @cables[cable]
  reply = admin().delete("/cables/{cable_id}")
  if @wires.any(wire => wire.cable_id == cable_id) { return @expect_refusal(reply, 409, "in_use") }

  expect reply.status() == 204
  if @deleted.any(gone => gone.cable_id == cable_id) { @endings.add("thrown_away") }
  @deleted.retain(gone => gone.cable_id != cable_id)
  @bench.throw_away(cable_id)
  @cables[cable] = (add_cable(name), name)
}

// Returns the pin as it then is.
fn Register.correct(edit self, was: Pin, direction: wiring.Direction?, volts: SentVolts?) -> Pin {
  var pin = was, body = json.object()
  if direction is some(sent) {
    pin.direction = sent
    body = body.put("direction", sent.name)
  }

  if volts is some(sent) {
    pin.volts = sent.volts
    body = body.raw("volts", sent.text)
  }

  reply = correct(pin.id, body.finish())
  wires = @wires.map(wire => with_pin(wire, pin))
  if wires.filter_map(wire => model.danger(wire.a, wire.b)).first() is some(code) {
    expect is_refused(reply, 409, code)
    @endings.add("correction_{code}")
    return was
  }

  expect reply.status() == 200 and json.decode<Pin>(reply.body) == pin
  if wires != @wires { @endings.add("corrected_wired") }
  @wires = wires
  if @deleted.any(gone => with_pin(gone, pin) != gone) { @endings.add("corrected_deleted") }
  @deleted = @deleted.map(gone => with_pin(gone, pin))
  for edit pinout in @installed { pinout.set_pin(pin) }
  for edit its_pinouts in @pinouts {
    for edit pinout in its_pinouts { pinout.set_pin(pin) }
  }

  pin
}

fn newer(pin: Pin, corrected: Pin) -> Pin {
  if pin.id == corrected.id { corrected } else { pin }
}

fn with_pin(wire: Wire, pin: Pin) -> Wire {
  Wire { ..wire, a: newer(wire.a, pin), b: newer(wire.b, pin) }
}

fn Pinout.set_pin(edit self, pin: Pin) { @pins = @pins.map(other => newer(other, pin)) }

// This is every pin of every revision, straight from the database.
fn Register.expect_saved_pins(self) {
  saved = test_db.rows("select id, number, signal, direction, round(volts, 3) from pin order by id")
  pins = @pinouts.flat_map(its_pinouts => its_pinouts.flat_map(pinout => pinout.pins))
  expect saved.map(cells => cells.map(cell => cell else "null").join(" ")) == pins.map(pin => {
    volts = pin.volts.map(declared => declared.text()) else "null"
    "{pin.id} {pin.number} {pin.signal} {pin.direction.name} {volts}"
  })
}

fn Register.expect_refusal(edit self, reply: Reply, status: Int, code: Str) {
  expect is_refused(reply, status, code)
  @endings.add(code)
}

fn Register.swap(
  edit self,
  board: Few,
  next: Pinout,
  choices: [(Int, Int)],
  retired: [Int],
  extras: Extras,
) {
  board_id = next.recorded.board_id
  body = decided_body(next.recorded, choices, retired, extras)
  previewed = admin().post("/boards/{board_id}/swaps/preview", body)
  reply = admin().post("/boards/{board_id}/swaps", body)

  on_board = @wires.filter(wire => wire.a.board_id == board_id or wire.b.board_id == board_id)
  kept = on_board.filter(wire => not retired.has(wire.id))
  (froms, tos) = (Set.of(choices.map(choice => choice.0)), Set.of(choices.map(choice => choice.1)))
  wired = Set.of(kept.flat_map(wire => [wire.a.id, wire.b.id]))
  refusal: (Int, Str)? = if next == @installed[board] {
    (409, "already_installed")
  } else if not retired.all(id => on_board.any(wire => wire.id == id)) {
    (400, "no_such_wire")
  } else if froms.size < choices.size or tos.size < choices.size or not wired.has_all(froms) {
    (400, "bad_choice")
  } else if not extras.split_cable_ids.all(id => on_board.any(wire => wire.cable_id == id)) {
    (400, "no_such_cable")
  } else if not model.can_rename(extras, @installed[board].pins, next.pins) {
    (400, "bad_rename")
  } else {
    none
  }

  if refusal is some((status, code)) {
    expect is_refused(previewed, status, code)
    return @expect_refusal(reply, status, code)
  }

  expect previewed.int_at("from_revision_id") == @installed[board].recorded.id
  match model.swap(board_id, next.pins, kept, choices, extras) {
    :stuck(lines) => {
      @expect_refusal(reply, 409, "unresolved")
      expect stuck_lines(reply) == lines and stuck_lines(previewed) == lines
      expect previewed.json_at("is_ready") == "false"
      for line in lines { @endings.add("swap {line.words().list()[5]}") }
    }
    :carried(carried) => {
      expect reply.status() == 201 and previewed.json_at("is_ready") == "true"
      @follow_list(reply, next.pins[0].board)
      reported = model.to_report(board_id, on_board, @deleted)
      @wires = (@wires.filter(wire => not on_board.has(wire)) + carried).sorted_by(wire => wire.id)
      lines = model.jobs(board_id, on_board + reported, @wires, @new_ids, extras)
      expect job_lines(reply) == lines and job_lines(previewed) == lines
      expect reply.int_at("from_revision_id") == @installed[board].recorded.id
      expect reply.int_at("to_revision_id") == next.recorded.id

      listed = Set.of((on_board + reported).map(wire => wire.cable_id))
      @listed_cable_ids.add_all(listed)
      for wire in @wires {
        if listed.has(wire.cable_id) and @new_ids.swap_remove(wire.id) {
          @endings.add(if model.is_on(wire, board_id) { "added" } else { "added_anyway" })
        }
      }

      @deleted.retain(gone => not reported.has(gone))
      @installed[board] = next
      @swaps.push((reply.int_at("id"), reply.body))
      for line in lines { @endings.add(line.words().list()[2]) }
      for job in jobs_in(reply) {
        if not job.relabel.is_empty() { @endings.add("relabel_{job.action.name}") }
        if extras.connectors.is_empty() and job.changes.any(change => change.from == change.to) {
          @endings.add("crowded")
        }
      }

      if not retired.is_empty() { @endings.add("retired") }
      if not choices.is_empty() and carried.size > 1 { @endings.add("chosen") }
      for gone in reported {
        @endings.add(if model.is_on(gone, board_id) { "reported" } else { "reported_anyway" })
      }
    }
  }
}

// The harm, without the model: once the workshop has done as a swap's list says, each real cable
// that it names, or that plugs into the new board, is just as the register has it.
fn Register.follow_list(edit self, reply: Reply, board: Str) {
  jobs = jobs_in(reply)
  for job in jobs { @bench.carry_out(job, board) }

  wires = saved_wires()
  for cable_id in jobs.map(job => job.cable_id) + @bench.cables_on(board) {
    @bench.expect_as_recorded(cable_id, wires)
  }
}

fn stuck_lines(reply: Reply) -> List<Text> {
  json.parse(reply.body).at("unresolved").decode<List<reattach.Unresolved>>().map(end => {
    model.stuck_line(end.wire_id, end.from, end.problem.name, end.candidates, end.near_misses)
  })
}

fn describe_place(end: workshop.Place?) -> Text {
  place = end else return "null"
  "{place.board} {place.connector} {place.part} {place.number} {place.signal}"
}

fn job_lines(reply: Reply) -> List<Text> {
  jobs_in(reply).map(job => {
    changes = job.changes.map(change => {
      "{change.wire_id} {describe_place(change.from)} > {describe_place(change.to)}"
    })

    "{job.cable} {job.cable_id} {job.action.name} {changes} {job.relabel}"
  })
}

fn nth<T: Copy>(items: [T], n: Nth) -> T? {
  if items.is_empty() { none } else { items[n % items.size] }
}

fn carried(pin: Pin) -> (Text, Text, wiring.Direction, wiring.Volts?) {
  (pin.board, pin.signal, pin.direction, pin.volts)
}

fn Register.extras_for(self, adapted: Adapted) -> Extras {
  Extras {
    split_cable_ids: adapted.split_cables.map(n => @cables[n % @cables.size].0),
    connectors: renames_among(["J1", "J2", "J3"], adapted.connectors),
    signals: renames_among(["IO", "GND", "RTN"], adapted.signals),
  }
}

fn renames_among(names: [Str], picks: Choices) -> List<Rename> {
  picks.map(((from, to)) => Rename { from: names[from % names.size], to: names[to % names.size] })
}

fn Register.apply(edit self, step: Step) {
  var before = copy @wires
  var chosen = List<(Int, Int)>(), dropped = List<Int>()  // What this step asks for by name.
  var extras = Extras {}
  match step {
    :wire(cable, a, b) => {
      pins = @installed.flat_map(pinout => pinout.pins)
      @add_wire(cable, pins[a], pins[b])
    }
    :delete(n) => if nth(before, n) is some(wire) {
      delete_wire(wire.id)
      dropped.push(wire.id)
      @wires.retain(other => other.id != wire.id)
      @deleted.push(wire)
      @endings.add("deleted")
    }
    :rewire(cable, n, is_reversed) => if nth(@deleted, n) is some(gone) {
      if is_reversed { @add_wire(cable, gone.b, gone.a) } else { @add_wire(cable, gone.a, gone.b) }
    }
    :replace_cable(cable) => @replace_cable(cable)
    :swap(board, revision, choices, retired) | :adapt(board, revision, choices, retired, _) => {
      count = if step is :swap(_, _, _, _) { plain_pinouts } else { pinouts.size }
      next = @pinouts[board][revision % count]
      (old_pins, new_pins) = (@installed[board].pins, next.pins)
      chosen = choices.map(
        ((from, to)) => (old_pins[from % old_pins.size].id, new_pins[to % new_pins.size].id)
      )
      dropped = retired.filter_map(n => nth(before, n)?.id)
      if step is :adapt(_, _, _, _, adapted) { extras = @extras_for(adapted) }
      @swap(board, next, chosen, dropped, extras)
    }
    :correct(board, revision, n, direction, volts) => {
      pinout = revision.map(at => @pinouts[board][at % pinouts.size]) else @installed[board]
      pin = @correct(pinout.pins[n % pinout.pins.size], direction, volts)
      @expect_saved_pins()
      before = before.map(wire => with_pin(wire, pin))
    }
  }

  wires = saved_wires()
  expect wires == @wires
  expect @installed.all(pinout => installed_on(pinout.recorded.board_id) == pinout.recorded.id)

  // NOTES.md's rules 1 to 3, 5 and 6, without the model.
  ends = wires.flat_map(wire => [wire.a, wire.b])
  expect Set.of(ends.map(end => end.id)).size == ends.size
  expect ends.all(end => @installed.any(pinout => pinout.recorded.id == end.revision_id))
  for wire in wires {
    expect wire.a.direction != :output or wire.b.direction != :output
    expect wire.a.volts is none or wire.b.volts is none or wire.a.volts == wire.b.volts
  }

  var plugs = Map<(Int, Int, Text), Text>()  // Where the first end of each has gone.
  for was in before {
    now = wires.first_where(wire => wire.id == was.id) else {
      expect dropped.has(was.id)
      continue
    }

    for (from, to) in [(was.a, now.a), (was.b, now.b)] {
      wanted = if from.id == to.id { from } else { extras.translated(from) }
      expect carried(wanted) == carried(to) or chosen.has((from.id, to.id))
      if wanted != from { @endings.add("renamed_signal") }

      plug = (was.cable_id, from.board_id, copy from.connector)
      if plugs.get_or_insert(plug, to.connector) != to.connector {
        expect extras.split_cable_ids.has(was.cable_id)
        @endings.add("split")
      }
    }
  }
}

// Returns the ways in which the steps ended.
fn check_history(steps: [Step]) -> Set<Text> {
  var register = Register()
  for step in steps { register.apply(step) }

  // Each swap was saved once, and its list is as it was.
  expect admin().get("/swaps").int_at("items.size") == register.swaps.size
  for (id, body) in register.swaps { expect admin().get("/swaps/{id}").body == body }
  register.endings
}

test "wires and swaps in any order keep the register whole" (steps: Steps) {
  set_time_limit(120s)
  with_server(() => _ = check_history(steps))
}

fn random_nth(edit rng: random.Rng) -> Nth { Nth.of(rng.below(12)) else panic("it's below 12") }

fn random_step(edit rng: random.Rng) -> Step {
  few = Few.of(rng.below(3)) else panic("it's below 3")
  (a, b) = (random_nth(edit rng), random_nth(edit rng))
  match rng.below(20) {
    0..=1 => :delete(a)
    2..=8 => :wire(few, a, b)
    9..=11 => :swap(few, a, [], [])
    12..=13 => :swap(few, a, [], [b])
    14..=17 => :swap(few, a, [(b, random_nth(edit rng))], [])
    else => :swap(few, a, [(b, random_nth(edit rng)), (random_nth(edit rng), a)], [b])
  }
}

// Those steps seldom leave several deleted wires waiting, so these delete more and swap less.
fn random_step_near_deletions(edit rng: random.Rng) -> Step {
  few = Few.of(rng.below(3)) else panic("it's below 3")
  (a, b) = (random_nth(edit rng), random_nth(edit rng))
  match rng.below(12) {
    0..=1 => :delete(a)
    2..=3 => :rewire(few, a, rng.below(2) == 0)
    4 => :replace_cable(few)
    5..=9 => :wire(few, a, b)
    else => :swap(few, a, [], [])
  }
}

fn random_adapted(edit rng: random.Rng) -> Adapted {
  var adapted = Adapted {}
  if rng.below(3) == 0 { adapted.split_cables = [random_nth(edit rng)] }
  if rng.below(4) == 0 {
    adapted.signals = [(random_nth(edit rng), random_nth(edit rng))]
  }

  match rng.below(5) {
    0 => adapted.connectors = [(random_nth(edit rng), random_nth(edit rng))]
    1 => adapted.connectors = [(1, 0), (0, 1)]
    else => {}
  }

  adapted
}

// These put every new wire in one cable, so that its plugs have several ends.
fn random_step_near_plugs(edit rng: random.Rng) -> Step {
  match random_step(edit rng) {
    :wire(_, a, b) => :wire(0, a, b)
    :swap(board, revision, choices, retired) => {
      adapted = random_adapted(edit rng)
      if rng.below(4) == 0 { return :adapt(board, revision, choices, retired, adapted) }
      :adapt(board, revision, [], [], adapted)
    }
    other => other
  }
}

fn set_of(words: Str) -> Set<Text> { Set.of(words.words().map(word => copy word)) }

// Generated histories are short, so this makes sure that every way for a step to end is compared.
test "a long history meets every refusal, problem and action" {
  set_time_limit(120s)

  // A random choice seldom goes ahead beside other wires. So it opens with one, and swaps back.
  var steps: List<Step> = [:swap(1, 1, [(2, 0)], []), :swap(1, 0, [], [])]

  // Random steps are seldom unsafe. So it then takes a 3.3 V output to 5 V and to another output,
  // first by a choice and then by a new wire.
  steps += [:swap(1, 2, [(1, 2)], []), :swap(1, 2, [(1, 3)], []), :delete(0)]
  steps += [:swap(2, 2, [], [1]), :wire(0, 0, 10), :wire(0, 0, 11)]

  var rng = random.new(1)
  for _ in 0..400 { steps.push(random_step(edit rng)) }
  for _ in 0..200 { steps.push(random_step_near_deletions(edit rng)) }
  with_server(() => {
    endings = check_history(steps)
    expect endings.has_all(set_of("same_pin pin_taken different_voltages two_outputs deleted"))
    expect endings.has_all(set_of("already_installed no_such_wire bad_choice chosen retired"))
    expect endings.has_all(set_of("keep repin remake"))
    expect endings.has_all(set_of("reported reported_anyway undone in_use thrown_away"))
    expect set_of("added added_anyway undone_new new_in_unlisted").difference(endings) == Set()
    expect reattach.Problem.all.all(problem => endings.has("swap {problem.name}"))
  })
}

test "a long history meets every way for a plug to go" {
  set_time_limit(120s)

  // A random split seldom has its cable named. So it opens with one that has, and swaps back.
  var steps: List<Step> = [:adapt(1, 3, [(1, 3)], [], Adapted { split_cables: [0] })]
  steps.push(:swap(1, 0, [(3, 1)], []))

  // Then a ground leaves the other cable's connector, and comes back to it.
  steps += [:adapt(1, 4, [(2, 3)], [], Adapted {}), :swap(1, 0, [(3, 2)], [])]

  // Then J1 and J2 trade names, twice more as their pins shift, and once more as GND becomes RTN.
  revisions: List<Nth> = [5, 1, 5]
  for revision in revisions {
    steps.push(:adapt(1, revision, [], [], Adapted { connectors: [(0, 1), (1, 0)] }))
  }

  steps.push(:adapt(1, 4, [], [], Adapted { connectors: [(0, 1), (1, 0)], signals: [(1, 2)] }))

  var rng = random.new(1)
  for _ in 0..200 { steps.push(random_step_near_plugs(edit rng)) }
  with_server(() => {
    endings = check_history(steps)
    expect set_of("no_such_cable split bad_rename renamed_signal").difference(endings) == Set()
    expect set_of("relabel_keep relabel_repin relabel_remake").difference(endings) == Set()
    expect endings.has("swap split_plug") and endings.has("crowded")
  })
}

fn random_correction(edit rng: random.Rng) -> Step {
  board = Few.of(rng.below(3)) else panic("it's below 3")
  revision: Nth? = if rng.below(4) == 0 { random_nth(edit rng) } else { none }

  // A number past the end leaves that field out.
  (direction, volts) = (wiring.Direction.all.get(rng.below(6)), SentVolts.all.get(rng.below(5)))
  :correct(board, revision, random_nth(edit rng), direction, volts)
}

test "a long history meets every way for a correction to go" {
  set_time_limit(120s)
  var rng = random.new(1), steps = List<Step>()
  for _ in 0..100 {
    steps += [random_correction(edit rng), random_step_near_deletions(edit rng)]
  }

  with_server(() => {
    endings = check_history(steps)
    expect set_of("correction_different_voltages correction_two_outputs").difference(endings)
      == Set()
    expect set_of("corrected_wired corrected_deleted undone reported").difference(endings) == Set()
  })
}

// ## Every route

// The service has one team, so all of these share the register.
fn set_up_team(name: Str) -> Customer {
  chief = add_member("{name} chief", :integration_lead)
  (lead, builder) = (add_member("{name} lead", :subsystem_lead), add_member(name, :workshop))
  board = install(name, [
    "J1.1 TX output 3.3", "J1.2 RX input 3.3", "J1.3 GND passive", "J1.4 GND passive",
  ])
  next = add_revision(board.board_id, "B", [
    "J1.2 TX output 3.3", "J1.1 RX input 3.3", "J1.3 GND passive", "J1.4 GND passive",
  ])
  _ = add_revision(board.board_id, "C", ["J1.1 TX output 5"])
  cable = add_cable(name)
  _ = join(cable, board.pin("J1.1"), board.pin("J1.2"), lead)
  _ = preview(next, builder)
  _ = swap_with(next, [(board.pin("J1.1"), next.pin("J1.2"))], client: chief)
  _ = join(cable, next.pin("J1.3"), next.pin("J1.4"), lead)
  _ = correct(next.pin("J1.3"), `{"direction":"passive","volts":0}`, lead)
  _ = lead.delete("/cables/{add_cable("{name} spare")}")
  _ = lead.delete("/boards/{add_board("{name} spare")}")

  Customer {
    people: [chief, lead, builder],
    refused: [
      (builder, "POST PUT PATCH DELETE /* except /boards/:id/swaps/preview"),
      (builder, "/accounts/*"),
      (lead, "/accounts/*"),
      (lead, "POST /boards/:id/swaps"),
    ],
  }
}

// This finds each route by itself, including any that's added later.
test "each route refuses strangers, and the roles that may not use it" {
  set_time_limit(5m)
  access_test.run(with_server, set_up_team, [:shared("/*")])
}

// So does this. The paths name nothing, so a call that's let in gets some other reply.
test "no route answers a call whose token ended while it was arriving" {
  with_server(() => {
    _ = add_member("amani", :integration_lead)
    ending = each("DELETE", "POST")  // The token is revoked, or another replaces it.

    var answered = List<Text>()
    for (method, pattern) in scenarios.served_routes() {
      if pattern == "/healthz" { continue }
      amani = with_token("amani", admin().post("/accounts/2/token", "").text_at("token"))
      path = scenarios.fill_in_path(pattern, ["99"])[0]
      reply = held_open(amani, method, path, () => admin().call(ending, "/accounts/2/token", ""))
      if reply.status() != 401 { answered.push("{method} {pattern} {reply.status()}") }
    }

    expect answered == []
  })
}

// Each seed takes about half a minute.
type FewSeeds = request_search.Seed where it < 12

test "no sequence of requests breaks a rule or gets a 500" (seed: FewSeeds) {
  set_time_limit(5m)
  request_search.run(with_server, seed, set_up_team, requests: 200)
}
