// Previewing and swapping a board's revision.
import json
import server/test_db
import /src/main { with_server }
import ./helpers/clients { add_member, admin, is_refused, race }
import ./helpers/records {
  Recorded, add_cable, add_revision, delete_wire, install, installed_on, join, listed_wires,
  refusal_of, saved_wires,
}
import ./helpers/setups {
  Grounded, Powered, ground_wire, install_grounded, spare_cable, wire_grounded, wire_powered,
}
import ./helpers/swapping {
  Asked, list_in, preview, removed_ends, renaming, swap_at, swap_body, swap_in, try_swap,
  unresolved_in,
}

with main

// The computer has a cable to each of three other boards, with two wires in each.
data Satellite { obc: Recorded, eps: Recorded, radio: Recorded }

const obc_pins: List<Str> = [
  "J1.1 3V3 input 3.3",
  "J1.2 GND passive",
  "J2.1 TX output 3.3",
  "J2.2 RX input 3.3",
  "J3.1 SDA bidirectional 3.3",
  "J3.2 SCL output 3.3",
]

const first_wires: List<Text> = [
  "OBC.J1.1 EPS.J1.1",
  "OBC.J1.2 EPS.J1.2",
  "Radio.J1.1 OBC.J2.1",
  "Radio.J1.2 OBC.J2.2",
  "OBC.J3.1 Camera.J1.1",
  "OBC.J3.2 Camera.J1.2",
]

fn wire_satellite() -> Satellite {
  obc = install("OBC", obc_pins)
  eps = install("EPS", ["J1.1 3V3 output 3.3", "J1.2 GND passive"])
  radio = install("Radio", ["J1.1 RX input 3.3", "J1.2 TX output 3.3"])
  camera = install("Camera", ["J1.1 SDA bidirectional 3.3", "J1.2 SCL input 3.3"])
  (power, serial, bus) = (add_cable("power"), add_cable("serial"), add_cable("bus"))
  for n in 1..=2 { _ = join(power, obc.pin("J1.{n}"), eps.pin("J1.{n}")) }
  for n in 1..=2 { _ = join(serial, radio.pin("J1.{n}"), obc.pin("J2.{n}")) }
  for n in 1..=2 { _ = join(bus, obc.pin("J3.{n}"), camera.pin("J1.{n}")) }
  expect listed_wires() == first_wires
  Satellite { obc, eps, radio }
}

// J1 is as it was, J2's pins have changed places, and J3 has become J4.
const shuffled_pins: List<Str> = [
  "J1.1 3V3 input 3.3",
  "J1.2 GND passive",
  "J2.1 RX input 3.3",
  "J2.2 TX output 3.3",
  "J4.1 SDA bidirectional 3.3",
  "J4.2 SCL output 3.3",
]

// The supply is now 5 V, and there are two grounds to choose from. The rest could be reattached.
const troubled_pins: List<Str> = [
  "J1.1 3V3 input 5",
  "J1.3 GND passive",
  "J1.4 GND passive",
  "J1.5 VCC input 3.3",
  "J2.1 RX input 3.3",
  "J2.2 TX output 3.3",
  "J3.1 SDA bidirectional 3.3",
  "J3.2 SCL output 3.3",
]

const shuffled_wires: List<Text> = [
  "OBC.J1.1 EPS.J1.1",
  "OBC.J1.2 EPS.J1.2",
  "Radio.J1.1 OBC.J2.2",
  "Radio.J1.2 OBC.J2.1",
  "OBC.J4.1 Camera.J1.1",
  "OBC.J4.2 Camera.J1.2",
]

const serial_repinned: List<Text> = [
  "serial repin",
  "3 OBC.J2.1 > OBC.J2.2",
  "4 OBC.J2.2 > OBC.J2.1",
]

const shuffled_list: List<Text> =
  ["bus remake", "5 OBC.J3.1 > OBC.J4.1", "6 OBC.J3.2 > OBC.J4.2", "power keep"] + serial_repinned

test "anyone on the team can preview a swap, which changes nothing" {
  with_server(() => {
    (obc, juma) = (wire_satellite().obc, add_member("juma", :workshop))
    ready = preview(add_revision(obc.board_id, "B", shuffled_pins), client: juma)
    expect ready.json_at("is_ready") == "true" and unresolved_in(ready).is_empty()
    expect list_in(ready) == shuffled_list

    troubled = add_revision(obc.board_id, "C", troubled_pins)
    blocked = preview(troubled, client: juma)
    expect blocked.json_at("is_ready") == "false" and list_in(blocked).is_empty()
    expect unresolved_in(blocked) == ["OBC.J1.1 homeless", "OBC.J1.2 ambiguous"]
    expect blocked.int_at("unresolved.0.near_misses.0.id") == troubled.pin("J1.1")
    expect blocked.int_at("unresolved.1.candidates.1.id") == troubled.pin("J1.4")

    expect listed_wires() == first_wires and installed_on(obc.board_id) == obc.id
  })
}

test "a list of decisions that's empty is the same as one that's left out" {
  with_server(() => {
    d = wire_powered().d
    var body = json.object().put("revision_id", d.id)
    for field in [
      "choices", "retired_wire_ids", "split_cable_ids", "renamed_connectors", "renamed_signals",
    ] {
      body = body.raw(field, "[]")
    }

    (path, text, expected) = ("/boards/{d.board_id}/swaps", body.finish(), preview(d))
    expect admin().post("{path}/preview", text).body == expected.body
    expect admin().post(path, text).json_at("cables") == expected.json_at("cables")
  })
}

test "a swap needs another revision of the same board" {
  with_server(() => {
    (obc, eps) = (install("OBC", []), install("EPS", []))
    expect is_refused(preview(obc), 409, "already_installed")
    expect is_refused(preview(Recorded { ..eps, board_id: obc.board_id }), 400, "no_such_revision")
    expect preview(Recorded { ..obc, board_id: 99 }).status() == 404
  })
}

test "a swap carries the wires over, and the workshop gets its list" {
  with_server(() => {
    (obc, juma) = (wire_satellite().obc, add_member("juma", :workshop))
    shuffled = add_revision(obc.board_id, "B", shuffled_pins)
    expect swap_in(shuffled, client: juma).status() == 403
    expect swap_in(shuffled, client: add_member("amani", :subsystem_lead)).status() == 403

    done = swap_in(shuffled, client: add_member("wanjiru", :integration_lead))
    expect done.status() == 201 and done.int_at("account_id") == 4
    expect done.int_at("from_revision_id") == obc.id
      and done.int_at("to_revision_id") == shuffled.id
    expect list_in(done) == shuffled_list
    expect done.text_at("cables.2.changes.0.from.number") == "1"
    expect done.text_at("cables.2.changes.0.to.number") == "2"
    expect listed_wires() == shuffled_wires and installed_on(obc.board_id) == shuffled.id
    expect is_refused(swap_in(shuffled), 409, "already_installed")
    expect is_refused(admin().delete("/revisions/{obc.id}"), 409, "in_use")

    // Going back is a swap like any other, and leaves the first one's list as it was.
    back = swap_in(obc).int_at("id")
    expect listed_wires() == first_wires
    expect juma.get("/swaps/{done.int_at("id")}").body == done.body
    expect juma.get("/swaps?board_id={obc.board_id}").int_at("items.0.id") == back
    expect juma.get("/swaps?board_id=99").int_at("items.size") == 0
  })
}

test "if a wire is unresolved, the old board stays with all its connections" {
  with_server(() => {
    obc = wire_satellite().obc
    before = admin().get("/wires").body
    refused = swap_in(add_revision(obc.board_id, "B", troubled_pins))
    expect is_refused(refused, 409, "unresolved")
    expect unresolved_in(refused) == ["OBC.J1.1 homeless", "OBC.J1.2 ambiguous"]
    expect admin().get("/wires").body == before and installed_on(obc.board_id) == obc.id
    expect admin().get("/swaps").int_at("items.size") == 0
  })
}

test "a homeless wire's report has the first ten near misses" {
  with_server(() => {
    pins = List.filled_by(12, n => "J1.{n + 1} 3V3 output 5") + ["J1.13 GND passive"]
    next = add_revision(wire_powered().a.board_id, "E", pins.map(text => text[..]))
    near_misses = List.filled_by(10, n => "~J1.{n + 1}")
    expect try_swap(next) == ["1 homeless {near_misses.join(" ")}"]
  })
}

// ## Choices and retirements

test "the integration lead resolves wires by choosing their pins, but not unsafely" {
  with_server(() => {
    obc = wire_satellite().obc
    troubled = add_revision(obc.board_id, "B", troubled_pins)
    ground = (obc.pin("J1.2"), troubled.pin("J1.4"))
    expect unresolved_in(swap_in(troubled, Asked { choices: [ground] })) == ["OBC.J1.1 homeless"]
    to_five_volts = (obc.pin("J1.1"), troubled.pin("J1.1"))
    expect unresolved_in(swap_in(troubled, Asked { choices: [ground, to_five_volts] }))
      == ["OBC.J1.1 different_voltages"]
    expect listed_wires() == first_wires

    done = swap_in(troubled, Asked { choices: [ground, (obc.pin("J1.1"), troubled.pin("J1.5"))] })
    expect list_in(done)
      == ["bus keep", "power repin", "1 OBC.J1.1 > OBC.J1.5", "2 OBC.J1.2 > OBC.J1.4"]
        + serial_repinned
    expect listed_wires()[..2] == ["OBC.J1.5 EPS.J1.1", "OBC.J1.4 EPS.J1.2"]
  })
}

test "a stored signal that would now be refused is still shown, and its wire can be moved" {
  with_server(() => {
    (obc, eps) = (install("OBC", ["J1.1 GND passive"]), install("EPS", ["J1.1 SDA passive"]))
    expect refusal_of("insert into pin values (99, 1, '2', 'SDA' || chr(8203), 'passive')") is none
    expect admin().get("/revisions/{obc.id}").text_at("connectors.0.pins.1.signal") == "SDA\u{200b}"
    expect join(add_cable("bus"), 99, eps.pin("J1.1")).status() == 201

    next = add_revision(obc.board_id, "B", ["J1.2 SDA passive"])
    expect unresolved_in(swap_in(next)) == ["OBC.J1.2 homeless"]
    expect list_in(swap_in(next, Asked { choices: [(99, next.pin("J1.2"))] })) == ["bus keep"]
  })
}

test "a choice that can't apply is refused" {
  with_server(() => {
    Satellite { obc, eps, .. } = wire_satellite()
    next = add_revision(obc.board_id, "B", shuffled_pins)
    bad: List<List<(Int, Int)>> = [
      [(eps.pin("J1.2"), next.pin("J1.2"))],
      [(obc.pin("J1.2"), eps.pin("J1.2"))],
      [(obc.pin("J1.2"), next.pin("J1.2")), (obc.pin("J1.2"), next.pin("J1.1"))],
      [(obc.pin("J1.2"), next.pin("J1.2")), (obc.pin("J1.1"), next.pin("J1.2"))],
    ]
    for choices in bad {
      expect is_refused(swap_in(next, Asked { choices }), 400, "bad_choice")
    }

    expect installed_on(obc.board_id) == obc.id
  })
}

test "a wire is retired only if the swap goes ahead" {
  with_server(() => {
    obc = wire_satellite().obc
    troubled = add_revision(obc.board_id, "B", troubled_pins)
    supply = admin().get("/wires").int_at("items.0.id")
    ground = (obc.pin("J1.2"), troubled.pin("J1.4"))
    expect unresolved_in(swap_in(troubled, Asked { retired: [supply] })) == ["OBC.J1.2 ambiguous"]
    unknown = Asked { choices: [ground], retired: [supply, 99] }
    expect is_refused(swap_in(troubled, unknown), 400, "no_such_wire")
    chosen_too = Asked {
      choices: [ground, (obc.pin("J1.1"), troubled.pin("J1.5"))],
      retired: [supply],
    }

    expect is_refused(swap_in(troubled, chosen_too), 400, "bad_choice")
    expect listed_wires() == first_wires

    done = swap_in(troubled, Asked { choices: [ground], retired: [supply] })
    expect list_in(done)
      == ["bus keep", "power remake", "2 OBC.J1.2 > OBC.J1.4"]
        + removed_ends(supply, "OBC.J1.1", "EPS.J1.1")
        + serial_repinned
    expect done.int_at("cables.1.changes.1.wire_id") == supply
    expect done.json_at("cables.1.changes.1.to") == "null"
    expect listed_wires().size == 5 and listed_wires()[0] == "OBC.J1.4 EPS.J1.2"
  })
}

test "a swap can't retire a wire that's on other boards" {
  with_server(() => {
    eps = wire_satellite().eps
    next = add_revision(eps.board_id, "B", ["J1.1 3V3 output 3.3", "J1.2 GND passive"])
    (supply, serial) = (saved_wires()[0].id, saved_wires()[2].id)
    expect is_refused(swap_in(next, Asked { retired: [serial] }), 400, "no_such_wire")
    expect is_refused(swap_in(next, Asked { retired: [supply, serial] }), 400, "no_such_wire")
    expect listed_wires() == first_wires and installed_on(eps.board_id) == eps.id

    // Naming a wire twice retires it once.
    done = swap_in(next, Asked { retired: [supply, supply] })
    expect list_in(done) == ["power remake"] + removed_ends(supply, "OBC.J1.1", "EPS.J1.1")
    expect listed_wires() == first_wires[1..]
  })
}

test "a swap's faults are refused in the order of retirements, choices, split cables and renames" {
  with_server(() => {
    Powered { a, b, obc, .. } = wire_powered()
    renamed = renaming(signals: "GND>GND")
    split = Asked { ..renamed, split_cable_ids: [spare_cable] }
    chosen = Asked { ..split, choices: [(obc.pin("J4.1"), b.pin("J1.1"))] }
    expect try_swap(b, Asked { ..chosen, retired: [99] }) == ["no_such_wire"]
    expect try_swap(b, chosen) == ["bad_choice"]
    expect try_swap(b, split) == ["no_such_cable"]
    expect try_swap(b, renamed) == ["bad_rename"]
    expect installed_on(a.board_id) == a.id
  })
}

// ## Stale swaps

test "a swap that was previewed before another went ahead doesn't cross a good cable" {
  with_server(() => {
    a = install("OBC", ["J1.1 SCL passive", "J1.2 SDA passive"])
    fixed: List<Str> = ["J1.1 SDA passive", "J1.2 SCL passive"]
    (b, c) = (add_revision(a.board_id, "B", fixed), add_revision(a.board_id, "C", fixed))
    (camera, cable) = (install("CAM", fixed), add_cable("I2C"))
    for place in ["J1.1", "J1.2"] {
      expect join(cable, a.pin(place), camera.pin(place)).status() == 201
    }

    traded = renaming(signals: "SDA>SCL SCL>SDA")
    previewed = preview(c, traded)
    expect list_in(previewed) == ["I2C keep"] and try_swap(b, traded) == ["I2C keep"]

    as_previewed = Asked { ..traded, from_revision_id: previewed.int_at("from_revision_id") }
    expect is_refused(swap_in(c, as_previewed), 409, "stale_revision")
    expect listed_wires() == ["OBC.J1.1 CAM.J1.1", "OBC.J1.2 CAM.J1.2"]
  })
}

test "a swap or a preview that names another revision than the installed one is refused" {
  with_server(() => {
    Powered { a, b, c, obc, .. } = wire_powered()
    expect preview(c).int_at("from_revision_id") == a.id and swap_in(b).status() == 201

    blocked = preview(add_revision(a.board_id, "E", []))
    expect blocked.json_at("is_ready") == "false" and blocked.int_at("from_revision_id") == b.id

    (from_a, from_b) = (Asked { from_revision_id: a.id }, Asked { from_revision_id: b.id })
    stale = [swap_body(b, from_a), swap_body(c, Asked { ..from_a, retired: [99] })]
      + [a.id, c.id, obc.id, 99, 0, -1].map(id => swap_body(c, Asked { from_revision_id: id }))
    from_null = json.object().put("revision_id", c.id).raw("from_revision_id", "null").finish()
    for path in ["/boards/{a.board_id}/swaps/preview", "/boards/{a.board_id}/swaps"] {
      for body in stale {
        expect is_refused(admin().post(path, body), 409, "stale_revision")
      }

      expect is_refused(admin().post(path, swap_body(obc, from_a)), 400, "no_such_revision")
      expect is_refused(admin().post(path, swap_body(b, from_b)), 409, "already_installed")
      expect admin().post(path, from_null).status() == 400
    }

    expect installed_on(a.board_id) == b.id and admin().get("/swaps").int_at("items.size") == 1
    expect preview(c, from_b).body == preview(c).body

    lead = admin().with_header("idempotency-key", "B to C")
    (done, again) = (swap_in(c, from_b, lead), swap_in(c, from_b, lead))
    expect done.status() == 201 and again.status() == 201 and again.body == done.body
  })
}

test "a swap isn't stale if its board has been swapped away and back, or has lost a wire" {
  with_server(() => {
    Powered { a, b, c, .. } = wire_powered()
    expect swap_in(b).status() == 201 and swap_in(a).status() == 201
    delete_wire(2)
    expect try_swap(c, Asked { from_revision_id: a.id })
      == ["Power remake"] + removed_ends(2, "EPS.J1.2", "OBC.J4.2")
  })
}

// ## Races and failures

test "the boards at both ends of a cable can be swapped at once" {
  with_server(() => {
    Grounded { next_obc, next_eps, .. } = wire_grounded()
    expect race(() => swap_in(next_obc), () => swap_in(next_eps)) == [201, 201]
    expect listed_wires() == ["OBC.J1.2 EPS.J1.3"]
  })
}

// Each choice is safe with the far board as it was, but together they'd join two outputs.
test "two swaps at once can't make an unsafe wire between them" {
  with_server(() => {
    (obc, eps) = (install("OBC", ["J1.1 IO input"]), install("EPS", ["J1.1 IO input"]))
    _ = join(add_cable("signal"), obc.pin("J1.1"), eps.pin("J1.1"))
    next_obc = add_revision(obc.board_id, "B", ["J1.1 IO output"])
    next_eps = add_revision(eps.board_id, "B", ["J1.1 IO output"])
    statuses = race(
      () => swap_in(next_obc, Asked { choices: [(obc.pin("J1.1"), next_obc.pin("J1.1"))] }),
      () => swap_in(next_eps, Asked { choices: [(eps.pin("J1.1"), next_eps.pin("J1.1"))] }),
    )
    expect statuses.sorted() == [201, 409]
    expect admin().get("/wires").body.count("output") == 1
  })
}

test "a wire that's added during a swap is carried over or refused" {
  with_server(() => {
    Grounded { obc, eps, next_obc, cable, .. } = install_grounded()
    statuses = race(() => swap_in(next_obc), () => join(cable, obc.pin("J1.1"), eps.pin("J1.1")))
    jobs = list_in(swap_at(0))
    if statuses == [201, 201] {
      expect listed_wires() == ["OBC.J1.2 EPS.J1.1"]
      expect jobs == ["ground repin", "{saved_wires()[0].id} OBC.J1.1 > OBC.J1.2"]
    } else {
      expect statuses == [201, 409] and listed_wires().is_empty() and jobs.is_empty()
    }
  })
}

test "two swaps of one board at once take turns, and the second starts from the first" {
  with_server(() => {
    Grounded { obc, next_obc: b, .. } = wire_grounded()
    c = add_revision(obc.board_id, "C", ["J1.3 GND passive"])
    expect race(() => swap_in(b), () => swap_in(c)) == [201, 201]

    (first, second) = (swap_at(1), swap_at(0))
    (middle, last) = if first.int_at("to_revision_id") == b.id { ("2", c) } else { ("3", b) }
    expect second.int_at("from_revision_id") == first.int_at("to_revision_id")
    expect second.text_at("cables.0.changes.0.from.number") == middle
    expect installed_on(obc.board_id) == last.id
    expect saved_wires().map(wire => wire.a.id) == last.pins.values()
  })
}

test "of two swaps at once that name the revision they're from, only one goes ahead" {
  with_server(() => {
    Powered { a, b, d, .. } = wire_powered()
    from_a = Asked { from_revision_id: a.id }
    statuses = race(() => swap_in(b, from_a), () => swap_in(d, from_a))
    expect statuses.sorted() == [201, 409] and admin().get("/swaps").int_at("items.size") == 1
    expect installed_on(a.board_id) == if statuses[0] == 201 { b.id } else { d.id }
  })
}

test "when both its boards' swaps retire a wire at once, only one does" {
  with_server(() => {
    Grounded { obc, eps, .. } = wire_grounded()
    next = [obc, eps].map(board => add_revision(board.board_id, "C", []))
    asked = Asked { retired: [ground_wire] }
    statuses = race(() => swap_in(next[0], asked), () => swap_in(next[1], asked))
    expect statuses.sorted() == [201, 400] and listed_wires().is_empty()
    for i, board in [obc, eps] {
      expect installed_on(board.board_id) == if statuses[i] == 201 { next[i].id } else { board.id }
    }

    expect admin().get("/swaps").int_at("items.size") == 1
    expect list_in(swap_at(0))
      == ["ground remake"] + removed_ends(ground_wire, "OBC.J1.1", "EPS.J1.1")
  })
}

test "a revision that's deleted as it's swapped in is either installed or gone" {
  with_server(() => {
    Grounded { obc, next_obc: next, .. } = wire_grounded()
    statuses = race(() => swap_in(next), () => admin().delete("/revisions/{next.id}"))
    if statuses == [201, 409] {
      expect listed_wires() == ["OBC.J1.2 EPS.J1.1"] and installed_on(obc.board_id) == next.id
    } else {
      expect statuses == [400, 204] and listed_wires() == ["OBC.J1.1 EPS.J1.1"]
    }
  })
}

test "whatever fails, a swap is all or nothing, and a retry does it once" {
  set_time_limit(5m)
  with_server(() => {
    obc = wire_satellite().obc
    next = add_revision(obc.board_id, "B", shuffled_pins)
    lead = admin().with_header("idempotency-key", "swap to B")
    first = simulate(() => swap_in(next, client: lead))

    // One statement, since a commit that was cut off may still be on its way.
    state = test_db.rows("""
      select (select installed_revision_id from board where name = 'OBC'),
        (select count(*) from swap),
        (select count(*) from wire
          join pin on pin.id in (a_pin_id, b_pin_id)
          join connector on connector.id = pin.connector_id
          join revision on revision.id = connector.revision_id where revision.label = 'B')
      """)
    seen = state[0].map(cell => cell else "null").join(" ")
    expect seen == "{next.id} 1 6" or (seen == "{obc.id} 0 0" and first.end is not :status(201))

    again = swap_in(next, client: lead)
    expect again.status() == 201 and list_in(again) == shuffled_list
    expect listed_wires() == shuffled_wires and admin().get("/swaps").int_at("items.size") == 1
  })
}

test "whatever fails, a wire is only retired with the rest of its swap" {
  set_time_limit(5m)
  with_server(() => {
    obc = install("OBC", ["J1.1 3V3 input 3.3", "J1.2 GND passive"])
    eps = install("EPS", ["J1.1 3V3 output 3.3", "J1.2 GND passive"])
    cable = add_cable("power")
    ids = [1, 2].map(n => join(cable, obc.pin("J1.{n}"), eps.pin("J1.{n}")).int_at("id"))
    next = add_revision(obc.board_id, "B", ["J1.3 GND passive", "J1.4 GND passive"])
    ground = (obc.pin("J1.2"), next.pin("J1.4"))
    lead = admin().with_header("idempotency-key", "swap to B")
    asked = Asked { choices: [ground], retired: [ids[0]] }
    first = simulate(() => swap_in(next, asked, lead))

    // One statement, as above. It has the revision, the count of swaps, and each wire's near end.
    state = test_db.rows("""
      select (select installed_revision_id from board where name = 'OBC'),
        (select count(*) from swap),
        (select string_agg(id || ':' || a_pin_id, ' ' order by id) from wire)
      """)
    seen = state[0].map(cell => cell else "null").join(" ")
    untouched = "{obc.id} 0 {ids[0]}:{obc.pin("J1.1")} {ids[1]}:{ground.0}"
    expect seen == "{next.id} 1 {ids[1]}:{ground.1}"
      or (seen == untouched and first.end is not :status(201))

    again = swap_in(next, asked, lead)
    expect again.status() == 201 and swap_at(0).body == again.body
    expect list_in(again)
      == ["power remake", "{ids[1]} OBC.J1.2 > OBC.J1.4"]
        + removed_ends(ids[0], "OBC.J1.1", "EPS.J1.1")
    expect listed_wires() == ["OBC.J1.4 EPS.J1.2"]
      and admin().get("/swaps").int_at("items.size") == 1
  })
}

test "a swap that was refused is planned afresh when it's sent again under the same key" {
  with_server(() => {
    next = add_revision(wire_grounded().obc.board_id, "C", [])
    lead = admin().with_header("idempotency-key", "to C")
    expect is_refused(swap_in(next, client: lead), 409, "unresolved")
    delete_wire(ground_wire)
    expect swap_in(next, client: lead).status() == 201
  })
}
