// A deleted wire is reported to the workshop once.
import /src/main { with_server }
import ./helpers/clients { add_member, admin, is_refused, race }
import ./helpers/records {
  Recorded, add_board, add_cable, add_revision, delete_wire, install_grounds, join, saved_wires,
}
import ./helpers/setups { Grounded, ground_wire, wire_grounded }
import ./helpers/swapping {
  Asked, list_in, new_ends, preview, race_swap, removed_ends, swap_at, swap_in, unresolved_in,
}

with main

// Adds a board with revision A installed, and a revision B that's the same apart from its first
// pin.
fn add_a_and_b(name: Str, a_pin: Str, b_pin: Str, rest: List<Str>) -> (Recorded, Recorded) {
  (board, part) = (add_board(name), "PicoBlade {rest.size + 1}")
  (add_revision(board, "A", [a_pin] + rest, part), add_revision(board, "B", [b_pin] + rest, part))
}

test "a deleted wire is reported once, unless it's wired again or its cable is thrown away" {
  with_server(() => {
    (eps_a, eps_b) = add_a_and_b("EPS", "J1.1 3V3 output 3.3", "J1.1 VBAT output 8.4", [
      "J1.2 GND passive", "J1.3 EN input", "J1.4 SYNC output",
    ])
    (obc_a, obc_b) = add_a_and_b("OBC", "J4.1 3V3 input 3.3", "J4.1 3V3 input 3.3", [
      "J4.2 GND passive", "J4.3 EN output", "J4.4 TRIG output",
    ])
    (cam_a, cam_b) = add_a_and_b("CAM", "J7.1 SYNC input", "J7.1 SYNC input", ["J7.2 TRIG input"])
    harness = add_cable("Main")
    ids = [1, 2, 3].map(n => join(harness, eps_a.pin("J1.{n}"), obc_a.pin("J4.{n}")).int_at("id"))
    expect join(harness, eps_a.pin("J1.4"), cam_a.pin("J7.1")).status() == 201

    // Left in the cable, the supply's wire would put 8.4 V on a 3.3 V input.
    refused = swap_in(eps_b)
    expect refused.status() == 409 and unresolved_in(refused) == ["EPS.J1.1 homeless"]
    delete_wire(ids[0], add_member("amani", :subsystem_lead))
    without_supply = ["Main remake"] + removed_ends(ids[0], "EPS.J1.1", "OBC.J4.1")
    for reply in [preview(eps_b), preview(eps_b), swap_in(eps_b)] {
      expect list_in(reply) == without_supply
      expect reply.text_at("cables.0.changes.0.from.signal") == "3V3"
    }

    // It isn't reported again, and the list that had it stays as it was.
    expect list_in(swap_in(obc_b)) == ["Main keep"]
    expect list_in(swap_at(1)) == without_supply

    // Wiring the same pins again undoes a deletion, even the other way round.
    delete_wire(ids[2])
    enable = join(harness, obc_b.pin("J4.3"), eps_b.pin("J1.3")).int_at("id")
    expect list_in(swap_in(obc_a)) == ["Main keep"]

    // This wire has no end on the camera, whose swap lists its cable anyway.
    delete_wire(enable)
    anyway = swap_in(cam_b)
    expect list_in(anyway) == ["Main remake"] + removed_ends(enable, "OBC.J4.3", "EPS.J1.3")
    expect list_in(swap_in(obc_b)) == ["Main keep"]

    // A cable with no wires left waits for a swap of one of its boards that goes ahead.
    trigger = add_cable("Trigger")
    only = join(trigger, obc_b.pin("J4.4"), cam_b.pin("J7.2")).int_at("id")
    delete_wire(only)
    expect list_in(swap_in(eps_a)) == ["Main keep"]
    cam_c =
      add_revision(cam_a.board_id, "C", ["J7.1 SYNC2 input", "J7.2 TRIG input"], "PicoBlade 2")
    expect is_refused(swap_in(cam_c), 409, "unresolved")
    emptied = swap_in(cam_a)
    expect list_in(emptied)
      == ["Main keep", "Trigger remake"] + removed_ends(only, "OBC.J4.4", "CAM.J7.2")

    // A cable that's thrown away has nothing to report.
    delete_wire(join(trigger, obc_b.pin("J4.4"), cam_a.pin("J7.2")).int_at("id"))
    expect admin().delete("/cables/{trigger}").status() == 204
    expect list_in(swap_in(cam_b)) == ["Main keep"]
  })
}

test "deleted wires follow a cable's moved and retired ones, in order of id" {
  with_server(() => {
    (obc, eps, cable) = (install_grounds("OBC", 4), install_grounds("EPS", 4), add_cable("ground"))
    ids = [1, 2, 3, 4].map(n => join(cable, obc.pin("J1.{n}"), eps.pin("J1.{n}")).int_at("id"))
    for id in [ids[1], ids[0]] { delete_wire(id) }

    next = add_revision(obc.board_id, "B", ["J1.9 GND passive"])
    expect is_refused(swap_in(next, Asked { retired: [ids[0]] }), 400, "no_such_wire")
    expect list_in(swap_in(next, Asked { retired: [ids[2]] }))
      == ["ground remake", "{ids[3]} OBC.J1.4 > OBC.J1.9"]
        + [3, 1, 2].flat_map(n => removed_ends(ids[n - 1], "OBC.J1.{n}", "EPS.J1.{n}"))
  })
}

test "a deletion isn't undone in another cable, or by a wire on just one of its pins" {
  with_server(() => {
    (obc, eps) = (install_grounds("OBC", 1), install_grounds("EPS", 2))
    (first, second) = (add_cable("first"), add_cable("second"))
    wire = join(first, obc.pin("J1.1"), eps.pin("J1.1")).int_at("id")
    delete_wire(wire)
    (cable, far_pin) = each((second, "J1.1"), (first, "J1.2"))
    other = join(cable, obc.pin("J1.1"), eps.pin(far_pin)).int_at("id")

    done = swap_in(add_revision(obc.board_id, "B", ["J1.1 GND passive"]))
    var expected = ["first remake"] + removed_ends(wire, "OBC.J1.1", "EPS.J1.1")
    if cable == second { expected.push("second remake") }
    expect list_in(done) == expected + new_ends(other, "OBC.J1.1", "EPS.{far_pin}")
  })
}

test "a wire is still reported after its boards are deleted, with the rest of its cable's" {
  with_server(() => {
    boards = ["EPS", "Radio", "OBC"].map(name => install_grounds(name, 2))
    (eps, radio, obc, cable) = (boards[0], boards[1], boards[2], add_cable("ground"))
    far = join(cable, eps.pin("J1.1"), radio.pin("J1.1")).int_at("id")
    near = join(cable, eps.pin("J1.2"), obc.pin("J1.1")).int_at("id")
    for id in [far, near] { delete_wire(id) }
    for board in [eps, radio] {
      expect admin().delete("/boards/{board.board_id}").status() == 204
    }

    // Another board of the same name has other pins, so this undoes nothing.
    again = join(cable, install_grounds("EPS", 2).pin("J1.2"), obc.pin("J1.1")).int_at("id")
    delete_wire(again)

    done = swap_in(add_revision(obc.board_id, "B", []))
    expect list_in(done)
      == ["ground remake"]
        + removed_ends(far, "EPS.J1.1", "Radio.J1.1")
        + [near, again].flat_map(id => removed_ends(id, "EPS.J1.2", "OBC.J1.1"))
  })
}

// ## Races and failures

const radio_wire = 2

// The list that reports the grounded boards' wire, if it's deleted before either is swapped.
fn without_ground() -> List<Text> {
  ["ground remake"] + removed_ends(ground_wire, "OBC.J1.1", "EPS.J1.1")
}

// The grounded boards' cable also has a wire between the radio's own pins.
fn wire_grounded_and_radio() -> Grounded {
  (grounded, radio) = (wire_grounded(), install_grounds("Radio", 2))
  expect join(grounded.cable, radio.pin("J1.1"), radio.pin("J1.2")).int_at("id") == radio_wire
  grounded
}

fn race_deletion(next: Recorded, wire_id: Int) -> List<Int> {
  race_swap(next, () => admin().delete("/wires/{wire_id}"))
}

test "a wire that's deleted during its board's swap is reported by that one, or else the next" {
  with_server(() => {
    Grounded { next_obc, next_eps, .. } = wire_grounded_and_radio()
    expect race_deletion(next_obc, ground_wire) == [201, 204]

    (first, second) = (list_in(swap_at(0)), list_in(swap_in(next_eps)))
    if second.is_empty() {
      expect first == without_ground()
    } else {
      expect first == ["ground repin", "{ground_wire} OBC.J1.1 > OBC.J1.2"]
      expect second == ["ground remake"] + removed_ends(ground_wire, "OBC.J1.2", "EPS.J1.1")
    }
  })
}

test "a wire that's deleted as its cable is listed for another board is reported once" {
  with_server(() => {
    Grounded { next_obc, next_eps, .. } = wire_grounded_and_radio()
    expect race_deletion(next_obc, radio_wire) == [201, 204]
    lists = list_in(swap_at(0)) + list_in(swap_in(next_eps))
    (on_obc, on_eps) = ("{ground_wire} OBC.J1.1 > OBC.J1.2", "{ground_wire} EPS.J1.1 > EPS.J1.3")
    removed = removed_ends(radio_wire, "Radio.J1.1", "Radio.J1.2")
    expect lists == ["ground remake", on_obc] + removed + ["ground repin", on_eps]
      or lists == ["ground repin", on_obc, "ground remake", on_eps] + removed
  })
}

test "when both its boards are swapped at once, only one reports a deleted wire" {
  with_server(() => {
    Grounded { next_obc, next_eps, .. } = wire_grounded_and_radio()
    delete_wire(ground_wire)
    expect race(() => swap_in(next_obc), () => swap_in(next_eps)) == [201, 201]
    expect list_in(swap_at(0)) + list_in(swap_at(1)) == without_ground()
  })
}

test "when two leads delete a wire at once, it's reported once" {
  with_server(() => {
    Grounded { next_obc, .. } = wire_grounded_and_radio()
    path = "/wires/{ground_wire}"
    expect race(() => admin().delete(path), () => admin().delete(path)).sorted() == [204, 404]
    expect list_in(swap_in(next_obc)) == without_ground()
  })
}

test "a deleted wire that's wired again during a swap is either carried over or reported" {
  with_server(() => {
    Grounded { next_obc, next_eps, cable, .. } = wire_grounded_and_radio()
    wire = saved_wires()[0]
    delete_wire(ground_wire)
    statuses = race(() => swap_in(next_obc), () => join(cable, wire.b.id, wire.a.id))
    if statuses == [201, 201] {
      id = saved_wires()[1].id
      expect list_in(swap_at(0)) == ["ground repin", "{id} OBC.J1.1 > OBC.J1.2"]
      expect list_in(swap_in(next_eps)) == ["ground repin", "{id} EPS.J1.1 > EPS.J1.3"]
    } else {
      expect statuses == [201, 409]
      expect list_in(swap_at(0)) == without_ground() and list_in(swap_in(next_eps)).is_empty()
    }
  })
}

test "whatever fails, a deletion and a swap that are retried report the wire once" {
  set_time_limit(5m)
  with_server(() => {
    Grounded { next_obc, next_eps, .. } = wire_grounded_and_radio()
    (deleter, swapper) = (
      admin().with_header("idempotency-key", "delete"),
      admin().with_header("idempotency-key", "to B"),
    )
    is_deletion_faulty = each(true, false)
    if is_deletion_faulty { _ = simulate(() => deleter.delete("/wires/{ground_wire}")) }
    delete_wire(ground_wire, deleter)
    if not is_deletion_faulty { _ = simulate(() => swap_in(next_obc, client: swapper)) }

    done = swap_in(next_obc, client: swapper)
    expect list_in(done) == without_ground()
    expect swap_at(0).body == done.body and list_in(swap_in(next_eps)).is_empty()
  })
}
