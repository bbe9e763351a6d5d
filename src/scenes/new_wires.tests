// A new wire is reported to the workshop once.
import sql
import /src/main { with_old_database, with_server }
import ./helpers/clients { admin, race }
import ./helpers/records { add_revision, delete_wire, install, install_grounds, join, saved_wires }
import ./helpers/setups {
  Powered, add_layout, install_computer, power_cable, spare_cable, wire_powered, wire_up,
}
import ./helpers/swapping {
  Asked, list_in, new_ends, preview, race_swap, removed_ends, renaming, swap_at, swap_in, try_swap,
}

with main

test "a wire that goes to another cable is taken out of the one, and put into the other" {
  with_server(() => {
    Powered { a, b, c, obc, .. } = wire_powered()
    delete_wire(1)
    expect wire_up(spare_cable, a, obc, 1) == 3

    (previewed, done) = (preview(b), swap_in(b))
    for reply in [previewed, done] {
      expect list_in(reply)
        == ["Power remake"]
          + removed_ends(1, "EPS.J1.1", "OBC.J4.1")
          + ["Spare remake"]
          + new_ends(3, "EPS.J1.1", "OBC.J4.1")
      expect reply.json_at("cables.1.changes.0.from") == "null"
    }

    expect try_swap(c) == ["Power keep", "Spare keep"]
    expect admin().get("/swaps/{done.int_at("id")}").body == done.body
  })
}

// Retires the supply's wire in a swap to B, and records it again as wire 3.
fn record_supply_again() -> Powered {
  powered = wire_powered()
  expect swap_in(powered.b, Asked { retired: [1] }).status() == 201
  expect wire_up(power_cable, powered.b, powered.obc, 1) == 3
  powered
}

test "a wire that's retired and recorded again is put in at its place after the swap" {
  with_server(() => {
    Powered { b, d, obc, .. } = record_supply_again()
    id = each(3, 4)
    if id == 4 {
      delete_wire(3)
      expect wire_up(power_cable, b, obc, 1) == 4
    }

    done = swap_in(d)
    expect list_in(done)
      == ["Power remake", "2 EPS.J1.2 > EPS.J1.1"] + new_ends(id, "EPS.J1.2", "OBC.J4.1")
  })
}

test "a new wire that's deleted or retired is only taken out" {
  with_server(() => {
    d = record_supply_again().d
    var retired = List<Int>()
    if each(true, false) { retired.push(3) } else { delete_wire(3) }
    expect list_in(swap_in(d, Asked { retired }))
      == ["Power remake", "2 EPS.J1.2 > EPS.J1.1"] + removed_ends(3, "EPS.J1.1", "OBC.J4.1")
  })
}

test "a wire to a board that's deleted and recorded again is taken out, and then put in" {
  with_server(() => {
    Powered { a, b, obc, .. } = wire_powered()
    for id in 1..=2 { delete_wire(id) }
    expect admin().delete("/boards/{obc.board_id}").status() == 204
    expect wire_up(power_cable, a, install_computer(), 1) == 3

    done = swap_in(b)
    expect list_in(done)
      == ["Power remake"]
        + [1, 2].flat_map(n => removed_ends(n, "EPS.J1.{n}", "OBC.J4.{n}"))
        + new_ends(3, "EPS.J1.1", "OBC.J4.1")
  })
}

test "a listed cable's wire is new wherever its ends are, unless it undoes a deletion" {
  with_server(() => {
    Powered { b, c, obc, .. } = wire_powered()
    expect try_swap(b) == ["Power keep"]
    delete_wire(1)
    expect wire_up(power_cable, b, obc, 1) == 3 and wire_up(spare_cable, b, obc, 3) == 4
    expect try_swap(c) == ["Power keep", "Spare keep"]

    third = install("CAM", ["J7.1 NC passive", "J7.2 NC passive"])
    expect join(power_cable, third.pin("J7.1"), third.pin("J7.2")).int_at("id") == 5
    done = swap_in(b)
    expect list_in(done) == ["Power remake"] + new_ends(5, "CAM.J7.1", "CAM.J7.2") + ["Spare keep"]
  })
}

test "a new wire waits through a refused swap, and one that doesn't list its cable" {
  with_server(() => {
    Powered { a, c, .. } = record_supply_again()
    expect try_swap(add_revision(a.board_id, "E", [])) == ["2 homeless", "3 homeless"]
    expect try_swap(add_revision(install("CAM", []).board_id, "B", [])).is_empty()
    expect try_swap(c) == ["Power remake"] + new_ends(3, "EPS.J1.1", "OBC.J4.1")
  })
}

test "a cable is relabeled for a new wire's end, as for any other" {
  with_server(() => {
    Powered { b, obc, .. } = wire_powered()
    expect swap_in(b, Asked { retired: [1, 2] }).status() == 201
    expect wire_up(power_cable, b, obc, 2) == 3
    expect try_swap(add_layout(b.board_id, "J5 GND"), renaming("J1>J5"))
      == ["Power remake"] + new_ends(3, "EPS.J5.1", "OBC.J4.2") + ["relabel J1>J5"]
  })
}

test "a new wire can split a plug" {
  with_server(() => {
    Powered { b, obc, .. } = wire_powered()
    expect swap_in(b).status() == 201 and wire_up(power_cable, b, obc, 3) == 3
    next = add_revision(b.board_id, "E", [
      "J1.1 3V3 output 3.3",
      "J1.2 GND passive",
      "J2.1 EN bidirectional",
    ])
    expect try_swap(next) == ["1 split_plug J1.1", "2 split_plug J1.2", "3 split_plug J2.1"]
    expect try_swap(next, Asked { split_cable_ids: [power_cable] })
      == ["Power remake"] + new_ends(3, "EPS.J2.1", "OBC.J4.3")
  })
}

// This is the limit that README.md gives.
test "a retired wire isn't new if it's recorded again in a cable that has never been listed" {
  with_server(() => {
    Powered { b, c, obc, .. } = wire_powered()
    expect swap_in(b, Asked { retired: [1] }).status() == 201
    expect wire_up(spare_cable, b, obc, 1) == 3
    expect try_swap(c) == ["Power keep", "Spare keep"]
  })
}

test "after an upgrade, earlier lists count, and no earlier wire is new" {
  inserts: List<Sql> = [
    """
      insert into board (name, subsystem) values ('OBC', 'bus');
      insert into revision (board_id, label) values (1, 'A');
      insert into connector (revision_id, name, part) values (1, 'J1', 'PicoBlade');
      insert into pin (connector_id, number, signal, direction)
        select 1, n, 'GND', 'passive' from generate_series(1, 8) n;
      update board set installed_revision_id = 1;
      insert into cable (name) values ('listed'), ('unlisted');
      insert into wire (cable_id, a_pin_id, b_pin_id) values (1, 1, 2)
      """,
    """
      insert into swap (board_id, from_revision_id, to_revision_id, account_id, cables) values
        (1, 1, 1, 1, '[]'),
        (1, 1, 1, 1, '[\{"cable_id":9,"cable":"gone","action":"keep","changes":[]},
          \{"cable_id":1,"cable":"listed","action":"keep","changes":[]}]')
      """,
  ]
  with_old_database(22, inserts, () => {
    expect join(1, 3, 4).status() == 201 and join(2, 5, 6).status() == 201
    expect try_swap(add_layout(1, "J1 GND GND GND GND GND GND"))
      == ["listed remake"] + new_ends(2, "OBC.J1.3", "OBC.J1.4") + ["unlisted keep"]
  })
}

// ## Races and failures

// The list's lines for Power's first two wires, in a swap to D.
const traded: List<Text> = ["1 EPS.J1.1 > EPS.J1.2", "2 EPS.J1.2 > EPS.J1.1"]

test "a new wire that's recorded during a swap is reported by that one, or else the next" {
  with_server(() => {
    Powered { b, c, d, obc, .. } = wire_powered()
    expect swap_in(b).status() == 201
    third = install_grounds("CAM", 1)
    statuses = race_swap(c, () => join(power_cable, obc.pin("J4.3"), third.pin("J1.1")))
    expect statuses == [201, 201]

    new = new_ends(saved_wires()[2].id, "OBC.J4.3", "CAM.J1.1")
    lists = list_in(swap_at(0)) + list_in(swap_in(d))
    expect lists == ["Power remake"] + new + ["Power repin"] + traded
      or lists == ["Power keep", "Power remake"] + traded + new
  })
}

// The swap takes out the deleted wire, so either order makes the other one new.
test "a wire that's recorded as its cable is first listed is new, if a deleted one was waiting" {
  with_server(() => {
    Powered { b, c, obc, .. } = wire_powered()
    delete_wire(1)
    third = install_grounds("CAM", 1)
    expect race_swap(b, () => join(power_cable, obc.pin("J4.3"), third.pin("J1.1"))) == [201, 201]

    new = new_ends(saved_wires()[1].id, "OBC.J4.3", "CAM.J1.1")
    removed = removed_ends(1, "EPS.J1.1", "OBC.J4.1")
    lists = list_in(swap_at(0)) + list_in(swap_in(c))
    expect lists == ["Power remake"] + removed + new + ["Power keep"]
      or lists == ["Power remake"] + removed + ["Power remake"] + new
  })
}

test "a new wire that's deleted and wired again during a swap is put in once" {
  with_server(() => {
    Powered { b, c, d, obc, .. } = wire_powered()
    expect swap_in(b).status() == 201
    (near, far) = (obc.pin("J4.3"), install_grounds("CAM", 1).pin("J1.1"))
    delete_wire(join(power_cable, near, far).int_at("id"))
    expect race_swap(c, () => join(power_cable, near, far)) == [201, 201]

    new = new_ends(saved_wires()[2].id, "OBC.J4.3", "CAM.J1.1")
    removed = removed_ends(3, "OBC.J4.3", "CAM.J1.1")
    lists = list_in(swap_at(0)) + list_in(swap_in(d))
    expect lists == ["Power remake"] + new + ["Power repin"] + traded
      or lists == ["Power remake"] + removed + ["Power remake"] + traded + new
  })
}

test "when both its boards are swapped at once, only one reports a new wire" {
  with_server(() => {
    Powered { c, obc, .. } = record_supply_again()
    next_obc = add_revision(obc.board_id, "B", ["J4.1 3V3 input 3.3", "J4.2 GND passive"])
    expect race(() => swap_in(c), () => swap_in(next_obc)) == [201, 201]
    expect list_in(swap_at(1)) == ["Power remake"] + new_ends(3, "EPS.J1.1", "OBC.J4.1")
    expect list_in(swap_at(0)) == ["Power keep"]
  })
}

test "whatever fails, a swap that's retried reports a new wire once" {
  set_time_limit(5m)
  with_server(() => {
    Powered { b, c, .. } = record_supply_again()
    lead = admin().with_header("idempotency-key", "to C")
    _ = simulate(() => swap_in(c, client: lead))

    done = swap_in(c, client: lead)
    expect list_in(done) == ["Power remake"] + new_ends(3, "EPS.J1.1", "OBC.J4.1")
    expect swap_at(0).body == done.body and list_in(swap_in(b)) == ["Power keep"]
  })
}
