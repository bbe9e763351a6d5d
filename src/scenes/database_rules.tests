// The database's own rules, tried by statements that no route would send.
import sql
import server/db
import server/test_db
import /src/main { with_server }
import ./helpers/clients { add_member }
import ./helpers/records {
  add_cable, add_revision, install, installed_on, join, listed_wires, refusal_of,
}
import ./helpers/swapping { swap_in }

with main

test "the database refuses a write that breaks a rule, whoever sends it" {
  with_server(() => {
    // Pins are numbered from 1, in this order.
    eps = install("EPS", [
      "J1.1 GND passive", "J1.2 GND passive", "J1.3 GND passive",
      "J1.4 5V output 5", "J1.5 VCC input 3.3", "J1.6 TX output",
    ])
    _ = add_revision(eps.board_id, "B", ["J1.1 GND passive"])
    expect join(add_cable("ground"), 1, 2).status() == 201

    cases: List<(Sql, Text)> = [
      ("insert into wire values (9, 1, 1, 3)", "wire_a_pin_id_key"),
      ("insert into wire values (9, 1, 3, 2)", "wire_b_pin_id_key"),
      ("insert into wire values (9, 1, 2, 3)", "pin_holds_one_wire"),
      ("insert into wire values (9, 1, 3, 1)", "pin_holds_one_wire"),
      ("insert into wire values (9, 1, 3, 3)", "wire_check"),
      ("insert into wire values (9, 1, 3, 99)", "wire_b_pin_id_fkey"),
      ("delete from pin where id = 1", "wire_a_pin_id_fkey"),
      ("insert into wire values (9, 1, 7, 3)", "end_a_is_installed"),
      ("insert into wire values (9, 1, 3, 7)", "end_b_is_installed"),
      ("update board set installed_revision_id = 2", "_is_installed"),
      ("insert into wire values (9, 1, 4, 5)", "wire_is_safe"),
      ("update wire set a_pin_id = 4, b_pin_id = 6", "wire_is_safe"),
      ("update pin set signal = 'SDA' where id = 1", "pin_is_only_corrected"),
      ("update pin set number = '9', volts = 0 where id = 1", "pin_is_only_corrected"),
      ("update pin set connector_id = 2 where id = 3", "pin_is_only_corrected"),
      ("update pin set id = 99 where id = 3", "pin_is_only_corrected"),
      ("update connector set part = 'Gecko'", "connector_is_final"),
      ("update revision set label = 'C' where id = 1", "revision_is_final"),
      ("update account set token_hash = sha256('x') where id = 1", "admin_has_no_stored_token"),
    ]
    for (statement, rule) in cases {
      expect refusal_of(statement) is some(refusal) and refusal.contains(rule)
    }

    expect listed_wires() == ["EPS.J1.1 EPS.J1.2"]
    expect refusal_of("insert into wire values (9, 1, 5, 6)") is none
  })
}

test "the database lets a pin's voltage and direction change, unless its wire would be unsafe" {
  with_server(() => {
    _ = install("EPS", ["J1.1 5V output 5", "J1.2 VIN input 5"])
    (a, b) = each((1, 2), (2, 1))
    expect join(add_cable("loop"), a, b).status() == 201

    unsafe: List<Sql> = [
      "update pin set volts = 3.3 where id = 2",
      "update pin set direction = 'output' where id = 2",
    ]
    for statement in unsafe {
      expect refusal_of(statement) is some(refusal) and refusal.contains("wire_is_safe")
    }

    expect refusal_of("update pin set volts = null, direction = 'passive' where id = 2") is none
  })
}

// Records a swap without the route, and installs revision 2 on board 1. It returns as `refusal_of`.
fn swap_by_hand(board_id: Int, from: Int, to: Int, account_id: Int) -> Text? {
  with db.Pool = db.new_pool(), db.Db = test_db.of_scene() {
    db.transaction(tx => {
      tx.execute("""
        insert into swap (board_id, from_revision_id, to_revision_id, account_id, cables)
        values ({board_id}, {from}, {to}, {account_id}, '[]')
        """)
      tx.execute("update board set installed_revision_id = 2 where id = 1")
    }) catch e {
      return e.operator_message()
    }
  }

  none
}

test "the database keeps each swap, and only lets an integration lead's change a revision" {
  with_server(() => {
    // Boards, revisions and accounts are numbered from 1, in this order.
    obc = install("OBC", [])
    (b, c) = (add_revision(obc.board_id, "B", []), add_revision(obc.board_id, "C", []))
    _ = install("EPS", [])
    _ = add_member("amani", :subsystem_lead)
    expect swap_in(b).status() == 201 and swap_in(obc).status() == 201

    // The first of those swaps was from 1 to 2, but it isn't the newest.
    cases: List<(Sql, Text)> = [
      ("update board set installed_revision_id = 2 where id = 1", "revision_changes_by_swap"),
      ("update board set installed_revision_id = null", "revision_changes_by_swap"),
      ("update swap set cables = '[]'", "swap_is_final"),
      ("delete from swap where id = 1", "swap_is_kept"),
    ]
    for (statement, rule) in cases {
      expect refusal_of(statement) is some(refusal) and refusal.contains(rule)
    }

    // Each of these is wrong in one way.
    for (board, from, to, account) in [
      (2, 1, 2, 1),
      (1, c.id, 2, 1),
      (1, 1, c.id, 1),
      (1, 1, 2, 2),
    ] {
      expect swap_by_hand(board, from, to, account) is some(refusal)
        and refusal.contains("revision_changes_by_swap")
    }

    expect installed_on(obc.board_id) == obc.id
    expect refusal_of("update board set subsystem = 'data'") is none
    expect swap_by_hand(1, 1, 2, 1) is none and installed_on(obc.board_id) == b.id
  })
}
