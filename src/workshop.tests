import ./renames { Renames }
import ./samples { pin, renames_in, wire }

// A wire whose first end goes from one place to another.
fn moved(id: Int, from: Str, to: Str, cable_id: Int = 1) -> Move {
  far = pin("J9.{id} GND passive", board_id: 2)
  Move {
    wire: wire(id, pin("{from} GND passive"), far, cable_id),
    a: pin("{to} GND passive"),
    b: far,
  }
}

// The list for a swap of board 1.
fn list_for(moves: [Move], retired: [Wire] = [], new: [Wire] = [], renamed: Str = "") -> List<Job> {
  pins = [1, 2, 3, 9].map(n => pin("J{n}.1 GND passive"))
  swap = PlannedSwap {
    board_id: 1,
    from_revision_id: 1,
    to_revision_id: 2,
    moves,
    retired,
    renames: Renames.checked(renames_in(renamed), [], pins, pins),
  }

  jobs(swap, [], new)
}

fn actions(moves: [Move]) -> List<Action> { list_for(moves).map(job => job.action) }

expect actions([]).is_empty()
expect actions([moved(1, "J1.1", "J1.1")]) == [:keep]
expect actions([moved(1, "J1.1", "J1.2")]) == [:repin]
expect actions([moved(1, "J1.1", "J2.1")]) == [:remake]

test "a connector of another part needs a new cable, though its pins are the same" {
  var move = moved(1, "J1.1", "J1.1")
  move.a.part = "Gecko"
  expect actions([move]) == [:remake]
}

test "either end of a wire counts" {
  (to, action) = each(("J9.7", Action.repin), ("J8.1", Action.remake))
  move = Move { ..moved(1, "J1.1", "J1.1"), b: pin("{to} GND passive", board_id: 2) }
  expect list_for([move]) is [job] and job.action == action and job.changes.size == 1
}

test "each cable is listed once, with the most work that any of its wires needs" {
  listed = list_for([
    moved(1, "J1.1", "J1.1", cable_id: 3),
    moved(2, "J2.1", "J2.2", cable_id: 2),
    moved(3, "J3.1", "J3.1", cable_id: 1),
    moved(4, "J1.2", "J1.3", cable_id: 3),
    moved(5, "J2.2", "J4.1", cable_id: 2),
  ])
  expect listed.map(job => "{job.cable} {job.action.name}")
    == ["cable 1 keep", "cable 2 remake", "cable 3 repin"]
  expect listed.map(job => job.changes.map(change => change.wire_id)) == [[], [2, 5], [4]]
  expect listed[2].changes[0].from?.number == "2" and listed[2].changes[0].to?.number == "3"
}

test "a cable that loses a wire is remade, even if that was its only one" {
  retired = [moved(2, "J1.2", "J1.2").wire, moved(3, "J2.1", "J2.1", cable_id: 2).wire]
  listed = list_for([moved(1, "J1.1", "J1.1"), moved(4, "J3.1", "J3.1", cable_id: 3)], retired)
  expect listed.map(job => job.action) == [:remake, :remake, :keep]
  expect listed[0].changes.map(change => (change.from?.connector else "null", change.to is none))
    == [("J1", true), ("J9", true)]
}

// ## Renamed connectors

test "a plug only fits its successor, and is only relabeled if it goes there" {
  (from, to, action, labels) = each(
    ("J1.1", "J2.1", Action.keep, "J1>J2"),
    ("J1.1", "J2.2", Action.repin, "J1>J2"),
    ("J1.1", "J1.1", Action.remake, ""),
    ("J2.1", "J2.1", Action.remake, ""),
    ("J3.1", "J2.1", Action.remake, ""),
    ("J3.1", "J3.1", Action.keep, ""),
  )
  expect list_for([moved(1, from, to)], renamed: "J1>J2") is [job]
    and job.action == action
    and job.relabel == renames_in(labels)
}

test "a rename leaves another board's connector of that name alone" {
  expect list_for([moved(1, "J1.1", "J1.1")], renamed: each("J9>J2", "J2>J9")) is [job]
    and job.action == :keep
    and job.relabel.is_empty()
}

test "a plug only has to be remade for another cable's end from another connector" {
  (other, actions_then) = each(
    (moved(2, "J2.1", "J1.2", cable_id: 2), "remake remake"),
    (moved(2, "J1.3", "J1.2", cable_id: 2), "keep repin"),
    (moved(2, "J2.1", "J9.1", cable_id: 2), "keep remake"),  // The far board has a J9 too.
  )
  listed = list_for([moved(1, "J1.1", "J1.1"), other])
  expect listed.map(job => job.action.name).join(" ") == actions_then
}

test "an end isn't listed for its own cable's end, or a retired one" {
  moves = [moved(1, "J1.1", "J1.1"), moved(2, "J2.1", "J1.2")]
  listed = list_for(moves, [moved(3, "J3.1", "J1.3", cable_id: 2).wire])
  expect listed[0].changes.map(change => change.wire_id) == [2]
}

test "a plug that follows its renamed connector is remade if a new wire's end joins it there" {
  new = moved(2, "J2.2", "J2.2", cable_id: 2)
  listed = list_for([moved(1, "J1.1", "J2.1"), new], new: [new.wire], renamed: "J1>J2")
  expect listed.map(job => (job.action, job.changes.size)) == [(:remake, 1), (:remake, 2)]
  expect listed[0].relabel == renames_in("J1>J2")
}

test "a cable's labels come once each, in the order sent, and not from its retired wires" {
  moves = [moved(1, "J1.1", "J2.1"), moved(2, "J1.2", "J2.2"), moved(3, "J2.1", "J3.1")]
  retired = [moved(4, "J3.1", "J1.1").wire]
  expect list_for(moves, retired, renamed: "J2>J3 J3>J1 J1>J2") is [job]
    and job.relabel == renames_in("J2>J3 J1>J2")
}
