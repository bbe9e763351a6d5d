// A slow, plain version of README.md's "How a swap decides", for tests to compare with. It calls
// none of the program's functions, and sorts pins into kinds where the planner searches for them.
import ./renames { Rename }
import ./wiring { Pin, Wire }
import ./workshop { Action, Change, Job, Place }

// The wires as they end up, or else a line for each end that's stuck.
pub type Outcome = carried(List<Wire>) | stuck(List<Text>)

pub fn stuck_line(wire_id: Int, from: Pin, problem: Str, candidates: [Pin], near: [Pin]) -> Text {
  "wire {wire_id} on pin {from.id}: {problem} {ids_of(candidates)} {ids_of(near)}"
}

fn ids_of(pins: [Pin]) -> List<Int> { pins.map(pin => pin.id) }

fn kind(pin: Pin) -> Text {
  "{pin.signal} {pin.direction.name} {pin.volts.map(volts => volts.text()) else "undeclared"}"
}

// Returns why a wire can't join these pins, in the API's words.
pub fn danger(a: Pin, b: Pin) -> Text? {
  declared = Set.of([a, b].filter_map(pin => pin.volts.map(volts => volts.text())))
  if declared.size == 2 { return "different_voltages" }
  if [a, b].all(pin => pin.direction is :output) { "two_outputs" } else { none }
}

// What the lead may say besides choices and retirements.
pub data Extras {
  split_cable_ids: List<Int> = [],
  connectors: List<Rename> = [],
  signals: List<Rename> = [],
}

pub fn can_rename(extras: Extras, old_pins: [Pin], new_pins: [Pin]) -> Bool {
  connectors_apply = extras.connectors.all(rename => {
    rename.from != rename.to
      and old_pins.any(pin => pin.connector == rename.from)
      and new_pins.any(pin => pin.connector == rename.to)
      and extras.connectors.count(other => other.from == rename.from or other.to == rename.to) == 1
  })

  connectors_apply and extras.signals.all(rename => {
    rename.from != rename.to
      and old_pins.any(pin => pin.signal == rename.from)
      and new_pins.any(pin => pin.signal == rename.to)
      and extras.signals.count(other => other.from == rename.from) == 1
  })
}

// Returns the old connector that a new one succeeds. The planner looks the other way.
fn Extras.predecessor(self, connector: Str) -> Text? {
  if @connectors.filter(rename => rename.to == connector) is [only] { return only.from }
  if @connectors.any(rename => rename.from == connector) { none } else { connector }
}

// Returns the pins of an old connector's successor.
fn Extras.pins_after(self, connector: Str, pins: [Pin]) -> List<Pin> {
  pins.filter(pin => @predecessor(pin.connector) == connector)
}

// An end on the board, with its signal as the new revision calls it.
pub fn Extras.translated(self, end: Pin) -> Pin {
  new_names = Map.of(@signals, rename => (rename.from, rename.to))
  Pin { ..end, signal: new_names.get(end.signal) else end.signal }
}

// `choices` are of an old pin's id and a new one's, and have to apply.
pub fn swap(
  board_id: Int,
  pins: [Pin],
  wires: [Wire],
  choices: [(Int, Int)],
  extras: Extras,
) -> Outcome {
  ends = wires.flat_map(wire => [wire.a, wire.b]).map(end => {
    if end.board_id == board_id { extras.translated(end) } else { end }
  })

  var homes = Map.of(ends.filter(end => end.board_id != board_id), end => (end.id, end))
  for (from, to) in choices {
    homes[from] = pins.first_where(pin => pin.id == to) else panic("that pin is in the revision")
  }

  for end in ends {
    for pin in extras.pins_after(end.connector, pins) {
      is_same = (pin.number, kind(pin)) == (end.number, kind(end))
      if is_same and not homes.has(end.id) and not homes.values().has(pin) { homes[end.id] = pin }
    }
  }

  loose = ends.filter(end => not homes.has(end.id))
  for (connector, its_kind), its_ends in loose.group_by(end => (copy end.connector, kind(end))) {
    there = extras.pins_after(connector, pins)
      .filter(pin => kind(pin) == its_kind and not homes.values().has(pin))
    if its_ends is [end] and there is [pin] { homes[end.id] = pin }
  }

  left = pins.filter(pin => not homes.values().has(pin))
  left_by_kind = left.group_by(kind)
  for its_kind, its_ends in ends.filter(end => not homes.has(end.id)).group_by(kind) {
    if its_ends is [end] and left_by_kind.get(its_kind) is some([pin]) { homes[end.id] = pin }
  }

  var carried = List<Wire>(), stuck = List<Text>()
  for wire in wires {
    if homes.get(wire.a.id) is some(a) and homes.get(wire.b.id) is some(b) {
      carried.push(Wire { ..wire, a, b })
      chosen = if choices.any(((from, _)) => from == wire.a.id) { wire.a } else { wire.b }
      if danger(a, b) is some(problem) {
        stuck.push(report(wire, extras.translated(chosen), problem, left))
      }
    }

    for end in [wire.a, wire.b].map(each_end => extras.translated(each_end)) {
      if homes.has(end.id) { continue }
      problem = if left_by_kind.has(kind(end)) { "ambiguous" } else { "homeless" }
      stuck.push(report(wire, end, problem, left))
    }
  }

  var placed = List<(Wire, Pin, Pin)>(), landed_on = Map<(Int, Text), Set<Text>>()
  for wire in wires.sorted_by(each_wire => each_wire.id) {
    for end in [wire.a, wire.b].filter(each_end => each_end.board_id == board_id) {
      home = homes.get(end.id) else continue
      placed.push((wire, end, home))
      landed_on.get_or_insert((wire.cable_id, end.connector), Set()).add(home.connector)
    }
  }

  for (wire, end, home) in placed {
    is_split = landed_on[(wire.cable_id, end.connector)].size > 1
    if is_split and not extras.split_cable_ids.has(wire.cable_id) {
      stuck.push(stuck_line(wire.id, end, "split_plug", [home], []))
    }
  }

  if stuck.is_empty() { :carried(carried) } else { :stuck(stuck) }
}

fn report(wire: Wire, end: Pin, problem: Str, left: [Pin]) -> Text {
  candidates = left.filter(pin => kind(pin) == kind(end))
  near = left.filter(pin => pin.signal == end.signal and kind(pin) != kind(end))
  stuck_line(wire.id, end, problem, candidates.first_items(10), near.first_items(10))
}

// ## The workshop's list

fn contact(pin: Pin) -> Place {
  Pin { board, connector, part, number, signal, .. } = pin
  Place { board, connector, part, number, signal }
}

fn change(wire: Wire, from: Pin?, to: Pin?) -> Change {
  Change { wire_id: wire.id, from: from.map(contact), to: to.map(contact) }
}

pub fn is_on(wire: Wire, board_id: Int) -> Bool {
  wire.a.board_id == board_id or wire.b.board_id == board_id
}

// A deletion is undone by the same two pins, either way round, in the same cable.
pub fn undoes(new: Wire, gone: Wire) -> Bool {
  new.cable_id == gone.cable_id and Set.of([new.a.id, new.b.id]) == Set.of([gone.a.id, gone.b.id])
}

// Whether a wire that's being recorded is new. `new_ids` has those that still are, even if deleted.
pub fn is_new(wire: Wire, listed_cable_ids: Set<Int>, deleted: [Wire], new_ids: Set<Int>) -> Bool {
  if deleted.first_where(gone => undoes(wire, gone)) is some(undone) {
    return new_ids.has(undone.id)
  }

  pin_ids = Set.of(deleted.flat_map(gone => [gone.a.id, gone.b.id]))
  listed_cable_ids.has(wire.cable_id)
    or deleted.any(gone => gone.cable_id == wire.cable_id)
    or pin_ids.has(wire.a.id)
    or pin_ids.has(wire.b.id)
}

// A swap reports the deleted wires that had an end on its board, and those in a cable that it lists
// anyway. It lists a cable for any wire on the board, even a deleted one.
pub fn to_report(board_id: Int, on_board: [Wire], deleted: [Wire]) -> List<Wire> {
  listed = (on_board + deleted.filter(gone => is_on(gone, board_id))).map(wire => wire.cable_id)
  deleted.filter(gone => listed.has(gone.cable_id)).sorted_by(gone => gone.id)
}

// Compares a board's wires before a swap with all the wires after it. The jobs are in the order of
// their cables' names.
pub fn jobs(
  board_id: Int,
  before: [Wire],
  after: [Wire],
  new_ids: Set<Int>,
  extras: Extras,
) -> List<Job> {
  // For each new connector, the cables and the old connectors that its ends come from.
  var sources = Map<Text, List<(Int, Text)>>()
  for wire in before {
    now = after.first_where(other => other.id == wire.id) else continue
    for (from, to) in [(wire.a, now.a), (wire.b, now.b)] {
      if from.board_id != board_id { continue }
      sources.get_or_insert(to.connector, []).push((wire.cable_id, from.connector))
    }
  }

  var listed = List<Job>()
  for cable, its_wires in before.group_by(wire => copy wire.cable) {
    var moved = List<Change>(), removed = List<Change>(), has_new_plug = false
    var paths = Set<(Text, Text)>()
    for wire in its_wires {
      now = after.first_where(other => other.id == wire.id) else {
        for end in [wire.a, wire.b] { removed.push(change(wire, end, none)) }
        continue
      }

      for (from, to) in [(wire.a, now.a), (wire.b, now.b)] {
        if from.board_id != board_id { continue }
        paths.add((from.connector, to.connector))
        if new_ids.has(wire.id) { continue }

        others = sources[to.connector].filter(source => source.0 != wire.cable_id)
        is_new_plug = extras.predecessor(to.connector) != from.connector
          or from.part != to.part
          or others.any(source => source.1 != from.connector)
        if is_new_plug { has_new_plug = true }
        if is_new_plug or from.number != to.number { moved.push(change(wire, from, to)) }
      }
    }

    new = after
      .filter(wire => wire.cable == cable and new_ids.has(wire.id))
      .flat_map(wire => [wire.a, wire.b].map(end => change(wire, none, end)))

    var action = Action.keep
    if not moved.is_empty() { action = :repin }
    if has_new_plug or not removed.is_empty() or not new.is_empty() { action = :remake }
    relabel = extras.connectors.filter(rename => paths.has((rename.from, rename.to)))
    cable_id = its_wires[0].cable_id
    listed.push(Job { cable_id, cable, action, changes: moved + removed + new, relabel })
  }

  listed.sorted_by(job => job.cable[..])
}
