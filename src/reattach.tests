import random
import ./model
import ./renames { Rename }
import ./samples { pin, place, renames_in, wire }

// Each old pin has a wire to a passive pin of another board. The old pins' ids count from 0, and
// the new ones' from 100.
fn swap_of(old_pins: [Str], new_pins: [Str]) -> Swap {
  Swap {
    board_id: 1,
    pins: List.filled_by(new_pins.size, i => pin(new_pins[i], id: 100 + i)),
    wires: List.filled_by(old_pins.size, i => {
      wire(i, pin(old_pins[i], id: i), pin("J9.{i} FAR passive", id: 200 + i, board_id: 2))
    }),
  }
}

// Where each wire's first end goes, or else each end that's stuck, with its candidates.
fn outcome(swap: Swap) -> List<Text> {
  match plan(swap) {
    :ready(moves) => moves.map(move => place(move.a))
    :blocked(stuck) => stuck.map(end => {
      (["{place(end.from)} {end.problem.name}"] + end.candidates.map(place)).join(" ")
    })
  }
}

test "wires follow their signals to shuffled pins" {
  swap = swap_of(
    ["J1.1 SDA bidirectional 3.3", "J1.2 SCL input 3.3", "J1.3 GND passive"],
    ["J1.1 SCL input 3.3", "J1.2 SDA bidirectional 3.3", "J1.3 EN input", "J2.1 GND passive"],
  )
  expect outcome(swap.splitting([1])) == ["J1.2", "J1.1", "J2.1"]
}

test "a pin with another signal, direction or voltage isn't a home, even in the same place" {
  changed = each("J1.1 tx output 3.3", "J1.1 TX input 3.3", "J1.1 TX output 5", "J1.1 TX output")
  expect outcome(swap_of(["J1.1 TX output 3.3"], [changed])) == ["J1.1 homeless"]
}

test "a homeless wire's report shows the pins that nearly match" {
  swap = swap_of(["J1.1 VCC input 3.3"], ["J1.1 EN input 3.3", "J1.2 VCC input 5"])
  expect plan(swap) is :blocked([end]) and end.near_misses.map(place) == ["J1.2"]
}

test "two matching pins are ambiguous, unless one is in the wire's old place" {
  grounds = ["J1.2 GND passive", "J1.3 GND passive"]
  expect outcome(swap_of(["J1.1 GND passive"], grounds)) == ["J1.1 ambiguous J1.2 J1.3"]
  expect outcome(swap_of(["J1.3 GND passive"], grounds)) == ["J1.3"]
  expect outcome(swap_of(["J1.1 GND passive", "J1.2 GND passive"], grounds)) == ["J1.3", "J1.2"]
}

test "the same number on another connector isn't the wire's old place" {
  grounds = ["J2.1 GND passive", "J1.2 GND passive"]
  expect outcome(swap_of(["J1.1 GND passive"], grounds)) == ["J1.2"]
  expect outcome(swap_of(["J3.1 GND passive"], grounds)) == ["J3.1 ambiguous J2.1 J1.2"]
  expect outcome(swap_of(["J1.1 GND passive"], ["J2.1 GND passive", "J1.1 GND passive"]))
    == ["J1.1"]
}

test "two wires never share the one pin that's left" {
  grounds = ["J1.1 GND passive", "J1.2 GND passive"]
  expect outcome(swap_of(grounds, ["J1.5 GND passive"]))
    == ["J1.1 ambiguous J1.5", "J1.2 ambiguous J1.5"]
  expect outcome(swap_of(grounds, ["J1.2 GND passive"])) == ["J1.1 homeless"]
}

// Every pin is a ground, and each text lists their places.
fn swap_of_grounds(old_places: Str, new_places: Str) -> Swap {
  old_pins = old_places.words().map(at => "{at} GND passive")
  new_pins = new_places.words().map(at => "{at} GND passive")
  swap_of(old_pins.map(text => text[..]), new_pins.map(text => text[..]))
}

test "each ground stays on its own connector, however many others are free" {
  swap = swap_of_grounds("J1.1 J2.1 J3.1 J4.1 J5.1 J6.1", "J7.1 J6.2 J5.3 J4.2 J3.3 J2.2 J1.3")
  expect outcome(swap) == ["J1.3", "J2.2", "J3.3", "J4.2", "J5.3", "J6.2"]
}

test "a connector's own ends come first, and others only see the pins that they leave" {
  expect outcome(swap_of_grounds("J1.1 J2.1", "J2.2")) == ["J1.1 homeless"]
  expect outcome(swap_of_grounds("J1.1 J2.1", "J2.2 J3.1")) == ["J3.1", "J2.2"]
  expect outcome(swap_of_grounds("J1.1 J2.1", "J2.2 J3.1 J3.2")) == ["J1.1 ambiguous J3.1 J3.2"]
}

test "a tie on a connector isn't settled there, or by a pin elsewhere" {
  expect outcome(swap_of_grounds("J1.1", "J1.2 J1.3 J2.1")) == ["J1.1 ambiguous J1.2 J1.3 J2.1"]
  expect outcome(swap_of_grounds("J1.1 J1.2", "J1.3 J2.1"))
    == ["J1.1 ambiguous J1.3 J2.1", "J1.2 ambiguous J1.3 J2.1"]
}

test "both ends move if both are on the board" {
  swap = Swap {
    ..swap_of([], ["J1.1 RX input", "J1.2 TX output"]),
    wires: [wire(1, pin("J1.1 TX output", id: 1), pin("J1.2 RX input", id: 2))],
  }

  expect plan(swap) is :ready([move]) and place(move.a) == "J1.2" and place(move.b) == "J1.1"
}

test "a report has the first ten candidates" {
  swap = Swap {
    ..swap_of(["J1.1 GND passive"], []),
    pins: List.filled_by(11, i => pin("J2.{i} GND passive", id: 100 + i)),
  }

  expect plan(swap) is :blocked([end]) and end.candidates == swap.pins[..10]
}

expect outcome(swap_of([], [])).is_empty()
expect outcome(swap_of(["J1.1 GND passive"], [])) == ["J1.1 homeless"]

// ## Choices

fn Swap.choosing(self, choices: [(Int, Int)]) -> Swap {
  Swap { ..self, choices: Map.of_pairs(copy choices) }
}

test "a choice settles its own wire, and may leave one answer for another" {
  swap = swap_of(["J1.1 GND passive", "J1.2 GND passive"], ["J1.3 GND passive", "J1.4 GND passive"])
  expect outcome(swap.choosing([(0, 101)])) == ["J1.4", "J1.3"]
  expect outcome(swap.choosing([(0, 101), (1, 101)]))
    == ["J1.1 ambiguous J1.3", "J1.2 ambiguous J1.3"]
}

test "a choice comes before a wire that would have stayed" {
  swap = swap_of(["J1.1 GND passive", "J1.2 GND passive"], ["J1.1 GND passive", "J1.2 GND passive"])
  expect outcome(swap.choosing([(1, 100)])) == ["J1.2", "J1.1"]
}

test "a choice can follow a renamed signal, but can't make an unsafe wire" {
  var swap = swap_of(
    ["J1.1 3V3 input 3.3"],
    ["J1.2 VCC input 3.3", "J1.3 VCC input 5", "J1.4 3V3 output 3.3", "J1.5 VCC input"],
  )
  swap.wires[0].b = pin("J9.1 3V3 output 3.3", id: 200, board_id: 2)
  expect outcome(swap.choosing([(0, 100)])) == ["J1.2"]
  expect outcome(swap.choosing([(0, 101)])) == ["J1.1 different_voltages"]
  expect outcome(swap.choosing([(0, 102)])) == ["J1.1 two_outputs"]
  expect outcome(swap.choosing([(0, 103)])) == ["J1.5"]
}

test "a choice of a pin that doesn't exist isn't replaced by a match" {
  swap = swap_of(["J1.1 GND passive"], ["J1.1 GND passive"])
  expect outcome(swap.choosing([(0, 999)])) == ["J1.1 homeless J1.1"]  // The match is only offered.
}

// ## Split plugs

fn Swap.splitting(self, cable_ids: [Int]) -> Swap {
  Swap { ..self, split_cable_ids: Set.of(cable_ids) }
}

test "a split plug blocks the swap, even by a choice, unless its own cable is named" {
  swap = each(
    swap_of_grounds("J1.1 J1.2", "J1.1 J2.1"),
    swap_of_grounds("J1.1 J1.2", "J1.1 J2.1 J1.2").choosing([(1, 101)]),
  )
  expect outcome(swap) == ["J1.1 split_plug J1.1", "J1.2 split_plug J2.1"]
  expect outcome(swap.splitting([2])) == outcome(swap)
  expect outcome(swap.splitting([1])) == ["J1.1", "J2.1"]
}

test "a plug is one cable's ends on one connector of this board" {
  var two_cables = swap_of_grounds("J1.1 J1.2", "J1.1 J2.1")
  two_cables.wires[1].cable_id = 2
  expect outcome(two_cables) == ["J1.1", "J2.1"]

  // Two plugs may become one, and the far ends are on another board's J9.
  expect outcome(swap_of_grounds("J1.1 J9.1", "J1.1 J1.2")) == ["J1.1", "J1.2"]
}

test "an end with no pin doesn't split its plug, and is reported before those that do" {
  old_pins: List<Str> = ["J1.1 TX output", "J1.2 RX input", "J1.3 EN input"]
  expect outcome(swap_of(old_pins, ["J2.1 TX output", "J2.2 RX input"])) == ["J1.3 homeless"]
  expect outcome(swap_of(old_pins, ["J2.1 TX output", "J3.1 RX input"]))
    == ["J1.3 homeless", "J1.1 split_plug J2.1", "J1.2 split_plug J3.1"]
}

test "one wire's two ends can split a plug, even if the wire is unsafe too" {
  swap = Swap {
    ..swap_of([], ["J1.1 RX input", "J2.1 TX output", "J1.2 RX output"]),
    wires: [wire(1, pin("J1.2 TX output", id: 2), pin("J1.1 RX input", id: 1))],
  }

  expect outcome(swap) == ["J1.2 split_plug J2.1", "J1.1 split_plug J1.1"]
  expect plan(swap) is :blocked([_, receiver]) and receiver.near_misses.is_empty()
  expect outcome(swap.choosing([(1, 102)]))
    == ["J1.1 two_outputs J1.1", "J1.2 split_plug J2.1", "J1.1 split_plug J1.2"]
}

// ## Renames

fn Swap.renaming(self, connectors: Str = "", signals: Str = "") -> Swap {
  Swap {
    ..self,
    renames: Renames.checked(renames_in(connectors), renames_in(signals), ends_of(@wires), @pins),
  }
}

test "a renamed signal finds matches and near misses by its new name only" {
  swap = swap_of(["J1.1 EN input"], ["J1.1 EN input", "J1.2 ON input"])
  expect outcome(swap.renaming(signals: "EN>ON")) == ["J1.2"]

  changed = each("J1.3 ON output", "J1.3 ON input 5")
  missed = swap_of(["J1.1 EN input"], ["J1.1 EN input", "J1.2 EN output", changed])
  expect plan(missed.renaming(signals: "EN>ON")) is :blocked([end])
    and end.problem == :homeless
    and end.near_misses.map(place) == ["J1.3"]
}

test "signals are renamed all at once" {
  swap = swap_of(["J1.1 A input", "J1.2 B input"], ["J1.1 A input", "J1.2 B input", "J1.3 C input"])
  expect outcome(swap.renaming(signals: "A>B B>A")) == ["J1.2", "J1.1"]
  expect outcome(swap.renaming(signals: "A>B B>C")) == ["J1.2", "J1.3"]
}

test "signals that become one are rivals for its pins" {
  grounds: List<Str> = ["J1.1 AGND passive", "J1.2 GND passive"]
  expect outcome(swap_of(grounds, ["J1.3 GND passive"]).renaming(signals: "AGND>GND"))
    == ["J1.1 ambiguous J1.3", "J1.2 ambiguous J1.3"]
  expect outcome(
    swap_of(grounds, ["J1.1 GND passive", "J1.3 GND passive"]).renaming(signals: "AGND>GND")
  ) == ["J1.1", "J1.3"]
}

test "a renamed connector's ends look on its successor, first by number" {
  swap = swap_of_grounds("J1.1 J1.2", "J1.1 J1.2 J5.2 J5.3")
  expect outcome(swap.renaming("J1>J5")) == ["J5.3", "J5.2"]
}

test "connectors are renamed all at once" {
  swap = swap_of_grounds("J1.1 J2.1", "J1.1 J2.1 J3.1")
  expect outcome(swap.renaming("J1>J2 J2>J1")) == ["J2.1", "J1.1"]
  expect outcome(swap.renaming("J1>J2 J2>J3")) == ["J2.1", "J3.1"]
}

test "a connector whose name another has taken has no successor" {
  expect outcome(swap_of_grounds("J2.1 J1.2", "J2.1").renaming("J1>J2")) == ["J2.1 homeless"]
  expect outcome(swap_of_grounds("J1.1 J2.2", "J2.1 J2.2 J3.1").renaming("J1>J2"))
    == ["J2.2 ambiguous J2.2 J3.1"]
}

// ## A plain model
// The claims could misread README.md. This reads it a second time, and counts pins by their kinds.

// Each differs from the first in one way.
const kinds: List<Str> = ["TX output 3.3", "RX output 3.3", "TX input 3.3", "TX output"]

// The kinds are of pins J1.0, J1.1 and so on. A choice is of an old pin's number and a new one's.
fn modeled(old_kinds: [Int], new_kinds: [Int], choice: (Int, Int)?) -> List<Text> {
  var settled = Map<Int, Int>()
  if choice is some((from, to)) { settled[from] = to }
  for n, kind in old_kinds {
    if new_kinds.get(n) == kind and not settled.has(n) and not settled.values().has(n) {
      settled[n] = n
    }
  }

  var places = List<Text>(), stuck = List<Text>()
  for n, kind in old_kinds {
    var ends = 0, pins = List<Text>()
    for m, other in old_kinds {
      if other == kind and not settled.has(m) { ends += 1 }
    }

    for m, other in new_kinds {
      if other == kind and not settled.values().has(m) { pins.push("J1.{m}") }
    }

    if settled.get(n) is some(m) {
      places.push("J1.{m}")
    } else if pins.is_empty() {
      stuck.push("J1.{n} homeless")
    } else if pins.size == 1 and ends == 1 {
      places.push(pins[0])
    } else {
      stuck.push("J1.{n} ambiguous {pins.join(" ")}")
    }
  }

  if stuck.is_empty() { places } else { stuck }
}

// Every list of up to three kinds.
fn small_boards() -> List<List<Int>> {
  var boards: List<List<Int>> = [[]]
  for a in 0..kinds.size {
    boards.push([a])
    for b in 0..kinds.size {
      boards.push([a, b])
      for c in 0..kinds.size { boards.push([a, b, c]) }
    }
  }

  boards
}

fn pins_of(board: [Int]) -> List<Text> {
  List.filled_by(board.size, n => "J1.{n} {kinds[board[n]]}")
}

test "every small swap agrees with the model, with no choice or any one" {
  set_time_limit(120s)
  boards = small_boards()
  for before in boards {
    for after in boards {
      (old_pins, new_pins) = (pins_of(before), pins_of(after))
      swap = swap_of(old_pins.map(text => text[..]), new_pins.map(text => text[..]))
      expect outcome(swap) == modeled(before, after, none)
      for from in 0..before.size {
        for to in 0..after.size {
          expect outcome(swap.choosing([(from, 100 + to)])) == modeled(before, after, (from, to))
        }
      }
    }
  }
}

// ## Larger swaps
// These have two connectors, two cables, either end or both on the board, renames and choices.

const contacts: List<Str> = ["J1.1", "J1.2", "J1.3", "J2.1", "J2.2", "J2.3"]

const more_kinds: List<Str> = [
  "TX output 3.3", "RX output 3.3", "TX input 3.3", "TX output", "TX input 5", "GND passive",
]

fn random_pin(edit rng: random.Rng, at: Str, id: Int, board_id: Int = 1) -> Pin {
  pin("{at} {more_kinds[rng.below(more_kinds.size)]}", id, board_id)
}

fn random_renames(edit rng: random.Rng, old_names: [Text], new_names: [Text]) -> List<Rename> {
  var listed = List<Rename>()
  for from in Set.of(old_names) {
    to = rng.choice(new_names) else break
    if to != from and rng.below(4) == 0 { listed.push(Rename { from, to }) }
  }

  listed
}

// The new revision is mostly the old one's pins, with a few exchanged, changed or left out.
fn random_swap(edit rng: random.Rng) -> Swap {
  var old_pins = List<Pin>(), pins = List<Pin>()
  for i, at in contacts { old_pins.push(random_pin(edit rng, at, i)) }

  var sources = copy old_pins
  for _ in 0..rng.below(4) {
    sources.swap(rng.below(contacts.size), rng.below(contacts.size))
  }

  for i, at in old_pins {
    match rng.below(10) {
      0 => {}
      1 => pins.push(random_pin(edit rng, contacts[i], 100 + i))
      else =>
        pins.push(Pin { ..sources[i], id: 100 + i, connector: at.connector, number: at.number })
    }
  }

  // The far board has the same places, so an end there could be taken for one of this board's.
  var wires = List<Wire>()
  rng.shuffle(edit old_pins)
  while old_pins.pop() is some(near) {
    far = random_pin(edit rng, contacts[near.id], 200 + near.id, board_id: 2)
    (a, b) = match rng.below(4) {
      0 => continue
      1 => (near, far)
      2 => (far, near)
      else => (near, old_pins.pop() else break)
    }

    if model.danger(a, b) is none { wires.push(wire(wires.size, a, b, rng.below(2))) }
  }

  var choices = Map<Int, Int>()
  for end in wires.flat_map(each_wire => [each_wire.a, each_wire.b]) {
    to = rng.choice(pins) else break
    if end.board_id == 1 and rng.below(5) == 0 and not choices.values().has(to.id) {
      choices[end.id] = to.id
    }
  }

  signals = random_renames(
    edit rng,
    sources.map(each_pin => each_pin.signal),
    pins.map(each_pin => each_pin.signal),
  )
  connectors = random_renames(edit rng, ["J1", "J2"], pins.map(each_pin => each_pin.connector))
  renamed = Renames.checked(connectors, signals, sources, pins)
  Swap { board_id: 1, pins, wires, choices, renames: renamed }.splitting(
    [0, 1].filter(_ => rng.below(3) == 0)
  )
}

fn as_modeled(planned: Plan) -> model.Outcome {
  match planned {
    :ready(moves) => :carried(moves.map(move => Wire { ..move.wire, a: move.a, b: move.b }))
    :blocked(stuck) => :stuck(stuck.map(end => {
      model.stuck_line(end.wire_id, end.from, end.problem.name, end.candidates, end.near_misses)
    }))
  }
}

test "larger swaps agree with the second model, and end in every way" {
  var rng = random.new(1), endings = Map<Text, Int>()
  for _ in 0..5_000 {
    swap = random_swap(edit rng)
    planned = plan(swap)
    choices = swap.choices.map((from, to) => (from, to))
    extras = model.Extras {
      split_cable_ids: swap.split_cable_ids.keys(),
      connectors: swap.renames.connectors,
      signals: swap.renames.signals,
    }

    expect as_modeled(planned) == model.swap(1, swap.pins, swap.wires, choices, extras)
    endings.increment(if planned is :blocked([end, ..]) { end.problem.name } else { "ready" })
  }

  expect endings.size == 1 + Problem.all.size and endings.values().all(count => count >= 50)
}
