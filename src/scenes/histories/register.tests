// What the server should hold and reply, going by model.tests. It only calls the server to record
// boards and cables, for their ids.
import /src/model { Extras }
import /src/renames { Rename }
import /src/samples
import /src/scenes/helpers/records {
  Recorded, add_board, add_cable, add_revision, correct, delete_wire,
}
import /src/scenes/helpers/swapping { Asked }
import /src/wiring { Pin, Wire }
import /src/workshop
import ./steps { Adapted, Choices, Few, Nth, SentVolts, Step, SwapStep }

// Every board has these revisions, each with its connectors' part and its pins.
const pinouts: List<(Str, List<Str>)> = [
  (
    "PicoBlade",
    ["J1.0 IO output 3.3", "J1.1 IO input 3.3", "J1.2 GND passive", "J2.0 GND passive"],
  ),
  (
    "PicoBlade",
    ["J1.0 GND passive", "J1.1 IO output 3.3", "J1.2 IO input 3.3", "J2.0 GND passive"],
  ),
  ("PicoBlade", ["J1.0 GND passive", "J1.1 GND passive", "J1.2 IO input 5", "J2.2 IO output 3.3"]),
  ("Gecko", ["J1.0 IO output 3.3", "J1.1 IO input 3.3", "J1.2 GND passive", "J2.0 IO input"]),

  // Only an adapted swap goes to these, which have other names.
  (
    "PicoBlade",
    ["J1.0 IO output 3.3", "J1.1 IO input 3.3", "J1.2 RTN passive", "J2.0 RTN passive"],
  ),
  (
    "PicoBlade",
    ["J2.0 IO output 3.3", "J2.1 IO input 3.3", "J2.2 GND passive", "J1.0 GND passive"],
  ),
]

const plain_pinouts = 4

// A revision, with its pins as the test wrote them. Only their ids come from the server.
pub data Pinout { recorded: Recorded, pins: List<Pin> }

fn add_pinout(board_id: Int, board: Str, index: Int) -> Pinout {
  (part, texts) = pinouts[index]
  recorded = add_revision(board_id, "{index}", texts, part)
  pins = texts.map(text => {
    pin = samples.pin(text, board_id: board_id)
    Pin { ..pin, id: recorded.pin(samples.place(pin)), board, revision_id: recorded.id, part }
  })

  Pinout { recorded, pins }
}

pub data Register {
  pinouts: List<List<Pinout>> = [],  // For each board.
  installed: List<Pinout> = [],
  cables: List<(Int, Text)> = [],
  wires: List<Wire> = [],
  deleted: List<Wire> = [],   // Those that are still to be reported.
  new_ids: Set<Int> = Set(),  // Of those wires and these, the ones that are new.
  listed_cable_ids: Set<Int> = Set(),
}

// Records three boards and three cables.
pub fn Register.new() -> Register {
  var register = Register {}
  for name in ["EPS", "OBC", "Radio"] {
    id = add_board(name)
    register.pinouts.push(List.filled_by(pinouts.size, index => add_pinout(id, name, index)))
  }

  register.installed = register.pinouts.map(its_pinouts => its_pinouts[0])
  for name in ["serial", "ground", "power"] { register.cables.push((add_cable(name), name)) }
  register
}

// ## From a step to a call

// A step, with the records that it picks.
pub type Call =
  | add_wire(Wire)  // It has no id yet.
  | delete_wire(Wire)
  | replace_cable(cable_id: Int)
  | swap(SwapCall)
  | correct(Correction)

pub data SwapCall { board: Few, next: Pinout, asked: Asked }
pub data Correction { was: Pin, direction: wiring.Direction?, volts: SentVolts? }

pub fn SwapCall.board_id(self) -> Int { @next.recorded.board_id }

pub fn SwapCall.extras(self) -> Extras {
  Asked { split_cable_ids, connectors, signals, .. } = @asked
  Extras { split_cable_ids, connectors, signals }
}

// The pin as it would be.
pub fn Correction.pin(self) -> Pin {
  var pin = @was
  if @direction is some(sent) { pin.direction = sent }
  if @volts is some(sent) { pin.volts = sent.volts }
  pin
}

// Returns none if the step has nothing to pick from.
pub fn Register.call_for(self, step: Step) -> Call? {
  match step {
    :wire(cable, a, b) => {
      pins = @installed.flat_map(pinout => pinout.pins)
      @wire_call(cable, pins[a], pins[b])
    }
    :delete(n) => Call.delete_wire(try nth(@wires, n))
    :rewire(cable, n, is_reversed) => {
      Wire { a, b, .. } = try nth(@deleted, n)
      if is_reversed { @wire_call(cable, b, a) } else { @wire_call(cable, a, b) }
    }
    :replace_cable(cable) => Call.replace_cable(@cables[cable].0)
    :swap(swap) => Call.swap(@swap_call(swap))
    :correct(board, revision, n, direction, volts) => {
      pinout = revision.map(at => @pinouts[board][at % pinouts.size]) else @installed[board]
      Call.correct(Correction { was: pinout.pins[n % pinout.pins.size], direction, volts })
    }
  }
}

fn Register.wire_call(self, cable: Few, a: Pin, b: Pin) -> Call {
  (cable_id, name) = @cables[cable]
  :add_wire(Wire { id: 0, cable_id, cable: name, a, b })
}

fn Register.swap_call(self, step: SwapStep) -> SwapCall {
  count = if step.adapted is none { plain_pinouts } else { pinouts.size }
  next = @pinouts[step.board][step.revision % count]
  (old_pins, new_pins) = (@installed[step.board].pins, next.pins)
  adapted = step.adapted else Adapted {}
  asked = Asked {
    choices: step.choices.map(
      ((from, to)) => (old_pins[from % old_pins.size].id, new_pins[to % new_pins.size].id)
    ),
    retired: step.retired.filter_map(n => nth(@wires, n)?.id),
    split_cable_ids: adapted.split_cables.map(n => @cables[n % @cables.size].0),
    connectors: renames_among(["J1", "J2", "J3"], adapted.connectors),
    signals: renames_among(["IO", "GND", "RTN"], adapted.signals),
  }

  SwapCall { board: step.board, next, asked }
}

fn nth<T: Copy>(items: [T], n: Nth) -> T? {
  if items.is_empty() { none } else { items[n % items.size] }
}

fn renames_among(names: [Str], picks: Choices) -> List<Rename> {
  picks.map(((from, to)) => Rename { from: names[from % names.size], to: names[to % names.size] })
}

// ## Predicting

// Returns the status and the code of a call that's refused outright.
pub fn Register.refusal(self, call: Call) -> (Int, Text)? {
  match call {
    :add_wire(wire) => @wire_refusal(wire.a, wire.b)
    :delete_wire(_) => none
    :replace_cable(id) => if @wires.any(wire => wire.cable_id == id) {
      (409, "in_use")
    } else {
      none
    }
    :swap(swap) => @swap_refusal(swap)
    :correct(correction) => {
      wires = with_pin(@wires, correction.pin())
      (409, try wires.filter_map(wire => model.danger(wire.a, wire.b)).first())
    }
  }
}

fn Register.wire_refusal(self, a: Pin, b: Pin) -> (Int, Text)? {
  ends = @wires.flat_map(wire => [wire.a, wire.b])
  if a == b { return (400, "same_pin") }
  if ends.has(a) or ends.has(b) { return (409, "pin_taken") }
  (409, try model.danger(a, b))
}

fn Register.swap_refusal(self, swap: SwapCall) -> (Int, Text)? {
  Asked { choices, retired, split_cable_ids, .. } = swap.asked
  (installed, on_board) = (@installed[swap.board], @on_board(swap))
  (froms, tos) = (Set.of(choices.map(choice => choice.0)), Set.of(choices.map(choice => choice.1)))
  wired = Set.of(@kept(swap).flat_map(wire => [wire.a.id, wire.b.id]))
  if swap.next == installed {
    (409, "already_installed")
  } else if not retired.all(id => on_board.any(wire => wire.id == id)) {
    (400, "no_such_wire")
  } else if froms.size < choices.size or tos.size < choices.size or not wired.has_all(froms) {
    (400, "bad_choice")
  } else if not split_cable_ids.all(id => on_board.any(wire => wire.cable_id == id)) {
    (400, "no_such_cable")
  } else if not model.can_rename(swap.extras(), installed.pins, swap.next.pins) {
    (400, "bad_rename")
  } else {
    none
  }
}

fn Register.on_board(self, swap: SwapCall) -> List<Wire> {
  @wires.filter(wire => model.is_on(wire, swap.board_id()))
}

fn Register.kept(self, swap: SwapCall) -> List<Wire> {
  @on_board(swap).filter(wire => not swap.asked.retired.has(wire.id))
}

pub type Prediction = stuck(List<Text>) | swapped(Swapped)

pub data Swapped {
  carried: List<Wire>,   // The board's wires after the swap.
  wires: List<Wire>,     // The whole register's.
  reported: List<Wire>,  // The deleted wires that are on its list.
  jobs: List<workshop.Job>,
}

// This is for a swap that isn't refused outright.
pub fn Register.predict(self, swap: SwapCall) -> Prediction {
  (board_id, on_board) = (swap.board_id(), @on_board(swap))
  match model.swap(board_id, swap.next.pins, @kept(swap), swap.asked.choices, swap.extras()) {
    :stuck(lines) => :stuck(lines)
    :carried(carried) => {
      reported = model.to_report(board_id, on_board, @deleted)
      wires = (@wires.filter(wire => not on_board.has(wire)) + carried).sorted_by(wire => wire.id)
      jobs = model.jobs(board_id, on_board + reported, wires, @new_ids, swap.extras())
      :swapped(Swapped { carried, wires, reported, jobs })
    }
  }
}

pub fn Register.is_new(self, wire: Wire) -> Bool {
  model.is_new(wire, @listed_cable_ids, @deleted, @new_ids)
}

// ## What a call changes

pub fn Register.add_wire(edit self, wire: Wire) {
  if @is_new(wire) { @new_ids.add(wire.id) }
  @wires.push(wire)
  @deleted.retain(gone => not model.undoes(wire, gone))
}

pub fn Register.delete_wire(edit self, wire: Wire) {
  @wires.retain(other => other.id != wire.id)
  @deleted.push(wire)
}

// Forgets a cable, and records another of the same name.
pub fn Register.replace_cable(edit self, cable_id: Int) {
  @deleted.retain(gone => gone.cable_id != cable_id)
  @cables = @cables.map(((id, name)) => (if id == cable_id { add_cable(name) } else { id }, name))
}

pub fn Register.swap(edit self, swap: SwapCall, swapped: Swapped) {
  listed = Set.of(swapped.jobs.map(job => job.cable_id))
  @listed_cable_ids.add_all(listed)
  for wire in swapped.wires {
    if listed.has(wire.cable_id) { _ = @new_ids.swap_remove(wire.id) }
  }

  @wires = swapped.wires
  @deleted.retain(gone => not swapped.reported.has(gone))
  @installed[swap.board] = swap.next
}

pub fn Register.correct(edit self, pin: Pin) {
  @wires = with_pin(@wires, pin)
  @deleted = with_pin(@deleted, pin)
  for edit pinout in @installed { pinout.set_pin(pin) }
  for edit its_pinouts in @pinouts {
    for edit pinout in its_pinouts { pinout.set_pin(pin) }
  }
}

fn newer(pin: Pin, corrected: Pin) -> Pin {
  if pin.id == corrected.id { corrected } else { pin }
}

pub fn with_pin(wires: [Wire], pin: Pin) -> List<Wire> {
  wires.map(wire => Wire { ..wire, a: newer(wire.a, pin), b: newer(wire.b, pin) })
}

fn Pinout.set_pin(edit self, pin: Pin) { @pins = @pins.map(other => newer(other, pin)) }
