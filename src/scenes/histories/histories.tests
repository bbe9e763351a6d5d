// main.tests' search seldom gets a wire or a swap saved, so these make those on purpose. Each step
// is taken on the server and on a plain list of wires, and the two have to agree exactly.
import json
import random
import server/scenarios { Reply }
import server/test_db
import /src/bench { Bench }
import /src/main { with_server }
import /src/model { Extras }
import /src/reattach
import /src/renames { Rename }
import /src/samples
import /src/scenes/helpers/clients { admin, is_refused }
import /src/scenes/helpers/records {
  Recorded, add_board, add_cable, add_revision, correct, delete_wire, installed_on, join,
  saved_wires,
}
import /src/scenes/helpers/swapping { Asked, jobs_in, preview, swap_in }
import /src/wiring { Pin, Wire }
import /src/workshop
import ./steps {
  Adapted, Choices, Few, Nth, SentVolts, Step, Steps, SwapStep, random_correction, random_step,
  random_step_near_deletions, random_step_near_plugs, swap_to,
}

with main

// Every board has these revisions, each with its connectors' part and its pins.
const pinouts: List<(Str, List<Str>)> = [
  (
    "PicoBlade",
    ["J1.0 IO output 3.3", "J1.1 IO input 3.3", "J1.2 GND passive", "J2.0 GND passive"],
  ),
  (
    "PicoBlade",
    ["J1.0 GND passive", "J1.1 IO output 3.3", "J1.2 IO input 3.3", "J2.0 GND passive"],
  ),
  ("PicoBlade", ["J1.0 GND passive", "J1.1 GND passive", "J1.2 IO input 5", "J2.2 IO output 3.3"]),
  ("Gecko", ["J1.0 IO output 3.3", "J1.1 IO input 3.3", "J1.2 GND passive", "J2.0 IO input"]),

  // Only an adapted swap goes to these, which have other names.
  (
    "PicoBlade",
    ["J1.0 IO output 3.3", "J1.1 IO input 3.3", "J1.2 RTN passive", "J2.0 RTN passive"],
  ),
  (
    "PicoBlade",
    ["J2.0 IO output 3.3", "J2.1 IO input 3.3", "J2.2 GND passive", "J1.0 GND passive"],
  ),
]

const plain_pinouts = 4

// A revision, with its pins as the test wrote them. Only their ids come from the server.
data Pinout { recorded: Recorded, pins: List<Pin> }

fn add_pinout(board_id: Int, board: Str, index: Int) -> Pinout {
  (part, texts) = pinouts[index]
  recorded = add_revision(board_id, "{index}", texts, part)
  pins = texts.map(text => {
    pin = samples.pin(text, board_id: board_id)
    Pin { ..pin, id: recorded.pin(samples.place(pin)), board, revision_id: recorded.id, part }
  })

  Pinout { recorded, pins }
}

// What the server should hold.
data Register {
  pinouts: List<List<Pinout>> = [],  // For each board.
  installed: List<Pinout> = [],
  cables: List<(Int, Text)> = [],
  wires: List<Wire> = [],
  deleted: List<Wire> = [],   // Those that are still to be reported.
  new_ids: Set<Int> = Set(),  // Of those wires and these, the ones that are new.
  listed_cable_ids: Set<Int> = Set(),
  bench: Bench = Bench(),
  swaps: List<(Int, Text)> = [],  // Each swap's id, and the reply that it got.
  endings: Set<Text> = Set(),     // The ways in which steps have ended.
}

// It starts with a few wires, so that even a short history has some to carry over.
fn Register.new() -> Register {
  var register = Register {}
  for name in ["EPS", "OBC", "Radio"] {
    id = add_board(name)
    register.pinouts.push(List.filled_by(pinouts.size, index => add_pinout(id, name, index)))
  }

  register.installed = register.pinouts.map(its_pinouts => its_pinouts[0])
  for name in ["serial", "ground", "power"] { register.cables.push((add_cable(name), name)) }
  for step in [Step.wire(0, 0, 5), :wire(1, 6, 2), :wire(0, 9, 4)] { register.apply(step) }
  register
}

fn Register.add_wire(edit self, cable: Few, a: Pin, b: Pin) {
  (cable_id, name) = @cables[cable]
  reply = join(cable_id, a.id, b.id)
  ends = @wires.flat_map(wire => [wire.a, wire.b])
  if a == b { return @expect_refusal(reply, 400, "same_pin") }
  if ends.has(a) or ends.has(b) { return @expect_refusal(reply, 409, "pin_taken") }
  if model.danger(a, b) is some(code) { return @expect_refusal(reply, 409, code) }

  expect reply.status() == 201
  wire = Wire { id: reply.int_at("id"), cable_id, cable: name, a, b }
  @wires.push(wire)
  @bench.build(wire)
  is_new = model.is_new(wire, @listed_cable_ids, @deleted, @new_ids)
  if is_new { @new_ids.add(wire.id) }
  if @deleted.any(gone => model.undoes(wire, gone)) {
    @endings.add(if is_new { "undone_new" } else { "undone" })
  } else if is_new and not @listed_cable_ids.has(cable_id) {
    @endings.add("new_in_unlisted")
  }

  @deleted.retain(gone => not model.undoes(wire, gone))
}

// Deletes a cable, and adds another of the same name.
fn Register.replace_cable(edit self, cable: Few) {
  (cable_id, name) = @cables[cable]
  reply = admin().delete("/cables/{cable_id}")
  if @wires.any(wire => wire.cable_id == cable_id) { return @expect_refusal(reply, 409, "in_use") }

  expect reply.status() == 204
  if @deleted.any(gone => gone.cable_id == cable_id) { @endings.add("thrown_away") }
  @deleted.retain(gone => gone.cable_id != cable_id)
  @bench.throw_away(cable_id)
  @cables[cable] = (add_cable(name), name)
}

// Returns the pin as it then is.
fn Register.correct(edit self, was: Pin, direction: wiring.Direction?, volts: SentVolts?) -> Pin {
  var pin = was, body = json.object()
  if direction is some(sent) {
    pin.direction = sent
    body = body.put("direction", sent.name)
  }

  if volts is some(sent) {
    pin.volts = sent.volts
    body = body.raw("volts", sent.text)
  }

  reply = correct(pin.id, body.finish())
  wires = @wires.map(wire => with_pin(wire, pin))
  if wires.filter_map(wire => model.danger(wire.a, wire.b)).first() is some(code) {
    expect is_refused(reply, 409, code)
    @endings.add("correction_{code}")
    return was
  }

  expect reply.status() == 200 and json.decode<Pin>(reply.body) == pin
  if wires != @wires { @endings.add("corrected_wired") }
  @wires = wires
  if @deleted.any(gone => with_pin(gone, pin) != gone) { @endings.add("corrected_deleted") }
  @deleted = @deleted.map(gone => with_pin(gone, pin))
  for edit pinout in @installed { pinout.set_pin(pin) }
  for edit its_pinouts in @pinouts {
    for edit pinout in its_pinouts { pinout.set_pin(pin) }
  }

  pin
}

fn newer(pin: Pin, corrected: Pin) -> Pin {
  if pin.id == corrected.id { corrected } else { pin }
}

fn with_pin(wire: Wire, pin: Pin) -> Wire {
  Wire { ..wire, a: newer(wire.a, pin), b: newer(wire.b, pin) }
}

fn Pinout.set_pin(edit self, pin: Pin) { @pins = @pins.map(other => newer(other, pin)) }

// This is every pin of every revision, straight from the database.
fn Register.expect_saved_pins(self) {
  saved = test_db.rows("select id, number, signal, direction, round(volts, 3) from pin order by id")
  pins = @pinouts.flat_map(its_pinouts => its_pinouts.flat_map(pinout => pinout.pins))
  expect saved.map(cells => cells.map(cell => cell else "null").join(" ")) == pins.map(pin => {
    volts = pin.volts.map(declared => declared.text()) else "null"
    "{pin.id} {pin.number} {pin.signal} {pin.direction.name} {volts}"
  })
}

fn Register.expect_refusal(edit self, reply: Reply, status: Int, code: Str) {
  expect is_refused(reply, status, code)
  @endings.add(code)
}

fn Register.swap(
  edit self,
  board: Few,
  next: Pinout,
  choices: [(Int, Int)],
  retired: [Int],
  extras: Extras,
) {
  board_id = next.recorded.board_id
  Extras { split_cable_ids, connectors, signals } = extras
  asked = Asked { choices, retired, split_cable_ids, connectors, signals }
  (previewed, reply) = (preview(next.recorded, asked), swap_in(next.recorded, asked))

  on_board = @wires.filter(wire => wire.a.board_id == board_id or wire.b.board_id == board_id)
  kept = on_board.filter(wire => not retired.has(wire.id))
  (froms, tos) = (Set.of(choices.map(choice => choice.0)), Set.of(choices.map(choice => choice.1)))
  wired = Set.of(kept.flat_map(wire => [wire.a.id, wire.b.id]))
  refusal: (Int, Str)? = if next == @installed[board] {
    (409, "already_installed")
  } else if not retired.all(id => on_board.any(wire => wire.id == id)) {
    (400, "no_such_wire")
  } else if froms.size < choices.size or tos.size < choices.size or not wired.has_all(froms) {
    (400, "bad_choice")
  } else if not extras.split_cable_ids.all(id => on_board.any(wire => wire.cable_id == id)) {
    (400, "no_such_cable")
  } else if not model.can_rename(extras, @installed[board].pins, next.pins) {
    (400, "bad_rename")
  } else {
    none
  }

  if refusal is some((status, code)) {
    expect is_refused(previewed, status, code)
    return @expect_refusal(reply, status, code)
  }

  expect previewed.int_at("from_revision_id") == @installed[board].recorded.id
  match model.swap(board_id, next.pins, kept, choices, extras) {
    :stuck(lines) => {
      @expect_refusal(reply, 409, "unresolved")
      expect stuck_lines(reply) == lines and stuck_lines(previewed) == lines
      expect previewed.json_at("is_ready") == "false"
      for line in lines { @endings.add("swap {line.words().list()[5]}") }
    }
    :carried(carried) => {
      expect reply.status() == 201 and previewed.json_at("is_ready") == "true"
      @follow_list(reply, next.pins[0].board)
      reported = model.to_report(board_id, on_board, @deleted)
      @wires = (@wires.filter(wire => not on_board.has(wire)) + carried).sorted_by(wire => wire.id)
      lines = model.jobs(board_id, on_board + reported, @wires, @new_ids, extras)
      expect job_lines(reply) == lines and job_lines(previewed) == lines
      expect reply.int_at("from_revision_id") == @installed[board].recorded.id
      expect reply.int_at("to_revision_id") == next.recorded.id

      listed = Set.of((on_board + reported).map(wire => wire.cable_id))
      @listed_cable_ids.add_all(listed)
      for wire in @wires {
        if listed.has(wire.cable_id) and @new_ids.swap_remove(wire.id) {
          @endings.add(if model.is_on(wire, board_id) { "added" } else { "added_anyway" })
        }
      }

      @deleted.retain(gone => not reported.has(gone))
      @installed[board] = next
      @swaps.push((reply.int_at("id"), reply.body))
      for line in lines { @endings.add(line.words().list()[2]) }
      for job in jobs_in(reply) {
        if not job.relabel.is_empty() { @endings.add("relabel_{job.action.name}") }
        if extras.connectors.is_empty() and job.changes.any(change => change.from == change.to) {
          @endings.add("crowded")
        }
      }

      if not retired.is_empty() { @endings.add("retired") }
      if not choices.is_empty() and carried.size > 1 { @endings.add("chosen") }
      for gone in reported {
        @endings.add(if model.is_on(gone, board_id) { "reported" } else { "reported_anyway" })
      }
    }
  }
}

// The harm, without the model: once the workshop has done as a swap's list says, each real cable
// that it names, or that plugs into the new board, is just as the register has it.
fn Register.follow_list(edit self, reply: Reply, board: Str) {
  jobs = jobs_in(reply)
  for job in jobs { @bench.carry_out(job, board) }

  wires = saved_wires()
  for cable_id in jobs.map(job => job.cable_id) + @bench.cables_on(board) {
    @bench.expect_as_recorded(cable_id, wires)
  }
}

fn stuck_lines(reply: Reply) -> List<Text> {
  json.parse(reply.body).at("unresolved").decode<List<reattach.Unresolved>>().map(end => {
    model.stuck_line(end.wire_id, end.from, end.problem.name, end.candidates, end.near_misses)
  })
}

fn describe_place(end: workshop.Place?) -> Text {
  place = end else return "null"
  "{place.board} {place.connector} {place.part} {place.number} {place.signal}"
}

fn job_lines(reply: Reply) -> List<Text> {
  jobs_in(reply).map(job => {
    changes = job.changes.map(change => {
      "{change.wire_id} {describe_place(change.from)} > {describe_place(change.to)}"
    })

    "{job.cable} {job.cable_id} {job.action.name} {changes} {job.relabel}"
  })
}

fn nth<T: Copy>(items: [T], n: Nth) -> T? {
  if items.is_empty() { none } else { items[n % items.size] }
}

fn carried(pin: Pin) -> (Text, Text, wiring.Direction, wiring.Volts?) {
  (pin.board, pin.signal, pin.direction, pin.volts)
}

fn Register.extras_for(self, adapted: Adapted) -> Extras {
  Extras {
    split_cable_ids: adapted.split_cables.map(n => @cables[n % @cables.size].0),
    connectors: renames_among(["J1", "J2", "J3"], adapted.connectors),
    signals: renames_among(["IO", "GND", "RTN"], adapted.signals),
  }
}

fn renames_among(names: [Str], picks: Choices) -> List<Rename> {
  picks.map(((from, to)) => Rename { from: names[from % names.size], to: names[to % names.size] })
}

fn Register.apply(edit self, step: Step) {
  var before = copy @wires
  var chosen = List<(Int, Int)>(), dropped = List<Int>()  // What this step asks for by name.
  var extras = Extras {}
  match step {
    :wire(cable, a, b) => {
      pins = @installed.flat_map(pinout => pinout.pins)
      @add_wire(cable, pins[a], pins[b])
    }
    :delete(n) => if nth(before, n) is some(wire) {
      delete_wire(wire.id)
      dropped.push(wire.id)
      @wires.retain(other => other.id != wire.id)
      @deleted.push(wire)
      @endings.add("deleted")
    }
    :rewire(cable, n, is_reversed) => if nth(@deleted, n) is some(gone) {
      if is_reversed { @add_wire(cable, gone.b, gone.a) } else { @add_wire(cable, gone.a, gone.b) }
    }
    :replace_cable(cable) => @replace_cable(cable)
    :swap(SwapStep { board, revision, choices, retired, adapted }) => {
      count = if adapted is none { plain_pinouts } else { pinouts.size }
      next = @pinouts[board][revision % count]
      (old_pins, new_pins) = (@installed[board].pins, next.pins)
      chosen = choices.map(
        ((from, to)) => (old_pins[from % old_pins.size].id, new_pins[to % new_pins.size].id)
      )
      dropped = retired.filter_map(n => nth(before, n)?.id)
      if adapted is some(its_own) { extras = @extras_for(its_own) }
      @swap(board, next, chosen, dropped, extras)
    }
    :correct(board, revision, n, direction, volts) => {
      pinout = revision.map(at => @pinouts[board][at % pinouts.size]) else @installed[board]
      pin = @correct(pinout.pins[n % pinout.pins.size], direction, volts)
      @expect_saved_pins()
      before = before.map(wire => with_pin(wire, pin))
    }
  }

  wires = saved_wires()
  expect wires == @wires
  expect @installed.all(pinout => installed_on(pinout.recorded.board_id) == pinout.recorded.id)

  // NOTES.md's rules 1 to 3, 5 and 6, without the model.
  ends = wires.flat_map(wire => [wire.a, wire.b])
  expect Set.of(ends.map(end => end.id)).size == ends.size
  expect ends.all(end => @installed.any(pinout => pinout.recorded.id == end.revision_id))
  for wire in wires {
    expect wire.a.direction != :output or wire.b.direction != :output
    expect wire.a.volts is none or wire.b.volts is none or wire.a.volts == wire.b.volts
  }

  var plugs = Map<(Int, Int, Text), Text>()  // Where the first end of each has gone.
  for was in before {
    now = wires.first_where(wire => wire.id == was.id) else {
      expect dropped.has(was.id)
      continue
    }

    for (from, to) in [(was.a, now.a), (was.b, now.b)] {
      wanted = if from.id == to.id { from } else { extras.translated(from) }
      expect carried(wanted) == carried(to) or chosen.has((from.id, to.id))
      if wanted != from { @endings.add("renamed_signal") }

      plug = (was.cable_id, from.board_id, copy from.connector)
      if plugs.get_or_insert(plug, to.connector) != to.connector {
        expect extras.split_cable_ids.has(was.cable_id)
        @endings.add("split")
      }
    }
  }
}

// Returns the ways in which the steps ended.
fn check_history(steps: [Step]) -> Set<Text> {
  var register = Register()
  for step in steps { register.apply(step) }

  // Each swap was saved once, and its list is as it was.
  expect admin().get("/swaps").int_at("items.size") == register.swaps.size
  for (id, body) in register.swaps { expect admin().get("/swaps/{id}").body == body }
  register.endings
}

// It ends with a swap, since only that shows what the other steps have left to report.
test "wires and swaps in any order keep the register whole" (steps: Steps, last: SwapStep) {
  set_time_limit(120s)
  with_server(() => _ = check_history(steps + [:swap(last)]))
}

fn set_of(words: Str) -> Set<Text> { Set.of(words.words().map(word => copy word)) }

// Generated histories are short, so this makes sure that every way for a step to end is compared.
test "a long history meets every refusal, problem and action" {
  set_time_limit(120s)

  // A random choice seldom goes ahead beside other wires. So it opens with one, and swaps back.
  var steps: List<Step> = [swap_to(1, 1, [(2, 0)]), swap_to(1, 0)]

  // Random steps are seldom unsafe. So it then takes a 3.3 V output to 5 V and to another output,
  // first by a choice and then by a new wire.
  steps += [swap_to(1, 2, [(1, 2)]), swap_to(1, 2, [(1, 3)]), :delete(0)]
  steps += [swap_to(2, 2, retired: [1]), :wire(0, 0, 10), :wire(0, 0, 11)]

  var rng = random.new(1)
  for _ in 0..400 { steps.push(random_step(edit rng)) }
  for _ in 0..200 { steps.push(random_step_near_deletions(edit rng)) }
  with_server(() => {
    endings = check_history(steps)
    expect endings.has_all(set_of("same_pin pin_taken different_voltages two_outputs deleted"))
    expect endings.has_all(set_of("already_installed no_such_wire bad_choice chosen retired"))
    expect endings.has_all(set_of("keep repin remake"))
    expect endings.has_all(set_of("reported reported_anyway undone in_use thrown_away"))
    expect set_of("added added_anyway undone_new new_in_unlisted").difference(endings) == Set()
    expect reattach.Problem.all.all(problem => endings.has("swap {problem.name}"))
  })
}

test "a long history meets every way for a plug to go" {
  set_time_limit(120s)

  // A random split seldom has its cable named. So it opens with one that has, and swaps back.
  var steps: List<Step> = [swap_to(1, 3, [(1, 3)], adapted: Adapted { split_cables: [0] })]
  steps.push(swap_to(1, 0, [(3, 1)]))

  // Then a ground leaves the other cable's connector, and comes back to it.
  steps += [swap_to(1, 4, [(2, 3)], adapted: Adapted {}), swap_to(1, 0, [(3, 2)])]

  // Then J1 and J2 trade names, twice more as their pins shift, and once more as GND becomes RTN.
  revisions: List<Nth> = [5, 1, 5]
  for revision in revisions {
    steps.push(swap_to(1, revision, adapted: Adapted { connectors: [(0, 1), (1, 0)] }))
  }

  steps.push(swap_to(1, 4, adapted: Adapted { connectors: [(0, 1), (1, 0)], signals: [(1, 2)] }))

  var rng = random.new(1)
  for _ in 0..200 { steps.push(random_step_near_plugs(edit rng)) }
  with_server(() => {
    endings = check_history(steps)
    expect set_of("no_such_cable split bad_rename renamed_signal").difference(endings) == Set()
    expect set_of("relabel_keep relabel_repin relabel_remake").difference(endings) == Set()
    expect endings.has("swap split_plug") and endings.has("crowded")
  })
}

test "a long history meets every way for a correction to go" {
  set_time_limit(120s)
  var rng = random.new(1), steps = List<Step>()
  for _ in 0..100 {
    steps += [random_correction(edit rng), random_step_near_deletions(edit rng)]
  }

  with_server(() => {
    endings = check_history(steps)
    expect set_of("correction_different_voltages correction_two_outputs").difference(endings)
      == Set()
    expect set_of("corrected_wired corrected_deleted undone reported").difference(endings) == Set()
  })
}
