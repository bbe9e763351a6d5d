// Makes each call of a history, and compares what the server does with what the register predicts.
import json
import server/scenarios { Reply }
import server/test_db
import /src/bench { Bench }
import /src/model { Extras }
import /src/reattach
import /src/scenes/helpers/clients { admin, is_refused }
import /src/scenes/helpers/records { correct, installed_on, join, saved_wires }
import /src/scenes/helpers/swapping { jobs_in, preview, swap_in }
import /src/wiring { Pin, Wire }
import /src/workshop
import ./endings { endings_of }
import ./register { Call, Correction, Pinout, Register, SwapCall, with_pin }
import ./steps { Step }

// Returns the ways in which the steps ended.
pub fn check_history(steps: [Step]) -> Set<Text> {
  // It starts with a few wires, so that even a short history has some to carry over.
  first_steps: List<Step> = [:wire(0, 0, 5), :wire(1, 6, 2), :wire(0, 9, 4)]
  var history = History { register: Register() }, endings = Set<Text>()
  for step in first_steps + steps {
    call = history.register.call_for(step) else continue
    endings.extend(endings_of(history.register, call))
    history.check(call)
  }

  // Each swap was saved once, and its list is as it was.
  expect admin().get("/swaps").int_at("items.size") == history.swaps.size
  for (id, body) in history.swaps { expect admin().get("/swaps/{id}").body == body }
  endings
}

data History {
  register: Register,
  bench: Bench = Bench(),
  swaps: List<(Int, Text)> = [],  // Each swap's id, and the reply that it got.
}

fn History.check(edit self, call: Call) {
  before = copy @register.wires
  replies = send(call)
  refusal = @register.refusal(call)
  if refusal is some((status, code)) {
    for reply in replies { expect is_refused(reply, status, code) }
  } else {
    @follow(call, replies)
  }

  wires = saved_wires()
  expect wires == @register.wires
  for pinout in @register.installed {
    expect installed_on(pinout.recorded.board_id) == pinout.recorded.id
  }

  if call is :correct(_) { expect_saved_pins(@register) }
  expect_sound_wires(wires, @register.installed)
  expect_only_as_asked(if refusal is none { call } else { none }, before, wires)
}

// Returns the call's reply. For a swap, its preview's comes first.
fn send(call: Call) -> List<Reply> {
  match call {
    :add_wire(wire) => [join(wire.cable_id, wire.a.id, wire.b.id)]
    :delete_wire(wire) => [admin().delete("/wires/{wire.id}")]
    :replace_cable(id) => [admin().delete("/cables/{id}")]
    :swap(SwapCall { next, asked, .. }) => [
      preview(next.recorded, asked),
      swap_in(next.recorded, asked),
    ]
    :correct(Correction { was, direction, volts }) => {
      var body = json.object()
      if direction is some(sent) { body = body.put("direction", sent.name) }
      if volts is some(sent) { body = body.raw("volts", sent.text) }
      [correct(was.id, body.finish())]
    }
  }
}

// ## Against the model

// Checks the replies to a call that isn't refused outright, and follows it in the register and on
// the bench.
fn History.follow(edit self, call: Call, replies: [Reply]) {
  reply = replies[replies.size - 1]
  match call {
    :add_wire(sent) => {
      expect reply.status() == 201
      wire = Wire { ..sent, id: reply.int_at("id") }
      @register.add_wire(wire)
      @bench.build(wire)
    }
    :delete_wire(wire) => {
      expect reply.status() == 204
      @register.delete_wire(wire)
    }
    :replace_cable(id) => {
      expect reply.status() == 204
      @register.replace_cable(id)
      @bench.throw_away(id)
    }
    :swap(swap) => @follow_swap(swap, replies[0], reply)
    :correct(correction) => {
      expect reply.status() == 200 and json.decode<Pin>(reply.body) == correction.pin()
      @register.correct(correction.pin())
    }
  }
}

fn History.follow_swap(edit self, swap: SwapCall, previewed: Reply, reply: Reply) {
  from_id = @register.installed[swap.board].recorded.id
  expect previewed.int_at("from_revision_id") == from_id
  match @register.predict(swap) {
    :stuck(lines) => {
      expect is_refused(reply, 409, "unresolved") and previewed.json_at("is_ready") == "false"
      expect stuck_lines(reply) == lines and stuck_lines(previewed) == lines
    }
    :swapped(swapped) => {
      expect reply.status() == 201 and previewed.json_at("is_ready") == "true"
      @carry_out(jobs_in(reply), swap.next.pins[0].board)
      expect jobs_in(reply) == swapped.jobs and jobs_in(previewed) == swapped.jobs
      expect reply.int_at("from_revision_id") == from_id
      expect reply.int_at("to_revision_id") == swap.next.recorded.id
      @register.swap(swap, swapped)
      @swaps.push((reply.int_at("id"), reply.body))
    }
  }
}

fn stuck_lines(reply: Reply) -> List<Text> {
  json.parse(reply.body).at("unresolved").decode<List<reattach.Unresolved>>().map(end => {
    model.stuck_line(end.wire_id, end.from, end.problem.name, end.candidates, end.near_misses)
  })
}

// This is every pin of every revision, straight from the database.
fn expect_saved_pins(register: Register) {
  saved = test_db.rows("select id, number, signal, direction, round(volts, 3) from pin order by id")
  pins = register.pinouts.flat_map(its_pinouts => its_pinouts.flat_map(pinout => pinout.pins))
  expect saved.map(cells => cells.map(cell => cell else "null").join(" ")) == pins.map(pin => {
    volts = pin.volts.map(declared => declared.text()) else "null"
    "{pin.id} {pin.number} {pin.signal} {pin.direction.name} {volts}"
  })
}

// ## The harms, without the model

// Once the workshop has done as a swap's list says, each real cable that it names, or that plugs
// into the new board, is just as the register has it.
fn History.carry_out(edit self, jobs: [workshop.Job], board: Str) {
  for job in jobs { @bench.carry_out(job, board) }

  wires = saved_wires()
  for cable_id in jobs.map(job => job.cable_id) + @bench.cables_on(board) {
    @bench.expect_as_recorded(cable_id, wires)
  }
}

// NOTES.md's rules 1 to 3.
fn expect_sound_wires(wires: [Wire], installed: [Pinout]) {
  ends = wires.flat_map(wire => [wire.a, wire.b])
  expect Set.of(ends.map(end => end.id)).size == ends.size
  expect ends.all(end => installed.any(pinout => pinout.recorded.id == end.revision_id))
  for wire in wires {
    expect wire.a.direction != :output or wire.b.direction != :output
    expect wire.a.volts is none or wire.b.volts is none or wire.a.volts == wire.b.volts
  }
}

// Rules 5 and 6: no wire is dropped, changed or split from its plug, unless the call asked for
// that. `call` is none if it was refused.
fn expect_only_as_asked(call: Call?, before: [Wire], after: [Wire]) {
  var wires = copy before, dropped = List<Int>(), chosen = List<(Int, Int)>(), extras = Extras {}
  match call {
    some(:delete_wire(wire)) => dropped = [wire.id]
    some(:swap(swap)) => {
      dropped = swap.asked.retired
      chosen = swap.asked.choices
      extras = swap.extras()
    }
    some(:correct(correction)) => wires = with_pin(before, correction.pin())
    some(:add_wire(_) | :replace_cable(_)) | none => {}
  }

  var plugs = Map<(Int, Int, Text), Text>()  // Where the first end of each has gone.
  for was in wires {
    now = after.first_where(wire => wire.id == was.id) else {
      expect dropped.has(was.id)
      continue
    }

    for (from, to) in [(was.a, now.a), (was.b, now.b)] {
      wanted = if from.id == to.id { from } else { extras.translated(from) }
      expect carried(wanted) == carried(to) or chosen.has((from.id, to.id))

      plug = (was.cable_id, from.board_id, copy from.connector)
      if plugs.get_or_insert(plug, to.connector) != to.connector {
        expect extras.split_cable_ids.has(was.cable_id)
      }
    }
  }
}

fn carried(pin: Pin) -> (Text, Text, wiring.Direction, wiring.Volts?) {
  (pin.board, pin.signal, pin.direction, pin.volts)
}
