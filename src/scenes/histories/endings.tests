// Names the ways in which a call ends, so that a long history can show that it compared them all.
// Nothing here checks anything.
import /src/model
import /src/wiring { Wire }
import ./register { Call, Register, SwapCall, Swapped, with_pin }

// `register` is as it was before the call.
pub fn endings_of(register: Register, call: Call) -> List<Text> {
  if register.refusal(call) is some((_, code)) {
    return [if call is :correct(_) { "correction_{code}" } else { code }]
  }

  match call {
    :add_wire(wire) => wire_endings(register, wire)
    :delete_wire(_) => ["deleted"]
    :replace_cable(id) =>
      those_met([("thrown_away", register.deleted.any(gone => gone.cable_id == id))])
    :swap(swap) => match register.predict(swap) {
      :stuck(lines) => lines.map(line => "swap {line.words().list()[5]}")
      :swapped(swapped) =>
        plan_endings(register, swap, swapped) + list_endings(register, swap, swapped)
    }
    :correct(correction) => those_met([
      ("corrected_wired", with_pin(register.wires, correction.pin()) != register.wires),
      ("corrected_deleted", with_pin(register.deleted, correction.pin()) != register.deleted),
    ])
  }
}

fn those_met(endings: [(Str, Bool)]) -> List<Text> {
  endings.filter(ending => ending.1).map(ending => copy ending.0)
}

fn wire_endings(register: Register, wire: Wire) -> List<Text> {
  is_new = register.is_new(wire)
  if register.deleted.any(gone => model.undoes(wire, gone)) {
    return [if is_new { "undone_new" } else { "undone" }]
  }

  those_met([("new_in_unlisted", is_new and not register.listed_cable_ids.has(wire.cable_id))])
}

fn plan_endings(register: Register, swap: SwapCall, swapped: Swapped) -> List<Text> {
  var plugs = Map<(Int, Text), Set<Text>>(), has_renamed_signal = false
  for now in swapped.carried {
    was = register.wires.first_where(wire => wire.id == now.id) else panic("it was carried over")
    for (from, to) in [(was.a, now.a), (was.b, now.b)] {
      if from.board_id != swap.board_id() { continue }
      plugs.get_or_insert((was.cable_id, from.connector), Set()).add(to.connector)
      if swap.extras().translated(from) != from { has_renamed_signal = true }
    }
  }

  those_met([
    ("retired", not swap.asked.retired.is_empty()),
    ("chosen", not swap.asked.choices.is_empty() and swapped.carried.size > 1),
    ("split", plugs.any((_, connectors) => connectors.size > 1)),
    ("renamed_signal", has_renamed_signal),
  ])
}

// A wire that's reported "anyway" has no end on the board.
fn list_endings(register: Register, swap: SwapCall, swapped: Swapped) -> List<Text> {
  var endings = List<Text>()
  for job in swapped.jobs {
    endings.push(job.action.name)
    if not job.relabel.is_empty() { endings.push("relabel_{job.action.name}") }
    if swap.asked.connectors.is_empty() and job.changes.any(change => change.from == change.to) {
      endings.push("shared_connector")
    }

    for wire in swapped.wires {
      if wire.cable_id != job.cable_id or not register.new_ids.has(wire.id) { continue }
      endings.push(if model.is_on(wire, swap.board_id()) { "new" } else { "new_anyway" })
    }
  }

  endings + swapped.reported.map(gone => {
    if model.is_on(gone, swap.board_id()) { "reported" } else { "reported_anyway" }
  })
}
