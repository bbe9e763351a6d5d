// Works out where each wire goes when a board's revision is replaced. Nothing here reads or saves.
//
// Each end first proposes a pin, without regard to the order of the wires. It gets that pin unless
// another end has proposed it too.
import json { Json }
import ./wiring { Pin, Wire }

pub data Swap {
  board_id: Int,
  pins: List<Pin>,    // The new revision's.
  wires: List<Wire>,  // Those that have an end on the board.

  // The integration lead's decisions: for the id of an old pin, the new pin that its wire goes to.
  choices: Map<Int, Int> = Map(),
}

// A wire as it is now, and the pins that its ends go to.
pub data Move { wire: Wire, a: Pin, b: Pin }

pub type Plan = ready(List<Move>) | blocked(List<Unresolved>)

// The last two can only come of a choice, since a match keeps an end's direction and voltage.
pub type Problem = ambiguous | homeless | different_voltages | two_outputs

pub data Unresolved is Json {
  wire_id: Int,
  cable: Text,
  problem: Problem,
  from: Pin,               // Where this end is now.
  candidates: List<Pin>,   // The free pins that match it.
  near_misses: List<Pin>,  // Those with its signal, but another direction or voltage.
}

// The rule for one end, in the spec's words.
spec fn Swap.allows(self, from: Pin, to: Pin) -> Bool {
  if from.board_id != @board_id { return to == from }
  @pins.has(to) and match @choices.get(from.id) {
    some(chosen) => to.id == chosen
    none => is_alike(from, to)
  }
}

spec fn is_alike(from: Pin, to: Pin) -> Bool {
  to.signal == from.signal and to.direction == from.direction and to.volts == from.volts
}

spec fn share_a_pin(one: Move, other: Move) -> Bool {
  one.a.id == other.a.id
    or one.a.id == other.b.id
    or one.b.id == other.a.id
    or one.b.id == other.b.id
}

pub fn plan(swap: Swap) -> Plan {
  // No wire is lost, and each end goes where it's allowed to.
  claim if result is :ready(moves) {
    moves.size == swap.wires.size and every i, move in moves { move.wire == swap.wires[i] }
  }

  claim if result is :ready(moves) {
    every move in moves {
      swap.allows(move.wire.a, move.a) and swap.allows(move.wire.b, move.b)
    }
  }

  // Whatever was chosen, no wire is unsafe, and no pin gets two ends.
  claim if result is :ready(moves) {
    every move in moves { wiring.may_join(move.a, move.b) and move.a.id != move.b.id }
  }

  claim if result is :ready(moves) {
    every i in 0..moves.size {
      every j in 0..i { not share_a_pin(moves[i], moves[j]) }
    }
  }

  // A swap is never refused without a reason.
  claim if result is :blocked(unresolved) { not unresolved.is_empty() }

  ends = ends_of(swap.wires)
  reserved = Set.of(ends.filter_map(end => swap.own_pin(end)).map(pin => pin.id))
  free = swap.pins.filter(pin => not reserved.has(pin.id))
  fates = settle(ends.map(end => swap.propose(end, free)))

  var moves = List<Move>(), unresolved = List<Unresolved>()
  for i, wire in swap.wires {
    invariant if unresolved.is_empty() {
      moves.size == i and every j, move in moves {
        move.wire == swap.wires[j]
          and fates[2 * j] == :goes_to(move.a)
          and fates[2 * j + 1] == :goes_to(move.b)
          and wiring.may_join(move.a, move.b)
      }
    }

    (a_fate, b_fate) = (fates[2 * i], fates[2 * i + 1])
    if a_fate is :goes_to(a) and b_fate is :goes_to(b) {
      match wiring.clash(a, b) {
        none => moves.push(Move { wire, a, b })
        some(clash) => {
          chosen_end = if swap.choices.has(wire.a.id) { wire.a } else { wire.b }
          unresolved.push(report(wire, chosen_end, problem_of(clash), free))
        }
      }
    }

    if a_fate is :stuck(problem) { unresolved.push(report(wire, wire.a, problem, free)) }
    if b_fate is :stuck(problem) { unresolved.push(report(wire, wire.b, problem, free)) }
  }

  if unresolved.is_empty() { :ready(moves) } else { :blocked(unresolved) }
}

// Wire i's ends are at 2i and 2i + 1.
fn ends_of(wires: [Wire]) -> List<Pin> {
  claim result.size == 2 * wires.size
  claim every i, wire in wires { result[2 * i] == wire.a and result[2 * i + 1] == wire.b }

  var ends = List<Pin>()
  for wire in wires {
    ends.push(wire.a)
    ends.push(wire.b)
  }

  ends
}

// ## One end

type Fate = goes_to(Pin) | stuck(Problem)

fn matches(end: Pin, pin: Pin) -> Bool {
  pin.direction == end.direction and pin.volts == end.volts and pin.signal == end.signal
}

// Returns the pin that this end has first call on. An end on another board stays where it is. So
// does one whose pin is the same in the new revision, unless the lead has decided otherwise.
fn Swap.own_pin(self, end: Pin) -> Pin? {
  if end.board_id != @board_id { return end }
  if @choices.get(end.id) is some(chosen) { return @pins.first_where(pin => pin.id == chosen) }
  @pins.first_where(pin => {
    pin.number == end.number
      and pin.connector == end.connector
      and matches(end, pin)
      and not @choices.any((_, chosen) => chosen == pin.id)
  })
}

// `free` has the pins that are no end's own.
fn Swap.propose(self, end: Pin, free: [Pin]) -> Fate {
  claim if result is :goes_to(pin) and free.all(each_pin => @pins.has(each_pin)) {
    @allows(end, pin)
  }

  if @own_pin(end) is some(pin) { return :goes_to(pin) }
  if @choices.has(end.id) { return :stuck(:homeless) }  // The chosen pin doesn't exist.

  at = free.find_where(pin => matches(end, pin)) else return :stuck(:homeless)
  if free[at + 1..].any(pin => matches(end, pin)) { :stuck(:ambiguous) } else { :goes_to(free[at]) }
}

// If several ends have proposed one pin, none of them gets it.
fn settle(proposals: [Fate]) -> List<Fate> {
  claim result.size == proposals.size
  claim every i, fate in result { fate is :stuck(_) or fate == proposals[i] }
  claim every i in 0..result.size {
    every j in 0..i {
      if result[i] is :goes_to(one) and result[j] is :goes_to(other) { one.id != other.id }
    }
  }

  List.filled_by(proposals.size, at => {
    if is_contested(proposals, at) { Fate.stuck(:ambiguous) } else { proposals[at] }
  })
}

fn is_contested(proposals: [Fate], at: Size) -> Bool {
  claim if not result and proposals[at] is :goes_to(pin) {
    every other, proposal in proposals {
      if other != at and proposal is :goes_to(rival) { rival.id != pin.id }
    }
  }

  :goes_to(pin) = proposals[at] else return false
  for other, proposal in proposals {
    if other != at and proposal is :goes_to(rival) and rival.id == pin.id { return true }
  }

  false
}

// ## The report

// Without a limit, a report could have every pin for every wire.
const max_suggestions = 10

table problem_of(clash: wiring.Clash) -> Problem {
  :different_voltages => :different_voltages
  :two_outputs        => :two_outputs
}

fn report(wire: Wire, end: Pin, problem: Problem, free: [Pin]) -> Unresolved {
  var candidates = List<Pin>(), near_misses = List<Pin>()
  for pin in free {
    if pin.signal != end.signal { continue }
    edit suggestions = if matches(end, pin) { candidates } else { near_misses }
    if suggestions.size < max_suggestions { suggestions.push(pin) }
  }

  Unresolved { wire_id: wire.id, cable: wire.cable, problem, from: end, candidates, near_misses }
}
