// Works out where each wire goes when a board's revision is replaced. Nothing here reads or saves.
//
// Each end first proposes a pin, without regard to the order of the wires. It gets that pin unless
// another end has proposed it too. There are two such rounds. In the first, an end only looks for a
// match on its connector's successor, and in the second it looks at all the pins that are left.
part reattach_rules, reattach_proofs

import json { Json }
import ./renames { Renames }
import ./wiring { Pin, Wire }

pub data Swap {
  board_id: Int,
  pins: List<Pin>,    // The new revision's.
  wires: List<Wire>,  // Those that have an end on the board, in order of id.

  // The integration lead's decisions: for the id of an old pin, the new pin that its wire goes to.
  choices: Map<Int, Int> = Map(),
  split_cable_ids: Set<Int> = Set(),  // The cables whose plugs may be split.
  renames: Renames = Renames.empty(),
}

// A wire as it is now, and the pins that its ends go to.
pub data Move { wire: Wire, a: Pin, b: Pin }

pub type Plan = ready(List<Move>) | blocked(List<Unresolved>)

// The last two can only come of a choice, since a match keeps an end's direction and voltage.
pub type Problem = ambiguous | homeless | split_plug | different_voltages | two_outputs

pub data Unresolved is Json {
  wire_id: Int,
  cable: Text,
  problem: Problem,
  from: Pin,               // Where this end is now.
  candidates: List<Pin>,   // The spare pins that match it, or for a split plug, its new pin.
  near_misses: List<Pin>,  // Those with its signal, but another direction or voltage.
}

// The rule for one end, in the spec's words.
spec fn Swap.allows(self, from: Pin, to: Pin) -> Bool {
  if from.board_id != @board_id { return to == from }
  @pins.has(to) and match @choices.get(from.id) {
    some(chosen) => to.id == chosen
    none => @is_alike(from, to)
  }
}

spec fn Swap.is_alike(self, from: Pin, to: Pin) -> Bool {
  to.signal == @renames.signal_of(from)
    and to.direction == from.direction
    and to.volts == from.volts
}

spec fn share_a_pin(one: Move, other: Move) -> Bool {
  one.a.id == other.a.id
    or one.a.id == other.b.id
    or one.b.id == other.a.id
    or one.b.id == other.b.id
}

pub fn plan(swap: Swap) -> Plan {
  // No wire is lost, and each end goes where it's allowed to.
  claim if result is :ready(moves) {
    moves.size == swap.wires.size and every i, move in moves { move.wire == swap.wires[i] }
  }

  claim if result is :ready(moves) {
    every move in moves {
      swap.allows(move.wire.a, move.a) and swap.allows(move.wire.b, move.b)
    }
  }

  // Whatever was chosen, no wire is unsafe, and no pin gets two ends.
  claim if result is :ready(moves) {
    every move in moves { wiring.may_join(move.a, move.b) and move.a.id != move.b.id }
  }

  claim if result is :ready(moves) {
    every i in 0..moves.size {
      every j in 0..i { not share_a_pin(moves[i], moves[j]) }
    }
  }

  // Nor is a plug split, unless the lead named its cable.
  claim if result is :ready(moves) {
    every move in moves {
      swap.split_cable_ids.has(move.wire.cable_id) or has_whole_plugs(move, moves, swap.board_id)
    }
  }

  // It never guesses, and it goes ahead whenever every wire has a safe answer and no plug blocks
  // it.
  claim if swap.is_well_formed() and result is :ready(moves) {
    every move in moves {
      swap.is_answer(move.wire.a, move.a) and swap.is_answer(move.wire.b, move.b)
    }
  }

  claim if swap.is_well_formed() {
    (result is :ready(_)) == every wire in swap.wires {
      swap.resolves(wire)
        and not swap.is_blocking(wire, wire.a)
        and not swap.is_blocking(wire, wire.b)
    }
  }

  // Without the steps: a wire is never moved unasked while another pin would have done as well.
  claim if swap.is_well_formed() and result is :ready(moves) {
    every move in moves {
      swap.had_no_other_pin(move.wire.a, move.a, moves)
        and swap.had_no_other_pin(move.wire.b, move.b, moves)
    }
  }

  // Nor is a swap refused if the new revision has every wired pin just as it was.
  claim if swap.is_well_formed() and swap.changes_nothing() { result is :ready(_) }

  // A swap is never refused without a reason.
  claim if result is :blocked(unresolved) { not unresolved.is_empty() }

  // Each reason is true, and no wire or stuck end is left out.
  claim if swap.is_well_formed() and result is :blocked(unresolved) {
    every reason in unresolved {
      any wire in swap.wires { swap.is_true_of(reason, wire) }
    }
  }

  claim if swap.is_well_formed() and result is :blocked(unresolved) {
    every wire in swap.wires { swap.is_reported_if_stuck(wire, unresolved) }
  }

  // Nor is any placed end of a blocking plug, and those come last.
  claim if swap.is_well_formed() and result is :blocked(unresolved) {
    every wire in swap.wires { swap.is_reported_if_split(wire, unresolved) }
  }

  claim if result is :blocked(unresolved) {
    every i in 1..unresolved.size {
      if unresolved[i - 1].problem is :split_plug { unresolved[i].problem is :split_plug }
    }
  }

  ends = ends_of(swap.wires)
  free = swap.free_pins(ends)
  early = swap.first_round(ends, free)
  spare = swap.spare_pins(free, early)
  fates = swap.second_round(ends, early, spare)

  var moves = List<Move>(), unresolved = List<Unresolved>()
  for i, wire in swap.wires {
    invariant if unresolved.is_empty() {
      moves.size == i and every j, move in moves {
        move.wire == swap.wires[j]
          and fates[2 * j] == :goes_to(move.a)
          and fates[2 * j + 1] == :goes_to(move.b)
          and wiring.may_join(move.a, move.b)
      }
    }

    // Nothing is reported until a wire has no safe answer.
    invariant if swap.is_well_formed() {
      unresolved.is_empty() == every j in 0..i { swap.resolves(swap.wires[j]) }
    }

    invariant if swap.is_well_formed() {
      every reason in unresolved {
        any its_wire in swap.wires { swap.is_true_of(reason, its_wire) }
      }
    }

    invariant if swap.is_well_formed() {
      every j in 0..i { swap.is_reported_if_stuck(swap.wires[j], unresolved) }
    }

    invariant every reason in unresolved { reason.problem != :split_plug }

    (a_fate, b_fate) = (fates[2 * i], fates[2 * i + 1])
    proof if swap.is_well_formed() {
      fate_is_the_answer(swap, wire.a, a_fate)
      fate_is_the_answer(swap, wire.b, b_fate)
    }

    if a_fate is :goes_to(a) and b_fate is :goes_to(b) {
      match wiring.clash(a, b) {
        none => moves.push(Move { wire, a, b })
        some(clash) => {
          chosen_end = if swap.choices.has(wire.a.id) { wire.a } else { wire.b }
          unresolved.push(swap.report(wire, chosen_end, problem_of(clash), spare))
        }
      }
    }

    if a_fate is :stuck(problem) { unresolved.push(swap.report(wire, wire.a, problem, spare)) }
    if b_fate is :stuck(problem) { unresolved.push(swap.report(wire, wire.b, problem, spare)) }
  }

  splits = swap.split_reports(ends, fates)
  proof if unresolved.is_empty() and splits.is_empty() { plugs_are_whole(swap, fates, moves) }
  proof if swap.is_well_formed() {
    split_reports_are_right(swap, fates, splits)
    if swap.changes_nothing() { same_pinout_resolves(swap) }
    if unresolved.is_empty() {
      prove every move in moves {
        swap.had_no_other_pin(move.wire.a, move.a, moves)
          and swap.had_no_other_pin(move.wire.b, move.b, moves)
      } by {
        no_pin_was_passed_over(swap, fates, moves, move.wire.a, move.a)
        no_pin_was_passed_over(swap, fates, moves, move.wire.b, move.b)
      }
    }
  }

  unresolved.append(splits)
  if unresolved.is_empty() { :ready(moves) } else { :blocked(unresolved) }
}

// Wire i's ends are at 2i and 2i + 1.
fn ends_of(wires: [Wire]) -> List<Pin> {
  claim result.size == 2 * wires.size
  claim every i, wire in wires { result[2 * i] == wire.a and result[2 * i + 1] == wire.b }

  var ends = List<Pin>()
  for wire in wires {
    ends.push(wire.a)
    ends.push(wire.b)
  }

  ends
}

// Returns the pins that are no end's own.
fn Swap.free_pins(self, ends: [Pin]) -> List<Pin> {
  proved require ends == @ends()
  claim @are_free(result)

  reserved = Set.of(ends.filter_map(end => @own_pin(end)).map(pin => pin.id))
  @pins.filter(pin => not reserved.has(pin.id))
}

// Takes the first three steps. An end that's stuck here still has the fourth.
fn Swap.first_round(self, ends: [Pin], free: [Pin]) -> List<Fate> {
  proved require ends == @ends() and @are_free(free)
  claim @are_early(result)

  settle(ends.map(end => @propose(end, free, :successor)))
}

// Returns the pins that the first round leaves.
fn Swap.spare_pins(self, free: [Pin], early: [Fate]) -> List<Pin> {
  proved require @are_free(free) and @are_early(early)
  claim @are_spare(result)

  taken = Set.of(early.filter_map(fate => if fate is :goes_to(pin) { pin.id } else { none }))
  proof if @is_well_formed() {
    prove every pin in @pins { @is_spare(pin) == (@is_left(pin) and not taken.has(pin.id)) } by {
      spare_is_left_and_not_taken(self, early, pin)
    }
  }

  free.filter(pin => not taken.has(pin.id))
}

fn Swap.second_round(self, ends: [Pin], early: [Fate], spare: [Pin]) -> List<Fate> {
  proved require ends == @ends() and @are_early(early) and @are_spare(spare)
  claim result.size == ends.size
  claim every i, fate in result {
    if fate is :goes_to(pin) { @allows(ends[i], pin) }
  }

  claim every i in 0..result.size {
    every j in 0..i {
      if result[i] is :goes_to(one) and result[j] is :goes_to(other) { one.id != other.id }
    }
  }

  claim if @is_well_formed() { @are_fates(result) }

  proposals = List.filled_by(ends.size, at => {
    if early[at] is :goes_to(_) { early[at] } else { @propose(ends[at], spare, :anywhere) }
  })

  proof if @is_well_formed() {
    prove every at, end in @ends() { @is_last_proposal(end, proposals[at]) }
    prove every at, end in @ends() {
      @has_fate(end, if has_rival(proposals, at) { Fate.stuck(:ambiguous) } else { proposals[at] })
    } by {
      settling_gives_the_fate(self, proposals, at)
    }
  }

  settle(proposals)
}

// ## One end

type Fate = goes_to(Pin) | stuck(Problem)

// `signal` is the end's after any rename, which is too slow to look up for every pin.
fn matches(end: Pin, signal: Str, pin: Pin) -> Bool {
  pin.direction == end.direction and pin.volts == end.volts and pin.signal == signal
}

// Returns the pin that this end has first call on. An end on another board stays where it is. So
// does one whose pin is the same on its successor, unless the lead has decided otherwise.
fn Swap.own_pin(self, end: Pin) -> Pin? {
  claim if result is some(pin) { @has_first_call(end, pin) } else { @is_loose(end) }

  if end.board_id != @board_id { return end }
  if @choices.get(end.id) is some(chosen) { return @pins.first_where(pin => pin.id == chosen) }

  successor = try @renames.successor_of(end)
  signal = @renames.signal_of(end)
  @pins.first_where(pin => {
    pin.number == end.number
      and pin.connector == successor
      and matches(end, signal, pin)
      and not @choices.any((_, chosen) => chosen == pin.id)
  })
}

type Reach = successor | anywhere

// Proposes the end's own pin, or else its only match within reach among the `free` ones.
fn Swap.propose(self, end: Pin, free: [Pin], reach: Reach) -> Fate {
  claim if result is :goes_to(pin) and free.all(each_pin => @pins.has(each_pin)) {
    @allows(end, pin)
  }

  claim if reach is :anywhere and @is_well_formed() and @are_spare(free) and @is_unplaced(end) {
    @is_last_proposal(end, result)
  }

  if @own_pin(end) is some(pin) { return :goes_to(pin) }
  if @choices.has(end.id) { return :stuck(:homeless) }  // The chosen pin doesn't exist.

  signal = @renames.signal_of(end)
  if reach is :anywhere { return only_pin(free, pin => matches(end, signal, pin)) }

  successor = @renames.successor_of(end) else return :stuck(:homeless)
  only_pin(free, pin => pin.connector == successor and matches(end, signal, pin))
}

fn only_pin(pins: [Pin], is_wanted: fn(Pin) -> Bool) -> Fate {
  at = pins.find_where(is_wanted) else return :stuck(:homeless)
  if pins[at + 1..].any(is_wanted) { :stuck(:ambiguous) } else { :goes_to(pins[at]) }
}

// If several ends have proposed one pin, none of them gets it.
fn settle(proposals: [Fate]) -> List<Fate> {
  claim result.size == proposals.size
  claim every i, fate in result {
    fate == if has_rival(proposals, i) { Fate.stuck(:ambiguous) } else { proposals[i] }
  }

  List.filled_by(proposals.size, at => {
    if is_contested(proposals, at) { Fate.stuck(:ambiguous) } else { proposals[at] }
  })
}

fn is_contested(proposals: [Fate], at: Size) -> Bool {
  claim result == has_rival(proposals, at)

  :goes_to(pin) = proposals[at] else return false
  for other, proposal in proposals {
    if other != at and proposal is :goes_to(rival) and rival.id == pin.id { return true }
  }

  false
}

// ## Split plugs

// An end on the board, and the pin that it gets.
data Landing { wire: Wire, from: Pin, to: Pin }

// A plug is the ends that one cable has on one old connector.
fn Landing.parts_from(self, other: Landing) -> Bool {
  @wire.cable_id == other.wire.cable_id
    and @from.connector == other.from.connector
    and @to.connector != other.to.connector
}

// Returns the placed ends of the cables that may not be split.
fn Swap.landings(self, ends: [Pin], fates: [Fate]) -> List<Landing> {
  proved require ends == @ends() and fates.size == ends.size
  claim every landing in result {
    any at in 0..fates.size { @is_landing(fates, at, landing) }
  }

  claim every at in 0..fates.size {
    if @lands(fates, at) {
      any landing in result { @is_landing(fates, at, landing) }
    }
  }

  var landings = List<Landing>()
  for at, from in ends {
    wire = @wires[at / 2]
    if from.board_id != @board_id or @split_cable_ids.has(wire.cable_id) { continue }
    if fates[at] is :goes_to(to) { landings.push(Landing { wire, from, to }) }
  }

  landings
}

// Reports each placed end of a plug that blocks the swap, in the order of `ends`.
fn Swap.split_reports(self, ends: [Pin], fates: [Fate]) -> List<Unresolved> {
  proved require ends == @ends() and fates.size == ends.size
  claim @are_split_reports(fates, result)

  landings = @landings(ends, fates)
  landings.filter(one => landings.any(other => one.parts_from(other))).map(split => Unresolved {
    wire_id: split.wire.id,
    cable: split.wire.cable,
    problem: :split_plug,
    from: split.from,
    candidates: [split.to],
    near_misses: [],
  })
}

// ## The report

// Without a limit, a report could have every pin for every wire.
const max_suggestions = 10

table problem_of(clash: wiring.Clash) -> Problem {
  :different_voltages => :different_voltages
  :two_outputs        => :two_outputs
}

fn Swap.report(self, wire: Wire, end: Pin, problem: Problem, spare: [Pin]) -> Unresolved {
  claim result.wire_id == wire.id and result.cable == wire.cable
  claim result.from == end and result.problem == problem

  signal = @renames.signal_of(end)
  var candidates = List<Pin>(), near_misses = List<Pin>()
  for pin in spare {
    if pin.signal != signal { continue }
    edit suggestions = if matches(end, signal, pin) { candidates } else { near_misses }
    if suggestions.size < max_suggestions { suggestions.push(pin) }
  }

  Unresolved { wire_id: wire.id, cable: wire.cable, problem, from: end, candidates, near_misses }
}
