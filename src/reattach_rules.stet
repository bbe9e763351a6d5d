// Where an end should go, in the words of README.md's four steps. Only claims use this, and it
// shares no function with the planner, so a slip in one isn't in the other. Both ask `signal_of`
// for a signal's new name, and its own claim says just what that is.
part of reattach

// ## Real swaps

// Wire i's ends are at 2i and 2i + 1.
spec fn Swap.ends(self) -> [Pin] {
  range_list(0, 2 * @wires.size).map(at => {
    if at % 2 == 0 { @wires[at / 2].a } else { @wires[at / 2].b }
  })
}

// The database's keys and rules keep the pins and the ends apart, and the route checks the choices.
pub spec fn Swap.is_well_formed(self) -> Bool {
  pins_differ = every i, one in @pins {
    every j, other in @pins {
      i == j or (one.id != other.id and not is_same_place(one, other))
    }
  }

  ends_differ = every i, one in @ends() {
    every j, other in @ends() { i == j or are_apart(one, other) }
  }

  pins_are_new = every pin in @pins {
    every end in @ends() { pin.id != end.id }
  }

  pins_differ and ends_differ and pins_are_new and @has_valid_choices()
}

// Each choice is of a different pin of the new revision.
pub spec fn Swap.has_valid_choices(self) -> Bool {
  every from, to in @choices {
    (any pin in @pins { pin.id == to })
      and every other_from, other_to in @choices { other_from == from or other_to != to }
  }
}

spec fn is_same_place(one: Pin, other: Pin) -> Bool {
  one.connector == other.connector and one.number == other.number
}

spec fn are_apart(one: Pin, other: Pin) -> Bool {
  one.id != other.id and (one.board_id != other.board_id or not is_same_place(one, other))
}

// ## One end

spec fn Swap.is_old_place(self, end: Pin, pin: Pin) -> Bool {
  @renames.is_on_successor(end, pin) and pin.number == end.number
}

// The first two steps: the lead chose this pin, or else it's in the end's old place.
spec fn Swap.has_first_call(self, end: Pin, pin: Pin) -> Bool {
  if end.board_id != @board_id { return pin == end }
  is_chosen = any _, chosen in @choices { chosen == pin.id }
  @pins.has(pin) and match @choices.get(end.id) {
    some(chosen) => pin.id == chosen
    none => @is_alike(end, pin) and @is_old_place(end, pin) and not is_chosen
  }
}

// Whether those steps leave this end without a pin.
spec fn Swap.is_loose(self, end: Pin) -> Bool {
  end.board_id == @board_id and every pin in @pins { not @has_first_call(end, pin) }
}

// Whether they leave this pin without an end.
spec fn Swap.is_left(self, pin: Pin) -> Bool {
  @pins.has(pin) and every end in @ends() { not @has_first_call(end, pin) }
}

spec fn Swap.is_nearby(self, end: Pin, pin: Pin) -> Bool {
  @is_loose(end) and @is_left(pin) and @is_alike(end, pin) and @renames.is_on_successor(end, pin)
}

spec fn Swap.is_only_nearby(self, end: Pin, pin: Pin) -> Bool {
  @is_nearby(end, pin) and every other in @pins { other == pin or not @is_nearby(end, other) }
}

// The third step: it's the only matching pin that's left on the end's successor, and no other loose
// end from its old connector matches it.
spec fn Swap.is_plug_match(self, end: Pin, pin: Pin) -> Bool {
  @is_only_nearby(end, pin) and every rival in @ends() {
    if @is_loose(rival) and rival.connector == end.connector and @is_alike(rival, pin) {
      rival == end
    }
  }
}

spec fn Swap.is_early_answer(self, end: Pin, pin: Pin) -> Bool {
  @has_first_call(end, pin) or @is_plug_match(end, pin)
}

// Whether the first three steps leave this end without a pin.
spec fn Swap.is_unplaced(self, end: Pin) -> Bool {
  end.board_id == @board_id and every pin in @pins { not @is_early_answer(end, pin) }
}

// Whether they leave this pin without an end.
spec fn Swap.is_spare(self, pin: Pin) -> Bool {
  @pins.has(pin) and every end in @ends() { not @is_early_answer(end, pin) }
}

spec fn Swap.is_candidate(self, end: Pin, pin: Pin) -> Bool {
  @is_unplaced(end) and @is_spare(pin) and @is_alike(end, pin)
}

spec fn Swap.is_only_candidate(self, end: Pin, pin: Pin) -> Bool {
  @is_candidate(end, pin) and every other in @pins { other == pin or not @is_candidate(end, other) }
}

// The fourth step: it's the only matching pin that's left anywhere, and no other end needs it.
spec fn Swap.is_last_match(self, end: Pin, pin: Pin) -> Bool {
  @is_only_candidate(end, pin)
    and every rival in @ends() { rival == end or not @is_candidate(rival, pin) }
}

spec fn Swap.is_answer(self, end: Pin, pin: Pin) -> Bool {
  @is_early_answer(end, pin) or @is_last_match(end, pin)
}

spec fn Swap.is_homeless(self, end: Pin) -> Bool {
  @is_unplaced(end) and every pin in @pins { not @is_candidate(end, pin) }
}

spec fn Swap.is_ambiguous(self, end: Pin) -> Bool {
  (any pin in @pins { @is_candidate(end, pin) })
    and every pin in @pins { not @is_last_match(end, pin) }
}

// ## One plug

// Whether this end of the wire gets a pin, and another end of its plug gets one on another
// connector.
spec fn Swap.is_split(self, wire: Wire, end: Pin) -> Bool {
  end.board_id == @board_id and any mate in @wires {
    mate.cable_id == wire.cable_id and (@are_parted(end, mate.a) or @are_parted(end, mate.b))
  }
}

spec fn Swap.are_parted(self, end: Pin, other: Pin) -> Bool {
  other.board_id == end.board_id and other.connector == end.connector and any pin: Pin {
    any other_pin: Pin {
      @is_answer(end, pin) and @is_answer(other, other_pin) and pin.connector != other_pin.connector
    }
  }
}

spec fn Swap.is_blocking(self, wire: Wire, end: Pin) -> Bool {
  @is_split(wire, end) and not @split_cable_ids.has(wire.cable_id)
}

spec fn Swap.is_reported_if_split(self, wire: Wire, unresolved: [Unresolved]) -> Bool {
  @is_named_if_split(wire, wire.a, unresolved) and @is_named_if_split(wire, wire.b, unresolved)
}

spec fn Swap.is_named_if_split(self, wire: Wire, end: Pin, unresolved: [Unresolved]) -> Bool {
  if @is_blocking(wire, end) {
    any reason in unresolved { reason.from == end and reason.problem == :split_plug }
  }
}

// ## One wire

// Whether both ends have an answer, and a wire may join those.
spec fn Swap.resolves(self, wire: Wire) -> Bool {
  any a: Pin {
    any b: Pin {
      @is_answer(wire.a, a) and @is_answer(wire.b, b) and wiring.may_join(a, b)
    }
  }
}

// Whether both ends have an answer, and a wire between those would have this problem.
spec fn Swap.would_clash(self, wire: Wire, problem: Problem) -> Bool {
  any a: Pin {
    any b: Pin {
      @is_answer(wire.a, a)
        and @is_answer(wire.b, b)
        and if problem is :two_outputs {
          a.direction == :output and b.direction == :output
        } else {
          a.volts is not none and b.volts is not none and a.volts != b.volts
        }
    }
  }
}

spec fn Swap.is_true_of(self, reason: Unresolved, wire: Wire) -> Bool {
  names_it = reason.wire_id == wire.id and reason.cable == wire.cable
  names_it and (reason.from == wire.a or reason.from == wire.b) and match reason.problem {
    :homeless => @is_homeless(reason.from)
    :ambiguous => @is_ambiguous(reason.from)
    :split_plug => @is_blocking(wire, reason.from)
      and reason.candidates is [pin]
      and @is_answer(reason.from, pin)
      and reason.near_misses.is_empty()
    :different_voltages | :two_outputs => @would_clash(wire, reason.problem)
  }
}

spec fn Swap.is_reported_if_stuck(self, wire: Wire, unresolved: [Unresolved]) -> Bool {
  (@resolves(wire) or any reason in unresolved { reason.wire_id == wire.id })
    and @is_named_if_stuck(wire.a, unresolved)
    and @is_named_if_stuck(wire.b, unresolved)
}

spec fn Swap.is_named_if_stuck(self, end: Pin, unresolved: [Unresolved]) -> Bool {
  if @is_homeless(end) or @is_ambiguous(end) {
    any reason in unresolved { reason.from == end }
  }
}

// ## The harms, without the steps

// Each end of this wire still shares a connector with all those of its cable that it shared one
// with.
pub spec fn has_whole_plugs(move: Move, moves: [Move], board_id: Int) -> Bool {
  every mate in moves {
    if mate.wire.cable_id == move.wire.cable_id {
      stays_with(move.wire.a, move.a, mate, board_id)
        and stays_with(move.wire.b, move.b, mate, board_id)
    }
  }
}

spec fn stays_with(from: Pin, to: Pin, mate: Move, board_id: Int) -> Bool {
  (if were_together(from, mate.wire.a, board_id) { mate.a.connector == to.connector })
    and if were_together(from, mate.wire.b, board_id) { mate.b.connector == to.connector }
}

spec fn were_together(one: Pin, other: Pin, board_id: Int) -> Bool {
  one.board_id == board_id and other.board_id == board_id and one.connector == other.connector
}

// The end was told where to go, or it stayed, or else every pin that matches it has a wire now. If
// it's on its successor, only the pins there count.
spec fn Swap.had_no_other_pin(self, from: Pin, to: Pin, moves: [Move]) -> Bool {
  @choices.has(from.id)
    or from.board_id != @board_id
    or @is_old_place(from, to)
    or every pin in @pins {
      if @is_alike(from, pin)
          and (not @renames.is_on_successor(from, to) or pin.connector == to.connector) {
        any move in moves { move.a == pin or move.b == pin }
      }
    }
}

// There are no choices, the wires are safe, and each end on the board has its like in its place.
spec fn Swap.changes_nothing(self) -> Bool {
  @choices.is_empty() and every wire in @wires {
    wiring.may_join(wire.a, wire.b) and @can_stay(wire.a) and @can_stay(wire.b)
  }
}

spec fn Swap.can_stay(self, end: Pin) -> Bool {
  end.board_id != @board_id or any pin in @pins { @is_old_place(end, pin) and @is_alike(end, pin) }
}
