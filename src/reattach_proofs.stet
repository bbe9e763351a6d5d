// Why the planner follows reattach_rules.stet. None of this is part of what `plan` claims.
part of reattach

// ## What the planner's helpers claim

spec fn has_no_repeats(pins: [Pin]) -> Bool {
  every i in 0..pins.size {
    every j in 0..i { pins[i] != pins[j] }
  }
}

spec fn Swap.are_free(self, free: [Pin]) -> Bool {
  (every pin in free { @pins.has(pin) })
    and if @is_well_formed() {
      has_no_repeats(free) and every pin in @pins { free.has(pin) == @is_left(pin) }
    }
}

spec fn Swap.are_early(self, fates: [Fate]) -> Bool {
  fates.size == @ends().size and every i, end in @ends() {
    match fates[i] {
      :goes_to(pin) => @allows(end, pin) and if @is_well_formed() { @is_early_answer(end, pin) }
      :stuck(_) => if @is_well_formed() { @is_unplaced(end) }
    }
  }
}

spec fn Swap.are_spare(self, spare: [Pin]) -> Bool {
  (every pin in spare { @pins.has(pin) })
    and if @is_well_formed() {
      has_no_repeats(spare) and every pin in @pins { spare.has(pin) == @is_spare(pin) }
    }
}

spec fn Swap.has_fate(self, end: Pin, fate: Fate) -> Bool {
  match fate {
    :goes_to(pin) => @is_answer(end, pin)
    :stuck(:homeless) => @is_homeless(end)
    :stuck(:ambiguous) => @is_ambiguous(end)
    :stuck(:split_plug | :different_voltages | :two_outputs) => false
  }
}

spec fn has_rival(proposals: [Fate], at: Int) -> Bool {
  proposals.get(at) is some(:goes_to(pin)) and any other, proposal in proposals {
    other != at and proposal is :goes_to(rival) and rival.id == pin.id
  }
}

spec fn Swap.are_fates(self, fates: [Fate]) -> Bool {
  fates.size == @ends().size and every i, end in @ends() { @has_fate(end, fates[i]) }
}

// Whether the end at this position is on the board, in a cable that may not be split, and is
// placed.
spec fn Swap.lands(self, fates: [Fate], at: Int) -> Bool {
  0 <= at < @ends().size
    and @ends()[at].board_id == @board_id
    and not @split_cable_ids.has(@wires[at / 2].cable_id)
    and fates.get(at) is some(:goes_to(_))
}

spec fn Swap.is_landing(self, fates: [Fate], at: Int, landing: Landing) -> Bool {
  @lands(fates, at)
    and landing.wire == @wires[at / 2]
    and landing.from == @ends()[at]
    and fates[at] == :goes_to(landing.to)
}

spec fn Swap.land_apart(self, fates: [Fate], at: Int, other: Int) -> Bool {
  @lands(fates, at)
    and @lands(fates, other)
    and @wires[at / 2].cable_id == @wires[other / 2].cable_id
    and @ends()[at].connector == @ends()[other].connector
    and fates[at] is :goes_to(pin)
    and fates[other] is :goes_to(other_pin)
    and pin.connector != other_pin.connector
}

spec fn Swap.is_parted(self, fates: [Fate], at: Int) -> Bool {
  any other in 0..fates.size { @land_apart(fates, at, other) }
}

spec fn Swap.is_split_report(self, fates: [Fate], at: Int, reason: Unresolved) -> Bool {
  @lands(fates, at)
    and reason.wire_id == @wires[at / 2].id
    and reason.cable == @wires[at / 2].cable
    and reason.problem == :split_plug
    and reason.from == @ends()[at]
    and reason.candidates is [pin]
    and fates[at] == :goes_to(pin)
    and reason.near_misses.is_empty()
}

spec fn Swap.are_split_reports(self, fates: [Fate], reasons: [Unresolved]) -> Bool {
  are_true = every reason in reasons {
    any at in 0..fates.size {
      @is_parted(fates, at) and @is_split_report(fates, at, reason)
    }
  }

  are_true and every at in 0..fates.size {
    if @is_parted(fates, at) {
      any reason in reasons { @is_split_report(fates, at, reason) }
    }
  }
}

// ## The two rounds

proof fn has_one_early_answer(swap: Swap, end: Pin, pin: Pin) {
  require swap.is_well_formed() and swap.is_early_answer(end, pin)
  claim every other: Pin { swap.is_early_answer(end, other) == (other == pin) }
}

// No two connectors have one successor, so the first three steps never give a pin to two ends.
proof fn early_answers_differ(swap: Swap, end: Pin, pin: Pin, rival: Pin, rival_pin: Pin) {
  require swap.is_well_formed() and swap.ends().has(end) and swap.ends().has(rival)
  require swap.is_early_answer(end, pin) and swap.is_early_answer(rival, rival_pin)
  claim if pin.id == rival_pin.id { end == rival }
}

proof fn spare_is_left_and_not_taken(swap: Swap, early: [Fate], pin: Pin) {
  require swap.is_well_formed() and swap.are_early(early) and swap.pins.has(pin)
  claim swap.is_spare(pin)
    == (swap.is_left(pin) and every fate in early {
      if fate is :goes_to(taken) { taken.id != pin.id }
    })

  prove every i, end in swap.ends() {
    swap.is_early_answer(end, pin) == (early[i] is :goes_to(taken) and taken.id == pin.id)
  } by {
    if early[i] is :goes_to(its_pin) { has_one_early_answer(swap, end, its_pin) }
  }
}

spec fn Swap.is_last_proposal(self, end: Pin, proposal: Fate) -> Bool {
  match proposal {
    :goes_to(pin) => @is_early_answer(end, pin) or @is_only_candidate(end, pin)
    :stuck(_) => @has_fate(end, proposal)
      and every pin in @pins { not @is_only_candidate(end, pin) }
  }
}

// Ends that share a candidate have the same ones.
proof fn rival_proposes_it_too(swap: Swap, end: Pin, pin: Pin, rival: Pin, proposal: Fate) {
  require swap.is_well_formed() and swap.is_only_candidate(end, pin)
  require swap.ends().has(rival) and swap.is_last_proposal(rival, proposal)
  claim swap.is_candidate(rival, pin) == (proposal is :goes_to(its_pin) and its_pin.id == pin.id)

  prove if swap.is_candidate(rival, pin) { swap.is_only_candidate(rival, pin) }
}

proof fn settling_gives_the_fate(swap: Swap, proposals: [Fate], at: Int) {
  require swap.is_well_formed() and proposals.size == swap.ends().size and 0 <= at < proposals.size
  require every i, end in swap.ends() { swap.is_last_proposal(end, proposals[i]) }
  claim swap.has_fate(
    swap.ends()[at],
    if has_rival(proposals, at) { Fate.stuck(:ambiguous) } else { proposals[at] },
  )

  end = swap.ends()[at]
  if proposals[at] is :goes_to(pin) {
    if swap.is_early_answer(end, pin) {
      prove every i, rival in swap.ends() {
        if proposals[i] is :goes_to(its_pin) and its_pin.id == pin.id { rival == end }
      } by {
        if proposals[i] is :goes_to(own) and swap.is_early_answer(rival, own) {
          early_answers_differ(swap, end, pin, rival, own)
        } else if proposals[i] is :goes_to(its_pin) {
          rival_proposes_it_too(swap, rival, its_pin, end, proposals[at])
        }
      }

      prove not has_rival(proposals, at)
    } else {
      prove every i, rival in swap.ends() {
        swap.is_candidate(rival, pin)
          == (proposals[i] is :goes_to(its_pin) and its_pin.id == pin.id)
      } by {
        rival_proposes_it_too(swap, end, pin, rival, proposals[i])
      }

      prove has_rival(proposals, at) == not swap.is_last_match(end, pin)
    }
  }
}

// An end has one answer at most, and none if it's homeless or ambiguous.
proof fn fate_is_the_answer(swap: Swap, end: Pin, fate: Fate) {
  require swap.is_well_formed() and swap.has_fate(end, fate)
  claim every pin: Pin { swap.is_answer(end, pin) == (fate == :goes_to(pin)) }
}

// ## Split plugs

proof fn ends_are_in_pairs(swap: Swap) {
  claim swap.ends().size == 2 * swap.wires.size
  claim every i, wire in swap.wires {
    swap.ends()[2 * i] == wire.a and swap.ends()[2 * i + 1] == wire.b
  }
}

proof fn parted_is_blocking(swap: Swap, fates: [Fate], at: Int) {
  require swap.is_well_formed() and swap.are_fates(fates) and 0 <= at < fates.size
  claim swap.is_parted(fates, at) == swap.is_blocking(swap.wires[at / 2], swap.ends()[at])

  (wire, end) = (swap.wires[at / 2], swap.ends()[at])
  ends_are_in_pairs(swap)
  fate_is_the_answer(swap, end, fates[at])
  if swap.lands(fates, at) {
    prove every i, other in swap.ends() {
      swap.land_apart(fates, at, i)
        == (swap.wires[i / 2].cable_id == wire.cable_id and swap.are_parted(end, other))
    } by {
      fate_is_the_answer(swap, other, fates[i])
    }

    prove every i, mate in swap.wires {
      if mate.cable_id == wire.cable_id {
        swap.are_parted(end, mate.a) == swap.land_apart(fates, at, 2 * i)
          and swap.are_parted(end, mate.b) == swap.land_apart(fates, at, 2 * i + 1)
      }
    }
  }
}

proof fn split_reports_are_right(swap: Swap, fates: [Fate], reasons: [Unresolved]) {
  require swap.is_well_formed() and swap.are_fates(fates) and swap.are_split_reports(fates, reasons)
  claim every reason in reasons {
    any wire in swap.wires { swap.is_true_of(reason, wire) }
  }

  claim every wire in swap.wires { swap.is_reported_if_split(wire, reasons) }
  claim reasons.is_empty() == every wire in swap.wires {
    not swap.is_blocking(wire, wire.a) and not swap.is_blocking(wire, wire.b)
  }

  ends_are_in_pairs(swap)
  prove every reason in reasons {
    every at in 0..fates.size {
      if swap.is_parted(fates, at) and swap.is_split_report(fates, at, reason) {
        swap.is_true_of(reason, swap.wires[at / 2])
      }
    }
  } by {
    parted_is_blocking(swap, fates, at)
  }

  prove every i, wire in swap.wires { swap.is_reported_if_split(wire, reasons) } by {
    parted_is_blocking(swap, fates, 2 * i)
    parted_is_blocking(swap, fates, 2 * i + 1)
  }
}

// ## A ready plan

spec fn Swap.are_moves(self, fates: [Fate], moves: [Move]) -> Bool {
  fates.size == 2 * @wires.size and moves.size == @wires.size and every i, move in moves {
    move.wire == @wires[i]
      and fates[2 * i] == :goes_to(move.a)
      and fates[2 * i + 1] == :goes_to(move.b)
  }
}

proof fn plugs_are_whole(swap: Swap, fates: [Fate], moves: [Move]) {
  require swap.are_moves(fates, moves)
    and every at in 0..fates.size { not swap.is_parted(fates, at) }
  claim every move in moves {
    swap.split_cable_ids.has(move.wire.cable_id) or has_whole_plugs(move, moves, swap.board_id)
  }

  ends_are_in_pairs(swap)
  prove every i, move in moves {
    every j, mate in moves {
      if mate.wire.cable_id == move.wire.cable_id
          and not swap.split_cable_ids.has(move.wire.cable_id) {
        stays_with(move.wire.a, move.a, mate, swap.board_id)
          and stays_with(move.wire.b, move.b, mate, swap.board_id)
      }
    }
  } by {
    prove not swap.land_apart(fates, 2 * i, 2 * j) and not swap.land_apart(fates, 2 * i, 2 * j + 1)
    prove not swap.land_apart(fates, 2 * i + 1, 2 * j)
      and not swap.land_apart(fates, 2 * i + 1, 2 * j + 1)
  }
}

// A pin that isn't spare has been given to some end.
proof fn no_pin_was_passed_over(swap: Swap, fates: [Fate], moves: [Move], from: Pin, to: Pin) {
  require swap.is_well_formed() and swap.are_fates(fates) and swap.are_moves(fates, moves)
  require swap.is_answer(from, to) and any move in moves { move.a == to or move.b == to }
  claim swap.had_no_other_pin(from, to, moves)

  prove every at, end in swap.ends() {
    every pin in swap.pins {
      if swap.is_early_answer(end, pin) { moves[at / 2].a == pin or moves[at / 2].b == pin }
    }
  } by {
    fate_is_the_answer(swap, end, fates[at])
  }

  prove every pin in swap.pins {
    swap.is_spare(pin) or any move in moves { move.a == pin or move.b == pin }
  }
}

proof fn staying_end_is_on_its_successor(swap: Swap, end: Pin) {
  require swap.is_well_formed() and swap.choices.is_empty() and swap.can_stay(end)
  claim any pin: Pin {
    swap.is_answer(end, pin) and pin.direction == end.direction and pin.volts == end.volts
  }

  claim every pin: Pin {
    if end.board_id == swap.board_id and swap.is_answer(end, pin) {
      swap.renames.is_on_successor(end, pin)
    }
  }

  prove if end.board_id != swap.board_id { swap.is_answer(end, end) }
  prove not swap.is_loose(end) and not swap.is_unplaced(end)
}

proof fn same_pinout_resolves(swap: Swap) {
  require swap.is_well_formed() and swap.changes_nothing()
  claim every wire in swap.wires {
    swap.resolves(wire)
      and not swap.is_blocking(wire, wire.a)
      and not swap.is_blocking(wire, wire.b)
  } by {
    staying_end_is_on_its_successor(swap, wire.a)
    staying_end_is_on_its_successor(swap, wire.b)
    prove every mate in swap.wires {
      not swap.are_parted(wire.a, mate.a)
        and not swap.are_parted(wire.a, mate.b)
        and not swap.are_parted(wire.b, mate.a)
        and not swap.are_parted(wire.b, mate.b)
    } by {
      staying_end_is_on_its_successor(swap, mate.a)
      staying_end_is_on_its_successor(swap, mate.b)
    }
  }
}
