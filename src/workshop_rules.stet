// What the workshop's list should say, in README.md's words. Only claims use this, and it shares no
// function with the code that makes the list, so a slip in one isn't in the other.
part of workshop

// ## Plugs

spec fn plug_fits(wire: Wire, from: Pin, to: Pin, swap: PlannedSwap) -> Bool {
  is_on_successor(from, to, swap)
    and to.part == from.part
    and not shares_connector(wire, from, to, swap)
}

// A connector on another board is its own successor, whatever is renamed on this one.
spec fn is_on_successor(from: Pin, to: Pin, swap: PlannedSwap) -> Bool {
  if from.board_id != swap.board_id { return to.connector == from.connector }
  swap.renames.is_on_successor(from, to)
}

// Whether the end's new connector also gets another cable's end from a different old one.
spec fn shares_connector(wire: Wire, from: Pin, to: Pin, swap: PlannedSwap) -> Bool {
  from.board_id == swap.board_id and any other in swap.moves {
    other.wire.cable_id != wire.cable_id
      and (ends_share(other.wire.a, other.a, from, to)
        or ends_share(other.wire.b, other.b, from, to))
  }
}

spec fn ends_share(other_from: Pin, other_to: Pin, from: Pin, to: Pin) -> Bool {
  other_from.board_id == from.board_id
    and other_from.connector != from.connector
    and other_to.connector == to.connector
}

spec fn both_plugs_fit(move: Move, swap: PlannedSwap) -> Bool {
  plug_fits(move.wire, move.wire.a, move.a, swap)
    and plug_fits(move.wire, move.wire.b, move.b, swap)
}

// ## Actions

spec fn needs_no_work(move: Move, swap: PlannedSwap) -> Bool {
  both_plugs_fit(move, swap)
    and move.a.number == move.wire.a.number
    and move.b.number == move.wire.b.number
}

// A cable gets the least work that makes all of its wires fit.
spec fn has_right_action(job: Job, swap: PlannedSwap, deleted: [Wire], new: [Wire]) -> Bool {
  has_same_wires = (every wire in swap.retired { wire.cable_id != job.cable_id })
    and (every wire in deleted { wire.cable_id != job.cable_id })
    and every wire in new { wire.cable_id != job.cable_id }
  is_unmoved = every move in swap.moves {
    move.wire.cable_id != job.cable_id or needs_no_work(move, swap)
  }

  do_plugs_fit = every move in swap.moves {
    move.wire.cable_id != job.cable_id or both_plugs_fit(move, swap)
  }

  match job.action {
    :keep => has_same_wires and is_unmoved
    :repin => has_same_wires and do_plugs_fit and not is_unmoved
    :remake => not (has_same_wires and do_plugs_fit)
  }
}

spec fn is_for(job: Job, wire: Wire) -> Bool {
  job.cable_id == wire.cable_id and job.cable == wire.cable
}

// ## Changes

spec fn place_at(pin: Pin) -> Place {
  Pin { board, connector, part, number, signal, .. } = pin
  Place { board, connector, part, number, signal }
}

spec fn end_changes(wire: Wire, from: Pin, to: Pin, swap: PlannedSwap) -> [Change] {
  if plug_fits(wire, from, to, swap) and to.number == from.number { return [] }
  [Change { wire_id: wire.id, from: place_at(from), to: place_at(to) }]
}

spec fn moved_ends(move: Move, swap: PlannedSwap) -> [Change] {
  end_changes(move.wire, move.wire.a, move.a, swap)
    + end_changes(move.wire, move.wire.b, move.b, swap)
}

spec fn removed_ends(wire: Wire) -> [Change] {
  [
    Change { wire_id: wire.id, from: place_at(wire.a), to: none },
    Change { wire_id: wire.id, from: place_at(wire.b), to: none },
  ]
}

spec fn new_ends(wire: Wire) -> [Change] {
  [
    Change { wire_id: wire.id, from: none, to: place_at(wire.a) },
    Change { wire_id: wire.id, from: none, to: place_at(wire.b) },
  ]
}

// Each end of the cable that moved, unless its wire is new. Then come both ends of each of its
// retired wires, of each deleted one, and of each new one.
spec fn has_right_changes(job: Job, swap: PlannedSwap, deleted: [Wire], new: [Wire]) -> Bool {
  its_moves = swap.moves.filter(move => move.wire.cable_id == job.cable_id)
  its_removed = swap.retired.filter(wire => wire.cable_id == job.cable_id)
    + deleted.filter(wire => wire.cable_id == job.cable_id)
  its_new = new.filter(wire => wire.cable_id == job.cable_id)
  built = its_moves.filter(move => every wire in its_new { wire.id != move.wire.id })
  job.changes
    == built.flat_map(move => moved_ends(move, swap))
      + its_removed.flat_map(removed_ends)
      + its_new.flat_map(new_ends)
}

// ## Labels

// Whether an end of the wire that's on this board goes from the one connector to the other.
pub spec fn follows(move: Move, rename: Rename, board_id: Int) -> Bool {
  end_follows(move.wire.a, move.a, rename, board_id)
    or end_follows(move.wire.b, move.b, rename, board_id)
}

spec fn end_follows(from: Pin, to: Pin, rename: Rename, board_id: Int) -> Bool {
  from.board_id == board_id and from.connector == rename.from and to.connector == rename.to
}

spec fn followed_by(cable_id: Int, swap: PlannedSwap) -> [Rename] {
  swap.renames.connectors.filter(rename => {
    any move in swap.moves {
      move.wire.cable_id == cable_id and follows(move, rename, swap.board_id)
    }
  })
}

// ## The harms, without the rules above

// Whether the two wires have ends on one connector of this board that were on different ones.
spec fn come_to_share(one: Move, other: Move, board_id: Int) -> Bool {
  any (from, to) in [(one.wire.a, one.a), (one.wire.b, one.b)] {
    any (other_from, other_to) in [(other.wire.a, other.a), (other.wire.b, other.b)] {
      from.board_id == board_id
        and other_from.board_id == board_id
        and from.connector != other_from.connector
        and to.connector == other_to.connector
    }
  }
}

// Whether the workshop is told to remake the cable, with this wire as a new one.
pub spec fn reports_as_new(job: Job, wire_id: Int) -> Bool {
  job.action == :remake
    and any change in job.changes { change.wire_id == wire_id and change.from is none }
}

proof fn new_wires_are_reported(job: Job, swap: PlannedSwap, deleted: [Wire], new: [Wire]) {
  require has_right_action(job, swap, deleted, new) and has_right_changes(job, swap, deleted, new)
  claim every wire in new {
    wire.cable_id != job.cable_id or reports_as_new(job, wire.id)
  }

  its_new = new.filter(wire => wire.cable_id == job.cable_id)
  prove every wire in its_new { its_new.flat_map(new_ends).has(new_ends(wire)[0]) }
}
