// Turns a planned swap into the workshop's list of cables to keep, repin or remake. Nothing here
// reads or saves. A wire is *removed* if it's retired or deleted, and new_wires.stet says which are
// *new*.
part workshop_rules

import json { Json }
import ./planned_swap { PlannedSwap }
import ./reattach { Move }
import ./renames { Rename }
import ./wiring { Pin, Wire }

// A cable can be repinned if its plugs still fit, and only contacts have to move within them.
pub type Action = keep | repin | remake

// What to do with one cable.
pub data Job {
  cable_id: Int,
  cable: Text,
  action: Action,
  changes: List<Change>,  // Each end that has moved, been removed or is new.
  // The connector renames that its ends follow. Older swaps saved none.
  relabel: List<Rename> = [],
}

pub Job is Json { is_saved = true }

// `from` is none if the wire is new, and `to` if it's removed.
pub data Change { wire_id: Int, from: Place?, to: Place? }
pub Change is Json { writes_null = true }

pub data Place { board: Text, connector: Text, part: Text, number: Text, signal: Text }

// Returns a job for each cable that has a wire in the swap or in `deleted`, in the order of their
// names. `new` has those cables' new wires, as they are after the swap.
pub fn jobs(swap: PlannedSwap, deleted: [Wire], new: [Wire]) -> List<Job> {
  claim every job in result { has_right_action(job, swap, deleted, new) }
  claim every job in result { has_right_changes(job, swap, deleted, new) }
  claim every job in result { job.relabel == followed_by(job.cable_id, swap) }

  // The workshop is never sent to a cable with nothing to do, or told to keep one that has work.
  claim every job in result { (job.action == :keep) == job.changes.is_empty() }

  // Nor do two cables come to share a connector, unless both are remade.
  claim every job in result {
    job.action == :remake or every move in swap.moves {
      every other in swap.moves {
        if move.wire.cable_id == job.cable_id and other.wire.cable_id != job.cable_id {
          not come_to_share(move, other, swap.board_id)
        }
      }
    }
  }

  // A new wire isn't left out of a cable that's listed.
  claim every job in result {
    every wire in new {
      wire.cable_id != job.cable_id or reports_as_new(job, wire.id)
    }
  } by {
    new_wires_are_reported(job, swap, deleted, new)
  }

  // No cable is listed twice, or under another name, or if it has no wire here.
  claim every i in 0..result.size {
    every j in 0..i { result[i].cable_id != result[j].cable_id }
  }

  claim every job in result {
    (any move in swap.moves { is_for(job, move.wire) })
      or any wire in swap.retired + deleted { is_for(job, wire) }
  }

  // No cable is left off the list.
  claim every move in swap.moves {
    any job in result { job.cable_id == move.wire.cable_id }
  }

  claim every wire in swap.retired + deleted {
    any job in result { job.cable_id == wire.cable_id }
  }

  (plugs, removed) = (Plugs(swap), swap.retired + deleted)
  var listed = List<Job>()
  for wire in swap.moves.map(move => move.wire) + removed {
    if listed.any(job => job.cable_id == wire.cable_id) { continue }
    listed.push(job_for(wire, plugs, deleted, new))
  }

  listed.sorted_by(job => job.cable[..])
}

// Returns the job for this wire's whole cable.
fn job_for(of_wire: Wire, plugs: Plugs, deleted: [Wire], new: [Wire]) -> Job {
  claim is_for(result, of_wire)
  claim has_right_action(result, plugs.swap, deleted, new)
  claim has_right_changes(result, plugs.swap, deleted, new)
  claim result.relabel == followed_by(result.cable_id, plugs.swap)
  claim (result.action == :keep) == result.changes.is_empty()

  cable_id = of_wire.cable_id
  its_moves = plugs.swap.moves.filter(move => move.wire.cable_id == cable_id)
  its_removed = plugs.swap.retired.filter(wire => wire.cable_id == cable_id)
    + deleted.filter(wire => wire.cable_id == cable_id)
  its_new = new.filter(wire => wire.cable_id == cable_id)
  built = its_moves.filter(move => its_new.all(wire => wire.id != move.wire.id))
  moved = built.flat_map(move => changes_for_move(move, plugs))
  prove moved == built.flat_map(move => moved_ends(move, plugs.swap))

  has_same_wires = its_removed.is_empty() and its_new.is_empty()
  Job {
    cable_id,
    cable: of_wire.cable,
    action: if has_same_wires { action_for(its_moves, plugs) } else { :remake },
    changes: moved + its_removed.flat_map(changes_for_removed) + its_new.flat_map(changes_for_new),
    relabel: labels_for(cable_id, plugs.swap),
  }
}

fn action_for(its_moves: [Move], plugs: Plugs) -> Action {
  claim (result == :remake) == any move in its_moves { not both_plugs_fit(move, plugs.swap) }
  claim (result == :keep) == every move in its_moves { needs_no_work(move, plugs.swap) }

  do_plugs_fit = its_moves.all(move => {
    plugs.still_fits(move.wire, move.wire.a, move.a)
      and plugs.still_fits(move.wire, move.wire.b, move.b)
  })

  if not do_plugs_fit { return :remake }

  stays = its_moves.all(move => {
    move.a.number == move.wire.a.number and move.b.number == move.wire.b.number
  })

  if stays { :keep } else { :repin }
}

// ## Whether a plug still fits

// A stray is a move that takes an end anywhere but its connector's successor. A connector is the
// successor of one other at most. So only a stray can come to share the connector of a plug that
// would otherwise fit, and the other moves needn't be searched.
type Plugs { swap: read PlannedSwap, strays: List<Move> }
  claim @strays == @swap.moves.filter(move => is_stray(move, @swap))

fn Plugs.new(swap: PlannedSwap) -> Plugs {
  claim result.swap == swap

  Plugs { swap, strays: swap.moves.filter(move => is_stray(move, swap)) }
}

fn is_stray(move: Move, swap: PlannedSwap) -> Bool {
  not goes_to_successor(move.wire.a, move.a, swap)
    or not goes_to_successor(move.wire.b, move.b, swap)
}

fn goes_to_successor(from: Pin, to: Pin, swap: PlannedSwap) -> Bool {
  claim result == is_on_successor(from, to, swap)

  if from.board_id != swap.board_id { return to.connector == from.connector }
  swap.renames.successor_of(from) is some(name) and name == to.connector
}

// Any connector but the successor may be elsewhere on the board, so the cable may not reach it. And
// a connector takes one plug, which has to be built again if two cables come to share it.
fn Plugs.still_fits(self, wire: Wire, from: Pin, to: Pin) -> Bool {
  claim result == plug_fits(wire, from, to, @swap)

  goes_to_successor(from, to, @swap)
    and from.part == to.part
    and not @shares_with_stray(wire, from, to)
}

fn Plugs.shares_with_stray(self, wire: Wire, from: Pin, to: Pin) -> Bool {
  board_id = @swap.board_id
  from.board_id == board_id and @strays.any(other => {
    (a, b) = (other.wire.a, other.wire.b)
    other.wire.cable_id != wire.cable_id
      and ((a.board_id == board_id
          and other.a.connector == to.connector
          and a.connector != from.connector)
        or (b.board_id == board_id
          and other.b.connector == to.connector
          and b.connector != from.connector))
  })
}

// ## Changes

fn changes_for_move(move: Move, plugs: Plugs) -> List<Change> {
  claim result == moved_ends(move, plugs.swap)
  claim result.is_empty() == needs_no_work(move, plugs.swap)

  var changes = List<Change>()
  for (from, to) in [(move.wire.a, move.a), (move.wire.b, move.b)] {
    if to.number == from.number and plugs.still_fits(move.wire, from, to) { continue }
    changes.push(Change { wire_id: move.wire.id, from: place_of(from), to: place_of(to) })
  }

  changes
}

fn changes_for_removed(wire: Wire) -> List<Change> {
  claim result == removed_ends(wire)

  [wire.a, wire.b].map(end => Change { wire_id: wire.id, from: place_of(end), to: none })
}

fn changes_for_new(wire: Wire) -> List<Change> {
  claim result == new_ends(wire)

  [wire.a, wire.b].map(end => Change { wire_id: wire.id, from: none, to: place_of(end) })
}

fn place_of(pin: Pin) -> Place {
  Place {
    board: pin.board,
    connector: pin.connector,
    part: pin.part,
    number: pin.number,
    signal: pin.signal,
  }
}

// ## Labels

fn labels_for(cable_id: Int, swap: PlannedSwap) -> List<Rename> {
  claim result == followed_by(cable_id, swap)

  its_moves = swap.moves.filter(move => move.wire.cable_id == cable_id)
  swap.renames.connectors.filter(rename => is_followed(rename, swap.board_id, its_moves))
}

fn is_followed(rename: Rename, board_id: Int, moves: [Move]) -> Bool {
  claim result == any move in moves { follows(move, rename, board_id) }

  moves.any(move => {
    (a, b) = (move.wire.a, move.wire.b)
    (a.board_id == board_id and a.connector == rename.from and move.a.connector == rename.to)
      or (b.board_id == board_id and b.connector == rename.from and move.b.connector == rename.to)
  })
}
