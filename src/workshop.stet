// Turns a swap's moves into the workshop's list of cables to keep, repin or remake.
import json { Json }
import ./reattach { Move }
import ./renames { Rename, Renames }
import ./wiring { Pin, Wire }

// A cable can be repinned if its plugs still fit, and only contacts have to move within them.
pub type Action = keep | repin | remake

// What to do with one cable.
pub data Job {
  cable_id: Int,
  cable: Text,
  action: Action,
  changes: List<Change>,  // Each end that has to be moved, taken out or put in.
  // The connector renames that its ends follow. Older swaps saved none.
  relabel: List<Rename> = [],
}

pub Job is Json { is_saved = true }

// `from` is none if the wire is new, and `to` if it's retired or deleted.
pub data Change { wire_id: Int, from: Place?, to: Place? }
pub Change is Json { writes_null = true }

pub data Place { board: Text, connector: Text, part: Text, number: Text, signal: Text }

// The rules for one wire, for claims.
spec fn plug_fits(wire: Wire, from: Pin, to: Pin, moves: [Move], renamed: Renames) -> Bool {
  renamed.is_on_successor(from, to)
    and to.part == from.part
    and not shares_connector(wire, from, to, moves, renamed.board_id)
}

// Whether the end's new connector also gets another cable's end from a different old one.
spec fn shares_connector(wire: Wire, from: Pin, to: Pin, moves: [Move], board_id: Int) -> Bool {
  from.board_id == board_id and any other in moves {
    other.wire.cable_id != wire.cable_id
      and (joins(other.wire.a, other.a, from, to) or joins(other.wire.b, other.b, from, to))
  }
}

spec fn joins(other_from: Pin, other_to: Pin, from: Pin, to: Pin) -> Bool {
  other_from.board_id == from.board_id
    and other_from.connector != from.connector
    and other_to.connector == to.connector
}

spec fn plugs_fit(move: Move, moves: [Move], renamed: Renames) -> Bool {
  plug_fits(move.wire, move.wire.a, move.a, moves, renamed)
    and plug_fits(move.wire, move.wire.b, move.b, moves, renamed)
}

spec fn still_fits(move: Move, moves: [Move], renamed: Renames) -> Bool {
  plugs_fit(move, moves, renamed)
    and move.a.number == move.wire.a.number
    and move.b.number == move.wire.b.number
}

// A cable gets the least work that makes all of its wires fit.
spec fn has_right_action(
  job: Job,
  moves: [Move],
  retired: [Wire],
  added: [Wire],
  renamed: Renames,
) -> Bool {
  is_whole = (every wire in retired { wire.cable_id != job.cable_id })
    and every wire in added { wire.cable_id != job.cable_id }
  fits = every move in moves {
    move.wire.cable_id != job.cable_id or still_fits(move, moves, renamed)
  }

  has_plugs = every move in moves {
    move.wire.cable_id != job.cable_id or plugs_fit(move, moves, renamed)
  }

  match job.action {
    :keep => is_whole and fits
    :repin => is_whole and has_plugs and not fits
    :remake => not (is_whole and has_plugs)
  }
}

// Whether an end of the wire that's on this board goes from the one connector to the other.
pub spec fn follows(move: Move, rename: Rename, board_id: Int) -> Bool {
  end_follows(move.wire.a, move.a, rename, board_id)
    or end_follows(move.wire.b, move.b, rename, board_id)
}

spec fn end_follows(from: Pin, to: Pin, rename: Rename, board_id: Int) -> Bool {
  from.board_id == board_id and from.connector == rename.from and to.connector == rename.to
}

spec fn has_right_labels(job: Job, moves: [Move], renamed: Renames) -> Bool {
  job.relabel == followed_by(job.cable_id, moves, renamed)
}

spec fn followed_by(cable_id: Int, moves: [Move], renamed: Renames) -> [Rename] {
  renamed.connectors.filter(rename => {
    any move in moves {
      move.wire.cable_id == cable_id and follows(move, rename, renamed.board_id)
    }
  })
}

spec fn place_at(pin: Pin) -> Place {
  Pin { board, connector, part, number, signal, .. } = pin
  Place { board, connector, part, number, signal }
}

spec fn end_changes(wire: Wire, from: Pin, to: Pin, moves: [Move], renamed: Renames) -> [Change] {
  if plug_fits(wire, from, to, moves, renamed) and to.number == from.number { return [] }
  [Change { wire_id: wire.id, from: place_at(from), to: place_at(to) }]
}

spec fn moved_ends(move: Move, moves: [Move], renamed: Renames) -> [Change] {
  end_changes(move.wire, move.wire.a, move.a, moves, renamed)
    + end_changes(move.wire, move.wire.b, move.b, moves, renamed)
}

spec fn retired_ends(wire: Wire) -> [Change] {
  [
    Change { wire_id: wire.id, from: place_at(wire.a), to: none },
    Change { wire_id: wire.id, from: place_at(wire.b), to: none },
  ]
}

spec fn added_ends(wire: Wire) -> [Change] {
  [
    Change { wire_id: wire.id, from: none, to: place_at(wire.a) },
    Change { wire_id: wire.id, from: none, to: place_at(wire.b) },
  ]
}

// Each end of the cable that moved, unless its wire is added, and then both ends of each of its
// retired wires, and of each added one.
spec fn has_right_changes(
  job: Job,
  moves: [Move],
  retired: [Wire],
  added: [Wire],
  renamed: Renames,
) -> Bool {
  its_moves = moves.filter(move => move.wire.cable_id == job.cable_id)
  its_retired = retired.filter(wire => wire.cable_id == job.cable_id)
  its_added = added.filter(wire => wire.cable_id == job.cable_id)
  built = its_moves.filter(move => every wire in its_added { wire.id != move.wire.id })
  job.changes
    == built.flat_map(move => moved_ends(move, moves, renamed))
      + its_retired.flat_map(retired_ends)
      + its_added.flat_map(added_ends)
}

// Whether the two wires have ends on one connector of this board that were on different ones.
spec fn are_brought_together(one: Move, other: Move, board_id: Int) -> Bool {
  any (from, to) in [(one.wire.a, one.a), (one.wire.b, one.b)] {
    any (other_from, other_to) in [(other.wire.a, other.a), (other.wire.b, other.b)] {
      from.board_id == board_id
        and other_from.board_id == board_id
        and from.connector != other_from.connector
        and to.connector == other_to.connector
    }
  }
}

spec fn is_for(job: Job, wire: Wire) -> Bool {
  job.cable_id == wire.cable_id and job.cable == wire.cable
}

// Whether the workshop is told to remake the cable, and to put this wire in.
pub spec fn puts_in(job: Job, wire_id: Int) -> Bool {
  job.action == :remake
    and any change in job.changes { change.wire_id == wire_id and change.from is none }
}

// Returns a job for each cable that has a wire in `moves` or `retired`, in the order of their
// names. To report a deleted wire, pass it as a retired one. `added` has those cables' new wires,
// as they are after the swap.
pub fn jobs(
  moves: [Move],
  retired: [Wire] = [],
  added: [Wire] = [],
  renamed: Renames = Renames.empty(),
) -> List<Job> {
  claim every job in result { has_right_action(job, moves, retired, added, renamed) }
  claim every job in result { has_right_changes(job, moves, retired, added, renamed) }
  claim every job in result { has_right_labels(job, moves, renamed) }

  // The workshop is never sent to a cable with nothing to do, or told to keep one that has work.
  claim every job in result { (job.action == :keep) == job.changes.is_empty() }

  // Nor are two cables' plugs brought together on one connector, unless both are remade.
  claim every job in result {
    job.action == :remake or every move in moves {
      every other in moves {
        if move.wire.cable_id == job.cable_id and other.wire.cable_id != job.cable_id {
          not are_brought_together(move, other, renamed.board_id)
        }
      }
    }
  }

  // A new wire isn't left out of a cable that's listed.
  claim every job in result {
    every wire in added { wire.cable_id != job.cable_id or puts_in(job, wire.id) }
  } by {
    added_wires_are_put_in(job, moves, retired, added, renamed)
  }

  // No cable is listed twice, or under another name, or if it has no wire here.
  claim every i in 0..result.size {
    every j in 0..i { result[i].cable_id != result[j].cable_id }
  }

  claim every job in result {
    (any move in moves { is_for(job, move.wire) }) or any wire in retired { is_for(job, wire) }
  }

  // No cable is left off the list.
  claim every move in moves {
    any job in result { job.cable_id == move.wire.cable_id }
  }

  claim every wire in retired {
    any job in result { job.cable_id == wire.cable_id }
  }

  strays = moves.filter(move => has_strayed(move, renamed))
  var listed = List<Job>()
  for wire in moves.map(move => move.wire) + retired {
    if listed.any(job => job.cable_id == wire.cable_id) { continue }
    listed.push(job_for(wire.cable_id, wire.cable, moves, strays, retired, added, renamed))
  }

  listed.sorted_by(job => job.cable[..])
}

proof fn added_wires_are_put_in(
  job: Job,
  moves: [Move],
  retired: [Wire],
  added: [Wire],
  renamed: Renames,
) {
  require has_right_action(job, moves, retired, added, renamed)
  require has_right_changes(job, moves, retired, added, renamed)
  claim every wire in added { wire.cable_id != job.cable_id or puts_in(job, wire.id) }

  its_added = added.filter(wire => wire.cable_id == job.cable_id)
  prove every wire in its_added { its_added.flat_map(added_ends).has(added_ends(wire)[0]) }
}

fn job_for(
  cable_id: Int,
  cable: Str,
  moves: [Move],
  strays: [Move],
  retired: [Wire],
  added: [Wire],
  renamed: Renames,
) -> Job {
  proved require strays == moves.filter(move => has_strayed(move, renamed))
  claim result.cable_id == cable_id and has_right_action(result, moves, retired, added, renamed)
  claim result.cable == cable and has_right_changes(result, moves, retired, added, renamed)
  claim has_right_labels(result, moves, renamed)
  claim (result.action == :keep) == result.changes.is_empty()

  // Searching the strays gives what searching every wire would.
  prove every move in moves {
    plugs_fit(move, strays, renamed) == plugs_fit(move, moves, renamed)
      and moved_ends(move, strays, renamed) == moved_ends(move, moves, renamed)
  }

  its_moves = moves.filter(move => move.wire.cable_id == cable_id)
  its_retired = retired.filter(wire => wire.cable_id == cable_id)
  its_added = added.filter(wire => wire.cable_id == cable_id)
  built = its_moves.filter(move => its_added.all(wire => wire.id != move.wire.id))
  moved = built.flat_map(move => changes_in(move, strays, renamed))
  prove moved == built.flat_map(move => moved_ends(move, strays, renamed))
  prove moved == built.flat_map(move => moved_ends(move, moves, renamed))

  is_whole = its_retired.is_empty() and its_added.is_empty()
  Job {
    cable_id,
    cable,
    action: if is_whole { action_for(its_moves, strays, renamed) } else { :remake },
    changes: moved + its_retired.flat_map(removals_of) + its_added.flat_map(additions_of),
    relabel: labels_for(cable_id, moves, renamed),
  }
}

fn action_for(its_moves: [Move], strays: [Move], renamed: Renames) -> Action {
  claim (result == :remake) == any move in its_moves { not plugs_fit(move, strays, renamed) }
  claim (result == :keep) == every move in its_moves { still_fits(move, strays, renamed) }

  has_plugs = its_moves.all(move => {
    same_plug(move.wire, move.wire.a, move.a, strays, renamed)
      and same_plug(move.wire, move.wire.b, move.b, strays, renamed)
  })

  if not has_plugs { return :remake }

  stays = its_moves.all(move => {
    move.a.number == move.wire.a.number and move.b.number == move.wire.b.number
  })

  if stays { :keep } else { :repin }
}

// Any connector but the successor may be elsewhere on the board, so the cable may not reach it. And
// a connector takes one plug, which has to be built again to hold another cable's wire.
fn same_plug(wire: Wire, from: Pin, to: Pin, strays: [Move], renamed: Renames) -> Bool {
  claim result == plug_fits(wire, from, to, strays, renamed)

  goes_to_successor(from, to, renamed)
    and from.part == to.part
    and not is_crowded(wire, from, to, strays, renamed.board_id)
}

fn goes_to_successor(from: Pin, to: Pin, renamed: Renames) -> Bool {
  claim result == renamed.is_on_successor(from, to)

  renamed.successor_of(from) is some(name) and name == to.connector
}

// A connector is the successor of one other at most. So only a wire that strays from its own can
// crowd a plug that would otherwise fit, and the rest needn't be searched.
fn has_strayed(move: Move, renamed: Renames) -> Bool {
  not goes_to_successor(move.wire.a, move.a, renamed)
    or not goes_to_successor(move.wire.b, move.b, renamed)
}

fn is_crowded(wire: Wire, from: Pin, to: Pin, strays: [Move], board_id: Int) -> Bool {
  claim result == shares_connector(wire, from, to, strays, board_id)

  from.board_id == board_id and strays.any(other => {
    (a, b) = (other.wire.a, other.wire.b)
    other.wire.cable_id != wire.cable_id
      and ((a.board_id == board_id
          and other.a.connector == to.connector
          and a.connector != from.connector)
        or (b.board_id == board_id
          and other.b.connector == to.connector
          and b.connector != from.connector))
  })
}

fn labels_for(cable_id: Int, moves: [Move], renamed: Renames) -> List<Rename> {
  claim result == followed_by(cable_id, moves, renamed)

  its_moves = moves.filter(move => move.wire.cable_id == cable_id)
  renamed.connectors.filter(rename => is_followed(rename, renamed.board_id, its_moves))
}

fn is_followed(rename: Rename, board_id: Int, moves: [Move]) -> Bool {
  claim result == any move in moves { follows(move, rename, board_id) }

  moves.any(move => {
    (a, b) = (move.wire.a, move.wire.b)
    (a.board_id == board_id and a.connector == rename.from and move.a.connector == rename.to)
      or (b.board_id == board_id and b.connector == rename.from and move.b.connector == rename.to)
  })
}

fn changes_in(move: Move, strays: [Move], renamed: Renames) -> List<Change> {
  claim result == moved_ends(move, strays, renamed)
  claim result.is_empty() == still_fits(move, strays, renamed)

  var changes = List<Change>()
  for (from, to) in [(move.wire.a, move.a), (move.wire.b, move.b)] {
    if to.number == from.number and same_plug(move.wire, from, to, strays, renamed) { continue }
    changes.push(Change { wire_id: move.wire.id, from: place_of(from), to: place_of(to) })
  }

  changes
}

fn removals_of(wire: Wire) -> List<Change> {
  claim result == retired_ends(wire)

  [wire.a, wire.b].map(end => Change { wire_id: wire.id, from: place_of(end), to: none })
}

fn additions_of(wire: Wire) -> List<Change> {
  claim result == added_ends(wire)

  [wire.a, wire.b].map(end => Change { wire_id: wire.id, from: none, to: place_of(end) })
}

fn place_of(pin: Pin) -> Place {
  Place {
    board: pin.board,
    connector: pin.connector,
    part: pin.part,
    number: pin.number,
    signal: pin.signal,
  }
}
