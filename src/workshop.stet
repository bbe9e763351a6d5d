// Turns a swap's moves into the workshop's list of cables to keep, repin or remake.
import json { Json }
import ./reattach { Move }
import ./wiring { Pin }

// A cable can be repinned if its plugs still fit, and only contacts have to move within them.
pub type Action = keep | repin | remake

// What to do with one cable. `changes` has each end that's no longer where it was.
pub data Job { cable_id: Int, cable: Text, action: Action, changes: List<Change> }
pub Job is Json { is_saved = true }

pub data Change { wire_id: Int, from: Place, to: Place }
pub data Place { connector: Text, part: Text, number: Text, signal: Text }

// Returns a job for each cable that has a wire in `moves`, in the order of the cables' names.
pub fn jobs(moves: [Move]) -> List<Job> {
  var listed = List<Job>()
  for move in moves {
    if listed.any(job => job.cable_id == move.wire.cable_id) { continue }
    its_moves = moves.filter(other => other.wire.cable_id == move.wire.cable_id)
    listed.push(Job {
      cable_id: move.wire.cable_id,
      cable: move.wire.cable,
      action: action_for(its_moves),
      changes: its_moves.flat_map(changes_in),
    })
  }

  listed.sorted_by(job => job.cable[..])
}

fn action_for(moves: [Move]) -> Action {
  if not moves.all(move => same_plug(move.wire.a, move.a) and same_plug(move.wire.b, move.b)) {
    return :remake
  }

  stays = moves.all(move => same_contact(move.wire.a, move.a) and same_contact(move.wire.b, move.b))
  if stays { :keep } else { :repin }
}

// A connector with another name may be elsewhere on the board, so the cable may not reach it.
fn same_plug(from: Pin, to: Pin) -> Bool { from.connector == to.connector and from.part == to.part }

fn same_contact(from: Pin, to: Pin) -> Bool { same_plug(from, to) and from.number == to.number }

fn changes_in(move: Move) -> List<Change> {
  var changes = List<Change>()
  for (from, to) in [(move.wire.a, move.a), (move.wire.b, move.b)] {
    if same_contact(from, to) { continue }
    changes.push(Change { wire_id: move.wire.id, from: place_of(from), to: place_of(to) })
  }

  changes
}

fn place_of(pin: Pin) -> Place {
  Place { connector: pin.connector, part: pin.part, number: pin.number, signal: pin.signal }
}
