// The real cables, for tests. The workshop builds a wire as it's recorded, unless it has had a list
// for that cable or another wire is in the way. After that a cable only changes as the lists say.
// So nothing here knows that a wire has been deleted, or which ones the register counts as new.
import ./wiring { Pin, Wire }
import ./workshop { Job, Place }

// A board, a connector, its part and a pin number.
type Contact = (Text, Text, Text, Text)

fn contact_of(pin: Pin) -> Contact { (pin.board, pin.connector, pin.part, pin.number) }
fn contact_at(place: Place) -> Contact { (place.board, place.connector, place.part, place.number) }

// A wire that's still in the drawer has been cut and labeled, but isn't in its cable.
data Built { id: Int, cable_id: Int, ends: Set<Contact>, is_in_drawer: Bool = false }

fn built_as(wire: Wire) -> Built {
  Built { id: wire.id, cable_id: wire.cable_id, ends: Set.of([wire.a, wire.b].map(contact_of)) }
}

pub type Bench { wires: List<Built>, listed_cable_ids: Set<Int>, new_wire_ids: Set<Int> }

pub fn Bench.new() -> Bench {
  Bench { wires: [], listed_cable_ids: Set(), new_wire_ids: Set() }
}

// If the cable already has just that wire, it only needs a new label.
pub fn Bench.build(edit self, wire: Wire) {
  var new = built_as(wire)
  new.is_in_drawer = match @wires.find_where(
    built => (built.cable_id, built.ends) == (new.cable_id, new.ends)
  ) {
    some(at) => @wires.remove(at).is_in_drawer
    none => @listed_cable_ids.has(new.cable_id) or @wires.any(built => built.ends.has_any(new.ends))
  }

  @wires.push(new)
}

pub fn Bench.throw_away(edit self, cable_id: Int) {
  @wires.retain(built => built.cable_id != cable_id)
}

// Each change has to be of an end that's really there, so a wire can't be taken out twice. Nor is
// one put in twice. The ends that stay in a plug on the swapped board get its new label.
pub fn Bench.carry_out(edit self, job: Job, board: Str) {
  @listed_cable_ids.add(job.cable_id)
  for wire_id, changes in job.changes.group_by(change => change.wire_id) {
    edit built = @wires.first_where(each_wire => each_wire.id == wire_id)
      else panic("a list only names wires that are still in their cables")
    expect built.cable_id == job.cable_id
    if changes.all(change => change.from is none) {
      expect job.action == :remake and @new_wire_ids.add(wire_id)
      built.is_in_drawer = false
      built.ends = Set()
      continue
    }

    for change in changes {
      expect change.from is some(from) and built.ends.swap_remove(contact_at(from))
      expect job.action == :remake or (job.action == :repin and change.to is not none)
    }
  }

  labels = Map.of(job.relabel, rename => ((copy board, rename.from), rename.to))
  for edit built in @wires {
    if built.cable_id != job.cable_id { continue }
    stayed = built.ends.map(end => (end.0, labels.get((end.0, end.1)) else end.1, end.2, end.3))
    changes = job.changes.filter(change => change.wire_id == built.id)
    built.ends = Set.of(stayed + changes.filter_map(change => change.to.map(contact_at)))
  }

  @wires.retain(built => not built.ends.is_empty())
}

// Returns the ids of the cables that really plug into this board.
pub fn Bench.cables_on(self, board: Str) -> List<Int> {
  @wires.filter(built => built.ends.any(end => end.0 == board)).map(built => built.cable_id)
}

// The real cable has the register's wires, and no others. None of them is left in the drawer.
pub fn Bench.expect_as_recorded(self, cable_id: Int, wires: [Wire]) {
  real_wires = @wires.filter(built => built.cable_id == cable_id)
  expect real_wires == wires.filter(wire => wire.cable_id == cable_id).map(built_as)
}
