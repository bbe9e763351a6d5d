// Finds the deleted and new wires that a swap reports, and so makes its list. Nothing here saves.
import server/db { Tx }
import ./deleted_wires
import ./new_wires
import ./planned_swap { PlannedSwap }
import ./wiring { Wire }
import ./workshop { Job }

// The workshop's list, and the deleted wires that it reports.
pub data Listing { jobs: List<Job>, deleted: List<Wire> }

pub fn for_swap(edit tx: Tx, swap: PlannedSwap) -> Listing {
  // The deleted wires are those that were read for this board and its wires, and the new ones are
  // where the swap leaves them.
  claim if succeeds {
    any deleted_wires.to_report(_, board_id, on_board) returned deleted {
      any new_wires.in_cables(_, _) returned new {
        board_id == swap.board_id
          and on_board == swap.moves.map(move => move.wire) + swap.retired
          and result.jobs == workshop.jobs(swap, deleted, swap.carry_over(new))
          and result.deleted == deleted
      }
    }
  }

  // Rule 8: the workshop is told to remake each deleted wire's cable, and never to keep or only
  // repin one.
  claim if succeeds {
    every wire in result.deleted {
      (any job in result.jobs { job.cable_id == wire.cable_id })
        and every job in result.jobs { job.cable_id != wire.cable_id or job.action == :remake }
    }
  }

  // Rule 9: it looks for new wires in every cable that it lists.
  claim if succeeds {
    any new_wires.in_cables(_, searched) returned _ {
      every job in result.jobs { searched.has(job.cable_id) }
    }
  }

  // Each that it finds there is reported as new, unless it's retired.
  claim if succeeds {
    any new_wires.in_cables(_, _) returned new {
      every wire in new {
        (any gone in swap.retired { gone.id == wire.id }) or every job in result.jobs {
          job.cable_id != wire.cable_id or workshop.reports_as_new(job, wire.id)
        }
      }
    }
  }

  // Rule 10: whenever an end follows a renamed connector, its cable is listed to be relabeled.
  claim if succeeds {
    every move in swap.moves {
      every rename in swap.renames.connectors {
        if workshop.follows(move, rename, swap.board_id) {
          any job in result.jobs {
            job.cable_id == move.wire.cable_id and job.relabel.has(rename)
          }
        }
      }
    }
  }

  on_board = swap.moves.map(move => move.wire) + swap.retired
  deleted = deleted_wires.to_report(edit tx, swap.board_id, on_board)
  cable_ids =
    Set.of(on_board.map(wire => wire.cable_id) + deleted.map(wire => wire.cable_id)).keys()
  prove every move in swap.moves { cable_ids.has(move.wire.cable_id) }
  prove every wire in swap.retired + deleted { cable_ids.has(wire.cable_id) }

  new = swap.carry_over(new_wires.in_cables(edit tx, cable_ids))
  Listing { jobs: workshop.jobs(swap, deleted, new), deleted }
}
