// The routes for boards. A board is a place in the satellite, which outlasts its revisions.
import error
import json { Json }
import sql { Row }
import server/db { Page, Tx }
import server/http { Created }
import server/owned
import server/row_ids { Id }
import server/verbs { Verbs }
import ./access { Boards, Lead, Login, Member, Revisions }
import ./names { Name }
import ./wires

pub fn add_routes(edit router: http.Router<Login>) {
  router.read("GET /boards", list_boards)
  router.query("GET /boards/:id", show_board)
  router.change("POST /boards", add_board)
  router.change("DELETE /boards/:id", delete_board)
}

pub data Board {
  id: Id<Boards>,
  name: Text,
  subsystem: Text,
  installed_revision_id: Id<Revisions>?,  // None until its first revision is recorded.
}

pub Board is Json { writes_null = true }
pub Board is Row

// This is for a board that's known to have a revision.
pub fn Board.installed_id(self) -> Id<Revisions> {
  @installed_revision_id else panic("a board that has a revision has one installed")
}

// Fails with 404 if there's no such board.
pub fn find(edit tx: Tx, id: Id<Boards>) -> Board {
  error.found(tx.find<Board>(access.boards(), id))
}

fn show_board(_: Member, edit tx: Tx, id: Id<Boards>) -> Board { find(edit tx, id) }

fn list_boards(_: Member, paging: owned.Wanted<100>) -> Page<Board> {
  db.page<Board>(access.boards(), "id", paging.page())
}

data NewBoard is Json { name: Name, subsystem: Name }

fn add_board(lead: Lead, edit tx: Tx, new: NewBoard) -> Created<Board> {
  board = tx.execute_one<Board>("""
    insert into {access.boards_for(lead)} (name, subsystem) values ({new.name}, {new.subsystem})
    on conflict (name) do nothing returning *
    """)
    else fail error.conflict("Another board has that name.", code: "name_taken")
  Created(board)
}

// This is for a board that was recorded by mistake. Its revisions go with it.
fn delete_board(lead: Lead, edit tx: Tx, id: Id<Boards>) {
  if not wires.of_board(edit tx, id.value).is_empty() {
    fail error.conflict("That board has wires.", code: "in_use")
  }

  if tx.one<Int>("select id from {access.swaps()} where board_id = {id} limit 1") is not none {
    fail error.conflict("That board has been swapped, and its history is kept.", code: "in_use")
  }

  tx.must_change("delete from {access.boards_for(lead)} where id = {id}")
}
