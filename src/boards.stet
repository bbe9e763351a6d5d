// The routes for boards. A board is a place in the satellite, which outlasts its revisions.
import error
import json { Json }
import sql { Row }
import server/db { Page, Tx }
import server/http { Created }
import server/owned
import server/row_ids { Id }
import server/verbs { Verbs }
import ./access { Boards, Lead, Member }
import ./names { Name }

pub fn add_routes(edit router: http.Router<Text>) {
  router.read("GET /boards", list_boards)
  router.change("POST /boards", add_board)
}

data Board { id: Id<Boards>, name: Text, subsystem: Text }
Board is Json { writes_null = true }
Board is Row

fn list_boards(_: Member, paging: owned.Wanted<100>) -> Page<Board> {
  db.page<Board>(access.boards(), "id", paging.page())
}

data NewBoard is Json { name: Name, subsystem: Name }

fn add_board(lead: Lead, edit tx: Tx, new: NewBoard) -> Created<Board> {
  board = tx.execute_one<Board>("""
    insert into {access.boards_for(lead)} (name, subsystem) values ({new.name}, {new.subsystem})
    on conflict (name) do nothing returning *
    """)
    else fail error.conflict("Another board has that name.", code: "name_taken")
  Created(board)
}
