// The routes for cables. A cable is a bundle of wires that the workshop builds as one piece.
import error
import json { Json }
import sql { Row }
import server/db { Page, Tx }
import server/http { Created }
import server/owned
import server/row_ids { Id }
import server/verbs { Verbs }
import ./access { Cables, Lead, Login, Member }
import ./names { Name }

pub fn add_routes(edit router: http.Router<Login>) {
  router.read("GET /cables", list_cables)
  router.change("POST /cables", add_cable)
  router.change("DELETE /cables/:id", delete_cable)
}

pub data Cable is Json, Row { id: Id<Cables>, name: Text }

// Fails with 404 if there's no such cable.
pub fn find(edit tx: Tx, id: Id<Cables>) -> Cable {
  error.found(tx.find<Cable>(access.cables(), id))
}

fn list_cables(_: Member, paging: owned.Wanted<100>) -> Page<Cable> {
  db.page<Cable>(access.cables(), "id", paging.page())
}

data NewCable is Json { name: Name }

fn add_cable(lead: Lead, edit tx: Tx, new: NewCable) -> Created<Cable> {
  cable = tx.execute_one<Cable>("""
    insert into {access.cables_for(lead)} (name) values ({new.name})
    on conflict (name) do nothing returning *
    """)
    else fail error.conflict("Another cable has that name.", code: "name_taken")
  Created(cable)
}

// This throws away the whole cable, so its deleted wires go with it, and are never reported.
fn delete_cable(lead: Lead, edit tx: Tx, id: Id<Cables>) {
  if tx.one<Int>("select id from {access.wires()} where cable_id = {id} limit 1") is not none {
    fail error.conflict("That cable has wires.", code: "in_use")
  }

  tx.must_change("delete from {access.cables_for(lead)} where id = {id}")
}
