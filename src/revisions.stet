// The routes for a board's revisions. A revision is recorded whole, with its connectors and pins,
// and is never edited, except by corrections.stet.
import error
import json { Json }
import sql { Row }
import server/db { Page, Tx }
import server/http { Created }
import server/owned
import server/row
import server/row_ids { Id }
import server/verbs { Verbs }
import ./access { Boards, Lead, Login, Member, Revisions }
import ./boards
import ./names { Name }
import ./wiring { Direction, Volts }

pub fn add_routes(edit router: http.Router<Login>) {
  router.query("GET /boards/:id/revisions", list_revisions)
  router.query("GET /revisions/:id", show_revision)
  router.change("DELETE /revisions/:id", delete_revision)

  // The largest takes 5.4 MB, if its names are the longest and the client writes them as escapes.
  router.with(http.Options { max_body: 6_000_000, cpu: 1s }, large => {
    large.change("POST /boards/:id/revisions", add_revision)
  })
}

// ## Reading

pub data Revision is Json, Row { id: Id<Revisions>, board_id: Id<Boards>, label: Text }

data Pinout { id: Id<Revisions>, board_id: Id<Boards>, label: Text, connectors: List<Connector> }
Pinout is Json
Pinout is row_ids.Searchable { skip connectors }  // They only go when their revision does.

data Connector is Json { name: Text, part: Text, pins: List<ListedPin> }

data ListedPin { id: Int, number: Text, signal: Text, direction: Direction, volts: Volts? }
ListedPin is Json { writes_null = true }
ListedPin is Row

fn list_revisions(
  _: Member,
  edit tx: Tx,
  id: Id<Boards>,
  paging: owned.Wanted<100>,
) -> Page<Revision> {
  board = boards.find(edit tx, id)
  tx.page<Revision>(access.revisions().where("board_id = {board.id}"), "id", paging.page())
}

fn show_revision(_: Member, edit tx: Tx, id: Id<Revisions>) -> Pinout {
  pinout_of(edit tx, error.found(tx.find<Revision>(access.revisions(), id)))
}

data PinOnConnector is Row { name: Text, part: Text, pin: ListedPin }

// Connectors and pins are in the order that they were recorded in.
fn pinout_of(edit tx: Tx, revision: Revision) -> Pinout {
  rows = tx.all<PinOnConnector>("""
    select connector.name, connector.part, pin.id, pin.number, pin.signal, pin.direction, pin.volts
    from {access.connectors()} join {access.pins()} on pin.connector_id = connector.id
    where connector.revision_id = {revision.id} order by connector.id, pin.id
    """)

  var connectors = Map<Text, Connector>()
  for each_row in rows {
    empty = Connector { name: each_row.name, part: each_row.part, pins: [] }
    connectors.get_or_insert(each_row.name, empty).pins.push(each_row.pin)
  }

  Pinout {
    id: revision.id,
    board_id: revision.board_id,
    label: revision.label,
    connectors: connectors.values(),
  }
}

// ## Recording

// These are far more than a small satellite's board has. They bound the work of a swap.
const max_pins = 2_000
const max_connectors = 200

data NewRevision is Json { label: Name, connectors: NewConnectors }
data NewConnector is Json { name: Name, part: Name, pins: NewPins }
data NewPin is Json, Row { number: Name, signal: Name, direction: Direction, volts: Volts? }

type NewConnectors = List<NewConnector>
  where it.size <= max_connectors, "must have at most 200 connectors"

type NewPins = List<NewPin> where not it.is_empty(), "must have a pin"

fn NewRevision.check_pinout(self) {
  error.check(
    @connectors.sum(connector => connector.pins.size) <= max_pins,
    "A revision can have at most 2,000 pins.",
    code: "too_many_pins",
  )
  error.check(
    names.are_distinct(@connectors.map(connector => connector.name)),
    "Two connectors have the same name.",
    code: "repeated_connector",
  )
  error.check(
    @connectors.all(connector => names.are_distinct(connector.pins.map(pin => pin.number))),
    "Two pins of a connector have the same number.",
    code: "repeated_pin",
  )
}

data PinToInsert is Row { connector_id: Int, pin: NewPin }

// A board's first revision is installed at once, since there are no wires to carry over.
fn add_revision(lead: Lead, edit tx: Tx, id: Id<Boards>, new: NewRevision) -> Created<Pinout> {
  new.check_pinout()
  board = boards.find(edit tx, id)
  revision = tx.execute_one<Revision>("""
    insert into {access.revisions_for(lead)} (board_id, label) values ({board.id}, {new.label})
    on conflict (board_id, label) do nothing returning *
    """)
    else fail error.conflict("The board has a revision with that label.", code: "label_taken")

  var pins = List<PinToInsert>()
  for connector in new.connectors {
    connector_id = row.required(tx.execute_one<Int>("""
      insert into {access.connectors_for(lead)} (revision_id, name, part)
      values ({revision.id}, {connector.name}, {connector.part}) returning id
      """))
    pins.append(connector.pins.map(pin => PinToInsert { connector_id, pin }))
  }

  _ = tx.insert_all(access.pins_for(lead), pins)
  if board.installed_revision_id is none {
    tx.must_change("""
      update {access.boards_for(lead)} set installed_revision_id = {revision.id}
      where id = {board.id}
      """)
  }

  Created(pinout_of(edit tx, revision))
}

fn delete_revision(lead: Lead, edit tx: Tx, id: Id<Revisions>) {
  revision = error.found(tx.find<Revision>(access.revisions(), id))
  if boards.find(edit tx, revision.board_id).installed_revision_id == id {
    fail error.conflict("That revision is installed.", code: "in_use")
  }

  its_swaps = access.swaps().where("board_id = {revision.board_id} and from_revision_id = {id}")
  if tx.one<Int>("select id from {its_swaps} limit 1") is not none {
    fail error.conflict("That revision has been installed, so a swap names it.", code: "in_use")
  }

  tx.must_change("delete from {access.revisions_for(lead)} where id = {id}")
}
