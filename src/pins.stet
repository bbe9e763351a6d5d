// The queries that read pins as wiring.stet's values.
import sql
import server/db { Tx }
import ./access
import ./wiring { Pin }

fn all_pins() -> sql.Rows<Pin> {
  """
    select pin.id, board.id as board_id, board.name as board, connector.revision_id,
      connector.name as connector, connector.part, pin.number, pin.signal, pin.direction, pin.volts
    from {access.pins()}
    join {access.connectors()} on connector.id = pin.connector_id
    join {access.revisions()} on revision.id = connector.revision_id
    join {access.boards()} on board.id = revision.board_id
    """
}

pub fn find(edit tx: Tx, id: Int) -> Pin? { tx.find<Pin>(all_pins(), id) }

pub fn by_id(edit tx: Tx, ids: [Int]) -> Map<Int, Pin> {
  found = tx.all<Pin>("select * from {all_pins().where("id = any({ids})")}")
  Map.of(found, pin => (pin.id, pin))
}

pub fn of_revision(edit tx: Tx, revision_id: Int) -> List<Pin> {
  tx.all<Pin>("select * from {all_pins().where("revision_id = {revision_id}")} order by id")
}
