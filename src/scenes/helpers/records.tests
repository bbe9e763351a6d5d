// Records boards, revisions, cables and wires by their routes, and reads them back.
import json
import sql
import server/db
import server/scenarios { Reply, TestClient }
import server/test_db
import /src/samples
import /src/wiring { Wire }
import ./clients { admin }

// ## Boards and revisions

pub fn add_board(name: Str) -> Int {
  admin()
    .post("/boards", json.object().put("name", name).put("subsystem", "bus").finish())
    .int_at("id")
}

// Each pin is written as in "J1.3 SDA bidirectional 3.3", where the voltage may be left out.
pub fn revision_body(label: Str, pins: [Str], part: Str = "PicoBlade") -> Text {
  var connectors = Map<Text, List<Text>>()
  for text in pins {
    pin = samples.read_pin(text)
    var fields = json.object().put("number", pin.number).put("signal", pin.signal)
    fields = fields.put("direction", pin.direction)
    if pin.volts is some(volts) { fields = fields.raw("volts", volts) }
    connectors.get_or_insert(pin.connector, []).push(fields.finish())
  }

  listed = connectors.map((name, its_pins) => {
    json.object().put("name", name).put("part", part).raw("pins", "[{its_pins.join(",")}]").finish()
  })

  json.object().put("label", label).raw("connectors", "[{listed.join(",")}]").finish()
}

// A revision that's been recorded, with its pins' ids by their places, such as "J1.3".
pub data Recorded { id: Int, board_id: Int, pins: Map<Text, Int> }

pub fn Recorded.pin(self, place: Str) -> Int {
  @pins.get(place) else panic("the revision has that pin")
}

pub fn add_revision(board_id: Int, label: Str, pins: [Str], part: Str = "PicoBlade") -> Recorded {
  reply = admin().post("/boards/{board_id}/revisions", revision_body(label, pins, part))
  expect reply.status() == 201

  var ids = Map<Text, Int>()
  for c in 0..reply.int_at("connectors.size") {
    name = reply.text_at("connectors.{c}.name")
    for p in 0..reply.int_at("connectors.{c}.pins.size") {
      pin = "connectors.{c}.pins.{p}"
      ids["{name}.{reply.text_at("{pin}.number")}"] = reply.int_at("{pin}.id")
    }
  }

  Recorded { id: reply.int_at("id"), board_id, pins: ids }
}

// Adds a board, with these pins installed.
pub fn install(name: Str, pins: [Str]) -> Recorded { add_revision(add_board(name), "A", pins) }

// Adds a board whose connector J1 has this many grounds.
pub fn install_grounds(name: Str, count: Size) -> Recorded {
  texts = List.filled_by(count, n => "J1.{n + 1} GND passive")
  install(name, texts.map(text => text[..]))
}

pub fn installed_on(board_id: Int) -> Int {
  admin().get("/boards/{board_id}").int_at("installed_revision_id")
}

pub fn correct(pin_id: Int, body: Str, client: TestClient = admin()) -> Reply {
  client.patch("/pins/{pin_id}", body)
}

// ## Cables and wires

pub fn add_cable(name: Str) -> Int {
  admin().post("/cables", json.object().put("name", name).finish()).int_at("id")
}

pub fn join(cable_id: Int, a: Int, b: Int, client: TestClient = admin()) -> Reply {
  client.post(
    "/cables/{cable_id}/wires",
    json.object().put("a_pin_id", a).put("b_pin_id", b).finish(),
  )
}

pub fn delete_wire(id: Int, client: TestClient = admin()) {
  expect client.delete("/wires/{id}").status() == 204
}

pub fn describe_pin(pin: json.Node) -> Text {
  "{pin.at("board").text()}.{pin.at("connector").text()}.{pin.at("number").text()}"
}

// The register's wires, each as in "EPS.J1.1 OBC.J2.4".
pub fn listed_wires(query: Str = "") -> List<Text> {
  var listed = List<Text>()
  for wire in json.parse(admin().get("/wires{query}").body).at("items").items() {
    listed.push("{describe_pin(wire.at("a"))} {describe_pin(wire.at("b"))}")
  }

  listed
}

pub fn saved_wires() -> List<Wire> {
  json.parse(admin().get("/wires").body).at("items").decode<List<Wire>>()
}

// ## Without a route

// Sends a statement that no route would. Returns the failure's text, or none if it was saved.
pub fn refusal_of(statement: Sql) -> Text? {
  with db.Pool = db.new_pool(), db.Db = test_db.of_scene() {
    db.transaction(tx => tx.execute(db.unchecked(statement))) catch e {
      return e.operator_message()
    }
  }

  none
}
