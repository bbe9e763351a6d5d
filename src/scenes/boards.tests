// Recording and deleting boards and their revisions.
import json
import /src/main { with_server }
import ./helpers/clients { add_member, admin, is_refused }
import ./helpers/records { add_board, add_revision, installed_on, revision_body }
import ./helpers/setups { Grounded, ground_wire, wire_grounded }
import ./helpers/swapping { list_in, swap_in }

with main

test "a lead records a board, and the workshop can only read it" {
  with_server(() => {
    (amani, juma) = (add_member("amani", :subsystem_lead), add_member("juma", :workshop))
    body = `{"name":"EPS","subsystem":"power"}`
    expect juma.post("/boards", body).status() == 403
    expect amani.post("/boards", body).status() == 201
    expect is_refused(amani.post("/boards", body), 409, "name_taken")
    expect amani.post("/boards", `{"name":" OBC","subsystem":"data"}`).status() == 400

    listed = juma.get("/boards")
    expect listed.int_at("items.size") == 1 and listed.text_at("items.0.subsystem") == "power"
  })
}

test "a board or a cable can only be deleted while nothing depends on it" {
  with_server(() => {
    Grounded { obc, eps, next_obc, cable, .. } = wire_grounded()
    for path in ["/cables/{cable}", "/boards/{eps.board_id}", "/boards/{obc.board_id}"] {
      expect is_refused(admin().delete(path), 409, "in_use")
    }

    expect swap_in(next_obc).status() == 201
    for path in ["/wires/{ground_wire}", "/cables/{cable}", "/boards/{eps.board_id}"] {
      expect admin().delete(path).status() == 204 and admin().delete(path).status() == 404
    }

    expect admin().get("/revisions/{eps.id}").status() == 404
    expect is_refused(admin().delete("/boards/{obc.board_id}"), 409, "in_use")
    expect list_in(admin().get("/swaps/1")) == ["ground repin", "1 OBC.J1.1 > OBC.J1.2"]
  })
}

// ## Revisions

test "a board's first revision is installed, and later ones wait" {
  with_server(() => {
    board = add_board("EPS")
    expect admin().get("/boards/{board}").json_at("installed_revision_id") == "null"
    first =
      add_revision(board, "A", ["J2.9 3V3 output 3.3", "J2.1 GND passive", "J1.1 EN input -5"])
    second = add_revision(board, "B", [])
    expect installed_on(board) == first.id
    expect admin().get("/boards/{board}/revisions").int_at("items.1.id") == second.id

    shown = admin().get("/revisions/{first.id}")
    expect shown.int_at("connectors.size") == 2 and shown.text_at("connectors.0.name") == "J2"
    expect shown.text_at("connectors.0.pins.0.signal") == "3V3"
    expect shown.json_at("connectors.0.pins.0.volts") == "3.300"
    expect shown.json_at("connectors.0.pins.1.volts") == "null"
    expect shown.json_at("connectors.1.pins.0.volts") == "-5.000"

    expect is_refused(admin().delete("/revisions/{first.id}"), 409, "in_use")
    expect admin().delete("/revisions/{second.id}").status() == 204
    expect admin().get("/revisions/{second.id}").status() == 404
  })
}

test "a revision that doesn't make sense isn't recorded" {
  with_server(() => {
    path = "/boards/{add_board("EPS")}/revisions"
    twice = revision_body("A", ["J1.1 TX output", "J1.1 RX input"])
    expect is_refused(admin().post(path, twice), 400, "repeated_pin")
    same_name = revision_body("A", ["J1.1 TX output", "J2.2 RX input"]).replace("J2", "J1")
    expect is_refused(admin().post(path, same_name), 400, "repeated_connector")
    expect admin().post(path, revision_body("A", ["J1.1 TX sideways"])).status() == 400
    expect admin().post(path, revision_body("A", ["J1.1 TX output 3.3001"])).status() == 400
    expect admin().post("/boards/99/revisions", revision_body("A", [])).status() == 404
    expect admin().get(path).int_at("items.size") == 0

    expect admin().post(path, revision_body("A", [])).status() == 201
    expect is_refused(admin().post(path, revision_body("A", [])), 409, "label_taken")
  })
}

test "a name can't hide a character, so one pin can't be recorded twice" {
  with_server(() => {
    path = "/boards/{add_board("EPS")}/revisions"

    // A zero-width space comes of pasting from a datasheet, and a byte order mark from a CSV file.
    twice = revision_body("A", ["J1.1 GND passive", "J1.1\u{200b} GND passive"])
    expect admin().post(path, twice).status() == 400
    expect admin().post(path, revision_body("A", ["J1.1 \u{feff}SDA input"])).status() == 400
    expect admin().post("/cables", json.object().put("name", "\u{3164}").finish()).status() == 400
  })
}

test "a revision has at most 200 connectors, and each has a pin" {
  with_server(() => {
    path = "/boards/{add_board("EPS")}/revisions"
    empty = `{"label":"A","connectors":[{"name":"J1","part":"Gecko","pins":[]}]}`
    expect admin().post(path, empty).status() == 400

    texts = List.filled_by(201, n => "J{n}.1 GND passive")
    pins = texts.map(text => text[..])
    expect admin().post(path, revision_body("A", pins)).status() == 400
    expect admin().post(path, revision_body("A", pins[..200])).status() == 201
  })
}

// 100 four-byte characters, of which the last depends on `n`.
fn longest_name(n: Int) -> Text {
  var name = "\u{20000}".repeat(99)
  name.push_char(Char.of(u32(0x20000 + n)) else panic("that's a character"))
  name
}

test "the largest revision is recorded, whether it's written as UTF-8 or as escapes" {
  set_time_limit(120s)
  pins = List.filled_by(
    2_000,
    n => "{longest_name(n / 10)}.{longest_name(n % 10)} {longest_name(n % 200)} bidirectional 3.3",
  )
  var body = revision_body(longest_name(0), pins.map(text => text[..]), part: longest_name(1))
  if each(false, true) {
    var escaped = ""
    for char in body.chars {
      offset = Int(char) - 0x10000
      if offset < 0 {
        escaped.push_char(char)
      } else {
        escaped.add("\\u{(0xd800 + offset / 1024).hex(4)}\\u{(0xdc00 + offset % 1024).hex(4)}")
      }
    }

    body = escaped
  }

  with_server(() => {
    recorded = admin().post("/boards/{add_board("EPS")}/revisions", body)
    expect recorded.status() == 201

    shown = admin().get("/revisions/{recorded.int_at("id")}")
    expect shown.body == recorded.body and shown.text_at("label") == longest_name(0)
    var listed = List<Text>()
    for connector in json.parse(shown.body).at("connectors").items() {
      expect connector.at("part").text() == longest_name(1)
      for pin in connector.at("pins").items() {
        place = "{connector.at("name").text()}.{pin.at("number").text()}"
        listed.push("{place} {pin.at("signal").text()} bidirectional 3.3")
      }
    }

    expect listed == pins
  })
}
