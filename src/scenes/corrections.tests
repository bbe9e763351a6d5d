// Correcting a pin's voltage or direction.
import json
import tasks
import server/scenarios { Reply, TestClient, anonymous }
import /src/main { with_server }
import /src/wiring
import ./helpers/clients { add_member, admin, is_refused, race }
import ./helpers/records {
  Recorded, add_cable, add_revision, correct, delete_wire, install, installed_on, join,
  listed_wires, revision_body, saved_wires,
}
import ./helpers/setups { Powered, power_cable, wire_powered }
import ./helpers/swapping { race_swap, removed_ends, swap_at, try_swap }

with main

// The power board's EN is recorded as 5 V, though the computer's is 3.3 V.
fn mistyped() -> Powered {
  wire_powered(eps_enable: "input 5", obc_enable: "output 3.3")
}

// Returns a revision of that board whose ground is declared as 0 V, so that it matches no other.
fn add_zero_ground(eps: Recorded) -> Recorded {
  add_revision(eps.board_id, "E", ["J1.1 3V3 output 3.3", "J1.2 GND passive 0", "J1.3 EN input 5"])
}

fn add_lead() -> TestClient { add_member("amani", :subsystem_lead) }

// As in "EN input 5.000", or "GND passive null".
fn brief_pin(pin: json.Node) -> Text {
  volts = pin.at("volts").decode<wiring.Volts?>().map(declared => declared.text()) else "null"
  "{pin.at("signal").text()} {pin.at("direction").text()} {volts}"
}

fn corrected_in(reply: Reply) -> Text {
  expect reply.status() == 200
  brief_pin(json.parse(reply.body).root())
}

// The pins of a revision's first connector, as they are now.
fn shown_pins(revision: Recorded) -> List<Text> {
  shown = json.parse(admin().get("/revisions/{revision.id}").body)
  shown.at("connectors").item(0).at("pins").items().map(brief_pin)
}

const mistyped_pins: List<Text> = ["3V3 output 3.300", "GND passive null", "EN input 5.000"]

test "a correction changes one pin in place, which can then be wired" {
  with_server(() => {
    Powered { a, b, obc, .. } = mistyped()
    lead = add_lead()
    enable = a.pin("J1.3")
    expect is_refused(join(power_cable, enable, obc.pin("J4.3")), 409, "different_voltages")

    reply = correct(enable, `{"volts": 3.3}`, lead)
    expect corrected_in(reply) == "EN input 3.300"
    expect reply.int_at("id") == enable and reply.text_at("board") == "EPS"
    expect shown_pins(a) == ["3V3 output 3.300", "GND passive null", "EN input 3.300"]
    expect shown_pins(b)[2] == "EN input 5.000"
    expect correct(enable, `{"volts": 3.3}`, lead).body == reply.body

    expect join(power_cable, enable, obc.pin("J4.3")).status() == 201
    expect admin().get("/wires").json_at("items.2.a") == reply.body
  })
}

test "a field that's left out stays as it is, and a null clears the voltage" {
  with_server(() => {
    (a, lead) = (mistyped().a, add_lead())
    for (body, pin) in [
      (`{"direction": "bidirectional"}`, "EN bidirectional 5.000"),
      (`{}`, "EN bidirectional 5.000"),
      (`{"volts": null}`, "EN bidirectional null"),
      (`{"direction": "input", "volts": -12}`, "EN input -12.000"),
    ] {
      expect corrected_in(correct(a.pin("J1.3"), body, lead)) == pin and shown_pins(a)[2] == pin
    }
  })
}

test "wires and swaps go by a correction, which is no swap itself" {
  with_server(() => {
    a = mistyped().a
    (zeroed, lead) = (add_zero_ground(a), add_lead())
    expect try_swap(zeroed) == ["2 homeless ~J1.2"]
    expect correct(a.pin("J1.2"), `{"volts": 0}`, lead).status() == 200

    listed = admin().get("/wires")
    expect listed.json_at("items.1.a.volts") == "0.000"
    expect listed.json_at("items.1.b.volts") == "null"
    expect admin().get("/swaps").int_at("items.size") == 0
    expect try_swap(zeroed) == ["Power keep"]
  })
}

test "a revision can be corrected before and after it's installed, and its swaps stay as saved" {
  with_server(() => {
    a = mistyped().a
    (zeroed, lead) = (add_zero_ground(a), add_lead())
    expect correct(zeroed.pin("J1.2"), `{"volts": null}`, lead).status() == 200
    expect installed_on(a.board_id) == a.id
    expect try_swap(zeroed) == ["Power keep"]

    saved = swap_at(0).body
    expect correct(a.pin("J1.2"), `{"volts": 0}`, lead).status() == 200
    expect swap_at(0).body == saved
    expect try_swap(a) == ["2 homeless ~J1.2"]
  })
}

test "a deleted wire is reported or undone as before, though its pin has been corrected" {
  with_server(() => {
    Powered { a, obc, .. } = mistyped()
    (zeroed, lead) = (add_zero_ground(a), add_lead())
    delete_wire(2)
    expect correct(a.pin("J1.2"), `{"volts": 0}`, lead).status() == 200
    if each(true, false) {
      expect try_swap(zeroed) == ["Power remake"] + removed_ends(2, "EPS.J1.2", "OBC.J4.2")
    } else {
      expect join(power_cable, a.pin("J1.2"), obc.pin("J4.2")).status() == 201
      expect try_swap(zeroed) == ["Power keep"]
    }
  })
}

test "a correction with a bad value or another field changes nothing" {
  with_server(() => {
    (a, lead) = (mistyped().a, add_lead())
    for bad in [
      `{"volts": 3.3001}`,
      `{"direction": "out"}`,
      `{"direction": null}`,
      `{"signal": "ENABLE"}`,
      `{"direction": "passive", "volts": true}`,
      `{"volts": 3.3, "signal": "EN"}`,
      `{"volts": 3.3, "id": null}`,
      "null",
      "[]",
    ] {
      expect correct(a.pin("J1.3"), bad, lead).status() == 400 and shown_pins(a) == mistyped_pins
    }
  })
}

test "a correction takes just the voltages that a new revision does" {
  with_server(() => {
    board = install("EPS", ["J1.1 EN input 5"])
    for volts in [
      "3.3000",
      "33e-1",
      `"3.3"`,
      `""`,
      "-0",
      "null",
      "0.0001",
      "[5]",
      "1e400",
      "9223372036854775.807",
      "9223372036854775.808",
      "-9223372036854775.808",
    ] {
      body = revision_body("at {volts}", ["J1.1 EN input {volts}"])
      recorded = admin().post("/boards/{board.board_id}/revisions", body)
      reply = correct(board.pin("J1.1"), json.object().raw("volts", volts).finish())
      if recorded.status() == 201 {
        expect reply.json_at("volts") == recorded.json_at("connectors.0.pins.0.volts")
      } else {
        expect recorded.status() == 400 and reply.status() == 400
      }
    }
  })
}

test "a correction needs a pin that exists, and a lead" {
  with_server(() => {
    (a, lead) = (mistyped().a, add_lead())
    body = `{"volts": 3.3}`
    expect correct(99, body, lead).status() == 404
    expect correct(99, `{"volts": true}`, lead).status() == 400
    expect correct(a.pin("J1.3"), body, add_member("juma", :workshop)).status() == 403
    expect correct(a.pin("J1.3"), body, anonymous()).status() == 401
    expect shown_pins(a) == mistyped_pins
  })
}

test "a correction can't make a wire unsafe, from either end, unless it's a deleted one" {
  with_server(() => {
    Powered { a, obc, .. } = mistyped()
    (supply, load, before) = (a.pin("J1.1"), obc.pin("J4.1"), saved_wires())
    for pin in [supply, load] {
      reply = correct(pin, `{"direction": "passive", "volts": 5}`)
      expect is_refused(reply, 409, "different_voltages")
    }

    expect is_refused(correct(load, `{"direction": "output", "volts": null}`), 409, "two_outputs")
    expect saved_wires() == before

    delete_wire(1)
    expect corrected_in(correct(load, `{"direction": "output", "volts": 5}`)) == "3V3 output 5.000"
  })
}

test "both ends of a wire can get another voltage, if one is cleared first" {
  with_server(() => {
    Powered { a, obc, .. } = mistyped()
    expect correct(obc.pin("J4.1"), `{"volts": null}`).status() == 200
    expect corrected_in(correct(a.pin("J1.1"), `{"volts": 5}`)) == "3V3 output 5.000"
    expect corrected_in(correct(obc.pin("J4.1"), `{"volts": 5}`)) == "3V3 input 5.000"
  })
}

test "a correction that's repeated under its key gets the first reply, until its pin is deleted" {
  with_server(() => {
    (b, lead) = (mistyped().b, add_lead())
    (enable, keyed) = (b.pin("J1.3"), lead.with_header("idempotency-key", "EN is 3.3 V"))
    first = correct(enable, `{"volts": 3.3}`, keyed)
    expect corrected_in(first) == "EN input 3.300"
    expect correct(enable, `{"volts": 12}`, lead).status() == 200

    again = correct(enable, `{"volts": 3.3}`, keyed)
    expect again.status() == 200 and again.body == first.body
    expect is_refused(correct(enable, `{"volts": 1.8}`, keyed), 409, "key_reused")
    expect shown_pins(b)[2] == "EN input 12.000"

    expect lead.delete("/revisions/{b.id}").status() == 204
    expect is_refused(correct(enable, `{"volts": 3.3}`, keyed), 409, "already_done")
  })
}

// ## Races and failures

// Each is safe with the far end as it was.
test "when both ends of a wire are corrected at once, it stays safe" {
  with_server(() => {
    Powered { a, obc, .. } = mistyped()
    lead = add_lead()
    (near, far, outcomes) = each(
      (`{"volts": 0}`, `{"volts": 5}`, ["GND passive 0.000", "GND passive 5.000"]),
      (
        `{"direction": "output"}`,
        `{"direction": "output"}`,
        ["GND output null", "GND output null"],
      ),
    )
    statuses = race(() => correct(a.pin("J1.2"), near, lead), () => correct(obc.pin("J4.2"), far))
    expect statuses.sorted() == [200, 409]
    for i, revision in [a, obc] {
      expect shown_pins(revision)[1]
        == if statuses[i] == 200 { outcomes[i] } else { "GND passive null" }
    }
  })
}

test "when two leads correct different fields of a pin at once, neither is lost" {
  with_server(() => {
    (a, lead) = (mistyped().a, add_lead())
    statuses = race(
      () => correct(a.pin("J1.3"), `{"volts": 3.3}`, lead),
      () => correct(a.pin("J1.3"), `{"direction": "passive"}`),
    )
    expect statuses == [200, 200] and shown_pins(a)[2] == "EN passive 3.300"
  })
}

test "when a new wire and a correction would clash, only one is saved" {
  with_server(() => {
    (eps, obc) = (install("EPS", ["J1.1 VCC output"]), install("OBC", ["J1.1 VCC input 3.3"]))
    (cable, supply) = (add_cable("power"), eps.pin("J1.1"))

    // A correction is the quicker, so it has to start later to come second.
    delay = each(0ms, 10ms, 20ms)
    statuses = race(
      () => {
        _ = tasks.sleep(delay)
        correct(supply, `{"volts": 5}`)
      },
      () => join(cable, supply, obc.pin("J1.1")),
    )
    if statuses == [200, 409] {
      expect shown_pins(eps) == ["VCC output 5.000"] and listed_wires().is_empty()
    } else {
      expect statuses == [409, 201] and shown_pins(eps) == ["VCC output null"]
    }
  })
}

// The new pin would be unsafe on the wire, but has none until the swap.
test "a pin that's corrected as it's swapped in blocks the swap, or else is left as it was" {
  with_server(() => {
    (eps, obc) = (install("EPS", ["J1.1 VCC output 3.3"]), install("OBC", ["J1.1 VCC input 3.3"]))
    _ = join(add_cable("power"), eps.pin("J1.1"), obc.pin("J1.1"))
    next = add_revision(eps.board_id, "B", ["J1.2 VCC output 3.3"])
    statuses = race_swap(next, () => correct(next.pin("J1.2"), `{"volts": 5}`))
    if statuses == [201, 409] {
      expect listed_wires() == ["EPS.J1.2 OBC.J1.1"] and shown_pins(next) == ["VCC output 3.300"]
    } else {
      expect statuses == [409, 200]
      expect listed_wires() == ["EPS.J1.1 OBC.J1.1"] and shown_pins(next) == ["VCC output 5.000"]
    }
  })
}

test "whatever fails, a correction sets both its fields or neither" {
  set_time_limit(5m)
  with_server(() => {
    board = install("EPS", ["J1.1 EN input 5"])
    (pin, body) = (board.pin("J1.1"), `{"direction": "passive", "volts": null}`)
    lead = admin().with_header("idempotency-key", "correct EN")
    first = simulate(() => correct(pin, body, lead))

    seen = shown_pins(board)[0]
    expect seen == "EN passive null" or (seen == "EN input 5.000" and first.end is not :status(200))
    expect corrected_in(correct(pin, body, lead)) == "EN passive null"
    expect shown_pins(board) == ["EN passive null"]
  })
}
