// Recording cables and wires.
import tasks
import /src/main { with_server }
import ./helpers/clients { admin, is_refused }
import ./helpers/records { add_cable, add_revision, install, join, listed_wires }

with main

test "wires are listed by board and by cable, and deleting one frees its pins" {
  with_server(() => {
    eps = install("EPS", ["J1.1 3V3 output 3.3", "J1.2 GND passive"])
    obc = install("OBC", ["J1.1 VCC input 3.30", "J2.1 TX output 3.3"])
    radio = install("Radio", ["J1.1 RX input"])
    (power, serial) = (add_cable("power"), add_cable("serial"))
    expect is_refused(admin().post("/cables", `{"name":"power"}`), 409, "name_taken")
    expect admin().get("/cables").text_at("items.1.name") == "serial"

    supply = join(power, eps.pin("J1.1"), obc.pin("J1.1")).int_at("id")
    expect join(serial, obc.pin("J2.1"), radio.pin("J1.1")).status() == 201
    expect listed_wires("?board_id={obc.board_id}") == ["EPS.J1.1 OBC.J1.1", "OBC.J2.1 Radio.J1.1"]
    expect listed_wires("?board_id={eps.board_id}") == ["EPS.J1.1 OBC.J1.1"]
    expect listed_wires("?cable_id={serial}") == ["OBC.J2.1 Radio.J1.1"]
    expect listed_wires("?after={admin().get("/wires?limit=1").text_at("next")}").size == 1

    expect admin().delete("/wires/{supply}").status() == 204
    expect admin().delete("/wires/{supply}").status() == 404
    expect join(power, obc.pin("J1.1"), eps.pin("J1.1")).status() == 201
  })
}

test "a wire that breaks a rule isn't recorded" {
  with_server(() => {
    eps = install("EPS", ["J1.1 5V output 5", "J1.2 3V3 output 3.3", "J1.3 GND passive"])
    obc = install("OBC", ["J1.1 VCC input 3.3", "J1.2 TX output 3.3", "J1.3 GND passive"])
    spare = add_revision(obc.board_id, "B", ["J1.3 GND passive"])
    (cable, ground) = (add_cable("power"), eps.pin("J1.3"))

    expect is_refused(join(cable, eps.pin("J1.1"), obc.pin("J1.1")), 409, "different_voltages")
    expect is_refused(join(cable, eps.pin("J1.2"), obc.pin("J1.2")), 409, "two_outputs")
    expect is_refused(join(cable, ground, ground), 400, "same_pin")
    expect is_refused(join(cable, ground, 999), 400, "no_such_pin")
    expect is_refused(join(cable, ground, spare.pin("J1.3")), 409, "not_installed")
    expect join(99, ground, obc.pin("J1.3")).status() == 404
    expect listed_wires().is_empty()

    expect join(cable, eps.pin("J1.2"), obc.pin("J1.1")).status() == 201
    for taken in [eps.pin("J1.2"), obc.pin("J1.1")] {
      expect is_refused(join(cable, taken, ground), 409, "pin_taken")
      expect is_refused(join(cable, ground, taken), 409, "pin_taken")
    }
  })
}

test "when two leads wire one pin at once, only one gets it" {
  with_server(() => {
    board = install("EPS", ["J1.1 GND passive", "J1.2 GND passive", "J1.3 GND passive"])
    cable = add_cable("ground")
    ends = [(board.pin("J1.1"), board.pin("J1.2")), (board.pin("J1.3"), board.pin("J1.1"))]
    statuses = simulate(only: [], () => {
      tasks.map_index(2, i => join(cable, ends[i].0, ends[i].1).status())
    })

    expect statuses.sorted() == [201, 409] and listed_wires().size == 1
  })
}
