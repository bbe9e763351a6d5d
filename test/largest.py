#!/usr/bin/env python3
"""Takes the largest revision that's allowed, with a wire on every pin, through the built server."""
from built import call, copy_deleted_wire, long, run

CONNECTORS, PINS_EACH = 200, 10
PINS = CONNECTORS * PINS_EACH


def revision(label, signal_of, prefix="J"):
    connectors = [
        {
            "name": long(f"{prefix}{c}"),
            "part": long("part"),
            "pins": [
                {
                    "number": long(p),
                    "signal": long(signal_of(c * PINS_EACH + p)),
                    "direction": "bidirectional",
                    "volts": 3.3,
                }
                for p in range(PINS_EACH)
            ],
        }
        for c in range(CONNECTORS)
    ]
    return {"label": long(label), "connectors": connectors}


def record(board, body):
    """Returns the new revision's id, and its pins' ids."""
    saved = call("POST", f"/boards/{board}/revisions", body, 201)
    assert call("GET", f"/revisions/{saved['id']}") == saved
    return saved["id"], [pin["id"] for each in saved["connectors"] for pin in each["pins"]]


def all_wires(board):
    page = call("GET", f"/wires?board_id={board}")
    wires = page["items"]
    while page.get("next"):
        page = call("GET", f"/wires?board_id={board}&after={page['next']}")
        wires += page["items"]
    return wires


def swap(board, body, status=201):
    """Previews a swap and then sends it. Both have to say the same."""
    preview = call("POST", f"/boards/{board}/swaps/preview", body)
    done = call("POST", f"/boards/{board}/swaps", body, status)
    field = "cables" if status == 201 else "unresolved"
    assert preview[field] == done[field]
    if status == 201:
        assert call("GET", f"/swaps/{done['id']}") == done
    return done[field]


def renames(pairs):
    return [{"from": long(old), "to": long(new)} for old, new in pairs]


def check():
    call("POST", "/accounts", {"name": long("Amani"), "role": "integration_lead"}, 201)
    board, far_board = [
        call("POST", "/boards", {"name": long(name), "subsystem": long("bus")}, 201)["id"]
        for name in ["OBC", "EPS"]
    ]
    _, pins = record(board, revision("A", lambda n: n))
    _, far_pins = record(far_board, revision("A", lambda n: n))
    cables = [call("POST", "/cables", {"name": long(a)}, 201)["id"] for a in pins]
    ends = {"a_pin_id": pins[0], "b_pin_id": far_pins[-1]}
    deleted = call("POST", f"/cables/{cables[0]}/wires", ends, 201)["id"]
    call("DELETE", f"/wires/{deleted}", status=204)
    copy_deleted_wire(deleted, cables[1:])
    for cable, a, b in zip(cables, pins, far_pins):
        call("POST", f"/cables/{cable}/wires", {"a_pin_id": a, "b_pin_id": b}, 201)

    too_large = revision("X", lambda n: n)
    too_large["connectors"][0]["pins"].append({"number": "0", "signal": "X", "direction": "input"})
    assert call("POST", f"/boards/{board}/revisions", too_large, 400)["code"] == "too_many_pins"

    # Every signal moves to another connector, and every cable has a deleted wire to take out. That
    # makes its other wire new.
    mirrored, pins = record(board, revision("B", lambda n: PINS - 1 - n))
    jobs = swap(board, {"revision_id": mirrored})
    assert [job["action"] for job in jobs] == ["remake"] * PINS
    for job in jobs:
        assert [change["to"] is None for change in job["changes"]] == [True, True, False, False]
        assert [change["from"] is None for change in job["changes"]] == [False, False, True, True]
    wires = all_wires(board)
    assert [(wire["a"]["id"], wire["b"]["id"]) for wire in wires] == list(zip(pins[::-1], far_pins))

    # A wired pin is corrected, refused another voltage than its far end's, and put back.
    end = wires[-1]["a"]
    path, cleared = f"/pins/{end['id']}", {"direction": "output", "volts": None}
    assert call("PATCH", path, cleared) == {**end, **cleared}
    assert call("PATCH", path, {"volts": 5}, 409)["code"] == "different_voltages"
    assert call("PATCH", path, {"direction": "bidirectional", "volts": 3.3}) == end

    # Every connector and signal is renamed, and each pin trades places with its neighbor.
    old_pins = pins
    renamed, pins = record(board, revision("R", lambda n: f"S{PINS - 1 - (n ^ 1)}", prefix="R"))
    connectors = renames((f"J{c}", f"R{c}") for c in range(CONNECTORS))
    body = {
        "revision_id": renamed,
        "from_revision_id": mirrored,
        "renamed_connectors": connectors,
        "renamed_signals": renames((n, f"S{n}") for n in range(PINS)),
    }

    # The largest body also chooses every pin, and names every cable.
    choices = [{"from_pin_id": old, "to_pin_id": new} for old, new in zip(old_pins, pins)]
    largest = {**body, "choices": choices, "split_cable_ids": cables}
    assert call("POST", f"/boards/{board}/swaps/preview", largest)["is_ready"]

    jobs = swap(board, body)
    assert [job["action"] for job in jobs] == ["repin"] * PINS
    for job in jobs:
        [change] = job["changes"]
        assert job["relabel"] == [{end: change[end]["connector"] for end in ["from", "to"]}]
        assert job["relabel"][0] in connectors

    # Every pin has another signal, with no renames, so every wire needs a choice.
    grounds, new_pins = record(board, revision("C", lambda n: "GND", prefix="R"))
    stuck = swap(board, {"revision_id": grounds}, 409)
    assert [end["problem"] for end in stuck] == ["homeless"] * PINS
    choices = [{"from_pin_id": old, "to_pin_id": new} for old, new in zip(pins, new_pins)]
    jobs = swap(board, {"revision_id": grounds, "choices": choices})
    assert [job["action"] for job in jobs] == ["keep"] * PINS

    # Every pin matches every wire, which gives the largest report.
    moved, _ = record(board, revision("D", lambda n: "GND", prefix="K"))
    stuck = swap(board, {"revision_id": moved}, 409)
    assert [end["problem"] for end in stuck] == ["ambiguous"] * PINS

    swap(board, {"revision_id": moved, "retired_wire_ids": [wire["id"] for wire in wires]})
    assert all_wires(board) == []
    call("DELETE", f"/boards/{far_board}", status=204)


run(check)
