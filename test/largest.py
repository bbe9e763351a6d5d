#!/usr/bin/env python3
"""Takes the largest revision that's allowed, with a wire on every pin, through the built server."""
from collections import namedtuple

from helpers.records import copy_deleted_wire, long
from helpers.server import call, run

CONNECTORS, PINS_EACH = 200, 10
PINS = CONNECTORS * PINS_EACH

Recorded = namedtuple("Recorded", "id pins")


def revision(label, signal_of, prefix="J"):
    connectors = [
        {
            "name": long(f"{prefix}{c}"),
            "part": long("part"),
            "pins": [
                {
                    "number": long(p),
                    "signal": long(signal_of(c * PINS_EACH + p)),
                    "direction": "bidirectional",
                    "volts": 3.3,
                }
                for p in range(PINS_EACH)
            ],
        }
        for c in range(CONNECTORS)
    ]
    return {"label": long(label), "connectors": connectors}


def record(board, body):
    saved = call("POST", f"/boards/{board}/revisions", body, 201)
    assert call("GET", f"/revisions/{saved['id']}") == saved
    return Recorded(saved["id"], [pin["id"] for each in saved["connectors"] for pin in each["pins"]])


def renames(pairs):
    return [{"from": long(old), "to": long(new)} for old, new in pairs]


def choices_between(old, new):
    """Chooses for each pin of one revision the pin in the same position on the other."""
    return [{"from_pin_id": a, "to_pin_id": b} for a, b in zip(old.pins, new.pins)]


class Board:
    """The board that's swapped. Each pin has a wire to a far board, in a cable of its own.

    Every cable also has a deleted wire to report, which makes its other wire new.
    """

    def __init__(self):
        self.id, self.far_id = [
            call("POST", "/boards", {"name": long(name), "subsystem": long("bus")}, 201)["id"]
            for name in ["OBC", "EPS"]
        ]
        self.installed = record(self.id, revision("A", lambda n: n))
        self.far_pins = record(self.far_id, revision("A", lambda n: n)).pins
        pins = self.installed.pins
        self.cables = [call("POST", "/cables", {"name": long(pin)}, 201)["id"] for pin in pins]

        ends = {"a_pin_id": pins[0], "b_pin_id": self.far_pins[-1]}
        deleted = call("POST", f"/cables/{self.cables[0]}/wires", ends, 201)["id"]
        call("DELETE", f"/wires/{deleted}", status=204)
        copy_deleted_wire(deleted, self.cables[1:])
        for cable, a, b in zip(self.cables, pins, self.far_pins):
            call("POST", f"/cables/{cable}/wires", {"a_pin_id": a, "b_pin_id": b}, 201)

    def wires(self):
        page = call("GET", f"/wires?board_id={self.id}")
        wires = page["items"]
        while page.get("next"):
            page = call("GET", f"/wires?board_id={self.id}&after={page['next']}")
            wires += page["items"]
        return wires

    def preview(self, to, **fields):
        return call("POST", f"/boards/{self.id}/swaps/preview", {"revision_id": to.id, **fields})

    def swap(self, to, **fields):
        """Returns the workshop's list, which has to be as previewed, and as it's then fetched."""
        previewed = self.preview(to, **fields)
        done = call("POST", f"/boards/{self.id}/swaps", {"revision_id": to.id, **fields}, 201)
        assert previewed["cables"] == done["cables"]
        assert call("GET", f"/swaps/{done['id']}") == done
        self.installed = to
        return done["cables"]

    def problems_with(self, to):
        """Returns the problems in a refused swap's report, which has to be as previewed."""
        previewed = self.preview(to)
        refused = call("POST", f"/boards/{self.id}/swaps", {"revision_id": to.id}, 409)
        assert previewed["unresolved"] == refused["unresolved"]
        return [end["problem"] for end in refused["unresolved"]]


def add_longest_account():
    call("POST", "/accounts", {"name": long("Amani"), "role": "integration_lead"}, 201)


def refuse_one_pin_too_many(board):
    too_large = revision("X", lambda n: n)
    too_large["connectors"][0]["pins"].append({"number": "0", "signal": "X", "direction": "input"})
    assert call("POST", f"/boards/{board.id}/revisions", too_large, 400)["code"] == "too_many_pins"


def move_every_signal(board):
    """Each goes to another connector, and each cable reports its deleted wire and its new one."""
    mirrored = record(board.id, revision("B", lambda n: PINS - 1 - n))
    jobs = board.swap(mirrored)
    assert [job["action"] for job in jobs] == ["remake"] * PINS
    for job in jobs:
        assert [change["to"] is None for change in job["changes"]] == [True, True, False, False]
        assert [change["from"] is None for change in job["changes"]] == [False, False, True, True]
    ends = [(wire["a"]["id"], wire["b"]["id"]) for wire in board.wires()]
    assert ends == list(zip(mirrored.pins[::-1], board.far_pins))


def correct_a_wired_pin(board):
    """It's corrected, refused another voltage than its far end's, and put back."""
    end = call("GET", f"/wires?cable_id={board.cables[-1]}")["items"][0]["a"]
    path, cleared = f"/pins/{end['id']}", {"direction": "output", "volts": None}
    assert call("PATCH", path, cleared) == {**end, **cleared}
    assert call("PATCH", path, {"volts": 5}, 409)["code"] == "different_voltages"
    assert call("PATCH", path, {"direction": "bidirectional", "volts": 3.3}) == end


def rename_everything(board):
    """Every connector and signal is renamed, and each pin trades places with its neighbor."""
    renamed = record(board.id, revision("R", lambda n: f"S{PINS - 1 - (n ^ 1)}", prefix="R"))
    fields = {
        "from_revision_id": board.installed.id,
        "renamed_connectors": renames((f"J{c}", f"R{c}") for c in range(CONNECTORS)),
        "renamed_signals": renames((n, f"S{n}") for n in range(PINS)),
    }

    # The largest body also chooses every pin, and names every cable.
    choices = choices_between(board.installed, renamed)
    assert board.preview(renamed, **fields, choices=choices, split_cable_ids=board.cables)["is_ready"]

    jobs = board.swap(renamed, **fields)
    assert [job["action"] for job in jobs] == ["repin"] * PINS
    for job in jobs:
        [change] = job["changes"]
        assert job["relabel"] == [{end: change[end]["connector"] for end in ["from", "to"]}]
        assert job["relabel"][0] in fields["renamed_connectors"]


def choose_every_pin(board):
    """Every pin has another signal, with no renames, so every wire needs a choice."""
    grounds = record(board.id, revision("C", lambda n: "GND", prefix="R"))
    assert board.problems_with(grounds) == ["homeless"] * PINS
    jobs = board.swap(grounds, choices=choices_between(board.installed, grounds))
    assert [job["action"] for job in jobs] == ["keep"] * PINS


def retire_every_wire(board):
    """Every pin matches every wire, which gives the largest report until they're all retired."""
    moved = record(board.id, revision("D", lambda n: "GND", prefix="K"))
    assert board.problems_with(moved) == ["ambiguous"] * PINS
    board.swap(moved, retired_wire_ids=[wire["id"] for wire in board.wires()])
    assert board.wires() == []


def delete_far_board(board):
    call("DELETE", f"/boards/{board.far_id}", status=204)


def check():
    add_longest_account()
    board = Board()

    # The board takes long to wire, so each scenario starts from what the one before it left.
    for scenario in [
        refuse_one_pin_too_many,
        move_every_signal,
        correct_a_wired_pin,
        rename_everything,
        choose_every_pin,
        retire_every_wire,
        delete_far_board,
    ]:
        print(f"{scenario.__name__}:")
        scenario(board)


run(check)
