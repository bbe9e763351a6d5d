"""The register that test/long_list.py and slow/longest_lists.py give many deleted wires."""
import json

from .records import copy_deleted_wire
from .server import call, send


class Register:
    """Two boards with 200 passive pins each, and a cable. The first board has a second revision."""

    def __init__(self, name):
        self.board, far_board = [
            call("POST", "/boards", {"name": name(each), "subsystem": "bus"}, 201)["id"]
            for each in ["EPS", "OBC"]
        ]
        pins = [{"number": name(n), "signal": name(n), "direction": "passive"} for n in range(200)]
        connectors = [{"name": name("J1"), "part": name("part"), "pins": pins}]
        self.installed, self.spare, self.far = [
            call("POST", f"/boards/{board}/revisions", {"label": label, "connectors": connectors}, 201)
            for board, label in [(self.board, "A"), (self.board, "B"), (far_board, "A")]
        ]
        self.cable = call("POST", "/cables", {"name": name("Power")}, 201)["id"]
        account = call("POST", "/accounts", {"name": "Juma", "role": "workshop"}, 201)["id"]
        self.workshop = call("POST", f"/accounts/{account}/token", status=201)["token"]

    def add_and_delete(self, pair):
        """Each pair of pins has a number."""
        a = self.installed["connectors"][0]["pins"][pair % 200]["id"]
        b = self.far["connectors"][0]["pins"][pair // 200]["id"]
        wire = call("POST", f"/cables/{self.cable}/wires", {"a_pin_id": a, "b_pin_id": b}, 201)["id"]
        call("DELETE", f"/wires/{wire}", status=204)
        return wire

    def add_deleted(self, count):
        """To save time, all but one of them are copies."""
        copy_deleted_wire(self.add_and_delete(0), [self.cable], count - 1)

    def swap(self, deleted):
        """Returns whether it was saved. If so, the workshop has to be able to fetch its list."""
        status, text = send("POST", f"/boards/{self.board}/swaps", {"revision_id": self.spare["id"]})
        if call("GET", f"/boards/{self.board}")["installed_revision_id"] == self.installed["id"]:
            assert status >= 500, (status, text[:300])
            return False

        assert status == 201, (status, text[:300])
        self.installed, self.spare = self.spare, self.installed
        [job] = json.loads(text)["cables"]
        assert len(job["changes"]) == 2 * deleted
        swap = call("GET", f"/swaps?board_id={self.board}")["items"][0]["id"]
        for _ in range(3):
            status, fetched = send("GET", f"/swaps/{swap}", token=self.workshop)
            assert status == 200, (status, fetched)
            assert fetched == text
        return True
