// How large a body may be, and how long a page is.
import json
import server/scenarios { Reply }
import /src/main { with_server }
import ./helpers/clients { admin }
import ./helpers/records { add_revision, revision_body }
import ./helpers/setups { Powered, wire_powered }
import ./helpers/swapping { Asked, swap_body }

with main

// Returns the statuses for this body, padded to one byte over the limit and then to the limit.
fn statuses_at(limit: Size, path: Str, body: Str) -> List<Int> {
  [limit + 1, limit].map(size => admin().post(path, body + " ".repeat(size - body.size)).status())
}

test "a revision, a preview and a swap may have 6,000,000 bytes, and another body 65,536" {
  set_time_limit(120s)
  with_server(() => {
    b = wire_powered().b
    (board, swap) = ("/boards/{b.board_id}", swap_body(b, Asked {}))
    revision = revision_body("E", ["J1.1 GND passive"])
    expect statuses_at(65_536, "/cables", `{"name":"Data"}`) == [413, 201]
    expect statuses_at(6_000_000, "{board}/revisions", revision) == [413, 201]
    expect statuses_at(6_000_000, "{board}/swaps/preview", swap) == [413, 200]
    expect statuses_at(6_000_000, "{board}/swaps", swap) == [413, 201]
  })
}

fn ids_in(page: Reply) -> List<Int> {
  json.parse(page.body).at("items").items().map(item => item.at("id").int())
}

test "a board's revisions are listed 100 at a time, oldest first" {
  with_server(() => {
    Powered { a, b, c, d, .. } = wire_powered()
    var ids: List<Int> = [a.id, b.id, c.id, d.id]
    for n in 0..97 { ids.push(add_revision(a.board_id, "{n}", []).id) }

    path = "/boards/{a.board_id}/revisions"
    first = admin().get(path)
    last = admin().get("{path}?after={first.text_at("next")}")
    expect ids_in(first) == ids[..100] and ids_in(last) == ids[100..]
    expect json.parse(last.body).at("next").opt_text() is none
  })
}
