// Sends swaps and previews, and writes out what they reply.
import json
import tasks
import server/scenarios { Reply, TestClient }
import /src/reattach
import /src/renames { Rename }
import /src/samples { renames_in }
import /src/workshop
import ./clients { admin, is_refused, race }
import ./records { Recorded, describe_pin, installed_on, saved_wires }

// ## Sending

// What the lead sends with a swap, besides its revision.
pub data Asked {
  from_revision_id: Int? = none,
  choices: List<(Int, Int)> = [],  // Each is of an old pin's id and a new one's.
  retired: List<Int> = [],
  split_cable_ids: List<Int> = [],
  connectors: List<Rename> = [],
  signals: List<Rename> = [],
}

pub fn renaming(connectors: Str = "", signals: Str = "") -> Asked {
  Asked { connectors: renames_in(connectors), signals: renames_in(signals) }
}

// With no decisions, it leaves their fields out. Otherwise it has them all, even the empty ones.
pub fn swap_body(to: Recorded, asked: Asked) -> Text {
  var body = json.object().put("revision_id", to.id)
  if asked.from_revision_id is some(id) { body = body.put("from_revision_id", id) }
  if asked == Asked { from_revision_id: asked.from_revision_id } { return body.finish() }

  choices = asked.choices.map(((from, onto)) => {
    json.object().put("from_pin_id", from).put("to_pin_id", onto).finish()
  })

  body.raw("choices", "[{choices.join(",")}]")
    .put("retired_wire_ids", asked.retired)
    .put("split_cable_ids", asked.split_cable_ids)
    .put("renamed_connectors", asked.connectors)
    .put("renamed_signals", asked.signals)
    .finish()
}

pub fn preview(to: Recorded, asked: Asked = Asked {}, client: TestClient = admin()) -> Reply {
  client.post("/boards/{to.board_id}/swaps/preview", swap_body(to, asked))
}

pub fn swap_in(to: Recorded, asked: Asked = Asked {}, client: TestClient = admin()) -> Reply {
  client.post("/boards/{to.board_id}/swaps", swap_body(to, asked))
}

// A past swap with its list, counting from the newest.
pub fn swap_at(index: Int) -> Reply {
  admin().get("/swaps/{admin().get("/swaps").int_at("items.{index}.id")}")
}

// Returns a swap's list, its report or the code of its 400. Its preview has to agree, its list has
// to be saved, and a refusal has to change nothing.
pub fn try_swap(to: Recorded, asked: Asked = Asked {}) -> List<Text> {
  before = (saved_wires(), installed_on(to.board_id), admin().get("/swaps").body)
  (previewed, reply) = (preview(to, asked), swap_in(to, asked))
  if reply.status() == 201 {
    expect previewed.json_at("is_ready") == "true"
      and previewed.json_at("cables") == reply.json_at("cables")
    expect swap_at(0).body == reply.body and installed_on(to.board_id) == to.id
    return list_in(reply)
  }

  expect before == (saved_wires(), installed_on(to.board_id), admin().get("/swaps").body)
  if reply.status() == 400 {
    expect is_refused(previewed, 400, reply.text_at("code"))
    return [reply.text_at("code")]
  }

  expect is_refused(reply, 409, "unresolved") and previewed.json_at("is_ready") == "false"
  expect previewed.json_at("unresolved") == reply.json_at("unresolved")
  json.parse(reply.body).at("unresolved").decode<List<reattach.Unresolved>>().map(brief_report)
}

// Other calls are quicker than a swap, so this one also starts later, to come in the middle or at
// the end.
pub fn race_swap(next: Recorded, other: concurrent fn() -> Reply) -> List<Int> {
  delay = each(0ms, 2ms, 5ms, 10ms, 20ms, 50ms, 100ms)
  race(
    () => swap_in(next),
    () => {
      _ = tasks.sleep(delay)
      other()
    },
  )
}

// ## The workshop's list

pub fn jobs_in(reply: Reply) -> List<workshop.Job> {
  json.parse(reply.body).at("cables").decode<List<workshop.Job>>()
}

// Each cable has a line such as "UART repin". Its changes follow, as in "6 OBC.J2.3 > OBC.J6.1",
// where 6 is the wire's id, and then its labels, as in "relabel J2>J6".
pub fn list_in(reply: Reply) -> List<Text> {
  jobs_in(reply).flat_map(job => {
    changes = job.changes.map(change => {
      "{change.wire_id} {short_place(change.from)} > {short_place(change.to)}"
    })

    labels = job.relabel.map(rename => "relabel {rename.from}>{rename.to}")
    ["{job.cable} {job.action.name}"] + changes + labels
  })
}

fn short_place(end: workshop.Place?) -> Text {
  place = end else return "null"
  "{place.board}.{place.connector}.{place.number}"
}

// The lines for a wire that's retired or deleted.
pub fn removed_ends(wire_id: Int, a: Str, b: Str) -> List<Text> {
  [a, b].map(end => "{wire_id} {end} > null")
}

// The lines for a new wire.
pub fn new_ends(wire_id: Int, a: Str, b: Str) -> List<Text> {
  [a, b].map(end => "{wire_id} null > {end}")
}

// ## Unresolved wires

// Each end that's unresolved, as in "OBC.J1.1 homeless".
pub fn unresolved_in(reply: Reply) -> List<Text> {
  var lines = List<Text>()
  for end in json.parse(reply.body).at("unresolved").items() {
    lines.push("{describe_pin(end.at("from"))} {end.at("problem").text()}")
  }

  lines
}

// The wire's id, its problem, its candidates and its near misses, as in "2 ambiguous J1.1 J1.4
// ~J2.1".
fn brief_report(end: reattach.Unresolved) -> Text {
  pins = end.candidates.map(samples.place) + end.near_misses.map(pin => "~{samples.place(pin)}")
  (["{end.wire_id} {end.problem.name}"] + pins).join(" ")
}
