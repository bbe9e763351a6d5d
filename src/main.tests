// The scenes that find every route by themselves. Each subject's own are in scenes/, and what they
// share is in scenes/helpers/.
import server/access_test { Customer }
import server/request_search
import server/scenarios
import ./scenes/helpers/clients { add_member, admin, held_open, with_token }
import ./scenes/helpers/records { add_board, add_cable, add_revision, correct, install, join }
import ./scenes/helpers/swapping { Asked, preview, swap_in }

with main

// The service has one team, so all of these share the register.
fn set_up_team(name: Str) -> Customer {
  chief = add_member("{name} chief", :integration_lead)
  (lead, builder) = (add_member("{name} lead", :subsystem_lead), add_member(name, :workshop))
  board = install(name, [
    "J1.1 TX output 3.3", "J1.2 RX input 3.3", "J1.3 GND passive", "J1.4 GND passive",
  ])
  next = add_revision(board.board_id, "B", [
    "J1.2 TX output 3.3", "J1.1 RX input 3.3", "J1.3 GND passive", "J1.4 GND passive",
  ])
  _ = add_revision(board.board_id, "C", ["J1.1 TX output 5"])
  cable = add_cable(name)
  _ = join(cable, board.pin("J1.1"), board.pin("J1.2"), lead)
  _ = preview(next, client: builder)
  _ = swap_in(next, Asked { choices: [(board.pin("J1.1"), next.pin("J1.2"))] }, chief)
  _ = join(cable, next.pin("J1.3"), next.pin("J1.4"), lead)
  _ = correct(next.pin("J1.3"), `{"direction":"passive","volts":0}`, lead)
  _ = lead.delete("/cables/{add_cable("{name} spare")}")
  _ = lead.delete("/boards/{add_board("{name} spare")}")

  Customer {
    people: [chief, lead, builder],
    refused: [
      (builder, "POST PUT PATCH DELETE /* except /boards/:id/swaps/preview"),
      (builder, "/accounts/*"),
      (lead, "/accounts/*"),
      (lead, "POST /boards/:id/swaps"),
    ],
  }
}

// This finds each route by itself, including any that's added later.
test "each route refuses strangers, and the roles that may not use it" {
  set_time_limit(5m)
  access_test.run(with_server, set_up_team, [:shared("/*")])
}

// So does this. The paths name nothing, so a call that's let in gets some other reply.
test "no route answers a call whose token ended while it was arriving" {
  with_server(() => {
    _ = add_member("amani", :integration_lead)
    ending = each("DELETE", "POST")  // The token is revoked, or another replaces it.

    var answered = List<Text>()
    for (method, pattern) in scenarios.served_routes() {
      if pattern == "/healthz" { continue }
      amani = with_token("amani", admin().post("/accounts/2/token", "").text_at("token"))
      path = scenarios.fill_in_path(pattern, ["99"])[0]
      reply = held_open(amani, method, path, () => admin().call(ending, "/accounts/2/token", ""))
      if reply.status() != 401 { answered.push("{method} {pattern} {reply.status()}") }
    }

    expect answered == []
  })
}

// Each seed takes about half a minute.
type FewSeeds = request_search.Seed where it < 12

test "no sequence of requests breaks a rule or gets a 500" (seed: FewSeeds) {
  set_time_limit(5m)
  request_search.run(with_server, seed, set_up_team, requests: 200)
}
