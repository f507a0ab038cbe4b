// A scene runs the real server on a simulated network, disk and clock. This file starts it, and has
// the two scenes that try every route. The rest are in scenes/, with a file for each subject.
import json
import time
import server/access_test { Customer }
import server/request_search
import server/scenarios { start }
import ./scenes/helpers {
  Table, Terms, close_account, duplicate, password_of, post_duel, roomy_materiality, set_clock,
  set_up_duel, sign_up,
}

pub fn with_server(scenario: fn()) { scenarios.run(main, scenario) }

// Runs the scene on a server that starts from these files, with its clock set to `now`.
pub fn with_stored_data(files: [(Str, [u8])], now: Str, scene: fn()) {
  scenarios.run(main, autostart: false, () => {
    for (name, bytes) in files { scenarios.write_file("data/{name}", bytes) }
    set_clock(time.parse(now) else panic("that's a time"))
    start([])
    scene()
  })
}

// A customer is the three people in a duel. The next two tests find each route by themselves.
fn set_up_customer(name: Str) -> Customer {
  plain = Terms { planter: "{name}_planter", auditor: "{name}_auditor" }
  scored = Terms { ..plain, materiality: roomy_materiality }
  duel = set_up_duel(scored, trainer_name: "{name}_trainer")
  Table { trainer, planter, auditor, path } = duel
  _ = planter.put("{path}/errors/{duel.midyear_sale().order}", duplicate)

  // Other duels are left at the later stages, so that every route has something to work on.
  over = duel.another(scored)
  over.hand_over()
  _ = auditor.post("{over.path}/estimate", `{"misstatement":0}`)
  later = duel.another(plain)
  later.hand_over()
  _ = auditor.post("{later.path}/tests", `{"source":"invoices","items":[1,2]}`)
  _ = auditor.post("{later.path}/tests", `{"source":"ledger","random":1,"papers":["order"]}`)

  // Someone sets up a duel for the same players, and then closes their account.
  quitter = sign_up("{name}_quitter")
  _ = post_duel(quitter, plain)
  _ = close_account(quitter, password_of("{name}_quitter"))

  // A spare stands in for the auditor in one more, until she's given her seat back.
  (spare, covered) = (sign_up("{name}_spare"), duel.another(plain))
  covered.hand_over()
  _ = covered.give_seat("auditor", "{name}_spare")
  giving_back = json.object().put("name", "{name}_auditor").finish()
  Customer {
    people: [trainer, planter, auditor],
    leavers: [(spare, trainer.new_request("PUT", "{covered.path}/players/auditor", giving_back))],
  }
}

test "each route keeps duels apart" with scenarios {
  set_time_limit(5m)

  access_test.run(with_server, set_up_customer, [
    // A trainer may name any member as a player.
    :shared_input("POST /duels", "planter"),
    :shared_input("POST /duels", "auditor"),
    :shared_input("PUT /duels/:id/players/:role", "name"),

    // So may a replaced player, whose list then shows those names. `must_shut_out` tests the list.
    :outlives_removal("GET /duels"),

    // Every firm numbers its own orders from 1, and has the same calendar.
    :shared_input("PUT /duels/:id/errors/:order", "date"),
    :shared_input("/duels/:id/errors/:order", "order"),
  ])
}

// This fails if a request breaks a rule in state.stet, causes a panic or gets a 500.
test "no sequence of requests breaks a rule" (seed: request_search.Seed) with scenarios {
  request_search.run(with_server, seed, set_up_customer)
}
