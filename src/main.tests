// These tests run the real server on a simulated network, disk and clock.
import codec
import json
import sha256
import tasks
import time
import server/access_test { Customer }
import server/request_search
import server/scenarios { Call, Reply, TestClient, as_user, day, kill, start, wait }
import ./ledger { Money }
import ./week { DaySeconds }
import ./scenes/helpers {
  Table, Terms, close_account, duel_parts, duplicate, first_order, is_refused, no_misstatement,
  one_invoice, password_of, path_of, post_duel, roomy_materiality, sample_of, set_clock,
  set_up_duel, sign_up, with_key,
}

pub fn with_server(scenario: fn()) { scenarios.run(main, scenario) }

// Runs the scene on a server that starts from these files, with its clock set to `now`.
pub fn with_stored_data(files: [(Str, [u8])], now: Str, scene: fn()) {
  scenarios.run(main, autostart: false, () => {
    for (name, bytes) in files { scenarios.write_file("data/{name}", bytes) }
    set_clock(time.parse(now) else panic("that's a time"))
    start([])
    scene()
  })
}

test "a duel is set up once for each idempotency key, even across a crash" with scenarios {
  with_server(() => {
    tess = with_key(sign_up("tess"), "k")
    for name in ["pia", "ada"] { _ = sign_up(name) }
    id = post_duel(tess).text_at("id")
    kill()
    start([])
    expect post_duel(tess).text_at("id") == id
  })
}

// Saved by a build from before materiality. It has a duel that starts on 30 January, whose firm has
// the old fixed prices, and whose auditor has already requested one order.
const test_before_the_start = embed "scenes/stored/test_before_the_start/"

fn hash_of(reply: Reply) -> Text { codec.hex(sha256.sha256(reply.body)) }

test "a stored duel keeps its firm, and a test that was requested before the start" with scenarios {
  with_stored_data(test_before_the_start, now: "2027-01-09T02:00:00Z", () => {
    path = "/duels/066498becf7ee05e51f04fcb14d6c693"
    planter = with_token("pia", "[REDACTED]")
    auditor = with_token("ada", "[REDACTED]")
    expect hash_of(planter.get("{path}/deals"))
      == "ad2d8e669d6bb7c5000d798a53cbca09cf8b192877b32217be3a94e7de47e329"
    expect hash_of(auditor.get("{path}/ledger"))
      == "538a50fa88f57910dab48ae45d29bcd845d424b2425df2527936a721890f4770"

    expect is_refused(auditor.post("{path}/tests", first_order), "not_started")
    expect is_refused(auditor.post("{path}/estimate", no_misstatement), "not_started")
    tests = auditor.get("{path}/tests")
    expect tests.int_at("tests.size") == 1 and tests.int_at("minutes_left") == 1785
    expect tests.text_at("tests.0.arrives_at") == "2027-01-31T02:00:00.000Z"

    // It was saved before there was any materiality.
    for field in ["materiality", "winner", "why"] {
      expect auditor.get(path).json_at(field) == "null"
    }

    errors = planter.get("{path}/errors")
    expect errors.json_at("errors") == `[{"order":1,"mistake":{"kind":"omitted"},"effect":280.00}]`
    expect errors.json_at("limit_left") == "null"
  })
}

test "whatever fails, an acknowledged test is kept, and a retry isn't paid for twice"
    with scenarios {
  with_server(() => {
    duel = set_up_duel()
    Table { auditor, path, .. } = duel
    duel.hand_over()
    samples = [1, 2].map(order => sample_of("orders", [order], ["delivery_note"]))
    replies = simulate(() => {
      tasks.map_index(2, at => duel.try_request(samples[at], key: "key-{at}"))
    })

    saved = auditor.get("{path}/tests")
    for at, reply in replies {
      if reply.end is :status(201) {
        expect saved.json_at("tests.{reply.int_at("number") - 1}.items") == "[{at + 1}]"
      }
    }

    for at, sample in samples {
      expect duel.try_request(sample, key: "key-{at}").status() == 201
    }

    expect auditor.get("{path}/tests").int_at("minutes_left") == 1800 - 2 * 35
  })
}

// A customer is the three people in a duel. The next two tests find each route by themselves.
fn set_up_customer(name: Str) -> Customer {
  plain = Terms { planter: "{name}_planter", auditor: "{name}_auditor" }
  scored = Terms { ..plain, materiality: roomy_materiality }
  duel = set_up_duel(scored, trainer_name: "{name}_trainer")
  Table { trainer, planter, auditor, path } = duel
  _ = planter.put("{path}/errors/{duel.midyear_sale().order}", duplicate)

  // Other duels are left at the later stages, so that every route has something to work on.
  over = duel.another(scored)
  over.hand_over()
  _ = auditor.post("{over.path}/estimate", `{"misstatement":0}`)
  later = duel.another(plain)
  later.hand_over()
  _ = auditor.post("{later.path}/tests", `{"source":"invoices","items":[1,2]}`)
  _ = auditor.post("{later.path}/tests", `{"source":"ledger","random":1,"papers":["order"]}`)

  // Someone sets up a duel for the same players, and then closes their account.
  quitter = sign_up("{name}_quitter")
  _ = post_duel(quitter, plain)
  _ = close_account(quitter, password_of("{name}_quitter"))

  // A spare stands in for the auditor in one more, until she's given her seat back.
  (spare, covered) = (sign_up("{name}_spare"), duel.another(plain))
  covered.hand_over()
  _ = covered.give_seat("auditor", "{name}_spare")
  giving_back = json.object().put("name", "{name}_auditor").finish()
  Customer {
    people: [trainer, planter, auditor],
    leavers: [(spare, trainer.new_request("PUT", "{covered.path}/players/auditor", giving_back))],
  }
}

test "each route keeps duels apart" with scenarios {
  set_time_limit(5m)

  access_test.run(with_server, set_up_customer, [
    // A trainer may name any member as a player.
    :shared_input("POST /duels", "planter"),
    :shared_input("POST /duels", "auditor"),
    :shared_input("PUT /duels/:id/players/:role", "name"),

    // So may a replaced player, whose list then shows those names. `must_shut_out` tests the list.
    :outlives_removal("GET /duels"),

    // Every firm numbers its own orders from 1, and has the same calendar.
    :shared_input("PUT /duels/:id/errors/:order", "date"),
    :shared_input("/duels/:id/errors/:order", "order"),
  ])
}

// This fails if a request breaks a rule in state.stet, causes a panic or gets a 500.
test "no sequence of requests breaks a rule" (seed: request_search.Seed) with scenarios {
  request_search.run(with_server, seed, set_up_customer)
}

fn Table.parts_seen_by(self, client: TestClient) -> List<Text> {
  duel_parts.map(part => client.get("{@path}/{part}").body)
}

test "a new auditor takes over the tests, the minutes and the papers on their way" with scenarios {
  with_server(() => {
    duel = set_up_duel(Terms { materiality: 5000 })
    Table { trainer, auditor, path, .. } = duel
    (bea, tests) = (sign_up("bea"), "{path}/tests")
    duel.hand_over()
    first = auditor.post(tests, sample_of("orders", [1], ["invoice"]))
    (was, parts) = (trainer.get(path).body, duel.parts_seen_by(trainer))
    hers = duel.parts_seen_by(auditor)

    replaced = duel.give_seat("auditor", "bea")
    expect replaced.status() == 200 and replaced.body == was.replace(`"ada"`, `"bea"`)
    expect trainer.get(path).body == replaced.body
    expect duel.parts_seen_by(trainer) == parts and duel.parts_seen_by(bea) == hers

    waiting = bea.get(tests)
    expect waiting.int_at("minutes_left") == 1775 and not waiting.contains("examined")
    expect waiting.text_at("tests.0.arrives_at") == first.text_at("arrives_at")
    expect is_refused(bea.post("{path}/estimate", no_misstatement), "papers_on_their_way")
    expect bea.post(tests, one_invoice).int_at("number") == 2
    wait(day)
    for at in [0, 1] {
      expect bea.get(tests).int_at("tests.{at}.examined.size") == 1
    }
  })
}

test "a replaced player is an outsider at once, after a restart and after the end" with scenarios {
  with_server(() => {
    was = set_up_duel(Terms { materiality: 5000 })
    was.hand_over()
    was.request(sample_of("orders", [1], ["invoice"]))
    duel = was.with_new("auditor", "bea")
    for when in ["at once", "restarted", "over"] {
      if when == "restarted" {
        kill()
        start([])
      }

      if when == "over" {
        wait(day)
        duel.estimate(0)
      }

      duel.must_shut_out(was.auditor)
      duel.must_be_listed_once(duel.auditor, "auditor")
    }
  })
}

test "a new planter takes over the errors and the limit" with scenarios {
  with_server(() => {
    was = set_up_duel(Terms { materiality: 5000 })
    (a, b, _) = was.sales_and_purchase()
    honest = was.planter.get("{was.path}/ledger").body
    planted = was.book_too_high(a, 9000)
    duel = was.with_new("planter", "sam")
    Table { planter, auditor, path, .. } = duel
    errors = planter.get("{path}/errors")
    expect errors.body == planted.body and errors.json_at("limit_left") == "6000.00"
    duel.must_shut_out(was.planter)
    duel.must_be_listed_once(planter, "planter")

    expect planter.delete("{path}/errors/{a.order}").status() == 200
    expect duel.book_too_high(b, 700).status() == 200
    duel.hand_over()
    (before, after) = (nets_in(honest), nets_in(auditor.get("{path}/ledger").body))
    changed = List.filled_by(224, at => (before[at], after[at])).filter(it => it.0 != it.1)
    expect after.size == 224 and changed == [(b.net, b.net + 700)]
  })
}

fn nets_in(ledger: Str) -> List<Money> {
  json.parse(ledger).at("entries").items().map(entry => entry.at("net").decode<Money>())
}

test "a player who has closed their account can be replaced, until the duel is over"
    with scenarios {
  with_server(() => {
    was = set_up_duel(Terms { materiality: 5000 })
    was.hand_over()
    expect close_account(was.auditor, password_of("ada")).status() == 204
    expect was.trainer.get(was.path).json_at("auditor") == "null"
    expect was.give_seat("auditor", "ada").text_at("error") == "bad_request"
    duel = was.with_new("auditor", "bea")
    _ = sign_up("sam")

    is_estimated = each(true, false)
    if is_estimated { duel.estimate(0) } else { wait(7 * day + 1m) }
    expect duel.result()
      == if is_estimated { "auditor close_enough" } else { "planter no_estimate" }
    ended = duel.trainer.get(duel.path).body
    for role in ["planter", "auditor"] {
      for name in ["sam", "bea", "nobody"] {
        expect is_refused(duel.give_seat(role, name), "wrong_stage")
      }
    }

    expect duel.trainer.get(duel.path).body == ended
  })
}

test "a replacement that's refused, or names the same person, changes nothing" with scenarios {
  with_server(() => {
    duel = set_up_duel(Terms { materiality: 5000 })
    Table { trainer, planter, auditor, path } = duel
    bea = sign_up("bea")
    _ = sign_up("sam")
    was = trainer.get(path).body
    for (by, role, name, status, code) in [
      (planter, "auditor", "sam", 403, "wrong_role"),
      (auditor, "auditor", "sam", 403, "wrong_role"),
      (bea, "auditor", "sam", 404, "not_found"),
      (trainer, "auditor", "nobody", 400, "bad_request"),
      (trainer, "auditor", "pia", 400, "same_person"),
      (trainer, "auditor", "tess", 400, "same_person"),
      (trainer, "planter", "Ada", 400, "same_person"),
      (trainer, "planter", "tess", 400, "same_person"),
      (trainer, "trainer", "sam", 404, "not_found"),
      (trainer, "Auditor", "sam", 404, "not_found"),
    ] {
      refused = duel.give_seat(role, name, by)
      expect refused.status() == status and refused.text_at("error") == code
      expect trainer.get(path).body == was
    }

    for (role, name) in [("planter", "pia"), ("auditor", "ada")] {
      same = duel.give_seat(role, name)
      expect same.status() == 200 and same.body == was and trainer.get(path).body == was
    }
  })
}

test "a player who comes back can have their seat again" with scenarios {
  with_server(() => {
    duel = set_up_duel(Terms { materiality: 5000 })
    duel.hand_over()
    duel.request(sample_of("orders", [1]))
    meanwhile = duel.with_new("auditor", "bea")
    meanwhile.request(sample_of("invoices", [1]))
    expect duel.give_seat("auditor", "ada").status() == 200

    tests = duel.auditor.get("{duel.path}/tests")
    expect tests.int_at("tests.size") == 2 and tests.int_at("minutes_left") == 1775
    duel.must_be_listed_once(duel.auditor, "auditor")
    duel.must_shut_out(meanwhile.auditor)
  })
}

test "a replaced player can't bring secrets to the other seat, even after a restart"
    with scenarios {
  with_server(() => {
    was = set_up_duel(Terms { materiality: 5000 })
    was.hand_over()
    was.request(sample_of("orders", [1]))
    duel = was.with_new("planter", "sam").with_new("auditor", "bea")
    kill()
    start([])
    for (role, name) in [("auditor", "pia"), ("planter", "ada")] {
      refused = duel.give_seat(role, name)
      expect refused.status() == 400 and refused.text_at("error") == "same_person"
    }

    for client in [was.planter, was.auditor] { duel.must_shut_out(client) }
  })
}

test "a closed account's name is free again, and whoever takes it is someone new" with scenarios {
  with_server(() => {
    duel = set_up_duel().with_new("planter", "pia@work")
    expect close_account(duel.planter, password_of("pia@work")).status() == 204
    namesake = sign_up("pia@work")
    duel.must_shut_out(namesake)
    expect duel.give_seat("auditor", "pia@work").status() == 200
    duel.must_be_listed_once(namesake, "auditor")
  })
}

test "a replaced player can't repeat a write to get its reply, until they're back" with scenarios {
  with_server(() => {
    duel = set_up_duel(Terms { materiality: 5000 })
    Table { trainer, path, .. } = duel
    moves = make_players_moves(duel)
    expect moves.map(it => it.reply.status()) == [200, 200, 204, 201]

    _ = duel.with_new("planter", "sam").with_new("auditor", "bea")
    for move in moves { expect move.call.send().status() == 404 }

    for (role, name) in [("planter", "pia"), ("auditor", "ada")] {
      expect duel.give_seat(role, name).status() == 200
    }

    for move in moves { move.must_repeat() }
    expect trainer.get("{path}/tests").int_at("tests.size") == 1

    expect trainer.delete(path).status() == 204
    for move in moves { move.must_repeat() }
  })
}

// Saved by a build from before replacements. Its duel starts on 16 January, and is still at
// planting.
const duel_not_started = embed "scenes/stored/duel_not_started/"

fn with_token(name: Str, token: Str) -> TestClient {
  as_user(name).with_header("authorization", "Bearer {token}")
}

test "a player can be replaced in a stored duel that hasn't started" with scenarios {
  with_stored_data(duel_not_started, now: "2027-01-09T06:00:00Z", () => {
    was = Table {
      trainer: with_token("tess", "s_e5978892f06faf1739dc0bba7c71ad73"),
      planter: with_token("pia", "s_ff2e08d8c81c72e86bf26f2335e907d5"),
      auditor: with_token("ada", "s_0d1ae081f1f75c38ba16970b488f8b03"),
      path: "/duels/06649c8e43ed20a4dc7d41a799a5a371",
    }

    was.must_be_listed_once(was.auditor, "auditor")
    duel = was.with_new("auditor", "bea")
    Table { auditor, path, .. } = duel
    duel.hand_over()
    expect hash_of(auditor.get("{path}/ledger"))
      == "2ebd1cbc62c74f27f32c031add0a4ffdb3be1cf61fb4fe747c3477dfecef6aeb"
    expect is_refused(auditor.post("{path}/tests", first_order), "not_started")
    duel.must_be_listed_once(auditor, "auditor")
    duel.must_shut_out(was.auditor)
  })
}

test "replacements that race can't give one person both seats" with scenarios {
  with_server(() => {
    duel = set_up_duel()
    bea = sign_up("bea")
    roles = ["planter", "auditor"]
    statuses =
      simulate(only: [], () => tasks.map(roles, role => duel.give_seat(role, "bea").status()))
    expect statuses.sorted() == [200, 400]
    duel.must_be_listed_once(bea, if statuses[0] == 200 { "planter" } else { "auditor" })
  })
}

// The statuses of the auditor's move, and of her replacement by Bea at the same time.
fn Table.race_replacement(self, part: Str, body: Str) -> List<Int> {
  _ = sign_up("bea")
  simulate(only: [], () => tasks.map_index(2, i => {
    reply = if i == 0 {
      @auditor.post("{@path}/{part}", body)
    } else {
      @give_seat("auditor", "bea")
    }

    reply.status()
  }))
}

test "a test that races its auditor's replacement is either kept or refused" with scenarios {
  with_server(() => {
    duel = set_up_duel()
    duel.hand_over()
    statuses = duel.race_replacement("tests", first_order)
    expect duel.trainer.get(duel.path).text_at("auditor") == "bea"
    count = duel.trainer.get("{duel.path}/tests").int_at("tests.size")
    expect (statuses == [201, 200] and count == 1) or (statuses == [404, 200] and count == 0)

    // She knows a secret only if her test was kept.
    expect duel.give_seat("planter", "ada").status() == if count == 1 { 400 } else { 200 }
  })
}

test "an estimate and its auditor's replacement can't both win a race" with scenarios {
  with_server(() => {
    duel = set_up_duel()
    duel.hand_over()
    statuses = duel.race_replacement("estimate", no_misstatement)
    shown = duel.trainer.get(duel.path)
    after = "{shown.text_at("auditor")} {shown.text_at("stage")}"
    expect (statuses == [204, 409] and after == "ada finished")
      or (statuses == [404, 200] and after == "bea fieldwork")
  })
}

test "a replacement at a deadline doesn't stop it from being saved" with scenarios {
  with_server(() => {
    duel = set_up_duel()
    _ = sign_up("bea")
    ends_at = duel.trainer.get(duel.path).text_at("stage_ends_at")
    set_clock((time.parse(ends_at) else panic("that's a time")) + each(-1ms, 0ms))
    expect duel.give_seat("auditor", each("ada", "bea")).status() == 200
    wait(1m)
    expect duel.trainer.get(duel.path).text_at("stage") == "fieldwork"
  })
}

// Saved by a build that couldn't seat bea@example.com, after she had joined, and that kept a key
// for only a day. Ada has requested `one_invoice` under the key k1.
const email_name_and_key = embed "scenes/stored/email_name_and_key/"

fn with_email_name_and_key(scene: fn(Table)) {
  with_stored_data(email_name_and_key, now: "2027-01-09T10:00:00Z", () => scene(Table {
    trainer: with_token("tess", "s_67184f977723402d9856982e25a9f2a4"),
    planter: with_token("pia", "s_4c744d7c8305bf80f75aa08c7a495b77"),
    auditor: with_token("ada", "s_9f6ae8b298f4835f9da476fdbf44ec76"),
    path: "/duels/06649f8a810990c327aa5bde48f733a0",
  }))
}

test "a stored member with an email address can replace a player" with scenarios {
  with_email_name_and_key(duel => {
    expect duel.give_seat("auditor", "bea@example.com").status() == 200
    duel.must_be_listed_once(with_token("bea", "s_c29a496ee135bb1df78f5b7e8cc892ae"), "auditor")

    for (refused, code) in [
      (duel.give_seat("planter", "bea@example.com"), "same_person"),
      (duel.give_seat("auditor", "nobody@example.com"), "bad_request"),
      (post_duel(duel.trainer, Terms { auditor: "nobody@example.com" }), "bad_request"),
    ] {
      expect refused.status() == 400 and refused.text_at("error") == code
    }
  })
}

const second_invoice = `{"source":"invoices","items":[2]}`

test "a request for papers that's repeated days later isn't charged again" with scenarios {
  with_server(() => {
    duel = set_up_duel()
    duel.hand_over()
    first = duel.try_request(one_invoice, key: "k1")
    expect first.status() == 201 and first.int_at("number") == 1

    wait(25h)
    expect duel.try_request(one_invoice, key: "k1").body == first.body
    wait(4 * day)
    kill()
    start([])
    expect duel.auditor.get(duel.path).int_at("day") == 6
    expect duel.try_request(one_invoice, key: "k1").body == first.body
    duel.must_have_paid_for_one_invoice()

    expect is_refused(duel.try_request(second_invoice, key: "k1"), "key_reused")
    expect duel.try_request(second_invoice, key: "k2").int_at("number") == 2
  })
}

test "an auditor who gets her seat back days later still has her key" with scenarios {
  with_server(() => {
    duel = set_up_duel()
    duel.hand_over()
    first = duel.try_request(one_invoice, key: "k1")
    _ = duel.with_new("auditor", "bea")
    wait(2 * day)
    for sample in [one_invoice, second_invoice] {
      expect duel.try_request(sample, key: "k1").status() == 404
    }

    expect duel.give_seat("auditor", "ada").status() == 200
    expect duel.try_request(one_invoice, key: "k1").body == first.body
    duel.must_have_paid_for_one_invoice()
  })
}

test "a key that was stored when keys lasted only a day still works" with scenarios {
  with_email_name_and_key(duel => {
    expect duel.try_request(one_invoice, key: "k1").int_at("number") == 1
    duel.must_have_paid_for_one_invoice()
  })
}

test "a duel's key lasts eight days from its write, and a repeat doesn't extend that"
    with scenarios {
  with_server(() => {
    tess = with_key(sign_up("tess"), "d1")
    for name in ["pia", "ada"] { _ = sign_up(name) }
    id = post_duel(tess).text_at("id")
    wait(7 * day + 23h)
    expect post_duel(tess).text_at("id") == id
    expect tess.get("/duels").int_at("duels.size") == 1

    wait(1h + 1s)
    expect post_duel(tess).text_at("id") != id
  })
}

// A write that has been made, under the name of its route as its key.
data KeyedWrite { route: Text, client: TestClient, call: Call, reply: Reply }

fn KeyedWrite.new(client: TestClient, route: Str, path: Str, body: Str = "") -> KeyedWrite {
  keyed = with_key(client, route.replace(" ", ""))
  call = keyed.new_request(route.cut(' ').0, path, body)
  reply = call.send()
  expect reply.status() < 300
  KeyedWrite { route, client: keyed, call, reply }
}

// Sends it again, which has to get the first reply.
fn KeyedWrite.must_repeat(self) {
  repeat = @call.send()
  expect repeat.status() == @reply.status() and repeat.body == @reply.body
}

// Makes each write that a player can before the end.
fn make_players_moves(duel: Table) -> List<KeyedWrite> {
  Table { planter, auditor, path, .. } = duel
  error = "{path}/errors/{duel.midyear_sale().order}"
  [
    KeyedWrite(planter, "PUT /duels/:id/errors/:order", error, duplicate),
    KeyedWrite(planter, "DELETE /duels/:id/errors/:order", error),
    KeyedWrite(planter, "POST /duels/:id/handover", "{path}/handover"),
    KeyedWrite(auditor, "POST /duels/:id/tests", "{path}/tests", one_invoice),
  ]
}

// Makes one write on each route. The estimate and the deletion each take a duel of their own.
fn make_every_write(people: Table, day_seconds: DaySeconds) -> List<KeyedWrite> {
  Table { trainer, auditor, .. } = people
  _ = sign_up("bea")
  people.hand_over()
  terms = json.encode(Terms { auditor: "bea", day_seconds })
  made = KeyedWrite(trainer, "POST /duels", "/duels", terms)
  duel = Table { ..people, path: path_of(made.reply) }
  (seat, estimate) = ("{duel.path}/players/auditor", "{people.path}/estimate")
  var writes: List<KeyedWrite> = [
    made,
    KeyedWrite(trainer, "PUT /duels/:id/players/:role", seat, `{"name":"ada"}`),
    KeyedWrite(auditor, "POST /duels/:id/estimate", estimate, no_misstatement),
  ]

  writes.append(make_players_moves(duel))
  writes.push(KeyedWrite(trainer, "DELETE /duels/:id", people.another().path))
  writes
}

test "the test of repeats has every write to a duel" with scenarios {
  with_server(() => {
    writes = scenarios.served_routes()
      .filter(((method, path)) => method != "GET" and path.starts_with("/duels"))
      .map(((method, path)) => "{method} {path}")
    expect make_every_write(set_up_duel(), 86_400).map(it => it.route).sorted() == writes.sorted()
  })
}

// The last few seconds are left for the requests themselves.
type SecondsWithinEightDays = Int where 0 <= it <= 8 * 86_400 - 5

test "any write's key lasts eight real days, however short the duel's days are" (
  delay: SecondsWithinEightDays,
  day_seconds: DaySeconds,
  is_restarted: Bool,
) with scenarios {
  with_server(() => {
    writes = make_every_write(set_up_duel(), day_seconds)
    wait(Duration.from_seconds(delay))
    if is_restarted {
      scenarios.power_loss()
      start([])
    }

    for write in writes {
      write.must_repeat()
      expect is_refused(
        post_duel(write.client, Terms { planter: "bea", auditor: "pia" }),
        "key_reused",
      )
    }
  })
}
