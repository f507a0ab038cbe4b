// Writes that are sent again under an idempotency key.
import json
import tasks
import server/scenarios { Call, Reply, TestClient, day, kill, start, wait }
import ../main { with_server }
import ../week { DaySeconds }
import ./helpers {
  Table, Terms, duplicate, is_refused, no_misstatement, one_invoice, path_of, post_duel, sample_of,
  set_up_duel, sign_up, with_key,
}

with scenarios

test "a duel is set up once for each idempotency key, even across a crash" {
  with_server(() => {
    tess = with_key(sign_up("tess"), "k")
    for name in ["pia", "ada"] { _ = sign_up(name) }
    id = post_duel(tess).text_at("id")
    kill()
    start([])
    expect post_duel(tess).text_at("id") == id
  })
}

test "a duel's key lasts eight days from its write, and a repeat doesn't extend that" {
  with_server(() => {
    tess = with_key(sign_up("tess"), "d1")
    for name in ["pia", "ada"] { _ = sign_up(name) }
    id = post_duel(tess).text_at("id")
    wait(7 * day + 23h)
    expect post_duel(tess).text_at("id") == id
    expect tess.get("/duels").int_at("duels.size") == 1

    wait(1h + 1s)
    expect post_duel(tess).text_at("id") != id
  })
}

test "whatever fails, an acknowledged test is kept, and a retry isn't paid for twice" {
  with_server(() => {
    duel = set_up_duel()
    Table { auditor, path, .. } = duel
    duel.hand_over()
    samples = [1, 2].map(order => sample_of("orders", [order], ["delivery_note"]))
    replies = simulate(() => {
      tasks.map_index(2, at => duel.try_request(samples[at], key: "key-{at}"))
    })

    saved = auditor.get("{path}/tests")
    for at, reply in replies {
      if reply.end is :status(201) {
        expect saved.json_at("tests.{reply.int_at("number") - 1}.items") == "[{at + 1}]"
      }
    }

    for at, sample in samples {
      expect duel.try_request(sample, key: "key-{at}").status() == 201
    }

    expect auditor.get("{path}/tests").int_at("minutes_left") == 1800 - 2 * 35
  })
}

const second_invoice = `{"source":"invoices","items":[2]}`

test "a request for papers that's repeated days later isn't charged again" {
  with_server(() => {
    duel = set_up_duel()
    duel.hand_over()
    first = duel.try_request(one_invoice, key: "k1")
    expect first.status() == 201 and first.int_at("number") == 1

    wait(25h)
    expect duel.try_request(one_invoice, key: "k1").body == first.body
    wait(4 * day)
    kill()
    start([])
    expect duel.auditor.get(duel.path).int_at("day") == 6
    expect duel.try_request(one_invoice, key: "k1").body == first.body
    duel.must_have_paid_for_one_invoice()

    expect is_refused(duel.try_request(second_invoice, key: "k1"), "key_reused")
    expect duel.try_request(second_invoice, key: "k2").int_at("number") == 2
  })
}

test "an auditor who gets her seat back days later still has her key" {
  with_server(() => {
    duel = set_up_duel()
    duel.hand_over()
    first = duel.try_request(one_invoice, key: "k1")
    _ = duel.with_new("auditor", "bea")
    wait(2 * day)
    for sample in [one_invoice, second_invoice] {
      expect duel.try_request(sample, key: "k1").status() == 404
    }

    expect duel.give_seat("auditor", "ada").status() == 200
    expect duel.try_request(one_invoice, key: "k1").body == first.body
    duel.must_have_paid_for_one_invoice()
  })
}

test "once a duel is deleted, a repeat gets its first reply, and another request gets 404" {
  with_server(() => {
    duel = set_up_duel()
    duel.hand_over()
    first = duel.try_request(one_invoice, key: "k1")
    expect duel.trainer.delete(duel.path).status() == 204

    repeat = duel.try_request(one_invoice, key: "k1")
    expect repeat.status() == 201 and repeat.body == first.body
    other = duel.try_request(second_invoice, key: "k1")
    expect is_refused(other, "not_found", 404) and other.body == duel.auditor.get(duel.path).body
  })
}

// A write that has been made, under the name of its route as its key.
data KeyedWrite { route: Text, client: TestClient, call: Call, reply: Reply }

fn KeyedWrite.new(client: TestClient, route: Str, path: Str, body: Str = "") -> KeyedWrite {
  keyed = with_key(client, route.replace(" ", ""))
  call = keyed.new_request(route.cut(' ').0, path, body)
  reply = call.send()
  expect reply.status() < 300
  KeyedWrite { route, client: keyed, call, reply }
}

// Sends it again, which has to get the first reply.
fn KeyedWrite.must_repeat(self) {
  repeat = @call.send()
  expect repeat.status() == @reply.status() and repeat.body == @reply.body
}

// Makes each write that a player can before the end.
fn make_players_moves(duel: Table) -> List<KeyedWrite> {
  Table { planter, auditor, path, .. } = duel
  error = "{path}/errors/{duel.midyear_sale().order}"
  [
    KeyedWrite(planter, "PUT /duels/:id/errors/:order", error, duplicate),
    KeyedWrite(planter, "DELETE /duels/:id/errors/:order", error),
    KeyedWrite(planter, "POST /duels/:id/handover", "{path}/handover"),
    KeyedWrite(auditor, "POST /duels/:id/tests", "{path}/tests", one_invoice),
  ]
}

test "a replaced player can't repeat a write to get its reply, until they're back" {
  with_server(() => {
    duel = set_up_duel(Terms { materiality: 5000 })
    Table { trainer, path, .. } = duel
    moves = make_players_moves(duel)
    expect moves.map(it => it.reply.status()) == [200, 200, 204, 201]

    _ = duel.with_new("planter", "sam").with_new("auditor", "bea")
    for move in moves { expect move.call.send().status() == 404 }

    for (role, name) in [("planter", "pia"), ("auditor", "ada")] {
      expect duel.give_seat(role, name).status() == 200
    }

    for move in moves { move.must_repeat() }
    expect trainer.get("{path}/tests").int_at("tests.size") == 1

    expect trainer.delete(path).status() == 204
    for move in moves { move.must_repeat() }
  })
}

// Makes one write on each route. The estimate and the deletion each take a duel of their own.
fn make_every_write(people: Table, day_seconds: DaySeconds) -> List<KeyedWrite> {
  Table { trainer, auditor, .. } = people
  _ = sign_up("bea")
  people.hand_over()
  terms = json.encode(Terms { auditor: "bea", day_seconds })
  made = KeyedWrite(trainer, "POST /duels", "/duels", terms)
  duel = Table { ..people, path: path_of(made.reply) }
  (seat, estimate) = ("{duel.path}/players/auditor", "{people.path}/estimate")
  var writes: List<KeyedWrite> = [
    made,
    KeyedWrite(trainer, "PUT /duels/:id/players/:role", seat, `{"name":"ada"}`),
    KeyedWrite(auditor, "POST /duels/:id/estimate", estimate, no_misstatement),
  ]

  writes.append(make_players_moves(duel))
  writes.push(KeyedWrite(trainer, "DELETE /duels/:id", people.another().path))
  writes
}

test "the test of repeats has every write to a duel" {
  with_server(() => {
    writes = scenarios.served_routes()
      .filter(((method, path)) => method != "GET" and path.starts_with("/duels"))
      .map(((method, path)) => "{method} {path}")
    expect make_every_write(set_up_duel(), 86_400).map(it => it.route).sorted() == writes.sorted()
  })
}

// The last few seconds are left for the requests themselves.
type SecondsWithinEightDays = Int where 0 <= it <= 8 * 86_400 - 5

test "any write's key lasts eight real days, however short the duel's days are" (
  delay: SecondsWithinEightDays,
  day_seconds: DaySeconds,
  is_restarted: Bool,
) {
  with_server(() => {
    writes = make_every_write(set_up_duel(), day_seconds)
    wait(Duration.from_seconds(delay))
    if is_restarted {
      scenarios.power_loss()
      start([])
    }

    for write in writes {
      write.must_repeat()
      expect is_refused(
        post_duel(write.client, Terms { planter: "bea", auditor: "pia" }),
        "key_reused",
      )
    }
  })
}
