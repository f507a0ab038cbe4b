// Giving a player's seat to someone else.
import json
import tasks
import time
import server/scenarios { TestClient, day, kill, start, wait }
import ../ledger { Money }
import ../main { with_server }
import ./helpers {
  Table, Terms, close_account, duel_parts, first_order, is_refused, no_misstatement, one_invoice,
  password_of, sample_of, set_clock, set_up_duel, sign_up,
}

with scenarios

fn Table.parts_seen_by(self, client: TestClient) -> List<Text> {
  duel_parts.map(part => client.get("{@path}/{part}").body)
}

test "a new auditor takes over the tests, the minutes and the papers on their way" {
  with_server(() => {
    duel = set_up_duel(Terms { materiality: 5000 })
    Table { trainer, auditor, path, .. } = duel
    (bea, tests) = (sign_up("bea"), "{path}/tests")
    duel.hand_over()
    first = auditor.post(tests, sample_of("orders", [1], ["invoice"]))
    (was, parts) = (trainer.get(path).body, duel.parts_seen_by(trainer))
    hers = duel.parts_seen_by(auditor)

    replaced = duel.give_seat("auditor", "bea")
    expect replaced.status() == 200 and replaced.body == was.replace(`"ada"`, `"bea"`)
    expect trainer.get(path).body == replaced.body
    expect duel.parts_seen_by(trainer) == parts and duel.parts_seen_by(bea) == hers

    waiting = bea.get(tests)
    expect waiting.int_at("minutes_left") == 1775 and not waiting.contains("examined")
    expect waiting.text_at("tests.0.arrives_at") == first.text_at("arrives_at")
    expect is_refused(bea.post("{path}/estimate", no_misstatement), "papers_on_their_way")
    expect bea.post(tests, one_invoice).int_at("number") == 2
    wait(day)
    for at in [0, 1] {
      expect bea.get(tests).int_at("tests.{at}.examined.size") == 1
    }
  })
}

test "a replaced player is an outsider at once, after a restart and after the end" {
  with_server(() => {
    was = set_up_duel(Terms { materiality: 5000 })
    was.hand_over()
    was.request(sample_of("orders", [1], ["invoice"]))
    duel = was.with_new("auditor", "bea")
    for when in ["at once", "restarted", "over"] {
      if when == "restarted" {
        kill()
        start([])
      }

      if when == "over" {
        wait(day)
        duel.estimate(0)
      }

      duel.must_shut_out(was.auditor)
      duel.must_be_listed_once(duel.auditor, "auditor")
    }
  })
}

fn nets_in(ledger: Str) -> List<Money> {
  json.parse(ledger).at("entries").items().map(entry => entry.at("net").decode<Money>())
}

test "a new planter takes over the errors and the limit" {
  with_server(() => {
    was = set_up_duel(Terms { materiality: 5000 })
    (a, b, _) = was.sales_and_purchase()
    honest = was.planter.get("{was.path}/ledger").body
    planted = was.book_too_high(a, 9000)
    duel = was.with_new("planter", "sam")
    Table { planter, auditor, path, .. } = duel
    errors = planter.get("{path}/errors")
    expect errors.body == planted.body and errors.json_at("limit_left") == "6000.00"
    duel.must_shut_out(was.planter)
    duel.must_be_listed_once(planter, "planter")

    expect planter.delete("{path}/errors/{a.order}").status() == 200
    expect duel.book_too_high(b, 700).status() == 200
    duel.hand_over()
    (before, after) = (nets_in(honest), nets_in(auditor.get("{path}/ledger").body))
    changed = List.filled_by(224, at => (before[at], after[at])).filter(it => it.0 != it.1)
    expect after.size == 224 and changed == [(b.net, b.net + 700)]
  })
}

test "a player who has closed their account can be replaced, until the duel is over" {
  with_server(() => {
    was = set_up_duel(Terms { materiality: 5000 })
    was.hand_over()
    expect close_account(was.auditor, password_of("ada")).status() == 204
    expect was.trainer.get(was.path).json_at("auditor") == "null"
    expect was.give_seat("auditor", "ada").text_at("error") == "bad_request"
    duel = was.with_new("auditor", "bea")
    _ = sign_up("sam")

    is_estimated = each(true, false)
    if is_estimated { duel.estimate(0) } else { wait(7 * day + 1m) }
    expect duel.result()
      == if is_estimated { "auditor close_enough" } else { "planter no_estimate" }
    ended = duel.trainer.get(duel.path).body
    for role in ["planter", "auditor"] {
      for name in ["sam", "bea", "nobody"] {
        expect is_refused(duel.give_seat(role, name), "wrong_stage")
      }
    }

    expect duel.trainer.get(duel.path).body == ended
  })
}

test "a replacement that's refused, or names the same person, changes nothing" {
  with_server(() => {
    duel = set_up_duel(Terms { materiality: 5000 })
    Table { trainer, planter, auditor, path } = duel
    bea = sign_up("bea")
    _ = sign_up("sam")
    was = trainer.get(path).body
    for (by, role, name, status, code) in [
      (planter, "auditor", "sam", 403, "wrong_role"),
      (auditor, "auditor", "sam", 403, "wrong_role"),
      (bea, "auditor", "sam", 404, "not_found"),
      (trainer, "auditor", "nobody", 400, "bad_request"),
      (trainer, "auditor", "pia", 400, "same_person"),
      (trainer, "auditor", "tess", 400, "same_person"),
      (trainer, "planter", "Ada", 400, "same_person"),
      (trainer, "planter", "tess", 400, "same_person"),
      (trainer, "trainer", "sam", 404, "not_found"),
      (trainer, "Auditor", "sam", 404, "not_found"),
    ] {
      refused = duel.give_seat(role, name, by)
      expect is_refused(refused, code, status)
      expect trainer.get(path).body == was
    }

    for (role, name) in [("planter", "pia"), ("auditor", "ada")] {
      same = duel.give_seat(role, name)
      expect same.status() == 200 and same.body == was and trainer.get(path).body == was
    }
  })
}

test "a player who comes back can have their seat again" {
  with_server(() => {
    duel = set_up_duel(Terms { materiality: 5000 })
    duel.hand_over()
    duel.request(sample_of("orders", [1]))
    meanwhile = duel.with_new("auditor", "bea")
    meanwhile.request(sample_of("invoices", [1]))
    expect duel.give_seat("auditor", "ada").status() == 200

    tests = duel.auditor.get("{duel.path}/tests")
    expect tests.int_at("tests.size") == 2 and tests.int_at("minutes_left") == 1775
    duel.must_be_listed_once(duel.auditor, "auditor")
    duel.must_shut_out(meanwhile.auditor)
  })
}

test "a replaced player can't bring secrets to the other seat, even after a restart" {
  with_server(() => {
    was = set_up_duel(Terms { materiality: 5000 })
    was.hand_over()
    was.request(sample_of("orders", [1]))
    duel = was.with_new("planter", "sam").with_new("auditor", "bea")
    kill()
    start([])
    for (role, name) in [("auditor", "pia"), ("planter", "ada")] {
      refused = duel.give_seat(role, name)
      expect is_refused(refused, "same_person", 400)
    }

    for client in [was.planter, was.auditor] { duel.must_shut_out(client) }
  })
}

test "a closed account's name is free again, and whoever takes it is someone new" {
  with_server(() => {
    duel = set_up_duel().with_new("planter", "pia@work")
    expect close_account(duel.planter, password_of("pia@work")).status() == 204
    namesake = sign_up("pia@work")
    duel.must_shut_out(namesake)
    expect duel.give_seat("auditor", "pia@work").status() == 200
    duel.must_be_listed_once(namesake, "auditor")
  })
}

test "replacements that race can't give one person both seats" {
  with_server(() => {
    duel = set_up_duel()
    bea = sign_up("bea")
    roles = ["planter", "auditor"]
    statuses =
      simulate(only: [], () => tasks.map(roles, role => duel.give_seat(role, "bea").status()))
    expect statuses.sorted() == [200, 400]
    duel.must_be_listed_once(bea, if statuses[0] == 200 { "planter" } else { "auditor" })
  })
}

// The statuses of the auditor's move, and of her replacement by Bea at the same time.
fn Table.race_replacement(self, part: Str, body: Str) -> List<Int> {
  _ = sign_up("bea")
  simulate(only: [], () => tasks.map_index(2, i => {
    reply = if i == 0 {
      @auditor.post("{@path}/{part}", body)
    } else {
      @give_seat("auditor", "bea")
    }

    reply.status()
  }))
}

test "a test that races its auditor's replacement is either kept or refused" {
  with_server(() => {
    duel = set_up_duel()
    duel.hand_over()
    statuses = duel.race_replacement("tests", first_order)
    expect duel.trainer.get(duel.path).text_at("auditor") == "bea"
    count = duel.trainer.get("{duel.path}/tests").int_at("tests.size")
    expect (statuses == [201, 200] and count == 1) or (statuses == [404, 200] and count == 0)

    // She knows a secret only if her test was kept.
    expect duel.give_seat("planter", "ada").status() == if count == 1 { 400 } else { 200 }
  })
}

test "an estimate and its auditor's replacement can't both win a race" {
  with_server(() => {
    duel = set_up_duel()
    duel.hand_over()
    statuses = duel.race_replacement("estimate", no_misstatement)
    shown = duel.trainer.get(duel.path)
    after = "{shown.text_at("auditor")} {shown.text_at("stage")}"
    expect (statuses == [204, 409] and after == "ada finished")
      or (statuses == [404, 200] and after == "bea fieldwork")
  })
}

test "a replacement at a deadline doesn't stop it from being saved" {
  with_server(() => {
    duel = set_up_duel()
    _ = sign_up("bea")
    ends_at = duel.trainer.get(duel.path).text_at("stage_ends_at")
    set_clock((time.parse(ends_at) else panic("that's a time")) + each(-1ms, 0ms))
    expect duel.give_seat("auditor", each("ada", "bea")).status() == 200
    wait(1m)
    expect duel.trainer.get(duel.path).text_at("stage") == "fieldwork"
  })
}
