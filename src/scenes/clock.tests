// The start of the week and its deadlines, also with a slow disk or a clock that's set back.
import tasks
import time
import server/scenarios { day, start, wait }
import ../main { with_server }
import ./helpers {
  Table, Terms, duplicate, first_order, is_refused, no_misstatement, omitted, one_invoice,
  sample_of, set_clock, set_up_duel,
}

with scenarios

// Scenes begin on 1 March, so this is 21 days ahead.
const late_start = "2027-03-22T09:00:00Z"

test "before the start, the auditor may read the books, but not request papers or estimate" {
  with_server(() => {
    duel = set_up_duel(Terms { starts_at: late_start })
    Table { planter, auditor, path, .. } = duel
    (tests, estimate) = ("{path}/tests", "{path}/estimate")
    expect is_refused(auditor.post(tests, first_order), "wrong_stage")
    expect is_refused(auditor.post(estimate, no_misstatement), "wrong_stage")
    expect planter.put("{path}/errors/{duel.midyear_sale().order}", omitted).status() == 200
    duel.hand_over()
    for part in ["books", "ledger"] { expect auditor.get("{path}/{part}").status() == 200 }

    expect is_refused(auditor.post(tests, first_order), "not_started")
    expect is_refused(auditor.post(tests, `{"source":"orders","random":240}`), "not_started")
    expect is_refused(auditor.post(estimate, no_misstatement), "not_started")

    // The other refusals come first.
    expect planter.post(tests, first_order).status() == 403
    expect planter.post(estimate, no_misstatement).status() == 403
    expect auditor.post(tests, sample_of("orders", [241])).text_at("error") == "no_such_item"
    expect auditor.post(estimate, `{"misstatement":0.001}`).status() == 400

    left = auditor.get(tests)
    expect left.int_at("tests.size") == 0 and left.int_at("minutes_left") == 1800
    expect auditor.get(path).text_at("stage") == "fieldwork"
  })
}

test "fieldwork opens at the start exactly, even to a request that was refused before it" {
  with_server(() => {
    duel = set_up_duel(Terms { starts_at: late_start })
    Table { auditor, path, .. } = duel
    duel.hand_over()
    starts_at = time.parse(late_start) else panic("that's a time")
    set_clock(starts_at - 1ms)
    expect is_refused(duel.try_request(first_order, key: "k"), "not_started")

    set_clock(starts_at)
    made = duel.try_request(first_order, key: "k")
    expect made.status() == 201 and made.int_at("minutes") == 15
    expect time.parse(made.text_at("arrives_at")) == starts_at + 86_400s
    expect is_refused(auditor.post("{path}/estimate", no_misstatement), "papers_on_their_way")
  })
}

test "a duel with no starts_at is open for fieldwork at once" {
  with_server(() => {
    duel = set_up_duel()
    duel.hand_over()
    expect duel.try_request(first_order).status() == 201
  })
}

test "the clock moves a duel on when nobody plays, and never moves it back" {
  with_server(() => {
    Table { auditor, path, .. } = set_up_duel()
    for number in 1..=7 {
      shown = auditor.get(path)
      expect shown.int_at("day") == number
      expect shown.text_at("stage") == if number <= 2 { "planting" } else { "fieldwork" }
      expect auditor.get("{path}/deals").status() == 403
      wait(day)
    }

    expect auditor.get(path).text_at("stage") == "finished"
    expect auditor.get("{path}/deals").status() == 200
    wait(1m)
    scenarios.move_clock(-day)
    expect auditor.get(path).text_at("stage") == "finished"
  })
}

test "the deadline hands the books over if the planter doesn't" {
  with_server(() => {
    Table { auditor, path, .. } = set_up_duel()
    wait(2 * day - 1s)
    expect auditor.get("{path}/books").status() == 409
    wait(1s + 50ms)  // That leaves the deadline's job time to be saved.
    expect auditor.get("{path}/books").status() == 200
    expect auditor.post("{path}/tests", one_invoice).status() == 201
  })
}

test "the stage doesn't say fieldwork until the auditor can have the books" {
  with_server(() => {
    Table { auditor, path, .. } = set_up_duel()
    wait(2 * day - 2s)
    scenarios.set_disk_fault(:slow(5s))
    for (pause, status, stage) in [(3s, 409, "planting"), (1m, 200, "fieldwork")] {
      wait(pause)
      expect auditor.get("{path}/books").status() == status
      expect auditor.get(path).text_at("stage") == stage
    }
  })
}

test "an error that's still being saved at the deadline doesn't change books that were shown" {
  with_server(() => {
    duel = set_up_duel()
    Table { planter, auditor, path, .. } = duel
    order = duel.midyear_sale().order
    wait(2 * day - 2s)
    scenarios.set_disk_fault(:slow(5s))
    replies = tasks.map_index(2, i => {
      if i == 0 { return planter.put("{path}/errors/{order}", omitted) }
      wait(3s)
      auditor.get("{path}/ledger")
    })

    scenarios.set_disk_fault(:ok)
    wait(1m)
    expect replies.map(reply => reply.status()) == [200, 409]
    expect auditor.get("{path}/ledger").int_at("entries.size") == 223
  })
}

test "an estimate that's still being saved as the week ends isn't left out of a final report" {
  with_server(() => {
    Table { trainer, auditor, path, .. } = set_up_duel()
    wait(7 * day - 2s)
    scenarios.set_disk_fault(:slow(5s))
    replies = tasks.map_index(2, i => {
      if i == 0 { return auditor.post("{path}/estimate", `{"misstatement":1}`) }
      wait(3s)
      trainer.get("{path}/report")
    })

    scenarios.set_disk_fault(:ok)
    expect replies[0].status() == 204
    (early, late) = (replies[1], trainer.get("{path}/report"))
    expect late.text_at("stage") == "finished" and late.json_at("estimate") == "1.00"
    expect early.json_at("estimate") == "null" and early.text_at("stage") == "fieldwork"
  })
}

test "the auditor isn't shown the errors while a clock that's set back could still let her estimate" {
  with_server(() => {
    duel = set_up_duel()
    Table { planter, auditor, path, .. } = duel
    _ = planter.put("{path}/errors/{duel.midyear_sale().order}", duplicate)
    wait(7 * day - 2s)
    scenarios.set_disk_fault(:slow(5s))
    wait(3s)
    peek = auditor.get("{path}/errors")

    // The end of the week is lost, and the machine comes back with its clock a little behind.
    scenarios.power_loss()
    scenarios.set_disk_fault(:ok)
    scenarios.move_clock(-5m)
    start([])
    expect auditor.post("{path}/estimate", `{"misstatement":1}`).status() == 204
    expect peek.status() == 403
  })
}
