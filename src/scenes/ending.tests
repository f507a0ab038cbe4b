// The estimate, the report and who wins.
import server/scenarios { day, kill, start, wait }
import ../ledger { Money }
import ../main { with_server }
import ./helpers {
  DealSeen, Table, Terms, is_refused, omitted, one_invoice, post_duel, result_in, sample_of,
  set_up_duel,
}

with scenarios

test "the estimate ends the duel, and opens the report to both players" {
  with_server(() => {
    duel = set_up_duel()
    Table { trainer, planter, auditor, path } = duel
    DealSeen { order, net, .. } = duel.midyear_sale()
    (estimate, guess) = ("{path}/estimate", `{"misstatement":-N}`.replace("N", net.text()))
    _ = planter.put("{path}/errors/{order}", omitted)
    expect auditor.post(estimate, guess).text_at("error") == "wrong_stage"
    duel.hand_over()
    _ = auditor.post("{path}/tests", `{"source":"ledger","random":30,"papers":["invoice"]}`)
    duel.request(sample_of("orders", [order], ["delivery_note"]))
    expect auditor.post(estimate, guess).text_at("error") == "papers_on_their_way"

    wait(day)
    expect trainer.get("{path}/report").json_at("estimate") == "null"
    for player in [planter, auditor] { expect player.get("{path}/report").status() == 403 }
    for other in [trainer, planter] { expect other.post(estimate, guess).status() == 403 }
    expect auditor.post(estimate, `{"misstatement":0.001}`).status() == 400
    expect auditor.post(estimate, guess).status() == 204
    expect auditor.post(estimate, guess).status() == 409
    expect auditor.post("{path}/tests", one_invoice).status() == 409

    kill()
    start([])
    report = trainer.get("{path}/report")
    expect report.text_at("stage") == "finished" and report.json_at("off_by") == "0.00"
    expect report.text_at("tests.0.outcomes.0.verdict") == "not_in_source"
    expect report.text_at("tests.1.outcomes.0.verdict") == "caught"
    expect report.int_at("found") == 1 and report.int_at("missed") == 0
    for player in [planter, auditor] { expect player.get("{path}/report").body == report.body }
    expect planter.get("{path}/tests").status() == 200
  })
}

test "the report leaves out a test's outcomes until its papers arrive" {
  with_server(() => {
    duel = set_up_duel()
    duel.hand_over()
    duel.request(one_invoice)
    waiting = duel.trainer.get("{duel.path}/report")
    expect waiting.int_at("tests.size") == 1 and not waiting.contains("outcomes")
    wait(day)
    expect duel.trainer.get("{duel.path}/report").json_at("tests.0.outcomes") == "[]"
  })
}

test "the last day is too late for papers, but not for an estimate of up to a billion" {
  with_server(() => {
    duel = set_up_duel()
    duel.hand_over()
    duel.request(one_invoice)
    wait(6 * day)
    expect duel.auditor.get(duel.path).int_at("day") == 7
    expect is_refused(duel.try_request(one_invoice), "last_day")
    duel.must_have_paid_for_one_invoice()

    for body in [`{"misstatement":1000000000.01}`, `{"misstatement":-1000000000.01}`] {
      expect is_refused(duel.auditor.post("{duel.path}/estimate", body), "bad_request", 400)
    }

    duel.estimate(1_000_000_000)
  })
}

test "an estimate wins if it's off by less than materiality" {
  with_server(() => {
    cases: List<(Money?, Text)> = [
      (4000.01, "auditor close_enough"),
      (13_999.99, "auditor close_enough"),
      (4000, "planter too_far_off"),
      (14_000, "planter too_far_off"),
      (none, "planter no_estimate"),
    ]

    (estimate, expected) = each(cases)
    duel = set_up_duel(Terms { materiality: 5000 })
    expect duel.result() == "null null"
    a = duel.sales_and_purchase().0
    _ = duel.book_too_high(a, 9000)
    duel.hand_over()
    duel.request(sample_of("orders", [a.order]))
    wait(day)
    expect duel.schedule().json_at("is_material") == "true" and duel.result() == "null null"

    if estimate is some(amount) { duel.estimate(amount) } else { wait(6 * day + 1m) }
    expect duel.result() == expected
    kill()
    start([])
    expect duel.result() == expected
  })
}

test "with no discovery, she wins only if the misstatement isn't material" {
  with_server(() => {
    people = set_up_duel()
    cases: List<(Money, Money, Money, Text)> = [
      (0, 0, 0, "auditor close_enough"),
      (4999.99, 0, 0, "auditor close_enough"),
      (5000, 0, 0, "planter too_far_off"),
      (5000, 0, 5000, "planter no_evidence"),
      (0, 6000, -6000, "planter no_evidence"),
    ]

    for (sale_excess, purchase_excess, estimate, expected) in cases {
      duel = people.another(Terms { materiality: 5000 })
      (a, _, p) = duel.sales_and_purchase()
      for (deal, excess) in [(a, sale_excess), (p, purchase_excess)] {
        if excess > 0 { expect duel.book_too_high(deal, excess).status() == 200 }
      }

      duel.hand_over()
      duel.estimate(estimate)
      expect duel.result() == expected
    }
  })
}

test "a new duel has no winner, and one without materiality never has" {
  with_server(() => {
    duel = set_up_duel()
    duel.hand_over()
    if each(false, true) { duel.estimate(0) } else { wait(7 * day + 1m) }
    expect duel.auditor.get(duel.path).text_at("stage") == "finished"
    expect duel.result() == "null null"
    expect result_in(post_duel(duel.trainer, Terms { materiality: 5000 })) == "null null"
  })
}
