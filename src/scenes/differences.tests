// The auditor's schedule of differences.
import json
import time { Date }
import server/scenarios { Reply, day, wait }
import ../ledger { Money }
import ../main { with_server }
import ../mistake { Counted }
import ../samples { date, on }
import ./helpers { DealSeen, Table, Terms, cents, is_refused, sample_of, set_up_duel, sign_up }

with scenarios

// The number of a deal's delivery note or invoice. `redated` has the dates that errors gave to
// invoices, by order.
fn Table.paper_number(self, deal: DealSeen, redated: Map<Int, Date> = Map()) -> Int {
  papers = @deals().filter_map(it => {
    dated: Date? = redated.get(it.order) else it.delivered_on
    (try dated, it.order)
  })

  (papers.sorted().find_where(it => it.1 == deal.order) else panic("it has that paper")) + 1
}

// A line of the schedule, as it's sent.
fn line(deal: DealSeen, tests: List<Int>, effect: Money?) -> Text {
  shown = effect.map(it => it.text()) else "null"
  "\{\"order\":{deal.order},\"tests\":{json.encode(tests)},\"effect\":{shown}}"
}

fn totals(schedule: Reply) -> List<Text> {
  ["overstated", "understated", "net", "unmeasured", "is_material"].map(it => schedule.json_at(it))
}

test "the schedule lists each discovery's effect once its papers arrive" {
  with_server(() => {
    duel = set_up_duel(Terms { materiality: 5000 })
    Table { trainer, planter, auditor, path } = duel
    (a, _, p) = duel.sales_and_purchase()
    _ = duel.book_too_high(a, 9000)
    _ = duel.book_too_high(p, 6000)
    expect is_refused(duel.schedule(), "wrong_stage")
    duel.hand_over()
    duel.request(sample_of("orders", [p.order]))
    duel.request(sample_of("invoices", [duel.paper_number(a), duel.paper_number(p)]))

    (waiting, books) = (duel.schedule(), auditor.get("{path}/books"))
    expect waiting.json_at("differences") == "[]"
    expect totals(waiting) == ["0.00", "0.00", "0.00", "0", "false"]
    trade = cents(books, "trial_balance.3.credit") + cents(books, "trial_balance.4.debit")
    expect cents(waiting, "untested") == trade

    wait(day)
    arrived = duel.schedule()
    expect arrived.json_at("differences") == "[{line(p, [1, 2], -6000)},{line(a, [2], 9000)}]"
    expect totals(arrived) == ["9000.00", "-6000.00", "3000.00", "0", "false"]
    expect cents(arrived, "untested") == trade - (a.net + 9000 + p.net + 6000).units

    differences = "{path}/differences"
    expect trainer.get(differences).body == arrived.body
    expect sign_up("otto").get(differences).status() == 404
    expect planter.get(differences).status() == 403
    expect planter.get(differences).text_at("error") == "secret"
    duel.estimate(3000)
    expect planter.get(differences).body == arrived.body
  })
}

test "unbooked goods have no effect in the schedule until she has seen their price" {
  with_server(() => {
    duel = set_up_duel()
    p = duel.sales_and_purchase().2
    _ = duel.plant(p.order, :omitted)
    duel.hand_over()
    untested = duel.schedule().json_at("untested")
    duel.request(sample_of("delivery_notes", [duel.paper_number(p)]))
    wait(day)

    unpriced = duel.schedule()
    expect duel.auditor.get("{duel.path}/tests").text_at("tests.0.examined.0.delivery_note.side")
      == "purchase"
    expect unpriced.json_at("differences") == "[{line(p, [1], none)}]"
    expect totals(unpriced) == ["0.00", "0.00", "0.00", "1", "null"]
    expect unpriced.json_at("untested") == untested

    // The end of the duel doesn't fill it in.
    if each(false, true) {
      duel.estimate(0)
      expect duel.schedule().body == unpriced.body
      return
    }

    duel.request(sample_of("orders", [p.order]))
    expect duel.schedule().body == unpriced.body
    wait(day)
    priced = duel.schedule()
    expect priced.json_at("differences") == "[{line(p, [1], p.net)}]"
    expect totals(priced) == [p.net.text(), "0.00", p.net.text(), "0", "null"]
    expect priced.json_at("untested") == untested
  })
}

test "the schedule measures each kind of error from the fewest papers that expose it" {
  with_server(() => {
    duel = set_up_duel()
    Table { auditor, path, .. } = duel
    (a, deals) = (duel.sales_and_purchase().0, duel.deals())
    january = deals.filter(it => it.ordered.side is :sale and it.delivered_on?.year == 2027)
    (early, twice) = (january[0], january[1])
    canceled = deals.filter(it => it.ordered.side is :purchase and it.delivered_on is none)[0]
    _ = duel.plant(early.order, :wrong_year(on("2026-12-30")))
    _ = duel.plant(canceled.order, :fictitious(on("2026-06-01")))
    _ = duel.plant(twice.order, :duplicate(on("2026-12-30")))
    _ = duel.plant(a.order, :wrong_quantity(Counted { quantity: a.ordered.quantity + 10 }))
    duel.hand_over()

    redated =
      Map.of_pairs([(early.order, date("2026-12-30")), (canceled.order, date("2026-06-01"))])
    entries = json.parse(auditor.get("{path}/ledger").body).at("entries").items().filter(it => {
      it.at("date").text() == "2026-06-01"
        and it.at("party").text() == canceled.ordered.party
        and it.at("net").json() == canceled.net.text()
    })

    duel.request(sample_of("delivery_notes", [duel.paper_number(early)]))
    duel.request(sample_of("ledger", entries.map(it => it.at("number").int()), ["delivery_note"]))
    duel.request(sample_of("invoices", [duel.paper_number(twice, redated)]))
    duel.request(sample_of("delivery_notes", [duel.paper_number(a)]))
    duel.request(sample_of("invoices", [duel.paper_number(a, redated)]))
    wait(day)
    three = [
      line(early, [1], early.net),
      line(canceled, [2], -canceled.net),
      line(twice, [3], twice.net),
    ].join(",")
    expect duel.schedule().json_at("differences") == "[{three}]"

    duel.request(sample_of("invoices", [duel.paper_number(a, redated)], ["delivery_note"]))
    wait(day)
    expect duel.schedule().json_at("differences")
      == "[{three},{line(a, [6], a.ordered.unit_price * 10)}]"
  })
}
