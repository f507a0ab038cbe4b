// Planting errors within the limit, and handing the books over.
import tasks
import server/scenarios
import ../main { with_server }
import ../mistake { Booked }
import ../samples { on }
import ./helpers { DealSeen, Table, Terms, cents, duplicate, is_refused, omitted, set_up_duel }

with scenarios

test "the planter can change her errors until she hands over" {
  with_server(() => {
    duel = set_up_duel()
    Table { trainer, planter, auditor, path } = duel
    DealSeen { order, net, .. } = duel.midyear_sale()
    error = "{path}/errors/{order}"
    for other in [trainer, auditor] { expect other.put(error, omitted).status() == 403 }
    expect planter.put("{path}/errors/241", omitted).status() == 404
    expect planter.put(error, `{"kind":"wrong_price","unit_price":0}`).status() == 400
    expect planter.put(error, duplicate.replace("2026-07", "2027-01")).text_at("error")
      == "no_effect"

    expect planter.put(error, omitted).json_at("misstatement") == "-{net}"
    expect planter.delete(error).int_at("errors.size") == 0
      and planter.delete(error).status() == 404
    expect planter.put(error, duplicate).json_at("misstatement") == net.text()
    expect trainer.get("{path}/errors").json_at("errors.0.mistake") == duplicate
    expect auditor.get("{path}/errors").status() == 403

    duel.hand_over()
    expect planter.put(error, omitted).status() == 409 and planter.delete(error).status() == 409
    expect auditor.get("{path}/errors").status() == 403
  })
}

test "an error has to suit its deal and the books, and a sixth can only replace one" {
  with_server(() => {
    duel = set_up_duel()
    orders = duel.deals_of_the_year().map(deal => deal.order)
    (first, june) = (orders[0], on("2026-06-01"))
    expect is_refused(duel.try_plant(first, :fictitious(june)), "delivered", 400)
    expect is_refused(duel.try_plant(first, :duplicate(on("2027-02-01"))), "outside_books", 400)

    for order in orders[..5] { _ = duel.plant(order, :omitted) }
    expect is_refused(duel.try_plant(orders[5], :omitted), "too_many")
    expect duel.plant(first, :duplicate(june)).int_at("errors.size") == 5
  })
}

test "an error may be dated on a day that no honest entry has" {
  with_server(() => {
    duel = set_up_duel()
    canceled = duel.canceled_deals()[0]
    saturday = on("2026-12-19")
    expect saturday.date.weekday() == 6
    for dated in [saturday, on("2026-01-01")] { _ = duel.plant(canceled.order, :fictitious(dated)) }
  })
}

test "the sizes of the errors may total three times materiality, and no more" {
  with_server(() => {
    duel = set_up_duel(Terms { materiality: 5000 })
    Table { trainer, planter, path, .. } = duel
    (a, b, p) = duel.sales_and_purchase()
    errors = "{path}/errors"
    expect planter.get(errors).json_at("limit_left") == "15000.00"
    expect duel.book_too_high(a, 9000).json_at("limit_left") == "6000.00"
    full = duel.book_too_high(p, 6000)
    expect full.json_at("misstatement") == "3000.00" and full.json_at("limit_left") == "0.00"

    expect is_refused(duel.book_too_high(b, 0.01), "over_limit")
    expect is_refused(duel.book_too_high(a, 9000.01), "over_limit")
    canceled = duel.book_too_high(duel.canceled_deals()[0], 1)
    expect is_refused(canceled, "canceled", 400)
    expect trainer.get(errors).body == full.body
    expect full.json_at("errors.{if a.order < p.order { 0 } else { 1 }}.effect") == "9000.00"

    expect duel.book_too_high(a, 8000).json_at("limit_left") == "1000.00"
    expect planter.delete("{errors}/{p.order}").json_at("limit_left") == "7000.00"
    expect not trainer.get("{path}/report").contains("limit_left")
  })
}

test "without materiality, the planter has no limit" {
  with_server(() => {
    duel = set_up_duel()
    largest = duel.plant(duel.midyear_sale().order, :wrong_amount(Booked { net: 100_000_000 }))
    expect largest.json_at("limit_left") == "null"
  })
}

test "errors that race for the last of the limit can't all have it" {
  with_server(() => {
    duel = set_up_duel(Terms { materiality: 5000 })
    (a, b, p) = duel.sales_and_purchase()
    statuses = simulate(only: [], () => {
      tasks.map([a, b, p], deal => duel.book_too_high(deal, 7500).status())
    })

    expect statuses.sorted() == [200, 200, 409]
    expect duel.planter.get("{duel.path}/errors").json_at("limit_left") == "0.00"
  })
}

test "the planter hands the books over once" {
  with_server(() => {
    duel = set_up_duel()
    Table { trainer, auditor, path, .. } = duel
    for other in [trainer, auditor] { expect duel.try_handover(by: other).status() == 403 }
    expect auditor.get(path).text_at("stage") == "planting"
    duel.hand_over()
    expect auditor.get(path).text_at("stage") == "fieldwork"
    expect duel.try_handover().text_at("error") == "wrong_stage"
  })
}

test "an error that races the handover is either in the books or refused" {
  with_server(() => {
    duel = set_up_duel()
    Table { planter, path, .. } = duel
    order = duel.midyear_sale().order
    statuses = simulate(only: [], () => tasks.map_index(2, i => {
      if i == 0 {
        return planter.put("{path}/errors/{order}", omitted).status()
      }

      duel.try_handover().status()
    }))

    count = planter.get("{path}/errors").int_at("errors.size")
    expect (statuses == [200, 204] and count == 1) or (statuses == [409, 204] and count == 0)
  })
}

test "the auditor gets the books at the handover, balanced and with the errors in them" {
  with_server(() => {
    duel = set_up_duel()
    Table { planter, auditor, path, .. } = duel
    honest = planter.get("{path}/books")
    effect =
      cents(planter.put("{path}/errors/{duel.midyear_sale().order}", duplicate), "misstatement")
    for part in ["books", "ledger"] { expect auditor.get("{path}/{part}").status() == 409 }
    duel.hand_over()

    books = auditor.get("{path}/books")
    expect effect > 0 and cents(books, "profit") == cents(honest, "profit") + effect
    expect [0, 1, 2, 3].map(at => books.int_at("sources.{at}.count")) == [225, 240, 224, 224]
    balances = List.filled_by(5, at => {
      cents(books, "trial_balance.{at}.debit") - cents(books, "trial_balance.{at}.credit")
    })

    expect balances.sum() == 0 and not balances.has(0)

    entries = auditor.get("{path}/ledger")
    last = books.int_at("sources.0.last_of_year")
    expect entries.int_at("entries.224.number") == 225 and not entries.contains("order")
    expect entries.text_at("entries.{last - 1}.date").starts_with("2026-12")
    expect entries.text_at("entries.{last}.date").starts_with("2027-01")
  })
}
