// Requesting papers, and what the auditor is shown when they arrive.
import json
import tasks
import server/scenarios { day, wait }
import ../main { with_server }
import ./helpers { Table, Terms, duplicate, one_invoice, sample_of, set_up_duel }

with scenarios

test "the auditor spends her hours on samples" {
  with_server(() => {
    duel = set_up_duel()
    Table { trainer, planter, auditor, path } = duel
    tests = "{path}/tests"
    expect auditor.post(tests, one_invoice).text_at("error") == "wrong_stage"
    duel.hand_over()
    for other in [trainer, planter] { expect other.post(tests, one_invoice).status() == 403 }
    for (body, code) in [
      (`{"source":"invoices"}`, "items_or_random"),
      (`{"source":"invoices","items":[1],"random":1}`, "items_or_random"),
      (`{"source":"invoices","items":[225]}`, "no_such_item"),
      (`{"source":"invoices","random":0}`, "no_items"),
      (`{"source":"invoices","random":225}`, "too_many"),
      (`{"source":"ledger","items":[1]}`, "no_papers"),
      (`{"source":"invoices","random":181}`, "out_of_hours"),
    ] {
      expect auditor.post(tests, body).text_at("error") == code
    }

    drawn = auditor.post(tests, `{"source":"ledger","random":40,"papers":["order","invoice"]}`)
    expect drawn.status() == 201 and drawn.int_at("number") == 1
    expect drawn.int_at("items.size") == 40 and drawn.int_at("minutes") == 1000
  })
}

test "each random sample is drawn afresh, from the whole of its source" {
  with_server(() => {
    duel = set_up_duel()
    Table { auditor, path, .. } = duel
    duel.hand_over()
    samples = List.filled_by(3, _ => {
      drawn = auditor.post("{path}/tests", `{"source":"invoices","random":60}`)
      json.decode<List<Int>>(drawn.json_at("items"))
    })

    expect Set.of(samples).size == 3
    for items in samples {
      expect items.size == 60 and Set.of(items.map(item => (item - 1) / 56)).size == 4
    }
  })
}

test "requests that race for the last hours can't both have them" {
  with_server(() => {
    duel = set_up_duel()
    Table { auditor, path, .. } = duel
    duel.hand_over()
    statuses = simulate(only: [], () => {
      tasks.map_index(
        3,
        _ => auditor.post("{path}/tests", `{"source":"invoices","random":90}`).status(),
      )
    })

    expect statuses.sorted() == [201, 201, 409]
  })
}

test "papers arrive the next day, and an error that's found twice counts once" {
  with_server(() => {
    duel = set_up_duel()
    Table { trainer, planter, auditor, path } = duel
    (order, tests) = (duel.midyear_sale().order, "{path}/tests")
    _ = planter.put("{path}/errors/{order}", duplicate)
    duel.hand_over()
    expect not duel.try_request(sample_of("orders", [order], ["delivery_note"]))
      .contains("examined")
    wait(23h)
    waiting = auditor.get(tests)
    expect not waiting.contains("examined") and waiting.json_at("discoveries") == "[]"

    wait(1h)
    first = auditor.get(tests)
    expect first.json_at("tests.0.examined.0.disagreements") == `["booked_twice"]`
    expect not first.contains("invoice")

    // She follows the second entry to its invoice.
    entry = first.int_at("tests.0.examined.0.entries.1.number")
    duel.request(sample_of("ledger", [entry], ["invoice"]))
    wait(day)
    second = auditor.get(tests)
    expect second.json_at("tests.1.examined.0.disagreements") == `["booked_twice"]`
    expect second.json_at("tests.1.examined.0.invoice.net") == duel.midyear_sale().net.text()
    expect second.json_at("discoveries") == "[{order}]" and second.int_at("minutes_left") == 1755
    expect trainer.get(tests).body == second.body and planter.get(tests).status() == 403
  })
}

test "with nothing planted, all the papers of every entry agree" {
  with_server(() => {
    duel = set_up_duel(Terms { hours: 168 })
    Table { auditor, path, .. } = duel
    duel.hand_over()
    items = List.filled_by(224, at => at + 1)
    everything = sample_of("ledger", items, ["order", "delivery_note", "invoice"])
    expect auditor.post("{path}/tests", everything).int_at("minutes") == 10_080
    wait(day)

    tests = auditor.get("{path}/tests")
    examined = json.parse(tests.json_at("tests.0.examined"))
    found = examined.root().items().map(item => item.at("disagreements").json())
    expect found.size == 224 and found.all(disagreements => disagreements == "[]")
    expect tests.json_at("discoveries") == "[]"
  })
}

test "a test shows the papers that were paid for, each under its number in its own source" {
  with_server(() => {
    duel = set_up_duel()
    Table { auditor, path, .. } = duel
    (order, tests) = (duel.midyear_sale().order, "{path}/tests")
    duel.hand_over()
    duel.request(sample_of("orders", [order], ["delivery_note", "invoice"]))
    wait(day)

    traced = auditor.get(tests)
    (note, invoice) = ("tests.0.examined.0.delivery_note", "tests.0.examined.0.invoice")
    entry = traced.int_at("tests.0.examined.0.entries.0.number")
    expect traced.json_at("tests.0.examined.0.entries.0")
      == auditor.get("{path}/ledger").json_at("entries.{entry - 1}")

    // Each number leads back to the order, with only the paper that's asked for.
    duel.request(sample_of("delivery_notes", [traced.int_at("{note}.number")]))
    duel.request(sample_of("invoices", [traced.int_at("{invoice}.number")]))
    duel.request(sample_of("ledger", [entry], ["order"]))
    wait(day)

    shown = auditor.get(tests)
    for at, paper in ["delivery_note", "invoice", "order"] {
      examined = json.parse(shown.json_at("tests.{at + 1}.examined.0"))
      expect examined.root().entries().map(member => member.name)
        == ["item", "order_number", paper, "entries", "disagreements"]
      expect examined.at("order_number").int() == order
      expect examined.at(paper).json() == traced.json_at("tests.0.examined.0.{paper}")
    }
  })
}

test "an examined delivery note or invoice shows its side" {
  with_server(() => {
    duel = set_up_duel()
    Table { auditor, path, .. } = duel
    (a, _, p) = duel.sales_and_purchase()
    duel.hand_over()
    for deal in [a, p] {
      duel.request(sample_of("orders", [deal.order], ["delivery_note", "invoice"]))
    }

    wait(day)
    tests = auditor.get("{path}/tests")
    for paper in ["delivery_note", "invoice"] {
      expect [0, 1].map(at => tests.text_at("tests.{at}.examined.0.{paper}.side"))
        == ["sale", "purchase"]
    }
  })
}

test "a paper that doesn't exist arrives as null, which exposes only a deal that was booked" {
  with_server(() => {
    duel = set_up_duel()
    Table { planter, auditor, path, .. } = duel
    canceled = duel.canceled_deals().map(deal => deal.order)
    expect planter.get("{path}/deals").json_at("deals.{canceled[0] - 1}.delivered_on") == "null"
    _ = planter.put("{path}/errors/{canceled[0]}", duplicate.replace("duplicate", "fictitious"))
    duel.hand_over()
    for order in canceled[..2] {
      duel.request(sample_of("orders", [order], ["delivery_note"]))
    }

    wait(day)

    tests = auditor.get("{path}/tests")
    for at, found in [`["never_delivered"]`, "[]"] {
      expect tests.json_at("tests.{at}.examined.0.delivery_note") == "null"
      expect tests.json_at("tests.{at}.examined.0.disagreements") == found
    }
  })
}
