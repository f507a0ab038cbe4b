import ./mistake { Booked, Counted, Mistake, Priced }
import ./paperwork { Deal }
import ./samples { Attempt, on, planted, small_firm }

const all_papers: [Paper] = [:order, :delivery_note, :invoice]

fn exposes(papers: [Paper], file: Paperwork) -> Bool { gather(file, papers).disagrees() }

fn file_with(order: Int, mistake: Mistake) -> Paperwork {
  var firm = small_firm()
  firm.plant(order, mistake)
  firm.file(order)
}

// What the order, the delivery note and the invoice each show when it's the only paper.
fn alone(order: Int, mistake: Mistake) -> List<List<Disagreement>> {
  file = file_with(order, mistake)
  all_papers.map(paper => gather(file, [paper]).disagreements())
}

test "each paper exposes only what it can speak to" {
  expect alone(1, :duplicate(on("2026-07-01")))
    == [[:booked_twice], [:booked_twice], [:booked_twice]]
  expect alone(1, :omitted) == [[], [:never_booked], [:never_booked]]
  expect alone(1, :wrong_amount(Booked { net: 50.11 }))
    == [[:ledger_differs_from_order], [], [:ledger_differs_from_invoice]]
  expect alone(1, :wrong_price(Priced { unit_price: 5 })) == [[:ledger_differs_from_order], [], []]
  expect alone(1, :wrong_quantity(Counted { quantity: 9 }))
    == [[:ledger_differs_from_order], [], []]
  expect alone(3, :fictitious(on("2026-05-04"))) == [[], [:never_delivered], []]
  expect alone(5, :wrong_year(on("2027-01-01"))) == [[], [:booked_in_another_year], []]
  expect alone(6, :wrong_year(on("2026-12-28"))) == [[], [:booked_in_another_year], []]
}

test "backdating too far lets the order give it away" {
  expect alone(6, :wrong_year(on("2026-12-27")))[0] == [:booked_before_ordered]
}

test "two papers can disagree with each other" {
  quantity = file_with(1, :wrong_quantity(Counted { quantity: 9 }))
  price = file_with(1, :wrong_price(Priced { unit_price: 5 }))
  expect gather(quantity, [:invoice, :delivery_note]).disagreements()
    == [:invoice_differs_from_delivery]
  expect not exposes([:invoice, :delivery_note], price)
  expect gather(each(quantity, price), [:invoice, :order]).shows(:invoice_differs_from_order)
}

test "honest papers never disagree" (deal: Deal, papers: List<Paper>) {
  expect not exposes(papers, paperwork.honest(deal))
}

test "all three papers expose the planted errors and no others" (attempts: List<Attempt>) {
  firm = planted(attempts)
  for order in 1..=7 {
    expect exposes(all_papers, firm.file(order)) == firm.errors.has(order)
  }
}
