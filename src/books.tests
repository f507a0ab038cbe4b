import ./invent
import ./ledger { Money }
import ./samples { Attempt, on, planted, small_firm }

fn orders_in(books: Books, source: Source) -> List<Int> { books.items(source).map(it => it.order) }

test "errors are filed by their dates, among the honest papers" {
  var firm = small_firm()
  firm.plant(1, :duplicate(on("2026-06-02")))
  firm.plant(2, :omitted)
  firm.plant(3, :fictitious(on("2026-12-31")))
  firm.plant(6, :wrong_year(on("2026-12-30")))
  books = Books(firm)
  expect orders_in(books, :ledger) == [1, 4, 1, 6, 5, 3, 7]
  expect orders_in(books, :orders) == [1, 2, 3, 4, 5, 6, 7]
  expect orders_in(books, :delivery_notes) == [1, 2, 4, 5, 6, 7]
  expect orders_in(books, :invoices) == [1, 2, 4, 6, 3, 5, 7]
}

fn booked_profit(firm: Firm) -> Money {
  lines = ledger.trial_balance(Books(firm).entries, firm.year)
  expect lines.sum(line => line.debit) == lines.sum(line => line.credit)
  lines.filter(line => line.account is :sales | :purchases).sum(line => line.credit - line.debit)
}

test "the books balance after each error, and profit moves by the misstatement" (
  attempts: List<Attempt>,
) {
  for count in 0..=min(attempts.size, 10) {
    firm = planted(attempts[..count])
    expect booked_profit(firm) == 100.2 + firm.misstatement()
  }
}

test "an invented firm makes a profit" {
  expect booked_profit(invent.invent_firm(u64(each(0..50)), 2026)) > 0
}

test "a typical firm's profit is within 5% of 142,000" {
  profits = List.filled_by(1001, seed => booked_profit(invent.invent_firm(u64(seed), 2026)))
  expect 134_900 <= profits.sorted()[500] <= 149_100
}
