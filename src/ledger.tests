import ./samples { date }

expect tax_on(100) == 20 and tax_on(0.02) == 0 and tax_on(0.03) == 0.01

test "the trial balance and the profit cover only their own year" {
  entries = [
    Entry(date("2026-01-01"), :sale, "Customer", 100.03),
    Entry(date("2026-12-31"), :purchase, "Supplier", 40),
    Entry(date("2027-01-01"), :sale, "Customer", 999),
  ]

  expect profit(entries, 2026) == 60.03
  expect trial_balance(entries, 2026) == [
    Posting { account: :receivables, debit: 120.04 },
    Posting { account: :payables, credit: 48 },
    Posting { account: :tax, credit: 12.01 },
    Posting { account: :sales, credit: 100.03 },
    Posting { account: :purchases, debit: 40 },
  ]
}

test "profit is the sales account less the purchases account" (booked: List<(Side, Net, Bool)>) {
  entries = booked.map(((side, net, is_late)) => {
    Entry(date(if is_late { "2027-01-04" } else { "2026-06-01" }), side, "Party", net)
  })

  lines = trial_balance(entries, 2026).filter(line => line.account is :sales | :purchases)
  expect profit(entries, 2026) == lines.sum(line => line.credit - line.debit)
}
