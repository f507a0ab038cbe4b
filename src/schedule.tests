import ./mistake { Booked }
import ./samples { on, small_firm, start, tested }
import ./sampling { Sample }

const next_day = start + 24h

test "a duplicate is one line, and a test that reaches either entry shows both" {
  var firm = small_firm()
  firm.plant(1, :duplicate(on("2026-03-10")))
  duel = tested([Sample(:ledger, 7, [2], [:invoice]), Sample(:ledger, 7, [1, 2], [:order])])
  schedule = Schedule(duel, Books(firm), next_day)
  expect schedule.differences == [Difference { order: 1, tests: [1, 2], effect: 50.1 }]

  // Orders 2, 4 and 5 are left. The entries of 6 and 7 are in January.
  expect schedule.untested == 150.3
}

test "a price counts even if it was examined before the goods were found to be unbooked" {
  var firm = small_firm()
  firm.plant(1, :omitted)
  duel = tested([Sample(:orders, 7, [1], []), Sample(:delivery_notes, 6, [1], [])])
  expect Schedule(duel, Books(firm), next_day).differences
    == [Difference { order: 1, tests: [2], effect: -50.1 }]
}

test "the net is material from materiality itself, in either direction" {
  (order, excess) = (each(1, 2), Money.units(each(9_999, 10_000)))
  var firm = small_firm()
  firm.plant(order, :wrong_amount(Booked { net: excess + 50.1 }))
  duel = tested([Sample(:orders, 7, [order], [])], materiality: 100)
  expect Schedule(duel, Books(firm), next_day).is_material == (excess == 100)
}
