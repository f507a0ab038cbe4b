test "a firm's deals are in order, on working days and inside its books" (seed: u64, year: Year) {
  deals = invent_firm(seed, year).deals
  expect deals.size == 240 and deals.map(deal => deal.order.date).is_sorted()
  for deal in deals {
    for date in [deal.order.date, deal.delivered_on else deal.order.date] {
      expect firm.first_day(year) <= date <= firm.last_day(year) and date.weekday() <= 5
    }
  }
}

test "a firm gives the planter somewhere to hide" {
  deals = invent_firm(u64(each(0..50)), 2026).deals
  expect deals.count(deal => deal.delivered_on is none) == 16
  expect deals.any(deal => deal.order.date.year == 2026 and deal.delivered_on?.year == 2027)

  // Many honest entries look just like another.
  expect Set.of(deals.map(deal => (deal.order.party, deal.order.net()))).size < 160
}

expect invent_firm(1, 2026).deals != invent_firm(2, 2026).deals
