import ./books { Books }
import ./ledger { Money }

test "a firm's deals are in order, on working days and inside its books" (seed: u64, year: Year) {
  deals = invent_firm(seed, year).deals
  expect deals.size == 240 and deals.map(deal => deal.order.date).is_sorted()
  for deal in deals {
    for date in [deal.order.date, deal.delivered_on else deal.order.date] {
      expect firm.first_day(year) <= date <= firm.last_day(year) and date.weekday() <= 5
    }
  }
}

test "a firm gives the planter somewhere to hide" {
  deals = invent_firm(u64(each(0..50)), 2026).deals
  expect deals.count(deal => deal.delivered_on is none) == 16
  expect deals.any(deal => deal.order.date.year == 2026 and deal.delivered_on?.year == 2027)

  // Many honest entries look just like another.
  expect Set.of(deals.map(deal => (deal.order.party, deal.order.net()))).size < 160
}

expect invent_firm(1, 2026).deals != invent_firm(2, 2026).deals

fn orders_of(seed: u64) -> List<Order> { invent_firm(seed, 2026).deals.map(deal => deal.order) }

// What an auditor remembers of three duels: each price that she saw, times each quantity.
fn remembered_amounts(seed: u64) -> Set<Money> {
  orders = orders_of(seed +% 1) + orders_of(seed +% 2) + orders_of(seed +% 3)
  quantities = Set.of(orders.map(order => order.quantity))
  var amounts = Set<Money>()
  for price in Set.of(orders.map(order => order.unit_price)) {
    for quantity in quantities { amounts.add(price * quantity) }
  }

  amounts
}

test "an honest ledger has many amounts that a returning auditor hasn't seen, and many twins" (
  seed: u64,
) {
  known = remembered_amounts(seed)
  entries = Books(invent_firm(seed, 2026)).entries
  expect entries.size == 224 and entries.count(entry => not known.has(entry.net)) >= 50

  alike = entries.group_by(entry => (entry.party, entry.net)).values()
  expect alike.filter(group => group.size > 1).sum(group => group.size) >= 60
}
