import ./books { Books }
import ./ledger { Money }
import ./mistake { Counted, Mistake, Priced }

test "a firm's deals are in order, on working days and inside its books" (seed: u64, year: Year) {
  deals = invent_firm(seed, year).deals
  expect deals.size == 240 and deals.map(deal => deal.order.date).is_sorted()
  for deal in deals {
    for date in [deal.order.date, deal.delivered_on else deal.order.date] {
      expect firm.first_day(year) <= date <= firm.last_day(year) and date.weekday() <= 5
    }
  }
}

// README.md warns planters of this. These years have every calendar that there is.
test "in any year, few honest entries are in the first or last five days of the books" {
  year = Year(each(2020..2048))
  dates = List
    .filled_by(20, seed => Books(invent_firm(u64(seed), year)).entries)
    .flat_map(entries => entries.map(entry => entry.date))
  (from, to) = (Date { year, month: 1, day: 6 }, Date { year: year + 1, month: 1, day: 26 })
  expect dates.count(date => not from <= date <= to) * 500 < dates.size
}

test "a firm gives the planter somewhere to hide" {
  deals = invent_firm(u64(each(0..50)), 2026).deals
  expect deals.count(deal => deal.delivered_on is none) == 16
  expect deals.any(deal => deal.order.date.year == 2026 and deal.delivered_on?.year == 2027)

  // Many honest entries look just like another.
  expect Set.of(deals.map(deal => (deal.order.party, deal.order.net()))).size < 160
}

expect invent_firm(1, 2026).deals != invent_firm(2, 2026).deals

fn orders_of(seed: u64) -> List<Order> { invent_firm(seed, 2026).deals.map(deal => deal.order) }

// What an auditor remembers of three duels: each price that she saw, times each quantity.
fn remembered_amounts(seed: u64) -> Set<Money> {
  orders = orders_of(seed +% 1) + orders_of(seed +% 2) + orders_of(seed +% 3)
  quantities = Set.of(orders.map(order => order.quantity))
  var amounts = Set<Money>()
  for price in Set.of(orders.map(order => order.unit_price)) {
    for quantity in quantities { amounts.add(price * quantity) }
  }

  amounts
}

test "an honest ledger has many amounts that a returning auditor hasn't seen, and many twins" (
  seed: u64,
) {
  known = remembered_amounts(seed)
  entries = Books(invent_firm(seed, 2026)).entries
  expect entries.size == 224 and entries.count(entry => not known.has(entry.net)) >= 50

  alike = entries.group_by(entry => (entry.party, entry.net)).values()
  expect alike.filter(group => group.size > 1).sum(group => group.size) >= 60
}

// The lowest and highest unit prices, as README.md gives them.
table price_range(product: Str, side: Side) -> (Money, Money) {
  "Paper cups, case"     | :sale     => (12.92, 15.78)
  "Paper cups, case"     | :purchase => (10.08, 12.32)
  "Breakfast tea, chest" | :sale     => (25.11, 30.69)
  "Breakfast tea, chest" | :purchase => (19.31, 23.59)
  "Cocoa, sack"          | :sale     => (34.79, 42.51)
  "Cocoa, sack"          | :purchase => (27.09, 33.11)
  "House coffee, sack"   | :sale     => (47.25, 57.73)
  "House coffee, sack"   | :purchase => (36.68, 44.82)
  "Green tea, chest"     | :sale     => (59.58, 72.82)
  "Green tea, chest"     | :purchase => (46.80, 57.18)
  "Estate coffee, sack"  | :sale     => (85.50, 104.48)
  "Estate coffee, sack"  | :purchase => (65.97, 80.63)
  _                      | _         => panic("there are six products")
}

test "one firm's prices and quantities vary, and most of its orders are small" (seed: u64) {
  orders = orders_of(seed)
  for order in orders {
    (low, high) = price_range(order.product, order.side)
    expect low <= order.unit_price <= high and 10 <= order.quantity <= 250
  }

  expect orders.count(order => order.quantity <= 60) >= 160
  expect Set.of(orders.map(order => order.unit_price)).size >= 60
  expect Set.of(orders.map(order => order.quantity)).size >= 30
}

test "about half of a party's orders repeat its usual one exactly" {
  var repeats = 0
  for seed in 0..100 {
    for _, orders in orders_of(u64(seed)).group_by(order => order.party) {
      alike = orders.group_by(order => (order.product, order.quantity, order.unit_price))
      repeats += alike.map((_, group) => group.size).max() else panic("a group has an order")
    }
  }

  expect 115 * 100 <= repeats <= 125 * 100
}

// Whatever honest orders never have, an auditor can learn to look for in the ledger. The seeds are
// fixed, so this can't fail by chance.
test "honest orders have every price and quantity in the ranges, and no others" {
  var prices = Map<(Text, Side), Set<Money>>(), quantities = Map<(Text, Side), Set<Int>>()
  var mixes = Set<(Text, Text, Int, Int)>()
  for seed in 0..4000 {
    for order in orders_of(u64(seed)) {
      Order { side, party, product, quantity, unit_price, .. } = order
      prices.get_or_insert((product, side), Set()).add(unit_price)
      quantities.get_or_insert((product, side), Set()).add(quantity)

      (low, high) = price_range(product, side)
      quarter = 4 * (unit_price - low).units / ((high - low).units + 1)
      mixes.add((party, product, quarter, (quantity - 1) / 50))
    }
  }

  expect prices.size == 12
  for (product, side), seen in prices {
    (low, high) = price_range(product, side)
    expect seen.size == (high - low).units + 1 and seen.all(price => low <= price <= high)
  }

  for _, seen in quantities {
    expect seen.size == 241 and seen.all(quantity => 10 <= quantity <= 250)
  }

  // Each party orders each product, in each quarter of its prices and each fifty of the quantities.
  expect mixes.size == 15 * 6 * 4 * 5
}

test "a wrong price or quantity inside the ranges is booked at an amount that could be honest" (
  seed: u64,
) {
  var firm = invent_firm(seed, 2026), rng = random.new(seed)
  at = rng.below(firm.deals.size)
  Order { side, product, .. } = firm.deals[at].order
  (low, high) = price_range(product, side)
  mistake: Mistake = each(
    :wrong_price(Priced { unit_price: Money.units(rng.between(low.units, high.units)) }),
    :wrong_quantity(Counted { quantity: rng.between(10, 250) }),
  )

  firm.plant(at + 1, mistake) catch :canceled | :no_effect { return }
  net = firm.file(at + 1).entries[0].net
  expect List.filled_by(241, step => 10 + step).any(quantity => {
    net.units % quantity == 0 and low * quantity <= net <= high * quantity
  })
}
