// Invents a wholesaler of coffee and tea, and thirteen months of its trade.
import random { Rng }
import time { Date }
import ./firm { Firm, Year }
import ./ledger { Money, Side }
import ./paperwork { Deal, Order, Price, Quantity }

const sale_count = 150
const purchase_count = 90

// One order in this many is canceled, and one in this many falls in the rush before New Year. So
// every firm has deals that suit each kind of error.
const canceled_every = 16
const rushed_every = 13

// Of the orders that aren't a party's usual one, about one in this many is large.
const large_every = 6

const founders: [Str] = ["Alder", "Brightwell", "Castellan", "Dunmore", "Ellery", "Fairweather"]
const styles: [Str] = ["& Daughters", "Trading", "Provisions", "Wholesale"]

const customers: [Str] = [
  "Anchor Cafe",
  "Bellwether Hotel",
  "Corner Pantry",
  "Dovetail Bakery",
  "Eastgate Canteen",
  "Foxglove Tearooms",
  "Granary Stores",
  "Harbor Lights Diner",
  "Inkwell Books",
  "Juniper Inn",
]

const suppliers: [Str] = [
  "Kestrel Imports", "Longship Roasters", "Meridian Estates", "Northbank Supply", "Osprey Works",
]

data Product { name: Str, price: Price, cost: Price }

const products: [Product] = [
  Product { name: "Paper cups, case", price: 14.35, cost: 11.2 },
  Product { name: "Breakfast tea, chest", price: 27.9, cost: 21.45 },
  Product { name: "Cocoa, sack", price: 38.65, cost: 30.1 },
  Product { name: "House coffee, sack", price: 52.49, cost: 40.75 },
  Product { name: "Green tea, chest", price: 66.2, cost: 51.99 },
  Product { name: "Estate coffee, sack", price: 94.99, cost: 73.3 },
]

fn pick<T: Copy>(edit rng: Rng, items: [T]) -> T { items[rng.below(items.size)] }

// Any whole cent within 10% of the list price. Neither this nor `any_quantity` may leave a gap in
// its range, or an auditor could learn which amounts in the ledger have to be errors.
fn any_price(edit rng: Rng, list_price: Price) -> Price {
  spread = list_price.units / 10
  Price(list_price + Money.units(rng.between(-spread, spread)))
}

// Most orders are small, and a few are large enough to be worth a test of their own.
fn any_quantity(edit rng: Rng) -> Quantity {
  if rng.below(large_every) == 0 { rng.between(61, 250) } else { rng.between(10, 60) }
}

// A large order isn't made a habit, since one such supplier would put the firm into a loss.
fn usual_quantity(edit rng: Rng) -> Quantity { rng.between(20, 44) }

data Goods { product: Str, quantity: Quantity, unit_price: Price }

fn any_goods(edit rng: Rng, side: Side, quantity: Quantity) -> Goods {
  product = pick(edit rng, products)
  list_price = if side is :sale { product.price } else { product.cost }
  Goods { product: product.name, quantity, unit_price: any_price(edit rng, list_price) }
}

// The first working day that's at least `days` after `date`.
fn working_day(date: Date, days: Int) -> Date {
  var found = date.plus_days(days) else panic("the books end long before the calendar")
  while found.weekday() > 5 { found = found.plus_days(1) else panic("so does a weekend") }
  found
}

fn invent_deals(edit rng: Rng, year: Year, side: Side, parties: [Str], count: Int) -> List<Deal> {
  // Half of a party's orders repeat its usual one. Otherwise two equal entries in the ledger would
  // give a duplicate away for nothing.
  usual = parties.map(_ => any_goods(edit rng, side, usual_quantity(edit rng)))
  List.filled_by(count, index => {
    at = rng.below(parties.size)
    goods = if rng.chance(0.5) {
      usual[at]
    } else {
      any_goods(edit rng, side, any_quantity(edit rng))
    }

    Goods { product, quantity, unit_price } = goods

    // The last order leaves time for a delivery and two weekends before the books end.
    day = if index % rushed_every == 0 { rng.between(352, 362) } else { rng.between(1, 378) }
    date = working_day(firm.first_day(year), day)
    order = Order { date, side, party: parties[at], product, quantity, unit_price }
    is_canceled = index % canceled_every == 1
    delivered_on = if is_canceled { none } else { some(working_day(date, rng.between(2, 12))) }
    Deal { order, delivered_on }
  })
}

// Whoever knows the seed can work out the honest books, so it's never stored or shown.
pub fn invent_firm(seed: u64, year: Year) -> Firm {
  claim result.errors.is_empty()

  var rng = random.new(seed)
  name = "{pick(edit rng, founders)} {pick(edit rng, styles)}"
  var deals = invent_deals(edit rng, year, :sale, customers, sale_count)
  deals.append(invent_deals(edit rng, year, :purchase, suppliers, purchase_count))
  deals.sort_by(deal => deal.order.date)
  Firm(name, year, deals)
}
