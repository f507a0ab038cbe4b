// The mistakes that can be planted, and what each does to a deal's paperwork. Orders and delivery
// notes are signed by the other party, so a mistake only ever touches invoices and the ledger.
//
// A *mistake* is what the clerk did, and could be made in any deal. An *error* is a mistake that's
// been planted in one order of a firm. Replies use both words that way, as in `errors[0].mistake`.
// The library's `error` and `Error` are something else: a refusal of a request.
import json { Json }
import time { Date }
import ./ledger { Entry, Money, Net }
import ./paperwork { Deal, Order, Paperwork, Price, Quantity }

pub data Dated { date: Date }
pub data Booked { net: Net }
pub data Priced { unit_price: Price }
pub data Counted { quantity: Quantity }

pub type Mistake =
  | duplicate(Dated)         // The invoice is booked again.
  | omitted                  // The invoice is never booked.
  | wrong_amount(Booked)     // The invoice is booked at another amount.
  | wrong_year(Dated)        // The goods are invoiced and booked on another date.
  | wrong_price(Priced)      // They're invoiced and booked at another price.
  | wrong_quantity(Counted)  // They're invoiced and booked in another quantity.
  | fictitious(Dated)        // A canceled order is invoiced and booked.

pub Mistake is Json { tag = :member("kind") }

// The date that the planter chose, for the kinds that have one.
pub fn Mistake.date(self) -> Date? {
  match self {
    :duplicate(on) | :wrong_year(on) | :fictitious(on) => on.date
    :omitted | :wrong_amount(_) | :wrong_price(_) | :wrong_quantity(_) => none
  }
}

// Whether this changes the profit of `year`, and isn't dated before it, as every planted error
// must.
pub spec fn Mistake.counts_in(self, deal: Deal, year: Int) -> Bool {
  ledger.total_gain(@applied_to(deal).entries, year) != deal.true_gain(year)
    and (@date()?.year else year) >= year
}

// The deal's paperwork with this mistake in it. One that doesn't suit the deal changes nothing.
pub fn Mistake.applied_to(self, deal: Deal) -> Paperwork {
  var file = paperwork.honest(deal)
  order = deal.order
  delivered_on = deal.delivered_on else {
    if self is :fictitious(on) { file.bill(order, on.date) }
    return file
  }

  match self {
    :duplicate(on) => file.entries.push(Entry(on.date, order.side, order.party, order.net()))
    :omitted => file.entries = []
    :wrong_amount(to) => file.entries = [Entry(delivered_on, order.side, order.party, to.net)]
    :wrong_year(on) => file.bill(order, on.date)
    :wrong_price(to) => file.bill(Order { ..order, unit_price: to.unit_price }, delivered_on)
    :wrong_quantity(to) => file.bill(Order { ..order, quantity: to.quantity }, delivered_on)
    :fictitious(_) => {}
  }

  file
}

// How much this mistake overstates the profit of `year`. It's negative for an understatement.
pub fn Mistake.effect(self, deal: Deal, year: Int) -> Money {
  claim result == ledger.total_gain(@applied_to(deal).entries, year) - deal.true_gain(year)

  ledger.profit(@applied_to(deal).entries, year)
    - ledger.profit(paperwork.honest(deal).entries, year)
}
