// A deal is what really happened, and its paperwork is what the firm's files say happened.
import json { Json }
import time { Date }
import ./ledger { Entry, Money, Net, Side }

pub type Quantity = Int where 1 <= it <= 10_000
pub type Price = Money where 0.01 <= it <= 10_000

pub data Order is Json {
  date: Date,
  side: Side,
  party: Text,
  product: Text,
  quantity: Quantity,
  unit_price: Price,
}

pub fn Order.net(self) -> Net { @unit_price * @quantity }

// An order is delivered in full or, if it's canceled, not at all.
pub data Deal { order: Order, delivered_on: Date? }
  where (delivered_on else order.date) >= order.date

// What a deal really adds to a year's profit. It belongs to the year of its delivery.
pub spec fn Deal.true_gain(self, year: Int) -> Money {
  date = @delivered_on else return 0
  ledger.gain(@order.side, @order.unit_price * @order.quantity, date, year)
}

// It has no prices, so it can't confirm an amount.
pub data DeliveryNote is Json {
  date: Date,
  side: Side,
  party: Text,
  product: Text,
  quantity: Quantity,
}

pub data Invoice is Json {
  date: Date,
  side: Side,
  party: Text,
  product: Text,
  quantity: Quantity,
  unit_price: Price,
  net: Net,
  tax: Money,
  total: Money,
}

// All that's on file about one order.
pub data Paperwork {
  order: Order,
  delivery_note: DeliveryNote? = none,
  invoice: Invoice? = none,
  entries: List<Entry> = [],
}

// Invoices the goods in `billed`, and books that invoice in place of any other.
pub fn Paperwork.bill(edit self, billed: Order, date: Date) {
  Order { side, party, product, quantity, unit_price, .. } = billed
  net = billed.net()
  tax = ledger.tax_on(net)
  @invoice = Invoice {
    date,
    side,
    party,
    product,
    quantity,
    unit_price,
    net,
    tax,
    total: net + tax,
  }

  @entries = [Entry(date, side, party, net)]
}

// An honest clerk invoices and books the goods on the day that they're delivered.
pub fn honest(deal: Deal) -> Paperwork {
  claim every year: Int {
    ledger.total_gain(result.entries, year) == deal.true_gain(year)
  }

  var file = Paperwork { order: deal.order }
  date = deal.delivered_on else return file
  Order { side, party, product, quantity, .. } = deal.order
  file.delivery_note = DeliveryNote { date, side, party, product, quantity }
  file.bill(deal.order, date)
  file
}
