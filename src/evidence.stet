// What a test sees of one order's paperwork, and where that disagrees. No code here knows what was
// planted, so an error can only be exposed by the papers themselves.
import ./ledger { Entry }
import ./mistake { Mistake }
import ./paperwork { Deal, DeliveryNote, Invoice, Order, Paperwork }

// `minutes` is how long it takes to examine one.
pub table Paper | minutes: Int {
  order         | 15
  delivery_note | 20
  invoice       | 10
}

// A paper is none if it wasn't requested, and some(none) if it was but there isn't one. The entries
// that are filed under the order always come with it.
pub data Evidence {
  order: Order?,
  delivery_note: DeliveryNote??,
  invoice: Invoice??,
  entries: List<Entry>,
}

pub fn gather(file: Paperwork, papers: [Paper]) -> Evidence {
  claim result.order == if papers.has(:order) { some(file.order) } else { none }
  claim result.delivery_note
    == if papers.has(:delivery_note) { some(file.delivery_note) } else { none }
  claim result.invoice == if papers.has(:invoice) { some(file.invoice) } else { none }
  claim result.entries == file.entries

  Evidence {
    order: if papers.has(:order) { some(file.order) } else { none },
    delivery_note: if papers.has(:delivery_note) { some(file.delivery_note) } else { none },
    invoice: if papers.has(:invoice) { some(file.invoice) } else { none },
    entries: file.entries,
  }
}

// Whether this has the file's entries, and no paper that isn't as it is on file.
pub spec fn Evidence.is_from(self, file: Paperwork) -> Bool {
  @entries == file.entries
    and (@order is none or @order == file.order)
    and (@delivery_note is none or @delivery_note == some(file.delivery_note))
    and (@invoice is none or @invoice == some(file.invoice))
}

// Whether the order or the invoice was requested. A delivery note has no price.
pub spec fn Evidence.has_price(self) -> Bool { @order is not none or @invoice is not none }

pub type Disagreement =
  | booked_twice
  | never_booked
  | never_delivered
  | booked_in_another_year
  | booked_before_ordered
  | ledger_differs_from_order
  | ledger_differs_from_invoice
  | invoice_differs_from_order
  | invoice_differs_from_delivery

pub fn Evidence.shows(self, disagreement: Disagreement) -> Bool {
  note: DeliveryNote? = @delivery_note else none
  invoice: Invoice? = @invoice else none
  match disagreement {
    :booked_twice => @entries.size > 1

    // An order alone proves nothing, since it may have been canceled.
    :never_booked => @entries.is_empty() and (note is not none or invoice is not none)
    :never_delivered => @delivery_note is some(none) and not @entries.is_empty()
    :booked_in_another_year =>
      note is some(delivery) and @entries.any(entry => entry.date.year != delivery.date.year)
    :booked_before_ordered =>
      @order is some(order) and @entries.any(entry => entry.date < order.date)
    :ledger_differs_from_order =>
      @order is some(order) and @entries.any(entry => entry.net != order.net())
    :ledger_differs_from_invoice =>
      invoice is some(bill) and @entries.any(entry => entry.net != bill.net)
    :invoice_differs_from_order => invoice is some(bill)
      and @order is some(order)
      and (bill.unit_price != order.unit_price or bill.quantity != order.quantity)
    :invoice_differs_from_delivery =>
      invoice is some(bill) and note is some(delivery) and bill.quantity != delivery.quantity
  }
}

pub fn Evidence.disagreements(self) -> List<Disagreement> {
  Disagreement.all.filter(disagreement => @shows(disagreement))
}

pub fn Evidence.disagrees(self) -> Bool { not @disagreements().is_empty() }

// So papers that are said to disagree can't have come from any honest deal.
pub proof fn honest_papers_agree(deal: Deal, papers: [Paper]) {
  claim not gather(paperwork.honest(deal), papers).disagrees()
}

pub proof fn no_error_is_beyond_finding(deal: Deal, mistake: Mistake, year: Int) {
  claim if mistake.effect(deal, year) != 0 {
    gather(mistake.applied_to(deal), [:order, :delivery_note]).disagrees()
  }
}
