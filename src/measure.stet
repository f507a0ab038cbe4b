// What an error does to profit, worked out from the auditor's evidence alone.
import ./evidence { Evidence }
import ./firm { Firm }
import ./ledger { Money, Side }
import ./paperwork { Paperwork }

// All that several tests saw of one order, taken together.
pub fn pooled(found: [Evidence]) -> Evidence {
  require not found.is_empty()
  claim result.has_price() == any it in found { it.has_price() }
  claim every file: Paperwork {
    if every it in found { it.is_from(file) } {
      result.is_from(file) and every it in found {
        if it.disagrees() { result.disagrees() }
      }
    }
  }

  Evidence {
    order: found.filter_map(it => it.order).first(),
    delivery_note: found.filter_map(it => it.delivery_note).first(),
    invoice: found.filter_map(it => it.invoice).first(),
    entries: found[0].entries,
  }
}

fn signed(side: Side, net: Money) -> Money {
  if side is :sale { net } else { -net }
}

// What the goods add to the profit of the year that they're delivered in. The papers that the other
// party signed outrank the invoice, and that outranks the ledger. A delivery note has no price.
fn worth(seen: Evidence) -> Money? {
  if seen.order is some(order) { return signed(order.side, order.net()) }
  if seen.invoice is some(some(bill)) {
    quantity = if seen.delivery_note is some(some(note)) { note.quantity } else { bill.quantity }
    return signed(bill.side, bill.unit_price * quantity)
  }

  seen.entries.first().map(entry => signed(entry.side, entry.net))
}

// How much the error behind papers that disagree overstates the profit of `year`, or none if they
// have no price. Every error changes that profit, which settles what the papers leave open. So a
// second entry is one too many for `year`, and one that's dated before its order doesn't belong in
// it. Other goods were delivered in it, unless their note says otherwise.
pub fn effect(seen: Evidence, year: Int) -> Money? {
  claim every firm: Firm {
    every order, mistake in firm.errors {
      if firm.year == year
          and firm.errors_all_count()
          and seen.is_from(firm.file(order))
          and seen.disagrees() {
        if result is some(amount) {
          amount == firm.booked_gain(order) - firm.deals[order - 1].true_gain(year)
            and (mistake is not :omitted or seen.has_price())
        } else {
          mistake is :omitted and not seen.has_price()
        }
      }
    }
  }

  if seen.shows(:booked_twice) { return worth(seen) }

  booked = ledger.profit(seen.entries, year)
  is_delivered_in_year = match seen.delivery_note {
    some(some(note)) => note.date.year == year
    some(none) => false
    none => not seen.shows(:booked_before_ordered)
  }

  if is_delivered_in_year { booked - try worth(seen) } else { booked }
}
