// How the auditor's tests are shown, with the papers that have arrived.
part test_view_lemmas

import format
import json { Json }
import ./books { Books, Source }
import ./books_routes { EntryView, entry_view }
import ./duel { Duel }
import ./evidence { Disagreement, Paper }
import ./findings { Examined }
import ./paperwork { DeliveryNote, Invoice, Order }
import ./sampling { Sample }

// A paper with its number in its own source.
data Numbered<T> { number: Int, paper: format.Flat<T> }

// A paper is left out if it wasn't requested, and null if it doesn't exist.
data ExaminedView {
  item: Int,
  order_number: Int,
  order: Order?,
  delivery_note: Numbered<DeliveryNote>??,
  invoice: Numbered<Invoice>??,
  entries: List<EntryView>,
  disagreements: List<Disagreement>,
}

// Whether an item is shown with the papers that the sample paid for and no others, as they are on
// file, and each with its own number.
spec fn ExaminedView.is_true_of(self, books: Books, sample: Sample) -> Bool {
  file = books.file(@order_number) else return false
  has_order = @order == if sample.papers.has(:order) { some(file.order) } else { none }
  has_note = match @delivery_note {
    none => not sample.papers.has(:delivery_note)
    some(none) => sample.papers.has(:delivery_note) and file.delivery_note is none
    some(some(note)) => sample.papers.has(:delivery_note)
      and file.delivery_note == note.paper.value
      and books.leads_to(:delivery_notes, note.number, @order_number)
      and books.numbering(:delivery_notes, @order_number).first() == note.number
  }

  has_invoice = match @invoice {
    none => not sample.papers.has(:invoice)
    some(none) => sample.papers.has(:invoice) and file.invoice is none
    some(some(invoice)) => sample.papers.has(:invoice)
      and file.invoice == invoice.paper.value
      and books.leads_to(:invoices, invoice.number, @order_number)
      and books.numbering(:invoices, @order_number).first() == invoice.number
  }

  has_entries = @entries.map(entry => entry.number) == books.numbering(:ledger, @order_number)
    and every entry in @entries { entry.is_in(books) }

  books.leads_to(sample.source, @item, @order_number)
    and has_order
    and has_note
    and has_invoice
    and has_entries
    and @disagreements == evidence.gather(file, sample.papers).disagreements()
}

fn numbered<T: Copy>(found: T??, numbers: [Int]) -> Numbered<T>?? {
  found.map(filed => filed.map(paper => Numbered { number: numbers[0], paper: format.Flat(paper) }))
}

fn examined_view(books: Books, examined: Examined) -> ExaminedView {
  claim result.item == examined.item
  claim every sample: Sample {
    if examined.is_item_of(books, sample) { result.is_true_of(books, sample) }
  }

  Examined { item, order, evidence } = examined
  ExaminedView {
    item,
    order_number: order,
    order: evidence.order,
    delivery_note: numbered(evidence.delivery_note, books.numbers(:delivery_notes, order)),
    invoice: numbered(evidence.invoice, books.numbers(:invoices, order)),
    entries: books.numbers(:ledger, order).map(number => entry_view(books, number)),
    disagreements: evidence.disagreements(),
  }
}

// `examined` is left out until the papers arrive.
pub data TestView is Json {
  number: Int,
  source: Source,
  items: List<Int>,
  papers: List<Paper>,
  minutes: Int,
  arrives_at: Moment,
  examined: List<ExaminedView>?,
}

// Whether this is the test as it was paid for, with its papers if they've arrived, and not before.
spec fn TestView.is_true_of(self, duel: Duel, books: Books, now: Moment) -> Bool {
  test = duel.tests.get(@number - 1) else return false
  has_papers = match @examined {
    none => not duel.has_arrived(test, now)
    some(all) => duel.has_arrived(test, now)
      and all.size == test.sample.items.size
      and every at, it in all {
        it.item == test.sample.items[at] and it.is_true_of(books, test.sample)
      }
  }

  Sample { source: @source, items: @items, papers: @papers } == test.sample
    and @minutes == test.minutes
    and @arrives_at == duel.arrival_of(test)
    and has_papers
}

pub fn test_view(duel: Duel, books: Books, number: Int, now: Moment) -> TestView {
  claim result.number == number and result.is_true_of(duel, books, now)

  test = duel.tests[number - 1]
  Sample { source, items, papers } = test.sample
  arrived = findings.examined_by(duel, books, test, now)
  TestView {
    number,
    source,
    items,
    papers,
    minutes: test.minutes,
    arrives_at: duel.arrival_of(test),
    examined: arrived.map(all => all.map(examined => examined_view(books, examined))),
  }
}

pub data TestsView is Json { minutes_left: Int, discoveries: List<Int>, tests: List<TestView> }

pub fn tests_view(duel: Duel, books: Books, now: Moment) -> TestsView {
  claim result.minutes_left == duel.hours * 60 - duel.tests.sum(test => test.minutes)
  claim result.discoveries == findings.discoveries_so_far(duel, books, now)
  claim result.tests.size == duel.tests.size
  claim every at, test in result.tests {
    test.number == at + 1 and test.is_true_of(duel, books, now)
  }

  TestsView {
    minutes_left: duel.minutes_left(),
    discoveries: findings.discoveries_so_far(duel, books, now),
    tests: List.filled_by(duel.tests.size, at => test_view(duel, books, at + 1, now)),
  }
}
