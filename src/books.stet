// The firm's files as the auditor finds them. They hold no trace of which errors were planted,
// beyond what the papers and entries themselves say.
import time { Date }
import ./evidence { Evidence, Paper }
import ./firm { Firm }
import ./ledger { Entry }
import ./paperwork { Paperwork }

// What a sample can be drawn from.
pub type Source = ledger | orders | delivery_notes | invoices

// An item in one of those, and the order that it's filed under.
pub data Item { order: Int, date: Date }
data Line { order: Int, entry: Entry }

pub type Books {
  pub readonly firm: Text,
  pub readonly year: Int,
  pub readonly entries: List<Entry>,  // The ledger, whose entries are numbered from 1.
  files: List<Paperwork>,
  sources: List<List<Item>>,  // by `Int(source)`
}

pub spec fn Books.are_those_of(self, firm: Firm) -> Bool {
  @files.size == firm.deals.size and every at, file in @files { file == firm.file(at + 1) }
}

// All that's on file about an order, whether or not anyone has asked for it.
pub spec fn Books.file(self, order: Int) -> Paperwork? { @files.get(order - 1) }

// Whether the source's item with this number is filed under this order.
pub spec fn Books.leads_to(self, source: Source, item: Int, order: Int) -> Bool {
  @sources.get(Int(source)) is some(items) and items.get(item - 1)?.order == order
}

// Whether these papers of an order disagree, with each other or with its entries.
pub spec fn Books.disagree_on(self, order: Int, papers: [Paper]) -> Bool {
  @file(order) is some(file) and evidence.gather(file, papers).disagrees()
}

pub fn Books.new(firm: Firm) -> Books {
  claim result.are_those_of(firm)

  files = List.filled_by(firm.deals.size, at => firm.file(at + 1))
  lines = ledger_lines(files)
  sources = Source.all.map(source => match source {
    :ledger => lines.map(line => Item { order: line.order, date: line.entry.date })
    :orders => filed_by(files, file => file.order.date)
    :delivery_notes => filed_by(files, file => file.delivery_note?.date)
    :invoices => filed_by(files, file => file.invoice?.date)
  })

  Books { firm: firm.name, year: firm.year, entries: lines.map(line => line.entry), files, sources }
}

// Entries are put in order by what they show, and numbered afterward. So a planted error leaves no
// gap, and nothing out of sequence.
fn ledger_lines(files: [Paperwork]) -> List<Line> {
  var lines = List<Line>()
  for at, file in files {
    for entry in file.entries { lines.push(Line { order: at + 1, entry }) }
  }

  lines.sort_by(line => (line.entry.date, line.entry.party[..], line.entry.net))
  lines
}

fn filed_by(files: [Paperwork], date_of: fn(Paperwork) -> Date?) -> List<Item> {
  var items = List<Item>()
  for at, file in files {
    if date_of(file) is some(date) { items.push(Item { order: at + 1, date }) }
  }

  items.sorted_by(item => item.date)
}

// A source's items by date, which are numbered from 1.
pub fn Books.items(self, source: Source) -> [Item] { @sources[Int(source)] }

// The numbers of a source's items that are filed under this order.
pub fn Books.numbers(self, source: Source, order: Int) -> List<Int> {
  var found = List<Int>()
  for at, item in @items(source) {
    if item.order == order { found.push(at + 1) }
  }

  found
}

pub fn Books.evidence(self, order: Int, papers: [Paper]) -> Evidence {
  claim @file(order) is some(file) and result == evidence.gather(file, papers)
  claim result.disagrees() == @disagree_on(order, papers)
  claim every firm: Firm {
    if @are_those_of(firm) and result.disagrees() { firm.errors.has(order) }
  }

  evidence.gather(@files[order - 1], papers)
}
