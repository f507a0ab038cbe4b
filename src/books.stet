// The firm's files as the auditor finds them. They hold no trace of which errors were planted,
// beyond what the papers and entries themselves say.
import time { Date }
import ./firm { Firm }
import ./ledger { Entry }
import ./paperwork { Paperwork }

// What a sample can be drawn from.
pub type Source = ledger | orders | delivery_notes | invoices

// An item in one of those, and the order that it's filed under.
pub data Item { order: Int, date: Date }
data Line { order: Int, entry: Entry }

pub type Books {
  pub readonly firm: Text,
  pub readonly year: Int,
  files: List<Paperwork>,
  lines: List<Line>,
}

pub fn Books.new(firm: Firm) -> Books {
  files = List.filled_by(firm.deals.size, at => firm.file(at + 1))
  var lines = List<Line>()
  for at, file in files {
    for entry in file.entries { lines.push(Line { order: at + 1, entry }) }
  }

  // Entries are put in order by what they show, and numbered afterward. So a planted error leaves
  // no gap, and nothing out of sequence.
  lines.sort_by(line => (line.entry.date, line.entry.party[..], line.entry.net))
  Books { firm: firm.name, year: firm.year, files, lines }
}

// The ledger, whose entries are numbered from 1.
pub fn Books.entries(self) -> List<Entry> { @lines.map(line => line.entry) }

// A source's items by date, which are numbered from 1.
pub fn Books.items(self, source: Source) -> List<Item> {
  match source {
    :ledger => @lines.map(line => Item { order: line.order, date: line.entry.date })
    :orders => @filed_by(file => file.order.date)
    :delivery_notes => @filed_by(file => file.delivery_note?.date)
    :invoices => @filed_by(file => file.invoice?.date)
  }
}

fn Books.filed_by(self, date_of: fn(Paperwork) -> Date?) -> List<Item> {
  var items = List<Item>()
  for at, file in @files {
    if date_of(file) is some(date) { items.push(Item { order: at + 1, date }) }
  }

  items.sorted_by(item => item.date)
}
