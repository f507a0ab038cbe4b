// The firm's files as the auditor finds them. They hold no trace of which errors were planted,
// beyond what the papers and entries themselves say.
import time { Date }
import ./evidence { Evidence, Paper }
import ./firm { Firm }
import ./ledger { Entry }
import ./paperwork { Paperwork }

// What a sample can be drawn from.
pub type Source = ledger | orders | delivery_notes | invoices

// An item in one of those, and the order that it's filed under.
pub data Item { order: Int, date: Date }
data Line { order: Int, entry: Entry }

pub type Books {
  pub readonly firm_name: Text,
  pub readonly year: Int,
  pub readonly entries: List<Entry>,  // The ledger, whose entries are numbered from 1.
  files: List<Paperwork>,
  sources: List<List<Item>>,  // by `Int(source)`
}

pub spec fn Books.are_those_of(self, firm: Firm) -> Bool {
  @files.size == firm.deals.size and every at, file in @files { file == firm.file(at + 1) }
}

// All that's on file about an order, whether or not anyone has asked for it.
pub spec fn Books.file(self, order: Int) -> Paperwork? { @files.get(order - 1) }

// The order that the source's item with this number is filed under.
pub spec fn Books.order_of(self, source: Source, item: Int) -> Int? {
  (try @sources.get(Int(source))).get(item - 1)?.order
}

// Whether the source's item with this number is filed under this order.
pub spec fn Books.leads_to(self, source: Source, item: Int, order: Int) -> Bool {
  @sources.get(Int(source)) is some(items) and items.get(item - 1)?.order == order
}

// The numbers of all the source's items that are filed under this order.
pub spec fn Books.numbering(self, source: Source, order: Int) -> [Int] {
  items = @sources.get(Int(source)) else return []
  range_list(1, items.size + 1).filter(item => @leads_to(source, item, order))
}

// Whether these papers of an order disagree, with each other or with its entries.
pub spec fn Books.disagree_on(self, order: Int, papers: [Paper]) -> Bool {
  @file(order) is some(file) and evidence.gather(file, papers).disagrees()
}

// Whether an order's file has an entry or a paper in this source.
pub spec fn is_in(source: Source, file: Paperwork) -> Bool {
  match source {
    :ledger => file.entries.size > 0
    :orders => true
    :delivery_notes => file.delivery_note is not none
    :invoices => file.invoice is not none
  }
}

// Whether an order's file has an entry or a paper of this date in this source.
spec fn is_dated(source: Source, file: Paperwork, date: Date) -> Bool {
  match source {
    :ledger => any entry in file.entries { entry.date == date }
    :orders => file.order.date == date
    :delivery_notes => file.delivery_note?.date == date
    :invoices => file.invoice?.date == date
  }
}

// Whether some item of the source is filed under this order.
pub spec fn Books.reaches(self, source: Source, order: Int) -> Bool {
  @sources.get(Int(source)) is some(items) and any item in items { item.order == order }
}

// Whether two sets of books are alike in all that's free to read: the ledger, and how many items
// each source has, in all and in the audited year.
pub spec fn Books.look_like(self, other: Books) -> Bool {
  opaque

  @firm_name == other.firm_name
    and @year == other.year
    and identical(@entries, other.entries)
    and every source: Source {
      @sources.get(Int(source)) is some(mine)
        and other.sources.get(Int(source)) is some(theirs)
        and mine.size == theirs.size
        and mine.count(item => item.date.year == @year)
          == theirs.count(item => item.date.year == @year)
    }
}

pub fn Books.new(firm: Firm) -> Books {
  claim result.are_those_of(firm) and result.firm_name == firm.name and result.year == firm.year

  // Every paper and entry can be sampled, and no item leads to an order that has none.
  claim every source: Source {
    every order: Int {
      result.reaches(source, order) == (result.file(order) is some(file) and is_in(source, file))
    }
  }

  // No paper is listed twice.
  claim result.items(:orders).size == firm.deals.size
  claim result.items(:delivery_notes).size
    == result.files.count(file => file.delivery_note is not none)
  claim result.items(:invoices).size == result.files.count(file => file.invoice is not none)

  // Each item has the date of its own paper, and each source is in order of those.
  claim every source: Source {
    every item in result.items(source) {
      result.file(item.order) is some(file) and is_dated(source, file, item.date)
    }
  }

  claim every source: Source {
    every at in 1..result.items(source).size {
      result.items(source)[at - 1].date <= result.items(source)[at].date
    }
  }

  // The ledger's items are its entries, and each leads to the order that it was booked for.
  claim result.entries.size == result.items(:ledger).size
  claim every at, item in result.items(:ledger) {
    result.file(item.order) is some(file)
      and file.entries.has(result.entries[at])
      and item.date == result.entries[at].date
  }

  // So no entry is lost or repeated on its way there.
  claim ledger.total_gain(result.entries, firm.year) == firm.booked_profit()

  files = List.filled_by(firm.deals.size, at => firm.file(at + 1))
  lines = ledger_lines(files)
  entries = lines.map(line => line.entry)

  // The files add up to the booked profit, and the ledger has the same entries in another order.
  prove ledger.total_gain(entries, firm.year) == firm.booked_profit() by {
    files_add_up(firm, files, files.size)
    entries_add_up(lines, entries, firm.year)
  }

  sources = Source.all.map(source => match source {
    :ledger => lines.map(line => Item { order: line.order, date: line.entry.date })
    :orders => filed_by(files, file => file.order.date)
    :delivery_notes => filed_by(files, file => file.delivery_note?.date)
    :invoices => filed_by(files, file => file.invoice?.date)
  })

  Books { firm_name: firm.name, year: firm.year, entries, files, sources }
}

proof fn entries_add_up(lines: [Line], entries: [Entry], year: Int) {
  require entries.size == lines.size and every at, line in lines { entries[at] == line.entry }

  claim ledger.total_gain(entries, year)
    == lines.sum(line => ledger.gain(line.entry.side, line.entry.net, line.entry.date, year))

  if lines.size > 0 {
    entries_add_up(lines[..lines.size - 1], entries[..lines.size - 1], year)
  }
}

proof fn files_add_up(firm: Firm, files: [Paperwork], count: Int) {
  require 0 <= count <= files.size == firm.deals.size
  require every at, file in files { file == firm.file(at + 1) }

  claim files[..count].sum(file => ledger.total_gain(file.entries, firm.year))
    == range_list(0, count).sum(at => firm.booked_gain(at + 1))

  if count > 0 { files_add_up(firm, files, count - 1) }
}

// Entries are put in order by what they show, and numbered afterward. So a planted error leaves no
// gap, and nothing out of sequence.
fn ledger_lines(files: [Paperwork]) -> List<Line> {
  claim every year: Int {
    result.sum(line => ledger.gain(line.entry.side, line.entry.net, line.entry.date, year))
      == files.sum(file => ledger.total_gain(file.entries, year))
  }

  claim every at in 1..result.size { result[at - 1].entry.date <= result[at].entry.date }
  claim every line in result {
    files.get(line.order - 1) is some(file) and file.entries.has(line.entry)
  }

  claim every at, file in files {
    if file.entries.size > 0 {
      any line in result { line.order == at + 1 }
    }
  }

  var lines = List<Line>()
  for at, file in files {
    for entry in file.entries { lines.push(Line { order: at + 1, entry }) }
  }

  lines.sort_by(line => (line.entry.date, line.entry.party[..], line.entry.net))
  lines
}

fn filed_by(files: [Paperwork], date_of: fn(Paperwork) -> Date?) -> List<Item> {
  claim result.size == files.count(file => date_of(file) is not none)
  claim every at in 1..result.size { result[at - 1].date <= result[at].date }
  claim every item in result {
    files.get(item.order - 1) is some(file) and date_of(file) == item.date
  }

  claim every at, file in files {
    if date_of(file) is not none {
      any item in result { item.order == at + 1 }
    }
  }

  var items = List<Item>()
  for at, file in files {
    if date_of(file) is some(date) { items.push(Item { order: at + 1, date }) }
  }

  items.sorted_by(item => item.date)
}

// A source's items by date, which are numbered from 1.
pub fn Books.items(self, source: Source) -> [Item] { @sources[Int(source)] }

// The numbers of a source's items that are filed under this order.
pub fn Books.numbers(self, source: Source, order: Int) -> List<Int> {
  claim result == @numbering(source, order)
  claim every number: Int { result.has(number) == @leads_to(source, number, order) }
  claim result.is_empty() == not @reaches(source, order)

  var found = List<Int>()
  for at, item in @items(source) {
    if item.order == order { found.push(at + 1) }
  }

  found
}

pub fn Books.evidence(self, order: Int, papers: [Paper]) -> Evidence {
  claim @file(order) is some(file) and result == evidence.gather(file, papers)
  claim result.disagrees() == @disagree_on(order, papers)
  claim every firm: Firm {
    if @are_those_of(firm) and result.disagrees() { firm.errors.has(order) }
  }

  evidence.gather(@files[order - 1], papers)
}
