// What the auditor may read for free: the ledger, its totals and the sizes of the files.
import json { Json }
import time { Date }
import server/http { SignedIn }
import server/verbs { Verbs }
import ./access
import ./books { Books, Source }
import ./ledger { Entry, Money, Posting, Side }
import ./state { database }

pub fn add_routes(edit router: http.Router<Text>) {
  router.read("GET /duels/:id/books", show_books)
  router.read("GET /duels/:id/ledger", show_ledger)
}

fn books_for(caller: SignedIn<Text>, id: Str) -> Books {
  state = database.state()
  access.books(state, access.viewer_for(state, caller.id, id, Clock.now()))
}

// Items up to `last_of_year` are dated in the audited year, and the rest in January.
data SourceView { source: Source, count: Int, last_of_year: Int }

data BooksView is Json {
  firm: Text,
  year: Int,
  profit: Money,
  trial_balance: List<Posting>,
  sources: List<SourceView>,
}

fn show_books(caller: SignedIn<Text>, id: Str) -> BooksView {
  books = books_for(caller, id)
  (year, entries) = (books.year, books.entries)
  sources = Source.all.map(source => {
    items = books.items(source)
    SourceView { source, count: items.size, last_of_year: items.count(it => it.date.year == year) }
  })

  BooksView {
    firm: books.firm,
    year,
    profit: ledger.profit(entries, year),
    trial_balance: ledger.trial_balance(entries, year),
    sources,
  }
}

// It doesn't name its order or invoice. Finding those is what a test is for.
pub data EntryView {
  number: Int,
  date: Date,
  side: Side,
  party: Text,
  net: Money,
  postings: List<Posting>,
}

pub fn entry_view(number: Int, entry: Entry) -> EntryView {
  Entry { date, side, party, net, postings } = entry
  EntryView { number, date, side, party, net, postings }
}

data LedgerView is Json { entries: List<EntryView> }

fn show_ledger(caller: SignedIn<Text>, id: Str) -> LedgerView {
  entries = books_for(caller, id).entries
  LedgerView { entries: List.filled_by(entries.size, at => entry_view(at + 1, entries[at])) }
}
