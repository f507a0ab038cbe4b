// What the auditor may read for free: the ledger, its totals and the sizes of the files.
import json { Json }
import time { Date }
import server/http { SignedIn }
import server/verbs { Verbs }
import ./access
import ./books { Books, Source }
import ./ledger { Entry, Money, Posting, Side }
import ./state { database, State }

pub fn add_routes(edit router: http.Router<Text>) {
  router.read("GET /duels/:id/books", show_books)
  router.read("GET /duels/:id/ledger", show_ledger)
}

// Items up to `last_of_year` are dated in the audited year, and the rest in January.
data SourceView { source: Source, count: Int, last_of_year: Int }

pub data BooksView is Json {
  firm: Text,
  year: Int,
  profit: Money,
  trial_balance: List<Posting>,
  sources: List<SourceView>,
}

fn show_books(caller: SignedIn<Text>, id: Str) -> BooksView {
  books_reply(database.state(), caller.id, id, Clock.now())
}

pub fn books_reply(state: State, member_id: Str, id: Str, now: Moment) -> BooksView {
  books_view(access.books(state, access.viewer_for(state, member_id, id, now)))
}

fn books_view(books: Books) -> BooksView {
  claim result.firm == books.firm_name and result.year == books.year
  claim result.profit == ledger.profit(books.entries, books.year)
  claim result.trial_balance == ledger.trial_balance(books.entries, books.year)
  claim result.sources.map(it => it.source) == Source.all
  claim every it in result.sources {
    it.count == books.items(it.source).size
      and it.last_of_year == books.items(it.source).count(item => item.date.year == books.year)
  }

  (year, entries) = (books.year, books.entries)
  sources = Source.all.map(source => {
    items = books.items(source)
    SourceView { source, count: items.size, last_of_year: items.count(it => it.date.year == year) }
  })

  BooksView {
    firm: books.firm_name,
    year,
    profit: ledger.profit(entries, year),
    trial_balance: ledger.trial_balance(entries, year),
    sources,
  }
}

// It doesn't name its order or invoice. Finding those is what a test is for.
pub data EntryView {
  number: Int,
  date: Date,
  side: Side,
  party: Text,
  net: Money,
  postings: List<Posting>,
}

// Whether this is the ledger's entry with that number.
pub spec fn EntryView.is_in(self, books: Books) -> Bool {
  books.entries.get(@number - 1) is some(entry)
    and (@date, @side, @party, @net) == (entry.date, entry.side, entry.party, entry.net)
    and @postings == entry.postings
}

pub fn entry_view(books: Books, number: Int) -> EntryView {
  claim result.number == number and result.is_in(books)

  Entry { date, side, party, net, postings } = books.entries[number - 1]
  EntryView { number, date, side, party, net, postings }
}

pub data LedgerView is Json { entries: List<EntryView> }

fn show_ledger(caller: SignedIn<Text>, id: Str) -> LedgerView {
  ledger_reply(database.state(), caller.id, id, Clock.now())
}

pub fn ledger_reply(state: State, member_id: Str, id: Str, now: Moment) -> LedgerView {
  ledger_view(access.books(state, access.viewer_for(state, member_id, id, now)))
}

fn ledger_view(books: Books) -> LedgerView {
  claim result.entries.size == books.entries.size
  claim every at, entry in result.entries { entry.number == at + 1 and entry.is_in(books) }

  LedgerView { entries: List.filled_by(books.entries.size, at => entry_view(books, at + 1)) }
}

pub proof fn free_views_keep_secrets(a: Books, b: Books) {
  require a.look_like(b)

  claim if books_view(a) returns one and books_view(b) returns other { identical(one, other) }
  claim if ledger_view(a) returns one and ledger_view(b) returns other { identical(one, other) }
}
