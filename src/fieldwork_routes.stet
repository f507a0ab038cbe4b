// The auditor's routes.
import error
import format
import json { Json }
import random
import server/http { Created, Reply, Request, Response, SignedIn }
import server/private_rows { Private }
import server/verbs { Verbs }
import ./access
import ./books { Books, Source }
import ./books_routes { EntryView, entry_view }
import ./duel { Duel }
import ./evidence { Disagreement, Paper }
import ./findings { Examined }
import ./paperwork { DeliveryNote, Invoice, Order }
import ./refusals
import ./sampling { Sample }
import ./state { database }

pub fn add_routes(edit router: http.Router<Text>) {
  router.write("POST /duels/:id/tests", request_papers)
  router.read("GET /duels/:id/tests", list_tests)
}

// A paper with its number in its own source.
data Numbered<T> { number: Int, paper: format.Flat<T> }

// A paper is left out if it wasn't requested, and null if it doesn't exist.
data ExaminedView {
  item: Int,
  order_number: Int,
  order: Order?,
  delivery_note: Numbered<DeliveryNote>??,
  invoice: Numbered<Invoice>??,
  entries: List<EntryView>,
  disagreements: List<Disagreement>,
}

fn numbered<T: Copy>(found: T??, numbers: [Int]) -> Numbered<T>?? {
  found.map(filed => filed.map(paper => Numbered { number: numbers[0], paper: format.Flat(paper) }))
}

fn examined_view(books: Books, examined: Examined) -> ExaminedView {
  Examined { item, order, evidence } = examined
  ExaminedView {
    item,
    order_number: order,
    order: evidence.order,
    delivery_note: numbered(evidence.delivery_note, books.numbers(:delivery_notes, order)),
    invoice: numbered(evidence.invoice, books.numbers(:invoices, order)),
    entries: books.numbers(:ledger, order)
      .map(number => entry_view(number, books.entries[number - 1])),
    disagreements: evidence.disagreements(),
  }
}

// `examined` is left out until the papers arrive.
data TestView is Json {
  number: Int,
  source: Source,
  items: List<Int>,
  papers: List<Paper>,
  minutes: Int,
  arrives_at: Moment,
  examined: List<ExaminedView>?,
}

fn test_view(duel: Duel, books: Books, number: Int, now: Moment) -> TestView {
  test = duel.tests[number - 1]
  Sample { source, items, papers } = test.sample
  arrived = findings.examined_by(duel, books, test, now)
  TestView {
    number,
    source,
    items,
    papers,
    minutes: test.minutes,
    arrives_at: duel.arrival_of(test),
    examined: arrived.map(all => all.map(examined => examined_view(books, examined))),
  }
}

data TestsView is Json { minutes_left: Int, discoveries: List<Int>, tests: List<TestView> }

fn list_tests(caller: SignedIn<Text>, request: Request, id: Str) -> TestsView {
  now = Clock.now()
  database.read(request, state => {
    viewer = access.viewer_for(state, caller.id, id, now)
    viewer.must_see_tests()
    (duel, books) = (viewer.duel, access.books(state, viewer))
    TestsView {
      minutes_left: duel.minutes_left(),
      discoveries: findings.discoveries_so_far(duel, books, now),
      tests: List.filled_by(duel.tests.size, at => test_view(duel, books, at + 1, now)),
    }
  })
}

// `random` is a number of items to draw, in place of naming them.
data NewTest is Json { source: Source, items: List<Int>?, random: Size?, papers: List<Paper> = [] }

fn chosen_items(new: NewTest, count: Size) -> List<Int> {
  match (new.items, new.random) {
    (some(items), none) => items
    (none, some(size)) => {
      error.check(size <= count, "that source has only {count} items", code: "too_many")
      var rng = random.new(Random.bytes(8).load_le64(0))
      rng.sample(List.filled_by(count, at => at + 1), size)
    }
    _ => fail error.bad_request("send either items or random", code: "items_or_random")
  }
}

fn request_papers(caller: SignedIn<Text>, request: Request, id: Str, new: NewTest) -> Response {
  database.write(request, caller, (state, tx) => {
    viewer = access.viewer_for(state, tx.user_id, id, tx.now)
    viewer.must_be(:auditor)
    books = access.books(state, viewer)
    count = books.items(new.source).size
    items = chosen_items(new, count)
    sample = Sample(new.source, count, items, new.papers) catch refusal {
      fail refusals.of_sample(refusal)
    }

    var duel = viewer.duel
    duel.request(sample, tx.now) catch refusal { fail refusals.of_move(refusal) }
    state.duels.put(id, Private(id, duel))
    Created(test_view(duel, books, duel.tests.size, tx.now)).respond()
  })
}
