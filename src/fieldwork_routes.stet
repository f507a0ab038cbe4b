// The auditor's routes.
part fieldwork_lemmas

import error
import format
import json { Json }
import random
import server/http { Created, Reply, Request, Response, SignedIn }
import server/private_rows { Private }
import server/verbs { Verbs }
import ./access
import ./books { Books, Source }
import ./books_routes { EntryView, entry_view }
import ./duel { Duel }
import ./evidence { Disagreement, Paper }
import ./fair_play { is_fair_move }
import ./findings { Examined }
import ./paperwork { DeliveryNote, Invoice, Order }
import ./refusals
import ./sampling { Sample }
import ./schedule { Schedule }
import ./state { database, State }

pub fn add_routes(edit router: http.Router<Text>) {
  router.write("POST /duels/:id/tests", request_papers)
  router.read("GET /duels/:id/tests", list_tests)
  router.read("GET /duels/:id/differences", show_schedule)
}

// A paper with its number in its own source.
data Numbered<T> { number: Int, paper: format.Flat<T> }

// A paper is left out if it wasn't requested, and null if it doesn't exist.
data ExaminedView {
  item: Int,
  order_number: Int,
  order: Order?,
  delivery_note: Numbered<DeliveryNote>??,
  invoice: Numbered<Invoice>??,
  entries: List<EntryView>,
  disagreements: List<Disagreement>,
}

// Whether an item is shown with the papers that the sample paid for and no others, as they are on
// file, and each with its own number.
spec fn ExaminedView.is_true_of(self, books: Books, sample: Sample) -> Bool {
  file = books.file(@order_number) else return false
  has_order = @order == if sample.papers.has(:order) { some(file.order) } else { none }
  has_note = match @delivery_note {
    none => not sample.papers.has(:delivery_note)
    some(none) => sample.papers.has(:delivery_note) and file.delivery_note is none
    some(some(note)) => sample.papers.has(:delivery_note)
      and file.delivery_note == note.paper.value
      and books.leads_to(:delivery_notes, note.number, @order_number)
      and books.numbering(:delivery_notes, @order_number).first() == note.number
  }

  has_invoice = match @invoice {
    none => not sample.papers.has(:invoice)
    some(none) => sample.papers.has(:invoice) and file.invoice is none
    some(some(invoice)) => sample.papers.has(:invoice)
      and file.invoice == invoice.paper.value
      and books.leads_to(:invoices, invoice.number, @order_number)
      and books.numbering(:invoices, @order_number).first() == invoice.number
  }

  has_entries = @entries.map(entry => entry.number) == books.numbering(:ledger, @order_number)
    and every entry in @entries { entry.is_in(books) }

  books.leads_to(sample.source, @item, @order_number)
    and has_order
    and has_note
    and has_invoice
    and has_entries
    and @disagreements == evidence.gather(file, sample.papers).disagreements()
}

fn numbered<T: Copy>(found: T??, numbers: [Int]) -> Numbered<T>?? {
  found.map(filed => filed.map(paper => Numbered { number: numbers[0], paper: format.Flat(paper) }))
}

fn examined_view(books: Books, examined: Examined) -> ExaminedView {
  claim result.item == examined.item
  claim every sample: Sample {
    if examined.is_item_of(books, sample) { result.is_true_of(books, sample) }
  }

  Examined { item, order, evidence } = examined
  ExaminedView {
    item,
    order_number: order,
    order: evidence.order,
    delivery_note: numbered(evidence.delivery_note, books.numbers(:delivery_notes, order)),
    invoice: numbered(evidence.invoice, books.numbers(:invoices, order)),
    entries: books.numbers(:ledger, order).map(number => entry_view(books, number)),
    disagreements: evidence.disagreements(),
  }
}

// `examined` is left out until the papers arrive.
pub data TestView is Json {
  number: Int,
  source: Source,
  items: List<Int>,
  papers: List<Paper>,
  minutes: Int,
  arrives_at: Moment,
  examined: List<ExaminedView>?,
}

// Whether this is the test as it was paid for, with its papers if they've arrived, and not before.
spec fn TestView.is_true_of(self, duel: Duel, books: Books, now: Moment) -> Bool {
  test = duel.tests.get(@number - 1) else return false
  has_papers = match @examined {
    none => not duel.has_arrived(test, now)
    some(all) => duel.has_arrived(test, now)
      and all.size == test.sample.items.size
      and every at, it in all {
        it.item == test.sample.items[at] and it.is_true_of(books, test.sample)
      }
  }

  Sample { source: @source, items: @items, papers: @papers } == test.sample
    and @minutes == test.minutes
    and @arrives_at == duel.arrival_of(test)
    and has_papers
}

fn test_view(duel: Duel, books: Books, number: Int, now: Moment) -> TestView {
  claim result.number == number and result.is_true_of(duel, books, now)

  test = duel.tests[number - 1]
  Sample { source, items, papers } = test.sample
  arrived = findings.examined_by(duel, books, test, now)
  TestView {
    number,
    source,
    items,
    papers,
    minutes: test.minutes,
    arrives_at: duel.arrival_of(test),
    examined: arrived.map(all => all.map(examined => examined_view(books, examined))),
  }
}

pub data TestsView is Json { minutes_left: Int, discoveries: List<Int>, tests: List<TestView> }

fn tests_view(duel: Duel, books: Books, now: Moment) -> TestsView {
  claim result.minutes_left == duel.hours * 60 - duel.tests.sum(test => test.minutes)
  claim result.discoveries == findings.discoveries_so_far(duel, books, now)
  claim result.tests.size == duel.tests.size
  claim every at, test in result.tests {
    test.number == at + 1 and test.is_true_of(duel, books, now)
  }

  TestsView {
    minutes_left: duel.minutes_left(),
    discoveries: findings.discoveries_so_far(duel, books, now),
    tests: List.filled_by(duel.tests.size, at => test_view(duel, books, at + 1, now)),
  }
}

fn list_tests(caller: SignedIn<Text>, request: Request, id: Str) -> TestsView {
  now = Clock.now()
  database.read(request, state => tests_reply(state, caller.id, id, now))
}

pub fn tests_reply(state: State, member_id: Str, id: Str, now: Moment) -> TestsView {
  viewer = access.viewer_for(state, member_id, id, now)
  viewer.must_see_tests()
  tests_view(viewer.duel, access.books(state, viewer), now)
}

fn show_schedule(caller: SignedIn<Text>, request: Request, id: Str) -> Schedule {
  now = Clock.now()
  database.read(request, state => schedule_reply(state, caller.id, id, now))
}

pub fn schedule_reply(state: State, member_id: Str, id: Str, now: Moment) -> Schedule {
  viewer = access.viewer_for(state, member_id, id, now)
  viewer.must_see_tests()
  Schedule(viewer.duel, access.books(state, viewer), now)
}

// `random` is a number of items to draw, in place of naming them.
pub data NewTest is Json {
  source: Source,
  items: List<Int>?,
  random: Size?,
  papers: List<Paper> = [],
}

fn chosen_items(new: NewTest, count: Size, seed: u64) -> List<Int> {
  claim succeeds
    == if new.random is some(size) {
      new.items is none and size <= count
    } else {
      new.items is not none
    }

  claim if succeeds and new.items is some(items) { result == items }

  // A draw has as many different items as were asked for. That it's even is only tested.
  claim if succeeds and new.random is some(size) {
    result.size == size and (every item in result { 1 <= item <= count }) and every j in 0..size {
      every i in 0..j { result[i] != result[j] }
    }
  }

  match (new.items, new.random) {
    (some(items), none) => items
    (none, some(size)) => {
      error.check(size <= count, "that source has only {count} items", code: "too_many")
      var rng = random.new(seed)
      rng.sample(List.filled_by(count, at => at + 1), size)
    }
    _ => fail error.bad_request("send either items or random", code: "items_or_random")
  }
}

fn request_papers(caller: SignedIn<Text>, request: Request, id: Str, new: NewTest) -> Response {
  access.write_move(request, caller, id, (state, tx) => {
    (duel, view) = with_new_test(state, tx.user_id, id, tx.now, new, Random.bytes(8).load_le64(0))
    state.duels.put(id, Private(id, duel))
    Created(view).respond()
  })
}

// Returns the duel to save, and the reply.
pub fn with_new_test(
  state: State,
  member_id: Str,
  id: Str,
  now: Moment,
  new: NewTest,
  seed: u64,
) -> (Duel, TestView) {
  // The planter sees the stage, so a test mustn't move it.
  claim every saved: Duel {
    if succeeds and access.has_duel(state, id, saved) { result.0.saved_stage == saved.saved_stage }
  }

  viewer = access.viewer_for(state, member_id, id, now)
  viewer.must_be(:auditor)
  books = access.books(state, viewer)
  duel = requested(viewer.duel, new, books.items(new.source).size, seed, now)
  view = test_view(duel, books, duel.tests.size, now)
  (duel, view)
}

// It isn't given the books, so a refusal can tell her only the `count` of the source's items.
fn requested(take duel: Duel, new: NewTest, count: Size, seed: u64, now: Moment) -> Duel {
  claim if succeeds {
    result.tests.last() is some(test) and not result.has_arrived(test, now)
  }

  // The store's rule is proved from this.
  claim if succeeds { is_fair_move(old duel, result, :auditor, now) }

  // The test that's saved is the one that was asked for.
  claim if succeeds {
    chosen_items(new, count, seed) returns chosen
      and Sample(new.source, count, chosen, new.papers) returns asked
      and result.tests.last()?.sample == asked
  }

  items = chosen_items(new, count, seed)
  sample = Sample(new.source, count, items, new.papers) catch refusal {
    fail refusals.of_sample(refusal)
  }

  duel.request(sample, now) catch refusal { fail refusals.of_move(refusal) }
  duel
}
