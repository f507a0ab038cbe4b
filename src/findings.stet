// What the auditor's tests have turned up so far.
import ./books { Books }
import ./duel { Duel }
import ./evidence { Evidence }
import ./sampling { Sample, Test }

// One item of a sample, the order that it led to, and the papers that were found there.
pub data Examined { item: Int, order: Int, evidence: Evidence }

pub fn Examined.disagrees(self) -> Bool { @evidence.disagrees() }

fn examine(books: Books, sample: Sample) -> List<Examined> {
  items = books.items(sample.source)
  sample.items.map(item => {
    order = items[item - 1].order
    Examined { item, order, evidence: books.evidence(order, sample.papers) }
  })
}

// Returns none while the test's papers are on their way.
pub fn examined_by(duel: Duel, books: Books, test: Test, now: Moment) -> List<Examined>? {
  claim (result is not none) == (now >= duel.arrival_of(test) or duel.saved_stage is :finished)

  if duel.has_arrived(test, now) { examine(books, test.sample) } else { none }
}

// The orders whose papers disagree, in the order that they were found. An order has at most one
// error, so each of these is one discovery, however many papers or tests gave it away.
pub fn discoveries(seen: [Examined]) -> List<Int> {
  claim every order in result { result.count(other => other == order) == 1 }
  claim every order in result {
    any it in seen { it.order == order and it.disagrees() }
  }

  claim every it in seen {
    if it.disagrees() { result.has(it.order) }
  }

  var found = List<Int>()
  for examined in seen {
    if examined.disagrees() { found.push_unique(examined.order) }
  }

  found
}

pub fn discoveries_so_far(duel: Duel, books: Books, now: Moment) -> List<Int> {
  discoveries(duel.tests.flat_map(test => examined_by(duel, books, test, now) else []))
}
