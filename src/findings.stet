// What the auditor's tests have turned up so far.
import ./books { Books }
import ./duel { Duel }
import ./evidence { Evidence }
import ./firm { Firm }
import ./sampling { Sample, Test }

// One item of a sample, the order that it led to, and the papers that were found there.
pub data Examined { item: Int, order: Int, evidence: Evidence }

pub fn Examined.disagrees(self) -> Bool { @evidence.disagrees() }

spec fn are_all_planted(seen: [Examined], books: Books) -> Bool {
  every firm: Firm {
    every it in seen {
      if books.are_those_of(firm) and it.disagrees() { firm.errors.has(it.order) }
    }
  }
}

fn examine(books: Books, sample: Sample) -> List<Examined> {
  claim are_all_planted(result, books)

  items = books.items(sample.source)
  sample.items.map(item => {
    order = items[item - 1].order
    Examined { item, order, evidence: books.evidence(order, sample.papers) }
  })
}

// Returns none while the test's papers are on their way.
pub fn examined_by(duel: Duel, books: Books, test: Test, now: Moment) -> List<Examined>? {
  claim (result is not none) == (now >= duel.arrival_of(test) or duel.saved_stage is :finished)

  if duel.has_arrived(test, now) { examine(books, test.sample) } else { none }
}

// The orders whose papers disagree, in the order that they were found. An order has at most one
// error, so each of these is one discovery, however many papers or tests gave it away.
pub fn discoveries(seen: [Examined]) -> List<Int> {
  claim every order in result { result.count(other => other == order) == 1 }
  claim every order in result {
    any it in seen { it.order == order and it.disagrees() }
  }

  claim every it in seen {
    if it.disagrees() { result.has(it.order) }
  }

  var found = List<Int>()
  for examined in seen {
    if examined.disagrees() { found.push_unique(examined.order) }
  }

  found
}

pub fn discoveries_so_far(duel: Duel, books: Books, now: Moment) -> List<Int> {
  claim every order in result { result.count(other => other == order) == 1 }
  claim every firm: Firm {
    every order in result {
      if books.are_those_of(firm) { firm.errors.has(order) }
    }
  }

  var seen = List<Examined>()
  for test in duel.tests {
    invariant are_all_planted(seen, books)

    if examined_by(duel, books, test, now) is some(examined) { seen.extend(examined) }
  }

  discoveries(seen)
}

pub proof fn only_planted_errors_are_discovered(duel: Duel, firm: Firm, now: Moment) {
  claim if Books.new(firm) returns books {
    every order in discoveries_so_far(duel, books, now) { firm.errors.has(order) }
  }
}
