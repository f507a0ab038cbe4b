// What the auditor's tests have turned up so far.
part findings_lemmas

import ./books { Books }
import ./duel { Duel }
import ./evidence { Evidence }
import ./firm { Firm }
import ./paperwork { Deal }
import ./sampling { Sample, Test }

// One item of a sample, the order that it led to, and the papers that were found there.
pub data Examined { item: Int, order: Int, evidence: Evidence }

pub fn Examined.disagrees(self) -> Bool { @evidence.disagrees() }

// Whether one of the sample's items leads to this order, and the papers that it asked for disagree.
pub spec fn exposes(books: Books, sample: Sample, order: Int) -> Bool {
  books.disagree_on(order, sample.papers)
    and any item in sample.items { books.leads_to(sample.source, item, order) }
}

pub spec fn has_exposed(seen: [Examined], order: Int) -> Bool {
  any it in seen { it.order == order and it.disagrees() }
}

// Whether this has the papers that the sample asked for, and no others.
pub spec fn Examined.is_item_of(self, books: Books, sample: Sample) -> Bool {
  books.leads_to(sample.source, @item, @order)
    and books.file(@order) is some(file)
    and @evidence == evidence.gather(file, sample.papers)
}

pub spec fn are_items_of(seen: [Examined], books: Books, sample: Sample) -> Bool {
  seen.size == sample.items.size
    and every at, it in seen { it.item == sample.items[at] and it.is_item_of(books, sample) }
}

fn examine(books: Books, sample: Sample) -> List<Examined> {
  claim are_items_of(result, books, sample)
  claim every order: Int { has_exposed(result, order) == exposes(books, sample, order) }

  items = books.items(sample.source)
  sample.items.map(item => {
    order = items[item - 1].order
    Examined { item, order, evidence: books.evidence(order, sample.papers) }
  })
}

// Returns none while the test's papers are on their way.
pub fn examined_by(duel: Duel, books: Books, test: Test, now: Moment) -> List<Examined>? {
  claim (result is not none) == (now >= duel.arrival_of(test) or duel.saved_stage is :finished)
  claim if result is some(seen) { are_items_of(seen, books, test.sample) }
  claim if result is some(seen) {
    every order: Int {
      has_exposed(seen, order) == exposes(books, test.sample, order)
    }
  }

  if duel.has_arrived(test, now) { examine(books, test.sample) } else { none }
}

pub spec fn is_discovered(duel: Duel, books: Books, order: Int, now: Moment) -> Bool {
  any test in duel.tests {
    duel.has_arrived(test, now) and exposes(books, test.sample, order)
  }
}

// The orders that have been exposed by the tests whose papers have arrived.
pub fn discoveries_so_far(duel: Duel, books: Books, now: Moment) -> List<Int> {
  claim every order: Int { result.has(order) == is_discovered(duel, books, order, now) }
  claim every order in result { result.count(other => other == order) == 1 }

  // Only a planted error is ever discovered.
  claim every firm: Firm {
    every order in result {
      if books.are_those_of(firm) { firm.errors.has(order) }
    }
  }

  disagreeing_orders(arrivals(duel, books, now))
}

pub spec fn are_arrivals_of(
  arrived: [List<Examined>],
  duel: Duel,
  books: Books,
  now: Moment,
) -> Bool {
  arrived.size == duel.tests.size and every at, test in duel.tests {
    if duel.has_arrived(test, now) {
      are_items_of(arrived[at], books, test.sample)
    } else {
      arrived[at].is_empty()
    }
  }
}

// What each test has turned up, which is nothing while its papers are on their way.
pub fn arrivals(duel: Duel, books: Books, now: Moment) -> List<List<Examined>> {
  claim are_arrivals_of(result, duel, books, now)
  claim every at, test in duel.tests {
    every order: Int {
      has_exposed(result[at], order)
        == (duel.has_arrived(test, now) and exposes(books, test.sample, order))
    }
  }

  duel.tests.map(test => examined_by(duel, books, test, now) else [])
}

// The orders whose papers disagree, in the order that they were found. An order has at most one
// error, so each of these is one discovery, however many papers or tests gave it away.
pub fn disagreeing_orders(arrived: [List<Examined>]) -> List<Int> {
  claim every order: Int {
    result.has(order) == any it in arrived { has_exposed(it, order) }
  }

  claim every order in result { result.count(other => other == order) == 1 }

  var found = List<Int>()
  for seen in arrived {
    for examined in seen {
      if examined.disagrees() { found.push_unique(examined.order) }
    }
  }

  found
}

// Whatever is said to be exposed, no honest deal could have left the papers that the test asked
// for. Those that it didn't ask for play no part.
pub proof fn exposed_papers_really_disagree(
  books: Books,
  firm: Firm,
  sample: Sample,
  order: Int,
  any_deal: Deal,
) {
  require books.are_those_of(firm) and exposes(books, sample, order)

  claim evidence.gather(firm.file(order), sample.papers)
    != evidence.gather(paperwork.honest(any_deal), sample.papers)
}

// Whether this item of a sample leads to the same order in both sets of books, where the entries
// and the papers that were asked for are the same, and have the same numbers.
pub spec fn is_same_item(a: Books, b: Books, sample: Sample, item: Int) -> Bool {
  every order: Int {
    if a.leads_to(sample.source, item, order) {
      b.leads_to(sample.source, item, order)
        and a.file(order) is some(one)
        and b.file(order) is some(other)
        and identical(evidence.gather(one, sample.papers), evidence.gather(other, sample.papers))
        and a.numbering(:ledger, order) == b.numbering(:ledger, order)
        and (not sample.papers.has(:delivery_note)
          or a.numbering(:delivery_notes, order) == b.numbering(:delivery_notes, order))
        and (not sample.papers.has(:invoice)
          or a.numbering(:invoices, order) == b.numbering(:invoices, order))
    }
  }
}

// Whether two sets of books are alike in every paper that has arrived.
pub spec fn send_same_papers(a: Books, b: Books, duel: Duel, now: Moment) -> Bool {
  opaque

  every test in duel.tests {
    if duel.has_arrived(test, now) {
      every item in test.sample.items { is_same_item(a, b, test.sample, item) }
    }
  }
}
