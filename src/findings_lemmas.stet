// Why the discoveries depend on nothing but the papers that have arrived.
part of findings

proof fn same_items(a: Books, b: Books, sample: Sample, one: [Examined], other: [Examined]) {
  require every item in sample.items { is_same_item(a, b, sample, item) }
  require are_items_of(one, a, sample) and are_items_of(other, b, sample)

  claim identical(one, other)
}

pub proof fn same_papers_same_arrivals(a: Books, b: Books, duel: Duel, now: Moment) {
  require send_same_papers(a, b, duel, now)

  claim if arrivals(duel, a, now) returns one and arrivals(duel, b, now) returns other {
    identical(one, other)
  }

  if arrivals(duel, a, now) returns one and arrivals(duel, b, now) returns other {
    prove every at, test in duel.tests { identical(one[at], other[at]) } by {
      if duel.has_arrived(test, now) { same_items(a, b, test.sample, one[at], other[at]) }
    }
  }
}

pub proof fn same_papers_same_discoveries(a: Books, b: Books, duel: Duel, now: Moment) {
  require send_same_papers(a, b, duel, now)

  claim if discoveries_so_far(duel, a, now) returns one
      and discoveries_so_far(duel, b, now) returns other {
    one == other
  }

  same_papers_same_arrivals(a, b, duel, now)
}
