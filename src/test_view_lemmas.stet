// Why the list of tests tells the auditor nothing of papers that she hasn't been sent. A view's
// claims leave only one value for each of its fields, so a field that's added without one fails
// here.
part of test_views

proof fn same_item_view(
  a: Books,
  b: Books,
  sample: Sample,
  one: ExaminedView,
  other: ExaminedView,
) {
  require a.look_like(b) and findings.is_same_item(a, b, sample, one.item)
  require one.item == other.item and one.is_true_of(a, sample) and other.is_true_of(b, sample)

  claim identical(one, other)
}

proof fn same_test_view(
  a: Books,
  b: Books,
  duel: Duel,
  now: Moment,
  one: TestView,
  other: TestView,
) {
  require a.look_like(b) and findings.send_same_papers(a, b, duel, now)
  require one.number == other.number
    and one.is_true_of(duel, a, now)
    and other.is_true_of(duel, b, now)

  claim identical(one, other)

  if one.examined is some(mine) and other.examined is some(theirs) {
    prove every at in 0..mine.size { identical(mine[at], theirs[at]) } by {
      same_item_view(a, b, duel.tests[one.number - 1].sample, mine[at], theirs[at])
    }
  }
}

pub proof fn tests_view_keeps_secrets(a: Books, b: Books, duel: Duel, now: Moment) {
  require a.look_like(b) and findings.send_same_papers(a, b, duel, now)

  claim if tests_view(duel, a, now) returns one and tests_view(duel, b, now) returns other {
    identical(one, other)
  }

  findings.same_papers_same_discoveries(a, b, duel, now)
  if tests_view(duel, a, now) returns one and tests_view(duel, b, now) returns other {
    prove every at in 0..one.tests.size { identical(one.tests[at], other.tests[at]) } by {
      same_test_view(a, b, duel, now, one.tests[at], other.tests[at])
    }
  }
}
