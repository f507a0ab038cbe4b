// Why the schedule depends on nothing but the ledger and the papers that have arrived.
part of schedule

pub proof fn schedule_keeps_secrets(a: Books, b: Books, duel: Duel, now: Moment) {
  require a.look_like(b) and findings.send_same_papers(a, b, duel, now)

  claim if Schedule.new(duel, a, now) returns one and Schedule.new(duel, b, now) returns other {
    identical(one, other)
  }

  findings.same_papers_same_arrivals(a, b, duel, now)
  if findings.arrivals(duel, a, now) returns arrived { same_untested(a, b, duel, now, arrived) }
}

proof fn same_untested(a: Books, b: Books, duel: Duel, now: Moment, arrived: [List<Examined>]) {
  require a.look_like(b) and findings.send_same_papers(a, b, duel, now)
  require findings.are_arrivals_of(arrived, duel, a, now)

  claim if untested(a, arrived) returns one and untested(b, arrived) returns other { one == other }

  prove every order: Int {
    if is_tested(arrived, order) { a.numbering(:ledger, order) == b.numbering(:ledger, order) }
  }

  prove every at in 0..a.entries.size {
    is_shown(a, arrived, at + 1) == is_shown(b, arrived, at + 1)
  }
}
