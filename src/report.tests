import ./mistake { Priced }
import ./samples { Attempt, SmallOrder, on, planted, small_firm, start, tested }
import ./schedule { Schedule }

const next_day = start + 24h

fn verdicts(report: Report, test: Int) -> List<Verdict> {
  (report.tests[test].outcomes else []).map(it => it.verdict)
}

test "the report says what each test could and couldn't have caught" {
  var firm = small_firm()
  firm.plant(1, :wrong_price(Priced { unit_price: 6 }))
  firm.plant(2, :omitted)
  firm.plant(3, :fictitious(on("2026-05-11")))
  firm.plant(6, :wrong_year(on("2026-12-30")))
  var duel = tested([
    Sample(:ledger, 7, [1, 2], [:delivery_note]),
    Sample(:delivery_notes, 6, [2], [:order]),
  ])
  duel.submit(100, next_day)

  report = Report(duel, firm, next_day)
  expect verdicts(report, 0) == [:wrong_papers, :not_in_source, :caught, :not_sampled]
  expect verdicts(report, 1) == [:not_sampled, :caught, :not_in_source, :not_sampled]
  expect (report.tests[0].outcomes else []).map(it => it.was_sampled) == [true, false, true, false]
  expect report.tests.map(it => (it.number, it.sample_size, it.source_size, it.minutes))
    == [(1, 2, 6, 40), (2, 1, 6, 35)]
  expect report.errors.map(error => error.was_found) == [false, true, true, false]
  expect report.errors[1].sources == [:orders, :delivery_notes, :invoices]
  expect report.errors[1].papers == [:delivery_note, :invoice]
  expect (report.found, report.missed) == (2, 2)
  expect report.true_profit == 100.2 and report.booked_profit == 260.4
  expect report.misstatement == 160.2 and report.off_by == -60.2
}

test "papers that are on their way have caught nothing" {
  var firm = small_firm()
  firm.plant(1, :omitted)
  report = Report(tested([Sample(:invoices, 6, [1], [])]), firm, start)
  expect report.found == 0 and report.missed == 1 and report.tests[0].outcomes is none
}

// This plays "could have" out, by running the same test again on the whole of its source.
test "a test could have caught just the errors that a full sample does catch" (
  attempts: List<Attempt>,
  source: Source,
  first_paper: Paper,
  papers: List<Paper>,
) {
  firm = planted(attempts)
  count = Books(firm).items(source).size
  asked = papers + [first_paper]
  small = Report(tested([Sample(source, count, [1], asked)]), firm, next_day)
  whole = Sample(source, count, List.filled_by(count, at => at + 1), asked)
  full = Report(tested([whole]), firm, next_day)

  expect verdicts(small, 0).map(it => it is :caught | :not_sampled)
    == full.errors.map(error => error.was_found)
  expect small.found == verdicts(small, 0).count(it => it is :caught)
  expect full.found + full.missed == firm.errors.size and full.true_profit == 100.2
  expect full.errors.all(error => not error.papers.is_empty())
}

// A sample of the small firm, if its source has such items.
data Draw { source: Source, first: SmallOrder, second: SmallOrder, papers: List<Paper> }

test "the schedule agrees with the report on every discovery" (
  attempts: List<Attempt>,
  draws: List<Draw>,
) {
  firm = planted(attempts)
  books = Books(firm)
  duel = tested(draws.first_items(100).filter_map(draw => {
    count = books.items(draw.source).size
    some(Sample(draw.source, count, [draw.first, draw.second], draw.papers)) catch _ { none }
  }))

  (schedule, report) = (Schedule(duel, books, next_day), Report(duel, firm, next_day))
  expect schedule.differences.map(it => it.order)
    == findings.discoveries_so_far(duel, books, next_day)
  for line in schedule.differences {
    error = report.errors.filter(it => it.order == line.order)[0]
    expect line.effect == error.effect or (line.effect is none and error.mistake is :omitted)
    caught = report.tests.filter(test => {
      (test.outcomes else []).any(it => it.order == line.order and it.verdict is :caught)
    })

    expect line.tests == caught.map(test => test.number)
  }

  expect schedule.net == schedule.overstated + schedule.understated
  if report.missed == 0 and schedule.unmeasured == 0 { expect schedule.net == report.misstatement }
}
