// The debrief: what was planted, and what each test could and couldn't have caught.
import json { Json }
import ./books { Books, Source }
import ./duel { Duel, Stage }
import ./evidence { Paper }
import ./findings { Examined }
import ./firm { Firm, Planted }
import ./ledger { Money }
import ./mistake { Mistake }
import ./sampling { Sample }

// How one test fared against one error. The last two couldn't have caught it with any sample.
type Verdict =
  | caught
  | not_sampled    // It could have, if it had picked the right item.
  | wrong_papers   // The papers that it asked for agree, despite the error.
  | not_in_source  // No item of its source leads to the error.

data Outcome { order: Int, was_sampled: Bool, verdict: Verdict }

fn outcome(books: Books, sample: Sample, examined: [Examined], order: Int) -> Outcome {
  claim (result.verdict is :caught) == any it in examined { it.order == order and it.disagrees() }

  verdict: Verdict = if examined.any(it => it.order == order and it.disagrees()) {
    :caught
  } else if books.numbers(sample.source, order).is_empty() {
    :not_in_source
  } else if books.evidence(order, sample.papers).disagrees() {
    :not_sampled
  } else {
    :wrong_papers
  }

  Outcome { order, was_sampled: examined.any(it => it.order == order), verdict }
}

// `outcomes` is null until the papers arrive.
data TestReport {
  number: Int,
  source: Source,
  papers: List<Paper>,
  sample_size: Int,
  source_size: Int,
  minutes: Int,
  outcomes: List<Outcome>?,
}

// `sources` are those that lead to the error, and `papers` those that would expose it alone.
data ErrorReport {
  order: Int,
  mistake: Mistake,
  effect: Money,
  was_found: Bool,
  sources: List<Source>,
  papers: List<Paper>,
}

// `off_by` is the estimate less the misstatement. Both it and the estimate are null until she gives
// one.
pub data Report {
  stage: Stage,
  booked_profit: Money,
  true_profit: Money,
  misstatement: Money,
  estimate: Money?,
  off_by: Money?,
  found: Int,
  missed: Int,
  minutes_left: Int,
  errors: List<ErrorReport>,
  tests: List<TestReport>,
}

pub Report is Json { writes_null = true }

pub fn Report.new(duel: Duel, firm: Firm, now: Moment) -> Report {
  (books, planted) = (Books(firm), firm.planted())
  found = findings.discoveries_so_far(duel, books, now)
  errors = planted.map((Planted { order, mistake, effect }) => ErrorReport {
    order,
    mistake,
    effect,
    was_found: found.has(order),
    sources: Source.all.filter(source => not books.numbers(source, order).is_empty()),
    papers: Paper.all.filter(paper => books.evidence(order, [paper]).disagrees()),
  })

  tests = List.filled_by(duel.tests.size, at => {
    test = duel.tests[at]
    arrived = findings.examined_by(duel, books, test, now)
    TestReport {
      number: at + 1,
      source: test.sample.source,
      papers: test.sample.papers,
      sample_size: test.sample.items.size,
      source_size: books.items(test.sample.source).size,
      minutes: test.minutes,
      outcomes: arrived.map(examined => {
        planted.map(error => outcome(books, test.sample, examined, error.order))
      }),
    }
  })

  (booked_profit, misstatement) = (ledger.profit(books.entries, firm.year), firm.misstatement())
  Report {
    stage: duel.stage_at(now),
    booked_profit,
    true_profit: booked_profit - misstatement,
    misstatement,
    estimate: duel.estimate,
    off_by: duel.estimate.map(estimate => estimate - misstatement),
    found: found.size,
    missed: errors.count(error => not error.was_found),
    minutes_left: duel.minutes_left(),
    errors,
    tests,
  }
}
