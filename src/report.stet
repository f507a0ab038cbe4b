// The debrief: what was planted, and what each test could and couldn't have caught.
import json { Json }
import ./books { Books, Source }
import ./duel { Duel, Player, Stage }
import ./evidence { Paper }
import ./findings { Examined }
import ./firm { Firm, Planted }
import ./ledger { Money }
import ./mistake { Mistake }
import ./sampling { Sample }
import ./scoring { Why }

// How one test fared against one error. The last two couldn't have caught it with any sample.
type Verdict =
  | caught
  | not_sampled    // It could have, if it had picked the right item.
  | wrong_papers   // The papers that it asked for agree, despite the error.
  | not_in_source  // No item of its source leads to the error.

data Outcome { order: Int, was_sampled: Bool, verdict: Verdict }

spec fn Outcome.is_true_of(self, books: Books, sample: Sample) -> Bool {
  is_reached = books.reaches(sample.source, @order)
  is_visible = books.disagree_on(@order, sample.papers)
  is_sampled = any item in sample.items { books.leads_to(sample.source, item, @order) }
  @was_sampled == is_sampled and match @verdict {
    :caught => findings.exposes(books, sample, @order)
    :not_sampled => is_reached and is_visible and not is_sampled
    :wrong_papers => is_reached and not is_visible
    :not_in_source => not is_reached
  }
}

// "Could have caught" means that the same test, on some one item, does expose the error.
pub proof fn could_have_caught(books: Books, sample: Sample, outcome: Outcome) {
  require outcome.is_true_of(books, sample) and outcome.verdict is :not_sampled

  claim not findings.exposes(books, sample, outcome.order)
  claim books.items(sample.source).find_where(item => item.order == outcome.order) is some(at)
    and findings.exposes(books, Sample { ..sample, items: [at + 1] }, outcome.order)
}

// "Couldn't have" means that no choice of items exposes it. If it isn't in the source, nor does any
// choice of papers.
pub proof fn could_not_have_caught(books: Books, sample: Sample, outcome: Outcome, other: Sample) {
  require outcome.is_true_of(books, sample) and other.source == sample.source
  require outcome.verdict is :not_in_source
    or (outcome.verdict is :wrong_papers and other.papers == sample.papers)

  claim not findings.exposes(books, other, outcome.order)
}

fn outcome(books: Books, sample: Sample, examined: [Examined], order: Int) -> Outcome {
  proved require findings.are_items_of(examined, books, sample)
  claim (result.verdict is :caught) == any it in examined { it.order == order and it.disagrees() }
  claim result.order == order and result.is_true_of(books, sample)

  verdict: Verdict = if examined.any(it => it.order == order and it.disagrees()) {
    :caught
  } else if books.numbers(sample.source, order).is_empty() {
    :not_in_source
  } else if books.evidence(order, sample.papers).disagrees() {
    :not_sampled
  } else {
    :wrong_papers
  }

  Outcome { order, was_sampled: examined.any(it => it.order == order), verdict }
}

// `outcomes` is left out until the papers arrive.
data TestReport {
  number: Int,
  source: Source,
  papers: List<Paper>,
  sample_size: Int,
  source_size: Int,
  minutes: Int,
  outcomes: List<Outcome>?,
}

// It has the test's own numbers and, once its papers have arrived, a true verdict on each error.
spec fn TestReport.is_true_of(
  self,
  duel: Duel,
  books: Books,
  planted: [Planted],
  now: Moment,
) -> Bool {
  duel.tests.get(@number - 1) is some(test)
    and @source == test.sample.source
    and @papers == test.sample.papers
    and @sample_size == test.sample.items.size
    and @source_size == books.items(test.sample.source).size
    and @minutes == test.minutes
    and (@outcomes is not none) == duel.has_arrived(test, now)
    and if @outcomes is some(outcomes) {
      outcomes.size == planted.size and every at, it in outcomes {
        it.order == planted[at].order and it.is_true_of(books, test.sample)
      }
    }
}

fn test_report(
  duel: Duel,
  books: Books,
  planted: [Planted],
  number: Int,
  now: Moment,
) -> TestReport {
  claim result.number == number and result.is_true_of(duel, books, planted, now)

  test = duel.tests[number - 1]
  arrived = findings.examined_by(duel, books, test, now)
  TestReport {
    number,
    source: test.sample.source,
    papers: test.sample.papers,
    sample_size: test.sample.items.size,
    source_size: books.items(test.sample.source).size,
    minutes: test.minutes,
    outcomes: arrived.map(examined => {
      planted.map(error => outcome(books, test.sample, examined, error.order))
    }),
  }
}

// `sources` are those that lead to the error, and `papers` those that would expose it alone.
data ErrorReport {
  order: Int,
  mistake: Mistake,
  effect: Money,
  was_found: Bool,
  sources: List<Source>,
  papers: List<Paper>,
}

// `off_by` is the estimate less the misstatement. Both it and the estimate are null until she gives
// one.
pub data Report {
  stage: Stage,
  booked_profit: Money,
  true_profit: Money,
  misstatement: Money,
  estimate: Money?,
  off_by: Money?,
  winner: Player?,
  why: Why?,
  found: Int,
  missed: Int,
  minutes_left: Int,
  errors: List<ErrorReport>,
  tests: List<TestReport>,
}

pub Report is Json { writes_null = true }

pub fn Report.new(duel: Duel, firm: Firm, now: Moment) -> Report {
  claim result.booked_profit == ledger.profit(Books(firm).entries, firm.year)
  claim result.true_profit == firm.honest_profit()
  claim result.misstatement == result.booked_profit - firm.honest_profit()
  claim result.estimate == duel.estimate and (result.off_by is none) == (duel.estimate is none)
  claim if duel.estimate is some(estimate) {
    result.off_by is some(off_by) and off_by == estimate - result.misstatement
  }

  claim result.why == scoring.decide(duel, firm, now) and result.winner == result.why?.winner
  claim result.stage == duel.saved_stage and result.minutes_left == duel.minutes_left()

  claim result.tests.size == duel.tests.size
  claim every at, test in result.tests {
    test.number == at + 1 and test.is_true_of(duel, Books(firm), firm.planted(), now)
  }

  claim result.errors.size == firm.errors.size
  claim every at, error in result.errors {
    Planted { order: error.order, mistake: error.mistake, effect: error.effect }
        == firm.planted()[at]
      and error.was_found == findings.is_discovered(duel, Books(firm), error.order, now)
      and (every source: Source {
        error.sources.has(source) == Books(firm).reaches(source, error.order)
      })
      and (every paper: Paper {
        error.papers.has(paper) == Books(firm).disagree_on(error.order, [paper])
      })
  }

  claim result.missed == result.errors.count(error => not error.was_found)
  claim result.found + result.missed == firm.errors.size

  (books, planted) = (Books(firm), firm.planted())
  found = findings.discoveries_so_far(duel, books, now)
  errors = planted.map((Planted { order, mistake, effect }) => ErrorReport {
    order,
    mistake,
    effect,
    was_found: found.has(order),
    sources: Source.all.filter(source => not books.numbers(source, order).is_empty()),
    papers: Paper.all.filter(paper => books.evidence(order, [paper]).disagrees()),
  })

  tests = List.filled_by(duel.tests.size, at => test_report(duel, books, planted, at + 1, now))
  (booked_profit, misstatement) = (ledger.profit(books.entries, firm.year), firm.misstatement())
  why = scoring.decide(duel, firm, now)
  Report {
    stage: duel.saved_stage,
    booked_profit,
    true_profit: booked_profit - misstatement,
    misstatement,
    estimate: duel.estimate,
    off_by: duel.estimate.map(estimate => estimate - misstatement),
    winner: why?.winner,
    why,
    found: errors.count(error => error.was_found),
    missed: errors.count(error => not error.was_found),
    minutes_left: duel.minutes_left(),
    errors,
    tests,
  }
}
