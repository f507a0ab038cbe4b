// The auditor's schedule of differences: what each discovery does to profit, and what's untested.
part schedule_lemmas

import json { Json }
import ./books { Books }
import ./duel { Duel }
import ./evidence { Evidence }
import ./findings { Examined }
import ./firm { Firm }
import ./ledger { Money }
import ./materiality { is_material }
import ./measure

// `tests` are the numbers of those that exposed it. `effect` is null until she has seen a price.
pub data Difference { order: Int, tests: List<Int>, effect: Money? }
pub Difference is Json { writes_null = true }

// A null effect adds nothing to the totals.
fn Difference.measured(self) -> Money { @effect else 0 }

// Whether some test has examined this order's own paper or its invoice.
spec fn has_price(arrived: [List<Examined>], order: Int) -> Bool {
  any seen in arrived {
    any it in seen { it.order == order and it.evidence.has_price() }
  }
}

// Whether it has the order's booked profit less its honest profit, or is waiting for a price.
spec fn Difference.is_true_of(self, firm: Firm, arrived: [List<Examined>]) -> Bool {
  deal = firm.deals.get(@order - 1) else return false
  is_unpriced = firm.errors.get(@order) == :omitted and not has_price(arrived, @order)
  match @effect {
    none => is_unpriced
    some(effect) =>
      not is_unpriced and effect == firm.booked_gain(@order) - deal.true_gain(firm.year)
  }
}

// Whether the tests found the firm's own papers for this order, and some of those disagree.
spec fn is_exposed_in(firm: Firm, arrived: [List<Examined>], order: Int) -> Bool {
  firm.errors.has(order)
    and 1 <= order <= firm.deals.size
    and (any seen in arrived { findings.has_exposed(seen, order) })
    and every seen in arrived {
      every it in seen {
        if it.order == order { it.evidence.is_from(firm.file(order)) }
      }
    }
}

// What each test found when it was led to this order.
fn evidence_on(arrived: [List<Examined>], order: Int) -> List<Evidence> {
  claim every found in result {
    any seen in arrived {
      any it in seen { it.order == order and it.evidence == found }
    }
  }

  claim every seen in arrived {
    every it in seen {
      if it.order == order { result.has(it.evidence) }
    }
  }

  arrived.flat_map(seen => seen.filter(it => it.order == order).map(it => it.evidence))
}

// `arrived` is what each test has turned up. It isn't given the books, which would tell her more.
fn difference(arrived: [List<Examined>], order: Int, year: Int) -> Difference {
  claim result.order == order
  claim every number: Int {
    result.tests.has(number)
      == (arrived.get(number - 1) is some(seen) and findings.has_exposed(seen, order))
  }

  claim every at in 1..result.tests.size { result.tests[at - 1] < result.tests[at] }
  claim every firm: Firm {
    if firm.year == year and firm.errors_all_count() and is_exposed_in(firm, arrived, order) {
      result.is_true_of(firm, arrived)
    }
  }

  tests = List.filled_by(arrived.size, at => at + 1).filter(number => {
    arrived[number - 1].any(it => it.order == order and it.disagrees())
  })

  // A test that exposed nothing may still have the price.
  seen = measure.pooled(evidence_on(arrived, order))
  prove seen.has_price() == has_price(arrived, order)
  prove every firm: Firm {
    if is_exposed_in(firm, arrived, order) { seen.is_from(firm.file(order)) and seen.disagrees() }
  }

  Difference { order, tests, effect: measure.effect(seen, year) }
}

spec fn is_tested(arrived: [List<Examined>], order: Int) -> Bool {
  any seen in arrived {
    any it in seen { it.order == order }
  }
}

// A test shows all the entries of each order that it leads to.
spec fn is_shown(books: Books, arrived: [List<Examined>], number: Int) -> Bool {
  books.order_of(:ledger, number) is some(order) and is_tested(arrived, order)
}

spec fn unshown_net(books: Books, arrived: [List<Examined>], number: Int) -> Money {
  entry = books.entries.get(number - 1) else return 0
  if entry.date.year == books.year and not is_shown(books, arrived, number) { entry.net } else { 0 }
}

fn untested(books: Books, arrived: [List<Examined>]) -> Money {
  claim result == range_list(0, books.entries.size).sum(at => unshown_net(books, arrived, at + 1))

  var total: Money = 0
  for at, entry in books.entries {
    order = books.items(:ledger)[at].order
    was_shown = arrived.any(seen => seen.any(it => it.order == order))
    if entry.date.year == books.year and not was_shown { total += entry.net }
  }

  total
}

pub data Schedule {
  differences: List<Difference>,
  overstated: Money,
  understated: Money,
  net: Money,
  unmeasured: Int,
  is_material: Bool?,
  untested: Money,
}

pub Schedule is Json { writes_null = true }

pub fn Schedule.new(duel: Duel, books: Books, now: Moment) -> Schedule {
  claim result.differences.map(line => line.order) == findings.discoveries_so_far(duel, books, now)
  claim every line in result.differences {
    every number: Int {
      line.tests.has(number)
        == (duel.tests.get(number - 1) is some(test)
          and duel.has_arrived(test, now)
          and findings.exposes(books, test.sample, line.order))
    }
  }

  claim every firm: Firm {
    if books.are_those_of(firm) and books.year == firm.year and firm.errors_all_count() {
      every line in result.differences {
        line.is_true_of(firm, findings.arrivals(duel, books, now))
      }
    }
  }

  claim result.net == result.differences.sum(line => line.effect else 0)
  claim result.overstated == result.differences.sum(line => max(line.effect else 0, 0))
  claim result.overstated + result.understated == result.net
  claim result.unmeasured == result.differences.count(line => line.effect is none)
  claim result.is_material == duel.materiality.map(it => ledger.size_of(result.net) >= it)
  claim result.untested == untested(books, findings.arrivals(duel, books, now))

  arrived = findings.arrivals(duel, books, now)
  differences =
    findings.disagreeing_orders(arrived).map(order => difference(arrived, order, books.year))
  net = differences.sum(line => line.measured())
  Schedule {
    differences,
    overstated: differences.sum(line => max(line.measured(), 0)),
    understated: differences.sum(line => min(line.measured(), 0)),
    net,
    unmeasured: differences.count(it => it.effect is none),
    is_material: duel.materiality.map(threshold => is_material(net, threshold)),
    untested: untested(books, arrived),
  }
}
