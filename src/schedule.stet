// The auditor's schedule of differences: what each discovery does to profit, and what's untested.
part schedule_lemmas

import json { Json }
import ./books { Books }
import ./duel { Duel }
import ./findings { Examined }
import ./ledger { Money }
import ./materiality { is_material }
import ./measure

// `tests` are the numbers of those that exposed it. `effect` is null until she has seen a price.
pub data Difference { order: Int, tests: List<Int>, effect: Money? }
pub Difference is Json { writes_null = true }

// `arrived` is what each test has turned up. It isn't given the books, which would tell her more.
fn difference(arrived: [List<Examined>], order: Int, year: Int) -> Difference {
  tests = List.filled_by(arrived.size, at => at + 1).filter(number => {
    arrived[number - 1].any(it => it.order == order and it.disagrees())
  })

  // A test that exposed nothing may still have the price.
  found = arrived.filter_map(seen => seen.first_where(it => it.order == order)?.evidence)
  Difference { order, tests, effect: measure.effect(measure.pooled(found), year) }
}

spec fn is_tested(arrived: [List<Examined>], order: Int) -> Bool {
  any seen in arrived {
    any it in seen { it.order == order }
  }
}

// A test shows all the entries of each order that it leads to.
spec fn is_shown(books: Books, arrived: [List<Examined>], number: Int) -> Bool {
  books.order_of(:ledger, number) is some(order) and is_tested(arrived, order)
}

spec fn unshown_net(books: Books, arrived: [List<Examined>], number: Int) -> Money {
  entry = books.entries.get(number - 1) else return 0
  if entry.date.year == books.year and not is_shown(books, arrived, number) { entry.net } else { 0 }
}

fn untested(books: Books, arrived: [List<Examined>]) -> Money {
  claim result == range_list(0, books.entries.size).sum(at => unshown_net(books, arrived, at + 1))

  var total: Money = 0
  for at, entry in books.entries {
    invariant total == range_list(0, at).sum(done => unshown_net(books, arrived, done + 1))

    order = books.items(:ledger)[at].order
    was_shown = arrived.any(seen => seen.any(it => it.order == order))
    if entry.date.year == books.year and not was_shown { total += entry.net }
  }

  total
}

pub data Schedule {
  differences: List<Difference>,
  overstated: Money,
  understated: Money,
  net: Money,
  unmeasured: Int,
  is_material: Bool?,
  untested: Money,
}

pub Schedule is Json { writes_null = true }

pub fn Schedule.new(duel: Duel, books: Books, now: Moment) -> Schedule {
  arrived = findings.arrivals(duel, books, now)
  differences =
    findings.discoveries_in(arrived).map(order => difference(arrived, order, books.year))
  effects = differences.filter_map(it => it.effect)
  net = effects.sum()
  Schedule {
    differences,
    overstated: effects.filter(effect => effect > 0).sum(),
    understated: effects.filter(effect => effect < 0).sum(),
    net,
    unmeasured: differences.count(it => it.effect is none),
    is_material: duel.materiality.map(threshold => is_material(net, threshold)),
    untested: untested(books, arrived),
  }
}
