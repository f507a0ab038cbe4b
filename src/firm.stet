// The truth about a duel's firm, which the auditor has to find out: its deals, and the errors that
// are planted in them.
part firm_lemmas

import time { Date }
import server/store
import ./ledger { Money }
import ./mistake { Mistake }
import ./paperwork { Deal, Paperwork }

// The year that's audited.
pub type Year = Int where 1 <= it <= 9_000

// The books run on through the next January, so that the end of the year can be tested.
pub fn first_day(year: Year) -> Date { Date { year, month: 1, day: 1 } }
pub fn last_day(year: Year) -> Date { Date { year: year + 1, month: 1, day: 31 } }

pub const max_errors = 5

// Orders are numbered from 1, by their place in `deals`. An order has at most one error, so its
// number also names that error, whichever paper gives it away.
pub type Firm {
  pub readonly name: Text,
  pub readonly year: Year,
  pub readonly deals: List<Deal>,
  pub readonly errors: Map<Int, Mistake> = Map(),
}
  claim @errors.size <= max_errors

pub Firm is store.Row

pub fn Firm.new(name: Str, year: Year, take deals: List<Deal>) -> Firm {
  Firm { name, year, deals }
}

// A firm starts with no errors, and `plant` and `withdraw`, which alone change them, keep this
// true.
pub spec fn Firm.errors_all_count(self) -> Bool {
  every order, mistake in @errors {
    @deals.get(order - 1) is some(deal) and mistake.counts_in(deal, @year)
  }
}

pub type PlantRefusal =
  | no_such_order
  | too_many
  | outside_books
  | delivered
  | canceled
  | no_effect
  | over_limit

// Plants an error in an order, in place of any that it had. `limit` is the most that the gross
// misstatement may come to.
pub fn Firm.plant(edit self, order: Int, mistake: Mistake, limit: Money? = none) {
  claim if fails { identical(self, old self) }
  claim if succeeds {
    @errors.get(order) == mistake and mistake.effect(@deals[order - 1], @year) != 0
  }

  claim identical(self, Firm { ..old self, errors: @errors })
  claim if (old self).errors_all_count() { @errors_all_count() }
  claim if succeeds and limit is some(most) { @gross_misstatement_spec() <= most }

  if not 1 <= order <= @deals.size { fail PlantRefusal.no_such_order }
  if @errors.size == max_errors and not @errors.has(order) { fail PlantRefusal.too_many }
  if mistake.date() is some(date) and not first_day(@year) <= date <= last_day(@year) {
    fail PlantRefusal.outside_books
  }

  deal = @deals[order - 1]
  match (mistake, deal.delivered_on) {
    (:fictitious(_), some(_)) => fail PlantRefusal.delivered
    (:fictitious(_), none) | (_, some(_)) => {}
    (_, none) => fail PlantRefusal.canceled
  }

  if mistake.effect(deal, @year) == 0 { fail PlantRefusal.no_effect }

  var replanted = copy self
  replanted.errors[order] = mistake
  if not replanted.is_within(limit) { fail PlantRefusal.over_limit }
  self = replanted
}

// Returns false if the order has no error.
pub fn Firm.withdraw(edit self, order: Int) -> Bool {
  claim identical(self, Firm { ..old self, errors: @errors })
  claim if (old self).errors_all_count() { @errors_all_count() }
  claim @gross_misstatement_spec() <= (old self).gross_misstatement_spec()

  @errors.swap_remove(order) is not none
}

// What's on file about an order, with its error if it has one.
pub fn Firm.file(self, order: Int) -> Paperwork {
  require 1 <= order <= @deals.size

  deal = @deals[order - 1]
  if @errors.get(order) is some(mistake) {
    mistake.applied_to(deal)
  } else {
    paperwork.honest(deal)
  }
}

pub data Planted { order: Int, mistake: Mistake, effect: Money }

// The errors, by order number.
pub fn Firm.planted(self) -> List<Planted> {
  claim result.size == @errors.size
  claim every error in result {
    1 <= error.order <= @deals.size
      and error.effect == @booked_gain(error.order) - @deals[error.order - 1].true_gain(@year)
  }

  claim every error in result { @errors.get(error.order) == error.mistake }
  claim every order, _ in @errors {
    any error in result { error.order == order }
  }

  claim every j in 0..result.size {
    every i in 0..j { result[i].order < result[j].order }
  }

  planted = @errors.map((order, mistake) => {
    Planted { order, mistake, effect: mistake.effect(@deals[order - 1], @year) }
  })

  planted.sorted_by(error => error.order)
}

// The year's profit by what really happened, whatever was planted.
pub spec fn Firm.honest_profit(self) -> Money { @deals.sum(deal => deal.true_gain(@year)) }

// What the entries that are filed under an order add to the year's profit.
pub spec fn Firm.booked_gain(self, order: Int) -> Money {
  if 1 <= order <= @deals.size { ledger.total_gain(@file(order).entries, @year) } else { 0 }
}

// The year's profit by the entries of every order.
pub spec fn Firm.booked_profit(self) -> Money {
  range_list(0, @deals.size).sum(at => @booked_gain(at + 1))
}

// How much an order's entries overstate what it really adds to the year's profit.
spec fn Firm.misstatement_in(self, order: Int) -> Money {
  deal = @deals.get(order - 1) else return 0
  @booked_gain(order) - deal.true_gain(@year)
}

// How much the books overstate the year's profit.
pub fn Firm.misstatement(self) -> Money {
  claim result == @booked_profit() - @honest_profit()

  planted = @planted()
  proof errors_add_up(self, planted, :with_sign, @deals.size)
  proof orders_add_up(self, @deals.size)
  planted.sum(error => error.effect)
}

// What `gross_misstatement` has to come to, going by every order's entries and not by the errors.
pub spec fn Firm.gross_misstatement_spec(self) -> Money {
  range_list(0, @deals.size).sum(at => ledger.size_of(@misstatement_in(at + 1)))
}

// The total of the effects' sizes, in which an overstatement and an understatement don't cancel.
pub fn Firm.gross_misstatement(self) -> Money {
  claim result == @gross_misstatement_spec()

  planted = @planted()
  proof errors_add_up(self, planted, :by_size, @deals.size)
  planted.sum(error => error.effect.abs())
}

pub fn Firm.is_within(self, limit: Money?) -> Bool {
  claim result == if limit is some(most) { @gross_misstatement_spec() <= most }

  most = limit else return true
  @gross_misstatement() <= most
}
