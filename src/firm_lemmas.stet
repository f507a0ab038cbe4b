// Why the errors' effects add up to the booked profit less the honest profit, and their sizes to
// all that's wrong with the orders.
part of firm

// What the errors in one order do to profit.
spec fn effect_on(planted: [Planted], order: Int) -> Money {
  planted.sum(error => if error.order == order { error.effect } else { 0 })
}

proof fn only_its_own_error_counts(planted: [Planted], order: Int) {
  require every j in 0..planted.size {
    every i in 0..j { planted[i].order < planted[j].order }
  }

  claim every error in planted {
    if error.order == order { effect_on(planted, order) == error.effect }
  }

  claim if every error in planted { error.order != order } { effect_on(planted, order) == 0 }

  if planted.size > 0 {
    only_its_own_error_counts(planted[..planted.size - 1], order)
  }
}

// The errors in the first `count` orders are all that's wrong with those orders' profit.
proof fn effects_add_up(firm: Firm, planted: [Planted], count: Int) {
  require 0 <= count <= firm.deals.size
  require every j in 0..planted.size {
    every i in 0..j { planted[i].order < planted[j].order }
  }

  require every order, _ in firm.errors {
    any error in planted { error.order == order }
  }

  require every error in planted {
    1 <= error.order <= firm.deals.size
      and error.effect
        == firm.booked_gain(error.order) - firm.deals[error.order - 1].true_gain(firm.year)
  }

  claim planted.sum(error => if error.order <= count { error.effect } else { 0 })
    == range_list(0, count).sum(at => firm.booked_gain(at + 1))
      - firm.deals[..count].sum(deal => deal.true_gain(firm.year))

  if count > 0 {
    effects_add_up(firm, planted, count - 1)
    only_its_own_error_counts(planted, count)
    prove effect_on(planted, count)
      == firm.booked_gain(count) - firm.deals[count - 1].true_gain(firm.year)
    prove planted.sum(error => if error.order <= count { error.effect } else { 0 })
      == planted.sum(error => if error.order <= count - 1 { error.effect } else { 0 })
        + effect_on(planted, count)
  }
}

spec fn size_on(planted: [Planted], order: Int) -> Money {
  planted.sum(error => if error.order == order { ledger.size_of(error.effect) } else { 0 })
}

proof fn only_its_own_size_counts(planted: [Planted], order: Int) {
  require every j in 0..planted.size {
    every i in 0..j { planted[i].order < planted[j].order }
  }

  claim every error in planted {
    if error.order == order { size_on(planted, order) == ledger.size_of(error.effect) }
  }

  claim if every error in planted { error.order != order } { size_on(planted, order) == 0 }

  if planted.size > 0 { only_its_own_size_counts(planted[..planted.size - 1], order) }
}

proof fn sizes_add_up(firm: Firm, planted: [Planted], count: Int) {
  require 0 <= count <= firm.deals.size
  require every j in 0..planted.size {
    every i in 0..j { planted[i].order < planted[j].order }
  }

  require every order, _ in firm.errors {
    any error in planted { error.order == order }
  }

  require every error in planted {
    1 <= error.order <= firm.deals.size
      and ledger.size_of(error.effect) == firm.wrong_by(error.order)
  }

  claim planted.sum(error => if error.order <= count { ledger.size_of(error.effect) } else { 0 })
    == range_list(0, count).sum(at => firm.wrong_by(at + 1))

  if count > 0 {
    sizes_add_up(firm, planted, count - 1)
    only_its_own_size_counts(planted, count)
    prove size_on(planted, count) == firm.wrong_by(count)
    prove planted.sum(error => if error.order <= count { ledger.size_of(error.effect) } else { 0 })
      == planted.sum(error => if error.order <= count - 1 {
        ledger.size_of(error.effect)
      } else {
        0
      }) + size_on(planted, count)
  }
}
