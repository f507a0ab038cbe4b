// Why a total over the planted errors is the same as one over all the orders.
part of firm

// The misstatement adds up the effects as they are, and the gross misstatement adds up their sizes.
type Counting = with_sign | by_size

spec fn counted(effect: Money, how: Counting) -> Money {
  if how is :by_size { ledger.size_of(effect) } else { effect }
}

// What the errors in one order add to the total.
spec fn total_in(planted: [Planted], how: Counting, order: Int) -> Money {
  planted.sum(error => if error.order == order { counted(error.effect, how) } else { 0 })
}

// The same for the first `count` orders.
spec fn total_up_to(planted: [Planted], how: Counting, count: Int) -> Money {
  planted.sum(error => if error.order <= count { counted(error.effect, how) } else { 0 })
}

proof fn only_its_own_error_counts(planted: [Planted], how: Counting, order: Int) {
  require every j in 0..planted.size {
    every i in 0..j { planted[i].order < planted[j].order }
  }

  claim every error in planted {
    if error.order == order { total_in(planted, how, order) == counted(error.effect, how) }
  }

  claim if every error in planted { error.order != order } { total_in(planted, how, order) == 0 }

  if planted.size > 0 {
    only_its_own_error_counts(planted[..planted.size - 1], how, order)
  }
}

// The errors in the first `count` orders are all that's wrong with those orders' profit.
proof fn errors_add_up(firm: Firm, planted: [Planted], how: Counting, count: Int) {
  require 0 <= count <= firm.deals.size
  require every j in 0..planted.size {
    every i in 0..j { planted[i].order < planted[j].order }
  }

  require every order, _ in firm.errors {
    any error in planted { error.order == order }
  }

  require every error in planted {
    1 <= error.order <= firm.deals.size and error.effect == firm.misstatement_in(error.order)
  }

  claim total_up_to(planted, how, count)
    == range_list(0, count).sum(at => counted(firm.misstatement_in(at + 1), how))

  if count > 0 {
    errors_add_up(firm, planted, how, count - 1)
    only_its_own_error_counts(planted, how, count)
    prove total_in(planted, how, count) == counted(firm.misstatement_in(count), how)
    prove total_up_to(planted, how, count)
      == total_up_to(planted, how, count - 1) + total_in(planted, how, count)
  }
}

// With their signs, the orders' misstatements come to the booked profit less the honest profit.
proof fn orders_add_up(firm: Firm, count: Int) {
  require 0 <= count <= firm.deals.size

  claim range_list(0, count).sum(at => counted(firm.misstatement_in(at + 1), :with_sign))
    == range_list(0, count).sum(at => firm.booked_gain(at + 1))
      - firm.deals[..count].sum(deal => deal.true_gain(firm.year))

  if count > 0 { orders_add_up(firm, count - 1) }
}
