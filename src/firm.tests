import ./mistake { Booked, Counted, Priced }
import ./samples { on, small_firm }

fn effect(order: Int, mistake: Mistake) -> Money {
  var firm = small_firm()
  firm.plant(order, mistake)
  firm.misstatement()
}

test "each kind of error moves profit, and a purchase moves it the other way" {
  (order, sign) = each((1, 1), (2, -1))
  expect effect(order, :duplicate(on("2026-07-01"))) == Money.units(5010) * sign
  expect effect(order, :omitted) == Money.units(-5010) * sign
  expect effect(order, :wrong_amount(Booked { net: 51 })) == Money.units(90) * sign
  expect effect(order, :wrong_year(on("2027-01-31"))) == Money.units(-5010) * sign
  expect effect(order, :wrong_price(Priced { unit_price: 5 })) == Money.units(-10) * sign
  expect effect(order, :wrong_quantity(Counted { quantity: 11 })) == Money.units(501) * sign
}

expect effect(3, :fictitious(on("2026-01-01"))) == 50.1
expect effect(6, :wrong_year(on("2026-12-31"))) == 50.1

test "an error has to suit its deal" {
  expect effect(each(0, 8, Int.min_value()), :omitted) fails :no_such_order
  expect effect(1, :duplicate(on(each("2025-12-31", "2027-02-01")))) fails :outside_books
  expect effect(1, :fictitious(on("2026-07-01"))) fails :delivered
  expect effect(3, :omitted) fails :canceled
}

test "an error has to change the year's profit" {
  expect effect(1, :wrong_year(on("2026-12-31"))) fails :no_effect
  expect effect(1, :duplicate(on("2027-01-01"))) fails :no_effect
  expect effect(1, :wrong_amount(Booked { net: 50.1 })) fails :no_effect
  expect effect(6, :omitted) fails :no_effect
}

test "there are at most five errors, and each can be replaced or withdrawn" {
  var firm = small_firm()
  for order in [5, 1, 2, 4] { firm.plant(order, :omitted) }
  firm.plant(6, :wrong_year(on("2026-12-30")))
  expect firm.plant(3, :fictitious(on("2026-07-01"))) fails :too_many

  firm.plant(1, :duplicate(on("2026-07-01")))
  expect firm.withdraw(4) and not firm.withdraw(4)
  expect firm.file(4) == small_firm().file(4)
  firm.plant(3, :fictitious(on("2026-07-01")))
  expect firm.planted().map(error => error.order) == [1, 2, 3, 5, 6]
  expect firm.misstatement() == 150.3
}

test "the limit is the last refusal, and an error that's being replaced doesn't count" {
  var firm = small_firm()
  for order in [1, 2, 4, 5] { firm.plant(order, :omitted, limit: 200.4) }
  full = copy firm
  expect firm.plant(3, :fictitious(on("2026-07-01")), limit: 200.4) fails :over_limit
  expect firm.plant(1, :wrong_amount(Booked { net: 100.21 }), limit: 200.4) fails :over_limit
  expect firm.plant(6, :omitted, limit: 0) fails :no_effect
  expect firm.errors == full.errors

  firm.plant(1, :wrong_amount(Booked { net: 100.2 }), limit: 200.4)
  firm.plant(3, :fictitious(on("2026-07-01")), limit: 250.5)
  expect firm.gross_misstatement() == 250.5 and firm.misstatement() == 50.1
  expect firm.plant(6, :wrong_year(on("2026-12-30")), limit: 250.5) fails :too_many
}
