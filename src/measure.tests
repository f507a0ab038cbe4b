import ./evidence { Paper, gather }
import ./mistake { Booked, Counted, Mistake, Priced }
import ./samples { Attempt, on, planted, small_firm }

fn any_papers() -> List<Paper> { Paper.all.filter(_ => each(false, true)) }

// The papers of the first test expose the error, and those of the second may add to them.
fn expect_true_effects(firm: Firm, first: [Paper], second: [Paper]) {
  for error in firm.planted() {
    file = firm.file(error.order)
    if not gather(file, first).disagrees() { continue }
    seen = pooled([gather(file, second), gather(file, first)])
    expect seen == gather(file, first + second)

    has_price = error.mistake is not :omitted or (first + second).any(it => it != :delivery_note)
    expect effect(seen, firm.year) == if has_price { some(error.effect) } else { none }
  }
}

test "whichever papers expose an error give its effect, unless none has a price" {
  mistakes: List<Mistake> = [
    :omitted,
    :wrong_amount(Booked { net: 50.09 }),
    :wrong_price(Priced { unit_price: 6 }),
    :wrong_quantity(Counted { quantity: 9 }),
  ]

  // These are before every order, between an order and its delivery, and either side of New Year.
  dated = ["2026-01-01", "2026-12-29", "2026-12-31", "2027-01-01", "2027-01-31"].flat_map(day => {
    [Mistake.duplicate(on(day)), :wrong_year(on(day)), :fictitious(on(day))]
  })

  (first, second) = (any_papers(), any_papers())
  for order in 1..=7 {
    for mistake in mistakes + dated {
      var firm = small_firm()
      firm.plant(order, mistake) catch _ { continue }
      expect_true_effects(firm, first, second)
    }
  }
}

test "so they do at any amount and on any day" (
  attempts: List<Attempt>,
  first: List<Paper>,
  second: List<Paper>,
) {
  expect_true_effects(planted(attempts), first, second)
}
