import ./samples { new_duel, start }

test "a stage ends at its deadline exactly" {
  duel = new_duel(1)
  expect duel.stage_at(start + each(-1h, 48h - 1us)) == :planting
  expect duel.stage_at(start + each(48h, 168h - 1us)) == :fieldwork
  expect duel.stage_at(start + 168h) == :finished
}

test "setting the clock back doesn't reopen a stage" {
  var duel = new_duel(1)
  duel.catch_up(start + 48h)
  expect duel.hand_over(start) fails :wrong_stage(:planting, :fieldwork)
  duel.catch_up(start + 168h)
  expect duel.stage_at(start) == :finished
}

// It takes ten minutes for each item.
fn invoices(count: Int) -> Sample {
  Sample { source: :invoices, items: List.filled_by(count, at => at + 1), papers: [:invoice] }
}

test "the hours can be spent to the last minute, and no further" {
  var duel = new_duel(1)
  expect duel.request(invoices(1), start) fails :wrong_stage(:fieldwork, :planting)
  duel.hand_over(start)
  duel.request(invoices(4), start)
  expect duel.request(invoices(3), start) fails :out_of_hours(30, 20)
  duel.request(invoices(2), start)
  expect duel.minutes_left() == 0
}

test "papers arrive as the next day begins, so none can be requested on the last" {
  var duel = new_duel(1)
  for hour in [48h, 72h - 1us, 72h, 144h - 1us] { duel.request(invoices(1), start + hour) }
  expect duel.tests.map(test => duel.arrival_of(test) - start) == [72h, 72h, 96h, 144h]
  expect duel.request(invoices(1), start + 144h) fails :last_day
}

test "a seat can be given to anyone who has no other, until the week ends" {
  var duel = new_duel(1)
  (seat, end) = (each(Player.all), start + 168h)
  other = if seat is :planter { "ada" } else { "pia" }
  expect duel.give_seat(seat, each("tess", other), start) fails :same_person
  expect duel.give_seat(seat, "bea", end) fails :over
  expect duel == new_duel(1)

  duel.give_seat(seat, "bea", each(start - 1h, end - 1us))
  expect duel.seats.holder(seat) == "bea" and duel.seats.role_of(other) is not none
  expect duel.saved_stage == :planting
}

test "a former planter may plant again, but never audit" {
  var duel = new_duel(1)
  for name in ["sam", "bea"] { duel.give_seat(:planter, name, start) }
  expect duel.give_seat(:auditor, each("pia", "sam"), start) fails :knows_secrets
  duel.give_seat(:planter, "pia", start)
  expect duel.give_seat(:auditor, "bea", start) fails :knows_secrets
}

test "a former auditor may plant only if she left before any test" {
  var duel = new_duel(1)
  duel.hand_over(start)
  duel.give_seat(:auditor, "bea", start)
  duel.request(invoices(1), start)

  // Sam makes no test, but could read Bea's.
  for name in ["sam", "tom"] { duel.give_seat(:auditor, name, start) }
  expect duel.give_seat(:planter, each("bea", "sam"), start) fails :knows_secrets
  duel.give_seat(:auditor, "bea", start)
  duel.give_seat(:planter, "ada", start)
  expect duel.seats == Seats { trainer: "tess", planter: "ada", auditor: "bea" }
}
