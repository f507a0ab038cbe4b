const start = Moment.from_seconds(1_800_000_000)

fn new_duel() -> Duel {
  seats = Seats { trainer: "tess", planter: "pia", auditor: "ada" }
  Duel(seats, 1, Week { starts_at: start, day_seconds: 86_400 })
}

test "a stage ends at its deadline exactly" {
  duel = new_duel()
  expect duel.stage_at(start + each(-1h, 48h - 1us)) == :planting
  expect duel.stage_at(start + each(48h, 168h - 1us)) == :fieldwork
  expect duel.stage_at(start + 168h) == :finished
}

test "setting the clock back doesn't reopen a stage" {
  var duel = new_duel()
  duel.catch_up(start + 48h)
  expect duel.hand_over(start) fails WrongStage { actual: :fieldwork, .. }
  duel.catch_up(start + 168h)
  expect duel.stage_at(start) == :finished
}
