// These tests break each rule in `State.rules` on purpose. The routes never do, so nothing else
// would notice if a rule were weakened or removed.
import error
import system { FakeDisk }
import server/rules
import ./duel { Player }
import ./mistake { Booked }
import ./sampling { Sample }
import ./samples { small_firm, start, tested }
import ./week { Week }

// Returns whether the rules let `user_id` make this edit, starting from a State with the duel "d",
// which Tess set up for Pia to plant and Ada to audit.
fn is_allowed(user_id: Str, now: Moment = start, make_edit: fn(edit State)) -> Bool {
  var before = State {}
  add_duel(edit before, "d", "tess")
  var after = copy before, tx = saved_state.fake_tx(user_id, now)
  make_edit(edit after)
  saved_state.run_rules(before, after, edit tx)
  tx.broken_rule is none
}

fn add_duel(edit state: State, id: Str, trainer: Str) {
  seats = Seats { trainer, planter: "pia", auditor: "ada" }
  week = Week { starts_at: start, day_seconds: 86_400 }
  state.duels.put(id, Private(id, Duel(seats, 30, week, materiality: 100)))
  state.firms.put(id, Private(id, small_firm()))
}

fn edit_duel(edit state: State, make_edit: fn(edit Duel)) {
  stored = state.duels.get("d") else panic("it was added")
  var duel: Duel = stored.read(private_rows.read_as("d")) else panic("that's its owner")
  make_edit(edit duel)
  state.duels.put("d", Private("d", duel))
}

fn may_move(user_id: Str, now: Moment = start, make_edit: fn(edit Duel)) -> Bool {
  is_allowed(user_id, now, state => edit_duel(edit state, make_edit))
}

fn one_invoice(item: Int) -> Sample {
  Sample { source: :invoices, items: [item], papers: [:invoice] }
}

test "only the auditor adds a test, and she can't take one back" {
  (user, now) = (each("tess", "pia", "ada", ""), start + 48h)
  expect may_move(user, now, duel => duel.request(one_invoice(1), now)) == (user == "ada")

  expect not is_fair_move(tested([one_invoice(1)]), tested([one_invoice(2)]), :auditor, now)
}

test "only the auditor estimates, and only once" {
  (user, now) = (each("tess", "pia", "ada", ""), start + 48h)
  expect may_move(user, now, duel => duel.submit(1, now)) == (user == "ada")

  var first = tested([]), second = tested([])
  first.submit(1, now)
  second.submit(2, now)
  expect not is_fair_move(first, second, :auditor, now)
}

test "the auditor can't add a test or an estimate before the start" {
  var estimated = tested([])
  estimated.submit(1, start)
  (moved, now) = (each(tested([one_invoice(1)]), estimated), each(start - 1us, start))
  expect is_fair_move(tested([]), moved, :auditor, now) == (now == start)
}

test "only the planter hands over, and nobody hurries the clock or changes the terms" {
  user = each("tess", "pia", "ada", "")
  expect may_move(user, duel => duel.hand_over(start)) == (user == "pia")
  expect not may_move(user, duel => duel.catch_up(start + 168h))
  expect not may_move(user, duel => duel = Duel(duel.seats, 31, duel.week, duel.materiality))
  expect not may_move(user, duel => duel = Duel(duel.seats, duel.hours, duel.week, 200))
  expect not may_move(user, duel => duel = Duel(duel.seats, duel.hours, duel.week, none))
}

test "only the trainer gives a seat to someone, and never once the duel is over" {
  (user, now) = (each("tess", "pia", "ada", "bea", ""), start + each(-1h, 168h - 1us, 168h))
  expect may_move(user, now, duel => duel.give_seat(each(Player.all), "bea", start))
    == (user == "tess" and now < start + 168h)
}

test "a replacement changes one seat, and nothing else" {
  expect not may_move("tess", duel => {
    duel.give_seat(:auditor, "bea", start)
    match each(0..4) {
      0 => duel.give_seat(:planter, "sam", start)
      1 => duel.hand_over(start)
      2 => duel = Duel(duel.seats, 31, duel.week, duel.materiality)
      else => duel = Duel(Seats { ..duel.seats, trainer: "tom" }, 30, duel.week, duel.materiality)
    }
  })

  var cleared = tested([])
  cleared.give_seat(:auditor, "bea", start)
  expect is_fair_move(tested([]), cleared, :trainer, start)
  expect not is_fair_move(tested([one_invoice(1)]), cleared, :trainer, start)
}

test "no move forgets who left knowing a secret" {
  (seat, sample) = (each(Player.all), one_invoice(1))
  was = tested([sample])
  var replaced = copy was
  replaced.give_seat(seat, "bea", start)

  // This is the same duel, as if Bea had played from the start.
  var forgetful = Duel(replaced.seats, was.hours, was.week)
  forgetful.hand_over(start)
  forgetful.request(sample, start)
  expect is_fair_move(was, replaced, :trainer, start)
  expect not is_fair_move(each(was, replaced), forgetful, :trainer, start)
}

test "only its trainer sets up or deletes a duel" {
  expect is_allowed("tess", state => add_duel(edit state, "e", "tess"))
  expect not is_allowed("pia", state => add_duel(edit state, "e", "tess"))
  expect is_allowed("tess", state => state.remove_duel("d"))
  expect not is_allowed("ada", state => state.remove_duel("d"))
}

test "a trainer can't set up a duel with the players' moves already made" {
  var firm = small_firm()
  firm.plant(1, :omitted)
  expect not is_allowed("tess", state => {
    add_duel(edit state, "e", "tess")
    state.firms.put("e", Private("e", firm))
  })

  expect not is_allowed("tess", state => {
    add_duel(edit state, "e", "tess")
    state.duels.put("e", Private("e", each(tested([]), tested([one_invoice(1)]))))
  })
}

test "a duel and its firm come and go together" {
  expect not is_allowed("tess", state => state.duels.remove("d"))
  expect not is_allowed("tess", state => state.firms.remove("d"))
}

test "only the planter changes the books, and only before the handover" {
  var firm = small_firm()
  firm.plant(1, :omitted)
  (user, now) = (each("tess", "pia", "ada", ""), start + each(47h, 48h))
  expect is_allowed(user, now, state => state.firms.put("d", Private("d", firm)))
    == (user == "pia" and now < start + 48h)
  expect not is_allowed(user, state => state.firms.put("d", Private("d", Firm("Small", 2026, []))))
}

test "the errors can't go over three times materiality, even if they cancel out" {
  var firm = small_firm()
  firm.plant(1, :wrong_amount(Booked { net: 200.1 }))
  firm.plant(2, :wrong_amount(Booked { net: each(200.1, 200.11) }))
  expect is_allowed("pia", state => state.firms.put("d", Private("d", firm)))
    == (firm.misstatement() == 0)
}

test "an early handover closes the books too, and can't be undone" {
  var before = State {}, firm = small_firm()
  add_duel(edit before, "d", "tess")
  var reopened = copy before
  edit_duel(edit before, duel => duel.hand_over(start))
  var replanted = copy before, tx = saved_state.fake_tx("pia", start)
  firm.plant(1, :omitted)
  replanted.firms.put("d", Private("d", firm))
  saved_state.run_rules(before, each(reopened, replanted), edit tx)
  expect tx.broken_rule is not none
}

test "a trainer has at most 500 duels" {
  expect is_allowed("tess", state => for i in 1..500 { add_duel(edit state, "{i}", "tess") })
  expect not is_allowed("tess", state => for i in 1..501 { add_duel(edit state, "{i}", "tess") })
}

test "a removed trainer's duels are deleted, and a removed player's aren't" {
  var state = State {}
  for trainer in ["tess", "tom"] { add_duel(edit state, trainer, trainer) }
  for member in ["tess", "pia"] {
    var tx = saved_state.fake_tx(member, Moment.epoch())
    state.remove_member(edit tx, member)
  }

  expect state.duels.all().keys() == ["tom"] and state.firms.all().keys() == ["tom"]
}

// A scene's full disk refuses even the store's reserve, so this has a disk that only runs out.
test "a deadline is saved when the disk has no room for another duel"
    with Fs, Disk, FileInfo, FileControl = FakeDisk.new() {
  with saved_state.Store = database.open() {
    database.change(rules.no_caller(), (state, _) => add_duel(edit state, "d", ""))
    expect Clock.now() >= start + 168h
    Disk.free_bytes = 0
    expect database.change(rules.no_caller(), (state, _) => {
      for i in 1..500 { add_duel(edit state, "{i}", "") }
    }) fails error.Error { status: 507, .. }

    database.change(rules.no_caller(), (state, tx) => state.pass_deadline(edit tx, "d"))
    saved = database.state().duels.get("d")
    expect saved?.read(private_rows.read_as("d"))?.saved_stage == :finished
  }
}
