// What makes a move fair, and what follows from that. `State.rules` refuses any other move.
import ./duel { Duel, Role, Seats }

pub fn is_unplayed(duel: Duel) -> Bool {
  duel.saved_stage is :planting and duel.tests.is_empty() and duel.estimate is none
}

// Whether the duel still knows of everyone who could have read the deals, or a test.
fn remembers_who_knows(was: Duel, duel: Duel) -> Bool {
  Seats { planter, auditor, .. } = was.seats
  duel.left_knowing_deals.has_all(was.left_knowing_deals)
    and duel.left_knowing_tests.has_all(was.left_knowing_tests)
    and (duel.seats.planter == planter or duel.left_knowing_deals.has(planter))
    and (duel.seats.auditor == auditor
      or duel.left_knowing_tests.has(auditor)
      or was.tests.is_empty())
}

// The trainer may change one player, and nothing of the play, until the duel is over.
fn is_fair_replacement(was: Duel, duel: Duel, role: Role?, now: Moment) -> Bool {
  may_replace = role == :trainer and was.stage_at(now) is not :finished
  keeps_a_player =
    duel.seats.planter == was.seats.planter or duel.seats.auditor == was.seats.auditor
  keeps_play = duel.saved_stage == was.saved_stage
    and duel.tests == was.tests
    and duel.estimate == was.estimate
  keeps_rest = duel.has_terms_of(was) and keeps_a_player and keeps_play
  may_replace and keeps_rest and remembers_who_knows(was, duel)
}

// A player's move or the clock's, which leaves everyone in their seats.
fn is_fair_play(was: Duel, duel: Duel, role: Role?, now: Moment) -> Bool {
  stage = was.stage_at(now)
  is_handover = role == :planter and stage is :planting and duel.saved_stage is :fieldwork
  is_auditing = role == :auditor and stage is :fieldwork and now >= was.week.starts_at
  is_estimate = is_auditing and duel.saved_stage is :finished and duel.estimate is not none

  fair_stage = duel.saved_stage == stage or is_handover or is_estimate
  fair_tests = duel.tests.first_items(was.tests.size) == was.tests
    and (duel.tests.size == was.tests.size or is_auditing)
  fair_estimate = duel.estimate == was.estimate or is_estimate
  same_people = duel.seats == was.seats
    and duel.left_knowing_deals == was.left_knowing_deals
    and duel.left_knowing_tests == was.left_knowing_tests
  duel.has_terms_of(was) and same_people and fair_stage and fair_tests and fair_estimate
}

// Whether someone in this role may turn one duel into the other.
pub fn is_fair_move(was: Duel, duel: Duel, role: Role?, now: Moment) -> Bool {
  is_fair_play(was, duel, role, now) or is_fair_replacement(was, duel, role, now)
}

// Whoever makes a fair move, and whatever the clock says, it undoes nothing. So the books stay
// handed over, and no test or estimate is taken back.
pub proof fn fair_moves_take_nothing_back(was: Duel, duel: Duel, role: Role?, now: Moment) {
  require is_fair_move(was, duel, role, now)

  claim Int(duel.saved_stage) >= Int(was.saved_stage)
  claim was.tests.is_prefix_of(duel.tests)
  claim if was.saved_stage is :finished { duel.tests == was.tests }
  claim if was.estimate is not none { duel.estimate == was.estimate }
}

// Nor does a fair move spend any hours, or end the duel, before its week has begun.
pub proof fn fair_moves_wait_for_the_start(was: Duel, duel: Duel, role: Role?, now: Moment) {
  require is_fair_move(was, duel, role, now) and now < was.week.starts_at

  claim duel.tests == was.tests and duel.estimate == was.estimate
  claim (duel.saved_stage is :finished) == (was.saved_stage is :finished)
}

// A seat changes hands only by the trainer's move, before the end, and the play stays as it was.
pub proof fn only_the_trainer_replaces(was: Duel, duel: Duel, role: Role?, now: Moment) {
  require is_fair_move(was, duel, role, now) and duel.seats != was.seats

  claim role == :trainer and duel.seats.trainer == was.seats.trainer
  claim was.saved_stage is not :finished and was.estimate is none and now < was.week.end_of(7)
  claim duel.tests == was.tests and duel.minutes_left() == was.minutes_left()
  claim duel.materiality == was.materiality and duel.estimate is none
  claim duel.week == was.week and duel.saved_stage == was.saved_stage
}

// Whoever was shown one side's secrets is never in the other seat, however many moves later.
pub proof fn secrets_never_change_sides(
  was: Duel,
  duel: Duel,
  role: Role?,
  now: Moment,
  member_id: Str,
) {
  require is_fair_move(was, duel, role, now)

  claim if was.has_shown_deals_to(member_id) {
    duel.has_shown_deals_to(member_id) and member_id != duel.seats.auditor
  }

  claim if was.has_shown_tests_to(member_id) {
    duel.has_shown_tests_to(member_id) and member_id != duel.seats.planter
  }
}
