// One duel: who plays it, on what terms, and how far it has got.

import json { Json }
import server/store
import ./ledger { Money }
import ./materiality { Materiality }
import ./sampling { Sample, Test }
import ./week { Week }

pub type Role = trainer | planter | auditor

// The two sides. Either may win, and either seat can change hands.
pub type Player = planter | auditor
pub Player is Json

// Each seat holds a member's id.
pub data Seats { trainer: Text, planter: Text, auditor: Text }
  where trainer != planter and trainer != auditor and planter != auditor

// Returns none unless these are three different people.
pub fn Seats.for_members(trainer: Str, planter: Str, auditor: Str) -> Seats? {
  claim if result is some(seats) {
    seats.trainer == trainer and seats.planter == planter and seats.auditor == auditor
  }

  if trainer == planter or trainer == auditor or planter == auditor { return none }
  Seats { trainer, planter, auditor }
}

pub fn Seats.role_of(self, member_id: Str) -> Role? {
  claim (result == :trainer) == (member_id == @trainer)
  claim (result == :planter) == (member_id == @planter)
  claim (result == :auditor) == (member_id == @auditor)

  if member_id == @trainer { return :trainer }
  if member_id == @planter { return :planter }
  if member_id == @auditor { return :auditor }
  none
}

pub fn Seats.holder(self, seat: Player) -> Str {
  claim @role_of(result) == if seat is :planter { Role.planter } else { Role.auditor }

  match seat {
    :planter => @planter
    :auditor => @auditor
  }
}

// The auditor's hours, which have to fit in the week.
pub type Hours = Int where 1 <= it <= 168

// How much the auditor thinks that profit is overstated. No errors could come to more than this.
pub type Estimate = Money where -1_000_000_000 <= it <= 1_000_000_000

// In the order that they come.
pub type Stage = planting | fieldwork | finished

pub type Duel {
  pub readonly seats: Seats,
  pub readonly hours: Hours,
  pub readonly week: Week,
  pub readonly materiality: Materiality? = none,  // Without it, there's no limit and no winner.

  // Reads go by this. A deadline may have passed since it was saved, so a move asks `stage_at`.
  pub readonly saved_stage: Stage = :planting,
  pub readonly tests: List<Test> = [],
  pub readonly estimate: Estimate? = none,

  // Those who left a seat knowing its secrets. An auditor has none until there's a test.
  pub readonly left_knowing_deals: Set<Text> = Set(),
  pub readonly left_knowing_tests: Set<Text> = Set(),
}
  claim @tests.sum(test => test.minutes) <= @hours * 60
  claim @estimate is none or @saved_stage is :finished
  claim not @left_knowing_deals.has(@seats.auditor) and not @left_knowing_tests.has(@seats.planter)

pub Duel is store.Row

pub fn Duel.new(
  take seats: Seats,
  hours: Hours,
  week: Week,
  materiality: Materiality? = none,
) -> Duel {
  Duel { seats, hours, week, materiality }
}

// Whether two duels have the same trainer and terms, none of which ever changes.
pub fn Duel.has_terms_of(self, other: Duel) -> Bool {
  @seats.trainer == other.seats.trainer
    and @hours == other.hours
    and @week == other.week
    and @materiality == other.materiality
}

pub fn Duel.stage_at(self, now: Moment) -> Stage {
  claim Int(result) >= Int(@saved_stage)
  claim (result is :planting) == (@saved_stage is :planting and now < @week.end_of(2))
  claim (result is :finished) == (@saved_stage is :finished or now >= @week.end_of(7))

  if now >= @week.end_of(week.days) { return :finished }
  is_overdue = @saved_stage is :planting and now >= @week.end_of(week.last_planting_day)
  if is_overdue { :fieldwork } else { @saved_stage }
}

// When the clock will end this stage, if a player hasn't.
pub fn Duel.deadline(self, stage: Stage) -> Moment? {
  match stage {
    :planting => @week.end_of(week.last_planting_day)
    :fieldwork => @week.end_of(week.days)
    :finished => none
  }
}

// Saves what the clock has done, so that setting it back can't reopen a stage.
pub fn Duel.catch_up(edit self, now: Moment) { @saved_stage = @stage_at(now) }

pub type MoveRefusal =
  | wrong_stage(needed: Stage, actual: Stage)
  | not_started
  | last_day
  | out_of_hours(needed: Int, left: Int)
  | papers_on_their_way

pub fn Duel.must_be_in(self, needed: Stage, now: Moment) {
  actual = @stage_at(now)
  if actual != needed { fail MoveRefusal.wrong_stage(needed, actual) }
}

// The books may be handed over early, but the auditor's moves wait for the week to begin.
fn Duel.must_be_open_for_fieldwork(self, now: Moment) {
  @must_be_in(:fieldwork, now)
  if now < @week.starts_at { fail MoveRefusal.not_started }
}

pub fn Duel.hand_over(edit self, now: Moment) {
  @must_be_in(:planting, now)
  @saved_stage = :fieldwork
}

pub fn Duel.minutes_left(self) -> Int { @hours * 60 - @tests.sum(test => test.minutes) }

// Pays for a sample, whose papers will arrive the next day.
pub fn Duel.request(edit self, sample: Sample, now: Moment) {
  claim succeeds
    == ((old self).stage_at(now) is :fieldwork
      and @week.starts_at <= now < @week.end_of(week.days - 1)
      and sample.minutes() <= (old self).minutes_left())
  claim if fails { identical(self, old self) }
  claim if succeeds {
    @tests.last() is some(test)
      and @tests == old @tests + [test]
      and test.sample == sample
      and test.minutes == sample.minutes()
      and @week.day_at(now) == test.day
      and @arrival_of(test) == @week.end_of(test.day)
      and now < @arrival_of(test) < @week.end_of(week.days)
  }

  // She never waits more than one of the duel's days for what she has paid for.
  claim if succeeds {
    @tests.last() is some(test) and @arrival_of(test) - now <= @week.day_seconds * 1s
  }

  @must_be_open_for_fieldwork(now)
  day = @week.day_at(now) else panic("fieldwork ends with the week")
  if day == week.days { fail MoveRefusal.last_day }
  (minutes, left) = (sample.minutes(), @minutes_left())
  if minutes > left { fail MoveRefusal.out_of_hours(minutes, left) }

  @saved_stage = :fieldwork
  @tests.push(Test { sample, day, minutes })
}

pub fn Duel.arrival_of(self, test: Test) -> Moment { @week.end_of(test.day) }

pub fn Duel.has_arrived(self, test: Test, now: Moment) -> Bool {
  now >= @arrival_of(test) or @saved_stage is :finished
}

// Ends the duel. She has to wait for her papers, or they'd count as found without her seeing them.
pub fn Duel.submit(edit self, estimate: Estimate, now: Moment) {
  claim succeeds
    == ((old self).stage_at(now) is :fieldwork
      and now >= @week.starts_at
      and every test in @tests { now >= @arrival_of(test) })
  claim if fails { identical(self, old self) }
  claim if succeeds { @estimate == estimate and @saved_stage is :finished }

  @must_be_open_for_fieldwork(now)
  if not @tests.all(test => @has_arrived(test, now)) { fail MoveRefusal.papers_on_their_way }
  @estimate = estimate
  @saved_stage = :finished
}

// Whether a member could have read the real deals and the errors, as a planter of this duel.
pub spec fn Duel.has_shown_deals_to(self, member_id: Str) -> Bool {
  member_id == @seats.planter or @left_knowing_deals.has(member_id)
}

// Whether a member could have read a test, as an auditor of this duel.
pub spec fn Duel.has_shown_tests_to(self, member_id: Str) -> Bool {
  (member_id == @seats.auditor and not @tests.is_empty()) or @left_knowing_tests.has(member_id)
}

pub type SeatRefusal = over | same_person | knows_secrets

pub fn Duel.must_not_be_over(self, now: Moment) {
  if @stage_at(now) is :finished { fail SeatRefusal.over }
}

// The newcomer takes over the seat as it stands. Nobody may bring the other side's secrets to it.
pub fn Duel.give_seat(edit self, seat: Player, member_id: Str, now: Moment) {
  claim succeeds
    == ((old self).stage_at(now) is not :finished and member_id != @seats.trainer and match seat {
      :planter => member_id != @seats.auditor and not (old self).has_shown_tests_to(member_id)
      :auditor => not (old self).has_shown_deals_to(member_id)
    })

  claim if fails or member_id == (old self).seats.holder(seat) { identical(self, old self) }
  claim if succeeds { @seats.holder(seat) == member_id }
  claim every other: Player {
    if other != seat { @seats.holder(other) == (old self).seats.holder(other) }
  }

  // Nobody is turned away for a secret that they were never shown.
  claim every other: Text {
    if other != member_id {
      @has_shown_deals_to(other) == (old self).has_shown_deals_to(other)
        and @has_shown_tests_to(other) == (old self).has_shown_tests_to(other)
    }
  }

  @must_not_be_over(now)
  Seats { trainer, planter, auditor } = @seats
  if member_id == @seats.holder(seat) { return }

  match seat {
    :planter => {
      seats = Seats.for_members(trainer, member_id, auditor) else fail SeatRefusal.same_person
      if @left_knowing_tests.has(member_id) { fail SeatRefusal.knows_secrets }
      @left_knowing_deals.add(planter)
      @seats = seats
    }
    :auditor => {
      seats = Seats.for_members(trainer, planter, member_id) else fail SeatRefusal.same_person
      if @left_knowing_deals.has(member_id) { fail SeatRefusal.knows_secrets }
      if not @tests.is_empty() { @left_knowing_tests.add(auditor) }
      @seats = seats
    }
  }
}
