// A duel's own calendar.

pub const days = 7

// Planting ends with this day, if the books haven't been handed over by then.
pub const last_planting_day = 2

pub type Day = Int where 1 <= it <= days

// A trainer can shorten the day, to play a week in an afternoon.
pub type DaySeconds = Int where 1 <= it <= 86_400

// Moments stop at the end of their range, where one day couldn't be told from the next.
const year_10000 = Moment.from_seconds(253_402_300_800)

pub data Week { starts_at: Moment, day_seconds: DaySeconds } where starts_at < year_10000

pub fn Week.end_of(self, day: Day) -> Moment {
  @starts_at + Duration.from_seconds(@day_seconds * day)
}

// Any time before the start counts as day 1. Returns none once the week is over.
pub fn Week.day_at(self, now: Moment) -> Day? {
  claim if result is some(day) { now < @end_of(day) and (day == 1 or @end_of(day - 1) <= now) }
  claim (result is none) == (now >= @end_of(days))

  for day in 1..days + 1 {
    if now < @end_of(day) { return day }
  }

  none
}
