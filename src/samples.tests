// A small firm and a duel that the tests share.
import time { Date }
import ./duel { Duel, Hours, Seats }
import ./firm { Firm }
import ./ledger { Side }
import ./materiality { Materiality }
import ./mistake { Dated, Mistake }
import ./paperwork { Deal, Order }
import ./sampling { Sample }
import ./week { Week }

pub fn date(text: Str) -> Date { Date.parse(text) else panic("that's a date") }
pub fn on(text: Str) -> Dated { Dated { date: date(text) } }

fn deal(side: Side, party: Str, ordered: Str, delivered: Str?) -> Deal {
  order = Order { date: date(ordered), side, party, product: "Tea", quantity: 10, unit_price: 5.01 }
  Deal { order, delivered_on: delivered.map(text => date(text)) }
}

// Each order is for 50.10, and the true profit of 2026 is 100.20.
pub fn small_firm() -> Firm {
  Firm("Small", 2026, [
    deal(:sale, "One", "2026-03-02", "2026-03-09"),
    deal(:purchase, "Two", "2026-04-01", "2026-04-08"),
    deal(:sale, "Three", "2026-05-04", none),
    deal(:sale, "Four", "2026-06-01", "2026-06-02"),
    deal(:sale, "Five", "2026-12-21", "2026-12-31"),
    deal(:sale, "Six", "2026-12-28", "2027-01-01"),
    deal(:purchase, "Seven", "2027-01-05", "2027-01-12"),
  ])
}

// A try at planting an error in the small firm. Generated dates would seldom be inside its books,
// so `day` stands in for the error's own.
pub data Attempt { order: SmallOrder, mistake: Mistake, day: DayInBooks }
pub type SmallOrder = Int where 1 <= it <= 7
pub type DayInBooks = Int where 0 <= it <= 395

// The small firm with each of these errors that the rules allow.
pub fn planted(attempts: [Attempt]) -> Firm {
  var firm = small_firm()
  for attempt in attempts {
    dated = Dated { date: date("2026-01-01").plus_days(attempt.day) else panic("that's a date") }
    mistake: Mistake = match attempt.mistake {
      :duplicate(_) => :duplicate(dated)
      :wrong_year(_) => :wrong_year(dated)
      :fictitious(_) => :fictitious(dated)
      else => attempt.mistake
    }

    firm.plant(attempt.order, mistake) catch _ { continue }
  }

  firm
}

pub const start = Moment.from_seconds(1_800_000_000)

// A duel that Tess set up at `start`, for Pia to plant and Ada to audit.
pub fn new_duel(hours: Hours, materiality: Materiality? = none) -> Duel {
  seats = Seats { trainer: "tess", planter: "pia", auditor: "ada" }
  Duel(seats, hours, Week { starts_at: start, day_seconds: 86_400 }, materiality)
}

// A duel in which these samples were all requested on the first day.
pub fn tested(samples: [Sample], materiality: Materiality? = none) -> Duel {
  var duel = new_duel(168, materiality)
  duel.hand_over(start)
  for sample in samples { duel.request(sample, start) }
  duel
}
