// The truth about a duel's firm, which the auditor has to find out.
import time { Date }
import server/store
import ./paperwork { Deal }

// The year that's audited.
pub type Year = Int where 1 <= it <= 9_000

// The books run on through the next January, so that the end of the year can be tested.
pub fn first_day(year: Year) -> Date { Date { year, month: 1, day: 1 } }
pub fn last_day(year: Year) -> Date { Date { year: year + 1, month: 1, day: 31 } }

// Orders are numbered from 1, by their place in `deals`.
pub type Firm { pub readonly name: Text, pub readonly year: Year, pub readonly deals: List<Deal> }
pub Firm is store.Row

pub fn Firm.new(name: Str, year: Year, take deals: List<Deal>) -> Firm {
  Firm { name, year, deals }
}
