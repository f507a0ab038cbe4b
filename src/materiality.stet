// How far profit has to be misstated before it matters.
import ./ledger { Money }

pub type Materiality = Money where 100 <= it <= 1_000_000
