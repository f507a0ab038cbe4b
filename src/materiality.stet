// How far profit has to be misstated before it matters.
import ./ledger { Money }

pub type Materiality = Money where 100 <= it <= 1_000_000

pub fn is_material(amount: Money, materiality: Materiality) -> Bool { amount.abs() >= materiality }

// The most that the sizes of the planted effects may total.
pub fn planting_limit(materiality: Materiality?) -> Money? { materiality.map(it => it * 3) }
