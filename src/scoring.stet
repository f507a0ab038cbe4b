// Who won a duel, and why.
import ./books { Books }
import ./duel { Duel }
import ./findings
import ./firm { Firm }
import ./materiality { is_material }

pub type Winner = planter | auditor

pub table Why  | winner: Winner {
  no_estimate  | :planter
  too_far_off  | :planter
  no_evidence  | :planter
  close_enough | :auditor
}

// Returns none until the duel is over, and always if it has no materiality.
pub fn decide(duel: Duel, firm: Firm, now: Moment) -> Why? {
  if duel.saved_stage is not :finished { return none }
  threshold = try duel.materiality
  estimate = duel.estimate else return :no_estimate
  misstatement = firm.misstatement()
  if is_material(estimate - misstatement, threshold) { return :too_far_off }

  // A lucky guess isn't an audit.
  is_guess = is_material(misstatement, threshold)
    and findings.discoveries_so_far(duel, Books(firm), now).is_empty()
  if is_guess { :no_evidence } else { :close_enough }
}
