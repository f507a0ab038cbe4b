// Who won a duel, and why.
import ./books { Books }
import ./duel { Duel, Player }
import ./findings
import ./firm { Firm }
import ./ledger { size_of }
import ./materiality { is_material }

pub table Why  | winner: Player {
  no_estimate  | :planter
  too_far_off  | :planter
  no_evidence  | :planter
  close_enough | :auditor
}

// Returns none until the duel is over, and always if it has no materiality.
pub fn decide(duel: Duel, firm: Firm, now: Moment) -> Why? {
  claim (result is not none) == (duel.saved_stage is :finished and duel.materiality is not none)
  claim if result is some(why) and duel.materiality is some(material) {
    if duel.estimate is some(guess) {
      truth = firm.booked_profit() - firm.honest_profit()
      is_close = size_of(guess - truth) < material
      is_backed =
        size_of(truth) < material or findings.discoveries_so_far(duel, Books(firm), now).size > 0
      why is not :no_estimate
        and (why is :too_far_off) == not is_close
        and (why.winner is :auditor) == (is_close and is_backed)
        and (why is :close_enough) == (is_close and is_backed)
    } else {
      why is :no_estimate and why.winner is :planter
    }
  }

  if duel.saved_stage is not :finished { return none }
  threshold = try duel.materiality
  estimate = duel.estimate else return :no_estimate
  misstatement = firm.misstatement()
  if is_material(estimate - misstatement, threshold) { return :too_far_off }

  // A lucky guess isn't an audit.
  is_guess = is_material(misstatement, threshold)
    and findings.discoveries_so_far(duel, Books(firm), now).is_empty()
  if is_guess { :no_evidence } else { :close_enough }
}

// An auditor who gets the misstatement exactly, and has found an error if there was any, never
// loses.
pub proof fn a_perfect_audit_never_loses(duel: Duel, firm: Firm, now: Moment) {
  claim if duel.estimate == firm.misstatement()
      and (firm.errors.is_empty() or findings.discoveries_so_far(duel, Books(firm), now).size > 0) {
    decide(duel, firm, now)?.winner != :planter
  }
}
