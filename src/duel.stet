// One duel: who plays it, and on what terms.

import server/store

pub type Role = trainer | planter | auditor

// Each seat holds a member's id.
pub data Seats { trainer: Text, planter: Text, auditor: Text }
  where trainer != planter and trainer != auditor and planter != auditor

// Returns none unless these are three different people.
pub fn Seats.for_members(trainer: Str, planter: Str, auditor: Str) -> Seats? {
  if trainer == planter or trainer == auditor or planter == auditor { return none }
  Seats { trainer, planter, auditor }
}

pub fn Seats.role_of(self, member_id: Str) -> Role? {
  claim (result == :trainer) == (member_id == @trainer)
  claim (result == :planter) == (member_id == @planter)
  claim (result == :auditor) == (member_id == @auditor)

  if member_id == @trainer { return :trainer }
  if member_id == @planter { return :planter }
  if member_id == @auditor { return :auditor }
  none
}

// The auditor's hours, which have to fit in the week.
pub type Hours = Int where 1 <= it <= 168

pub type Duel { pub readonly seats: Seats, pub readonly hours: Hours }
pub Duel is store.Row

pub fn Duel.new(take seats: Seats, hours: Hours) -> Duel { Duel { seats, hours } }
