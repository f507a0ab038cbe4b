// The stored data, and the rules that every change to it has to pass.
import server/private_rows { Private, Reader }
import server/saved_state { Tx }
import server/store
import ./duel { Duel, Seats }
import ./fair_play { is_fair_move, is_unplayed }
import ./firm { Firm }
import ./materiality { planting_limit }

pub const max_duels_per_trainer = 500

pub data DuelIndexes { trainer: store.Index<Text>, seated: store.Index<Text>, deadline: store.Due }

pub DuelIndexes is store.Indexes<Text, Private<Duel>> {
  fn add_keys(edit self, _id: Text, stored: Private<Duel>) {
    duel = stored.read_for_index(@seated)
    Seats { trainer, planter, auditor } = duel.seats
    @deadline.add(duel.deadline(duel.saved_stage))
    @trainer.add(trainer)
    for member_id in [trainer, planter, auditor] { @seated.add(member_id) }
  }
}

// A row's key is its duel's id, and so is its owner. Looking inside one takes a `Reader` for that
// id, and a claim in main.stet lists the functions that may make one.
pub type State {
  pub duels: store.Table<Text, Private<Duel>, store.InMemory, DuelIndexes> = store.Table(),
  pub firms: store.Table<Text, Private<Firm>> = store.Table(),
}

pub State is store.Tables

pub const database = saved_state.Database<State>.new()

// The duel whose id the reader has, or none if there's no such duel.
pub fn State.open_duel(self, reader: Reader) -> Duel? {
  @duels.read(reader.owner, stored => {
    copy (stored.read(reader) else panic("a duel's row is owned by its id"))
  })
}

// The job that runs at a duel's deadline.
pub fn State.pass_deadline(edit self, edit tx: Tx, id: Str) {
  tx.allow_when_full()  // Reads wait for this, and they should go on when the disk is full.
  var duel = @open_duel(private_rows.read_as(id)) else panic("a row that's due is there")
  duel.catch_up(tx.now)
  @duels.put(id, Private(id, duel))
}

pub fn State.remove_duel(edit self, id: Str) {
  State { duels: _, firms: _ } = self  // A new table won't compile until it's listed here.
  @duels.remove(id)
  @firms.remove(id)
}

// A trainer's duels go with their account. A player's stay, as the other two still need them.
pub fn State.remove_member(edit self, edit tx: Tx, _member_id: Str) {
  for id in @duels.all_with_key(it => it.trainer, tx.user_id).keys() {
    invariant every key: Text {
      @duels.row(key) is none or identical(@duels.row(key), (old self).duels.row(key))
    }

    duel = @open_duel(private_rows.read_as(id)) else panic("a row that's in the index is there")
    if duel.seats.trainer != tx.user_id { panic("the index lists a duel under its own trainer") }
    @remove_duel(id)
  }
}

pub State is saved_state.Stored {
  keeps_members = true

  // This runs after every change, whichever route or job made it. If a rule is broken, nothing is
  // saved. Those with a `proved require` are also proved for every route and job.
  fn rules(before: State, after: State, edit tx: Tx) {
    State { duels, firms: _ } = after  // A new table won't compile until it's listed here.

    kept_fair_play = tx.keeps_rule(
      "a duel changes only by a fair move, or its trainer's hand",
      duels_change_fairly(before, after, tx.user_id, tx.now),
    )
    proved require kept_fair_play

    kept_together =
      tx.keeps_rule("a duel and its firm come and go together", rows_stay_together(before, after))
    proved require kept_together

    kept_books = tx.keeps_rule(
      "only the planter changes the books, and only before the handover",
      only_the_planter_plants(before, after, tx.user_id, tx.now),
    )
    proved require kept_books

    kept_limit = tx.keeps_rule(
      "the errors never go over the planter's limit",
      errors_stay_within_limit(before, after),
    )
    proved require kept_limit

    tx.guard_rule(
      "a trainer has at most 500 duels",
      duels.count_by(it => it.trainer, tx.user_id) <= max_duels_per_trainer,
      message: "You have too many duels. Delete an old one first.",
    )
  }
}

fn duels_change_fairly(before: State, after: State, user_id: Str, now: Moment) -> Bool {
  after.duels.all_changes(before.duels, (id, old_row, new_row) => {
    reader = private_rows.read_as(id)
    match (old_row?.read(reader), new_row?.read(reader)) {
      (none, some(duel)) => old_row is none and duel.seats.trainer == user_id and is_unplayed(duel)
      (some(duel), none) => new_row is none and duel.seats.trainer == user_id
      (some(was), some(duel)) => is_fair_move(was, duel, was.seats.role_of(user_id), now)
      (none, none) => false
    }
  })
}

fn rows_stay_together(before: State, after: State) -> Bool {
  after.duels.all_changes(before.duels, (id, _, _) => has_both_or_neither(before, after, id))
    and after.firms.all_changes(before.firms, (id, _, _) => has_both_or_neither(before, after, id))
}

// Whether a change that added or removed either of a duel's rows left it with both, or neither.
fn has_both_or_neither(before: State, after: State, id: Str) -> Bool {
  (has_duel, has_firm) = (after.duels.has(id), after.firms.has(id))
  has_duel == has_firm or (has_duel == before.duels.has(id) and has_firm == before.firms.has(id))
}

fn only_the_planter_plants(before: State, after: State, user_id: Str, now: Moment) -> Bool {
  all_firm_changes(before, after, change => match change {
    :added(firm) => firm.errors.is_empty()
    :edited(duel, was, firm) => {
      duel.seats.planter == user_id
        and duel.stage_at(now) is :planting
        and firm.name == was.name
        and firm.year == was.year
        and firm.deals == was.deals
    }
    :removed => true
    :misfiled => false
  })
}

// A firm starts with no errors, and its duel's materiality never changes, by the rules above.
// This is `inline` because the proof that `withdraw` keeps it isn't found through a call.
inline fn errors_stay_within_limit(before: State, after: State) -> Bool {
  all_firm_changes(before, after, change => {
    :edited(duel, was, firm) = change else return true
    limit = planting_limit(duel.materiality)
    firm.is_within(limit) or not was.is_within(limit)
  })
}

// What a change did to one firm. An edit has the firm's duel, as it was before.
type FirmChange =
  | added(read Firm)
  | edited(duel: read Duel, was: read Firm, firm: read Firm)
  | removed
  | misfiled  // It has no duel, or one of the rows has the wrong owner.

fn all_firm_changes(before: State, after: State, is_allowed: fn(FirmChange) -> Bool) -> Bool {
  after.firms.all_changes(before.firms, (id, old_row, new_row) => {
    if new_row is none { return is_allowed(:removed) }
    reader = private_rows.read_as(id)
    match (before.duels.get(id)?.read(reader), old_row?.read(reader), new_row?.read(reader)) {
      (_, none, some(firm)) if old_row is none => is_allowed(:added(firm))
      (some(duel), some(was), some(firm)) => is_allowed(:edited(duel, was, firm))
      _ => is_allowed(:misfiled)
    }
  })
}
