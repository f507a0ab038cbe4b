// Who may do what. Handlers look inside rows only through these functions, and don't test the
// caller themselves.
import error
import server/http { Request, Response, SignedIn }
import server/private_rows { Private, Reader }
import server/saved_state
import ./books { Books }
import ./duel { Duel, Role, Stage }
import ./firm { Firm }
import ./refusals
import ./state { database, State }

// Someone who has a seat in a duel, that duel as it's stored, and when they're asking.
pub check Viewer {
  reader: Reader,
  pub readonly role: Role,
  pub readonly duel: Duel,
  pub readonly now: Moment,
}

// Whether the store has this duel under the id, and this firm.
pub spec fn has_duel(state: State, id: Str, duel: Duel) -> Bool {
  opaque

  state.duels.row(id) is some(stored) and identical(stored, Private(id, duel))
}

pub spec fn has_firm(state: State, id: Str, firm: Firm) -> Bool {
  opaque

  state.firms.row(id) is some(stored) and identical(stored, Private(id, firm))
}

// Anyone else gets 404, as if the duel didn't exist.
pub fn viewer_for(state: State, member_id: Str, duel_id: Str, now: Moment) -> Viewer {
  claim if succeeds {
    result.reader.owner == duel_id and result.duel.seats.role_of(member_id) == result.role
  }

  claim every saved: Duel {
    if has_duel(state, duel_id, saved) {
      if saved.seats.role_of(member_id) is none {
        fails
      } else {
        succeeds and identical(result.duel, saved) and result.now == now
      }
    }
  }

  error.found(find_viewer(state, member_id, duel_id, now))
}

// Returns none if there's no such duel, or the member has no seat in it.
fn find_viewer(state: State, member_id: Str, duel_id: Str, now: Moment) -> Viewer? {
  reader = private_rows.read_as(duel_id)
  duel = try state.open_duel(reader)
  role = try duel.seats.role_of(member_id)
  Viewer { reader, role, duel, now }
}

// What the store says to a write whose idempotency key has been used.
type KeyAnswer = first_reply | key_reused

// Fails with 404 unless the member may have that answer. While the duel exists, they need a seat.
fn check_answer(answer: KeyAnswer, member_id: Str, duel_id: Str) {
  state = database.state()
  is_allowed = match (state.duels.has(duel_id), answer) {
    (true, _) => find_viewer(state, member_id, duel_id, Clock.now()) is not none

    // The duel has been deleted, but the write was made, and its sender may not have heard yet.
    (false, :first_reply) => true

    // A 409 would let an outsider tell a deleted duel from one that she has no seat in.
    (false, :key_reused) => false
  }

  if not is_allowed { fail error.not_found() }
}

// Use this for a player's write. The store answers a used key without running `make_move`, so
// nothing else would turn away a player who has since been replaced.
pub fn write_move(
  request: Request,
  caller: SignedIn<Text>,
  duel_id: Str,
  make_move: saved_state.Edit<State, Response>,
) -> Response {
  response = database.write(request, caller, make_move) catch refusal {
    if refusal.client_code() == "key_reused" { check_answer(:key_reused, caller.id, duel_id) }
    fail refusal
  }

  if response.is_repeat { check_answer(:first_reply, caller.id, duel_id) }
  response
}

pub fn Viewer.duel_id(self) -> Str { @reader.owner }

// The stage that decides what's shown. A deadline counts only once it's saved. Until then, a move
// that was made just in time may be on its way to the disk, or the clock may be set back.
pub fn Viewer.stage(self) -> Stage { @duel.saved_stage }

pub fn Viewer.must_be(self, role: Role) {
  claim succeeds == (@role == role)

  if @role != role {
    fail error.forbidden("only the {role} may do that", code: "wrong_role")
  }
}

fn stored_firm(state: State, viewer: Viewer) -> Firm {
  claim every firm: Firm {
    if has_firm(state, viewer.duel_id(), firm) { identical(result, firm) }
  }

  stored = state.firms.get(viewer.duel_id()) else panic("every duel has a firm")
  stored.read(viewer.reader) else panic("a firm's row is owned by its duel's id")
}

// What really happened in the firm, and what was planted. The auditor has to wait for the end.
pub fn truth(state: State, viewer: Viewer) -> Firm {
  claim if succeeds { viewer.role is not :auditor or viewer.stage() is :finished }

  if viewer.role is :auditor and viewer.stage() is not :finished {
    fail error.forbidden("that's for you to find out", code: "secret")
  }

  stored_firm(state, viewer)
}

pub fn firm_to_plant_in(state: State, viewer: Viewer) -> Firm {
  claim if succeeds {
    viewer.role is :planter and viewer.duel.stage_at(viewer.now) is :planting
  }

  viewer.must_be(:planter)
  viewer.duel.must_be_in(:planting, viewer.now) catch refusal { fail refusals.of_move(refusal) }
  stored_firm(state, viewer)
}

// The auditor has to wait for the handover, or she could watch the errors go in.
pub fn books(state: State, viewer: Viewer) -> Books {
  claim if succeeds {
    viewer.role is not :auditor or viewer.duel.saved_stage is not :planting
  }

  claim succeeds or (viewer.role is :auditor and viewer.duel.saved_stage is :planting)
  claim every firm: Firm {
    if succeeds and has_firm(state, viewer.duel_id(), firm) { identical(result, Books(firm)) }
  }

  if viewer.role is :auditor and viewer.stage() is :planting {
    fail error.conflict("the books haven't been handed over", code: "wrong_stage")
  }

  Books(stored_firm(state, viewer))
}

// The planter doesn't get to watch the auditor work.
pub fn Viewer.must_see_tests(self) {
  claim succeeds == (@role is not :planter or @stage() is :finished)

  if @role is :planter and @stage() is not :finished {
    fail error.forbidden("that's secret until the duel is over", code: "secret")
  }
}
