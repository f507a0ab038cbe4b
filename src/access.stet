// Who may do what. Handlers look inside rows only through these functions, and don't test the
// caller themselves.
import error
import server/private_rows { Reader }
import ./duel { Duel, Role }
import ./firm { Firm }
import ./state { State }

// Someone who has a seat in a duel, and that duel as it's stored.
pub check Viewer { reader: Reader, pub readonly role: Role, pub readonly duel: Duel }

// Anyone else gets 404, as if the duel didn't exist.
pub fn viewer_for(state: State, member_id: Str, duel_id: Str) -> Viewer {
  claim if succeeds {
    result.reader.owner == duel_id and result.duel.seats.role_of(member_id) == result.role
  }

  reader = private_rows.read_as(duel_id)
  stored = error.found(state.duels.get(duel_id))
  duel = stored.read(reader) else panic("a duel's row is owned by its id")
  role = error.found(duel.seats.role_of(member_id))
  Viewer { reader, role, duel }
}

pub fn Viewer.duel_id(self) -> Str { @reader.owner }

pub fn Viewer.must_be(self, role: Role) {
  claim succeeds == (@role == role)

  if @role != role {
    fail error.forbidden("only the {role} may do that", code: "wrong_role")
  }
}

fn stored_firm(state: State, viewer: Viewer) -> Firm {
  stored = state.firms.get(viewer.duel_id()) else panic("every duel has a firm")
  stored.read(viewer.reader) else panic("a firm's row is owned by its duel's id")
}

// What really happened in the firm.
pub fn truth(state: State, viewer: Viewer) -> Firm {
  claim if succeeds { viewer.role is not :auditor }

  if viewer.role is :auditor {
    fail error.forbidden("that's for you to find out", code: "secret")
  }

  stored_firm(state, viewer)
}
