// The routes that set up duels and show where they stand.
import error
import json { Json }
import time
import server/http { Created, Reply, Request, Response, SignedIn }
import server/members { Members }
import server/private_rows { Private }
import server/verbs { Verbs }
import ./access { Viewer }
import ./duel { Duel, Hours, Role, Seats }
import ./firm { Year }
import ./invent
import ./state { database }

pub fn add_routes(edit router: http.Router<Text>) {
  router.write("POST /duels", create)
  router.read("GET /duels", list)
  router.read("GET /duels/:id", show)
  router.write("DELETE /duels/:id", delete)
}

// A name is null once that member has left.
data DuelView {
  id: Text,
  your_role: Role,
  trainer: Text?,
  planter: Text?,
  auditor: Text?,
  hours: Int,
}

DuelView is Json { writes_null = true }

fn view(viewer: Viewer, people: Members) -> DuelView {
  duel = viewer.duel
  DuelView {
    id: viewer.duel_id(),
    your_role: viewer.role,
    trainer: people.get(duel.seats.trainer)?.name,
    planter: people.get(duel.seats.planter)?.name,
    auditor: people.get(duel.seats.auditor)?.name,
    hours: duel.hours,
  }
}

data NewDuel is Json { planter: Text, auditor: Text, hours: Hours = 30 }

fn create(caller: SignedIn<Text>, request: Request, new: NewDuel) -> Response {
  database.write(request, caller, (state, tx) => {
    planter = error.check_field("planter", tx.members.by_name(new.planter), "isn't a member")
    auditor = error.check_field("auditor", tx.members.by_name(new.auditor), "isn't a member")
    seats = Seats.for_members(tx.user_id, planter.id, auditor.id)
      else fail error.bad_request("a duel takes three different people", code: "same_person")

    last_year = Year.of(time.date(tx.now).year - 1) else panic("the clock is set")
    id = tx.new_id()
    state.firms.insert(id, Private(id, invent.invent_firm(Random.bytes(8).load_le64(0), last_year)))
    state.duels.insert(id, Private(id, Duel(seats, new.hours)))
    Created(view(access.viewer_for(state, tx.user_id, id), tx.members)).respond()
  })
}

type PageSize = Int where 1 <= it <= 200
data Wanted is http.Query { from: Text = "", limit: PageSize = 50 }

data DuelPage { duels: List<DuelView>, next: Text? }
DuelPage is Json { writes_null = true }

// The caller's duels, newest first.
fn list(caller: SignedIn<Text>, request: Request, wanted: Wanted) -> DuelPage {
  people = database.members()
  database.read(request, state => {
    rows = state.duels.all_with_key(it => it.seated, caller.id).reversed()
    page = rows.page(wanted.from, wanted.limit, (id, _) => id)
    duels = page.items.map(id => view(access.viewer_for(state, caller.id, id), people))
    DuelPage { duels, next: page.next }
  })
}

fn show(caller: SignedIn<Text>, id: Str) -> DuelView {
  view(access.viewer_for(database.state(), caller.id, id), database.members())
}

fn delete(caller: SignedIn<Text>, request: Request, id: Str) -> Response {
  database.write(request, caller, (state, tx) => {
    access.viewer_for(state, tx.user_id, id).must_be(:trainer)
    state.remove_duel(id)
    http.empty(204)
  })
}
