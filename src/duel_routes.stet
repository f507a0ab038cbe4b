// The routes that set up duels, replace their players and show where they stand.
import error
import json { Json }
import time
import server/http { Created, Reply, Request, Response, SignedIn }
import server/jobs
import server/members { Member, Members }
import server/private_rows { Private }
import server/verbs { Verbs }
import ./access { Viewer }
import ./duel { Duel, Hours, Player, Role, Seats, Stage }
import ./firm { Firm, Year }
import ./invent
import ./materiality { Materiality }
import ./refusals
import ./scoring { Why }
import ./state { database, State }
import ./week { DaySeconds, Week }

pub fn add_routes(edit router: http.Router<Text>) {
  router.write("POST /duels", create)
  router.read("GET /duels", list)
  router.read("GET /duels/:id", show)
  router.write("DELETE /duels/:id", delete)
  router.write("PUT /duels/:id/players/:role", replace_player)
  router.background(() => {
    jobs.when_due(database, state => state.duels.times(it => it.deadline), State.pass_deadline)
  })
}

// A name is null once that member has left.
pub data DuelView {
  id: Text,
  your_role: Role,
  trainer: Text?,
  planter: Text?,
  auditor: Text?,
  hours: Int,
  materiality: Materiality?,
  starts_at: Moment,
  day_seconds: Int,
  day: Int?,
  stage: Stage,
  stage_ends_at: Moment?,
  winner: Player?,
  why: Why?,
}

DuelView is Json { writes_null = true }

fn view(viewer: Viewer, people: Members, why: Why?) -> DuelView {
  claim result.stage == viewer.duel.saved_stage

  (duel, stage) = (viewer.duel, viewer.stage())
  DuelView {
    id: viewer.duel_id(),
    your_role: viewer.role,
    trainer: people.get(duel.seats.trainer)?.name,
    planter: people.get(duel.seats.planter)?.name,
    auditor: people.get(duel.seats.auditor)?.name,
    hours: duel.hours,
    materiality: duel.materiality,
    starts_at: duel.week.starts_at,
    day_seconds: duel.week.day_seconds,
    day: if stage is :finished { none } else { duel.week.day_at(viewer.now) },
    stage,
    stage_ends_at: duel.deadline(stage),
    winner: why?.winner,
    why,
  }
}

// An email address is a name like any other here. `by_name` would skip a member who has one, since
// this service never confirms an address.
fn member_named(people: Members, name: Str, field: Literal) -> Member {
  error.check_field(field, people.any_by_name(name), "isn't a member")
}

const max_notice = 24h * 366

data NewDuel is Json {
  planter: Text,
  auditor: Text,
  hours: Hours = 30,
  materiality: Materiality?,
  starts_at: Moment?,
  day_seconds: DaySeconds = 86_400,
}

fn create(caller: SignedIn<Text>, request: Request, new: NewDuel) -> Response {
  database.write(request, caller, (state, tx) => {
    id = tx.new_id()
    planter = member_named(tx.members, new.planter, field: "planter")
    auditor = member_named(tx.members, new.auditor, field: "auditor")
    seats = Seats.for_members(tx.user_id, planter.id, auditor.id)
      else fail refusals.of_seating(:same_person)

    starts_at = new.starts_at else tx.now
    error.check(starts_at <= tx.now + max_notice, "that's over a year away", code: "too_early")
    week = Week { starts_at, day_seconds: new.day_seconds }
    error.check(week.day_at(tx.now) == 1, "the first day would be over already", code: "too_late")

    last_year = Year.of(time.date(tx.now).year - 1) else panic("the clock is set")
    state.firms.insert(id, Private(id, invent.invent_firm(Random.bytes(8).load_le64(0), last_year)))
    state.duels.insert(id, Private(id, Duel(seats, new.hours, week, new.materiality)))
    Created(duel_reply(state, tx.members, tx.user_id, id, tx.now)).respond()
  })
}

type PageSize = Int where 1 <= it <= 200
data Wanted is http.Query { from: Text = "", limit: PageSize = 50 }

data DuelPage { duels: List<DuelView>, next: Text? }
DuelPage is Json { writes_null = true }

// The caller's duels, newest first.
fn list(caller: SignedIn<Text>, request: Request, wanted: Wanted) -> DuelPage {
  (people, now) = (database.members(), Clock.now())
  database.read(request, state => {
    rows = state.duels.all_with_key(it => it.seated, caller.id).reversed()
    page = rows.page(wanted.from, wanted.limit, (id, _) => id)
    duels = page.items.map(id => duel_reply(state, people, caller.id, id, now))
    DuelPage { duels, next: page.next }
  })
}

fn show(caller: SignedIn<Text>, id: Str) -> DuelView {
  duel_reply(database.state(), database.members(), caller.id, id, Clock.now())
}

pub fn duel_reply(state: State, people: Members, member_id: Str, id: Str, now: Moment) -> DuelView {
  claim every duel: Duel {
    every firm: Firm {
      if succeeds and access.has_duel(state, id, duel) and access.has_firm(state, id, firm) {
        result.why == scoring.decide(duel, firm, now) and result.winner == result.why?.winner
      }
    }
  }

  viewer = access.viewer_for(state, member_id, id, now)

  // The firm is secret until the end, and isn't worth reading unless there's a winner to find.
  is_scored = viewer.stage() is :finished and viewer.duel.materiality is not none
  why = if is_scored {
    scoring.decide(viewer.duel, access.truth(state, viewer), now)
  } else {
    none
  }

  view(viewer, people, why)
}

fn delete(caller: SignedIn<Text>, request: Request, id: Str) -> Response {
  database.write(request, caller, (state, tx) => {
    access.viewer_for(state, tx.user_id, id, tx.now).must_be(:trainer)
    state.remove_duel(id)
    http.empty(204)
  })
}

data Newcomer is Json { name: Text }

fn replace_player(
  caller: SignedIn<Text>,
  request: Request,
  id: Str,
  role: Player,
  new: Newcomer,
) -> Response {
  database.write(request, caller, (state, tx) => {
    viewer = access.viewer_for(state, tx.user_id, id, tx.now)
    viewer.must_be(:trainer)
    var duel = viewer.duel

    // `give_seat` tests this too, but `wrong_stage` has to come before a refusal of the name.
    duel.must_not_be_over(tx.now) catch refusal { fail refusals.of_seating(refusal) }
    member = member_named(tx.members, new.name, field: "name")
    duel.give_seat(role, member.id, tx.now) catch refusal { fail refusals.of_seating(refusal) }
    if duel.seats != viewer.duel.seats { state.duels.put(id, Private(id, duel)) }
    http.json_of(200, duel_reply(state, tx.members, tx.user_id, id, tx.now))
  })
}
