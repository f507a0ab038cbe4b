// The auditor's routes: her tests, her schedule of differences and her estimate.
import json { Json }
import server/http { Created, Reply, Request, Response, SignedIn }
import server/private_rows { Private }
import server/verbs { Verbs }
import ./access
import ./duel { Duel, Estimate }
import ./fair_play { is_fair_move }
import ./refusals
import ./sampling { NewTest, Sample, chosen_items }
import ./schedule { Schedule }
import ./state { database, State }
import ./test_views { TestView, TestsView, test_view, tests_view }

pub fn add_routes(edit router: http.Router<Text>) {
  router.write("POST /duels/:id/tests", request_papers)
  router.read("GET /duels/:id/tests", list_tests)
  router.read("GET /duels/:id/differences", show_schedule)
  router.write("POST /duels/:id/estimate", submit)
}

fn list_tests(caller: SignedIn<Text>, request: Request, id: Str) -> TestsView {
  now = Clock.now()
  database.read(request, state => tests_reply(state, caller.id, id, now))
}

pub fn tests_reply(state: State, member_id: Str, id: Str, now: Moment) -> TestsView {
  viewer = access.viewer_for(state, member_id, id, now)
  viewer.must_see_tests()
  tests_view(viewer.duel, access.books(state, viewer), now)
}

fn show_schedule(caller: SignedIn<Text>, request: Request, id: Str) -> Schedule {
  now = Clock.now()
  database.read(request, state => schedule_reply(state, caller.id, id, now))
}

pub fn schedule_reply(state: State, member_id: Str, id: Str, now: Moment) -> Schedule {
  viewer = access.viewer_for(state, member_id, id, now)
  viewer.must_see_tests()
  Schedule(viewer.duel, access.books(state, viewer), now)
}

fn request_papers(caller: SignedIn<Text>, request: Request, id: Str, new: NewTest) -> Response {
  access.write_move(request, caller, id, (state, tx) => {
    (duel, view) = with_new_test(state, tx.user_id, id, tx.now, new, Random.bytes(8).load_le64(0))
    state.duels.put(id, Private(id, duel))
    Created(view).respond()
  })
}

// Returns the duel to save, and the reply.
pub fn with_new_test(
  state: State,
  member_id: Str,
  id: Str,
  now: Moment,
  new: NewTest,
  seed: u64,
) -> (Duel, TestView) {
  // The planter sees the stage, so a test mustn't move it.
  claim every saved: Duel {
    if succeeds and access.has_duel(state, id, saved) { result.0.saved_stage == saved.saved_stage }
  }

  viewer = access.viewer_for(state, member_id, id, now)
  viewer.must_be(:auditor)
  books = access.books(state, viewer)
  duel = requested(viewer.duel, new, books.items(new.source).size, seed, now)
  view = test_view(duel, books, duel.tests.size, now)
  (duel, view)
}

// It isn't given the books, so a refusal can tell her only the `count` of the source's items.
fn requested(take duel: Duel, new: NewTest, count: Size, seed: u64, now: Moment) -> Duel {
  claim if succeeds {
    result.tests.last() is some(test) and not result.has_arrived(test, now)
  }

  // The store's rule is proved from this.
  claim if succeeds { is_fair_move(old duel, result, :auditor, now) }

  // The test that's saved is the one that was asked for.
  claim if succeeds {
    chosen_items(new, count, seed) returns chosen
      and Sample(new.source, count, chosen, new.papers) returns asked
      and result.tests.last()?.sample == asked
  }

  sample = Sample(new.source, count, chosen_items(new, count, seed), new.papers) catch refusal {
    fail refusals.of_sample(refusal)
  }

  duel.request(sample, now) catch refusal { fail refusals.of_move(refusal) }
  duel
}

data NewEstimate is Json { misstatement: Estimate }

fn submit(caller: SignedIn<Text>, request: Request, id: Str, new: NewEstimate) -> Response {
  access.write_move(request, caller, id, (state, tx) => {
    viewer = access.viewer_for(state, tx.user_id, id, tx.now)
    viewer.must_be(:auditor)
    var duel = viewer.duel
    duel.submit(new.misstatement, tx.now) catch refusal { fail refusals.of_move(refusal) }
    state.duels.put(id, Private(id, duel))
    http.empty(204)
  })
}
