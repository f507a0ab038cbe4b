// The end of a duel.
import json { Json }
import server/http { Request, Response, SignedIn }
import server/private_rows { Private }
import server/verbs { Verbs }
import ./access
import ./duel { Estimate }
import ./refusals
import ./report { Report }
import ./state { database, State }

pub fn add_routes(edit router: http.Router<Text>) {
  router.write("POST /duels/:id/estimate", submit)
  router.read("GET /duels/:id/report", show_report)
}

data NewEstimate is Json { misstatement: Estimate }

fn submit(caller: SignedIn<Text>, request: Request, id: Str, new: NewEstimate) -> Response {
  access.write_move(request, caller, id, (state, tx) => {
    viewer = access.viewer_for(state, tx.user_id, id, tx.now)
    viewer.must_be(:auditor)
    var duel = viewer.duel
    duel.submit(new.misstatement, tx.now) catch refusal { fail refusals.of_move(refusal) }
    state.duels.put(id, Private(id, duel))
    http.empty(204)
  })
}

fn show_report(caller: SignedIn<Text>, request: Request, id: Str) -> Report {
  now = Clock.now()
  database.read(request, state => report_reply(state, caller.id, id, now))
}

// It has both players' secrets, so until the end only the trainer sees it.
pub fn report_reply(state: State, member_id: Str, id: Str, now: Moment) -> Report {
  viewer = access.viewer_for(state, member_id, id, now)
  viewer.must_see_tests()
  Report(viewer.duel, access.truth(state, viewer), now)
}
