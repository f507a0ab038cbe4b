// The route for the report.
import server/http { Request, SignedIn }
import server/verbs { Verbs }
import ./access
import ./report { Report }
import ./state { database, State }

pub fn add_routes(edit router: http.Router<Text>) {
  router.read("GET /duels/:id/report", show_report)
}

fn show_report(caller: SignedIn<Text>, request: Request, id: Str) -> Report {
  now = Clock.now()
  database.read(request, state => report_reply(state, caller.id, id, now))
}

// It has both players' secrets, so until the end only the trainer sees it.
pub fn report_reply(state: State, member_id: Str, id: Str, now: Moment) -> Report {
  viewer = access.viewer_for(state, member_id, id, now)
  viewer.must_see_tests()
  Report(viewer.duel, access.truth(state, viewer), now)
}
