// The planter's routes.
import error
import json { Json }
import time { Date }
import server/http { Request, Response, SignedIn }
import server/private_rows { Private }
import server/verbs { Verbs }
import ./access { Viewer }
import ./firm { Firm, Planted }
import ./ledger { Money }
import ./materiality { planting_limit }
import ./mistake { Mistake }
import ./paperwork { Order }
import ./refusals
import ./state { database, State }

pub fn add_routes(edit router: http.Router<Text>) {
  router.read("GET /duels/:id/deals", list_deals)
  router.read("GET /duels/:id/errors", list_errors)
  router.write("PUT /duels/:id/errors/:order", plant)
  router.write("DELETE /duels/:id/errors/:order", withdraw)
  router.write("POST /duels/:id/handover", hand_over)
}

data DealView { order: Int, ordered: Order, net: Money, delivered_on: Date? }
DealView is Json { writes_null = true }

pub data DealsView is Json { firm: Text, year: Int, deals: List<DealView> }

// What really happened, for the planter to choose from.
fn list_deals(caller: SignedIn<Text>, id: Str) -> DealsView {
  deals_reply(database.state(), caller.id, id, Clock.now())
}

pub fn deals_reply(state: State, member_id: Str, id: Str, now: Moment) -> DealsView {
  firm = access.truth(state, access.viewer_for(state, member_id, id, now))
  deals = List.filled_by(firm.deals.size, at => {
    deal = firm.deals[at]
    DealView {
      order: at + 1,
      ordered: deal.order,
      net: deal.order.net(),
      delivered_on: deal.delivered_on,
    }
  })

  DealsView { firm: firm.name, year: firm.year, deals }
}

pub data ErrorsView { errors: List<Planted>, misstatement: Money, limit_left: Money? }
pub ErrorsView is Json { writes_null = true }

fn errors_view(viewer: Viewer, firm: Firm) -> ErrorsView {
  claim (result.limit_left is none) == (viewer.duel.materiality is none)
  claim if viewer.duel.materiality is some(threshold) and result.limit_left is some(left) {
    left == threshold * 3 - firm.gross_misstatement_spec()
  }

  limit = planting_limit(viewer.duel.materiality)
  ErrorsView {
    errors: firm.planted(),
    misstatement: firm.misstatement(),
    limit_left: limit.map(most => most - firm.gross_misstatement()),
  }
}

fn list_errors(caller: SignedIn<Text>, id: Str) -> ErrorsView {
  errors_reply(database.state(), caller.id, id, Clock.now())
}

pub fn errors_reply(state: State, member_id: Str, id: Str, now: Moment) -> ErrorsView {
  viewer = access.viewer_for(state, member_id, id, now)
  errors_view(viewer, access.truth(state, viewer))
}

fn save(edit state: State, viewer: Viewer, take firm: Firm) -> Response {
  (id, response) = (viewer.duel_id(), http.json_of(200, errors_view(viewer, firm)))
  state.firms.put(id, Private(id, firm))
  response
}

fn plant(
  caller: SignedIn<Text>,
  request: Request,
  id: Str,
  order: Int,
  mistake: Mistake,
) -> Response {
  access.write_move(request, caller, id, (state, tx) => {
    viewer = access.viewer_for(state, tx.user_id, id, tx.now)
    var firm = access.firm_to_plant_in(state, viewer)
    limit = planting_limit(viewer.duel.materiality)
    firm.plant(order, mistake, limit) catch refusal { fail refusals.of_planting(refusal) }
    save(edit state, viewer, firm)
  })
}

fn withdraw(caller: SignedIn<Text>, request: Request, id: Str, order: Int) -> Response {
  access.write_move(request, caller, id, (state, tx) => {
    viewer = access.viewer_for(state, tx.user_id, id, tx.now)
    var firm = access.firm_to_plant_in(state, viewer)
    if not firm.withdraw(order) { fail error.not_found("that order has no error") }
    save(edit state, viewer, firm)
  })
}

fn hand_over(caller: SignedIn<Text>, request: Request, id: Str) -> Response {
  access.write_move(request, caller, id, (state, tx) => {
    viewer = access.viewer_for(state, tx.user_id, id, tx.now)
    viewer.must_be(:planter)
    var duel = viewer.duel
    duel.hand_over(tx.now) catch refusal { fail refusals.of_move(refusal) }
    state.duels.put(id, Private(id, duel))
    http.empty(204)
  })
}
