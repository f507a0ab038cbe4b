// Proves that neither player's replies depend on the other's secret. Nothing calls this code. Each
// proof asks a question, swaps the secret in the store for another, and asks again.
//
// It trusts each handler to pass the real caller and time, and to send what it gets back. So keep
// the handlers to that, and put any new logic in the functions that are named here.
import error
import server/members { Members }
import server/private_rows { Private }
import ./access
import ./books_routes { BooksView, LedgerView }
import ./duel { Duel }
import ./duel_routes { DuelView }
import ./fieldwork_routes { NewTest, TestView, TestsView }
import ./planting_routes { DealsView, ErrorsView }
import ./report { Report }
import ./state { State }
import ./report_routes

// Every GET route under /duels/:id, and a request for papers.
pub type Route = duel | deals | errors | books | ledger | tests | report | new_test(NewTest, u64)

pub data Question { member_id: Text, id: Text, now: Moment, route: Route }

type Answer =
  | duel(DuelView)
  | deals(DealsView)
  | errors(ErrorsView)
  | books(BooksView)
  | ledger(LedgerView)
  | tests(TestsView)
  | report(Report)
  | new_test(TestView)
  | refused(error.Error)

fn answer(state: State, people: Members, question: Question) -> Answer fails nothing {
  Question { member_id, id, now, route } = question
  match route {
    :duel => Answer.duel(duel_routes.duel_reply(state, people, member_id, id, now))
    :deals => :deals(planting_routes.deals_reply(state, member_id, id, now))
    :errors => :errors(planting_routes.errors_reply(state, member_id, id, now))
    :books => :books(books_routes.books_reply(state, member_id, id, now))
    :ledger => :ledger(books_routes.ledger_reply(state, member_id, id, now))
    :tests => :tests(fieldwork_routes.tests_reply(state, member_id, id, now))
    :report => :report(report_routes.report_reply(state, member_id, id, now))
    :new_test(new, seed) =>
      :new_test(fieldwork_routes.with_new_test(state, member_id, id, now, new, seed).1)
  } catch refusal {
    :refused(refusal)
  }
}

// Until the duel is over, the planter is told the same whatever tests the auditor has made.
pub fn planter_cannot_watch(
  edit state: State,
  people: Members,
  question: Question,
  one: Duel,
  other: Duel,
) -> ProofOnly<Bool> fails nothing {
  claim result

  Question { member_id, id, now, .. } = question
  has_same_terms = one.seats == other.seats and one.hours == other.hours and one.week == other.week
  is_same_stage = one.stage_at(now) == other.stage_at(now) and one.stage_at(now) is not :finished
  if member_id != one.seats.planter or not has_same_terms or not is_same_stage {
    return proof_only(true)
  }

  state.duels.put(id, Private(id, one))
  before = answer(state, people, question)
  state.duels.put(id, Private(id, other))
  after = answer(state, people, question)
  prove if question.route is :duel { identical(before, after) }
  prove if question.route is :deals { identical(before, after) }
  prove if question.route is :errors { identical(before, after) }
  prove if question.route is :books { identical(before, after) }
  prove if question.route is :ledger { identical(before, after) }
  prove if question.route is :tests { identical(before, after) }
  prove if question.route is :report { identical(before, after) }
  prove if question.route is :new_test(_, _) { identical(before, after) }
  proof_only(identical(before, after))
}
