// Proves that neither player's replies depend on the other's secret. Nothing calls this code. Each
// proof puts one question to two states that differ in the secret, and compares the answers.
//
// It trusts each handler to pass the real caller and time, and to send what it gets back. So keep
// the handlers to that, and put any new logic in the functions that are named here.
import error
import server/members { Members }
import server/private_rows { Private }
import ./access
import ./books { Books }
import ./books_routes { BooksView, LedgerView }
import ./duel { Duel }
import ./duel_routes { DuelView }
import ./fieldwork_routes
import ./findings
import ./firm { Firm }
import ./planting_routes { DealsView, ErrorsView }
import ./report { Report }
import ./report_routes
import ./sampling { NewTest }
import ./schedule { Schedule }
import ./state { State }
import ./test_views { TestView, TestsView }

// Every GET route under /duels/:id, and a request for papers.
pub type Route =
  | duel
  | deals
  | errors
  | books
  | ledger
  | tests
  | schedule
  | report
  | new_test(NewTest, u64)

pub data Question { member_id: Text, id: Text, now: Moment, route: Route }

type Answer =
  | duel(DuelView)
  | deals(DealsView)
  | errors(ErrorsView)
  | books(BooksView)
  | ledger(LedgerView)
  | tests(TestsView)
  | schedule(Schedule)
  | report(Report)
  | new_test(TestView)
  | refused(error.Error)

fn answer(state: State, people: Members, question: Question) -> Answer fails nothing {
  Question { member_id, id, now, route } = question
  match route {
    :duel => Answer.duel(duel_routes.duel_reply(state, people, member_id, id, now))
    :deals => :deals(planting_routes.deals_reply(state, member_id, id, now))
    :errors => :errors(planting_routes.errors_reply(state, member_id, id, now))
    :books => :books(books_routes.books_reply(state, member_id, id, now))
    :ledger => :ledger(books_routes.ledger_reply(state, member_id, id, now))
    :tests => :tests(fieldwork_routes.tests_reply(state, member_id, id, now))
    :schedule => :schedule(fieldwork_routes.schedule_reply(state, member_id, id, now))
    :report => :report(report_routes.report_reply(state, member_id, id, now))
    :new_test(new, seed) =>
      :new_test(fieldwork_routes.with_new_test(state, member_id, id, now, new, seed).1)
  } catch refusal {
    :refused(refusal)
  }
}

fn holding(take state: State, id: Str, duel: Duel, firm: Firm) -> State {
  claim access.has_duel(result, id, duel) and access.has_firm(result, id, firm)

  state.duels.put(id, Private(id, duel))
  state.firms.put(id, Private(id, firm))
  state
}

// Until the duel is saved as over, the planter is told the same whatever tests the auditor has
// made. A test doesn't move the saved stage, as `with_new_test` claims.
pub fn planter_cannot_watch(
  state: State,
  people: Members,
  question: Question,
  firm: Firm,
  one: Duel,
  other: Duel,
) -> ProofOnly<Bool> fails nothing {
  claim result

  Question { member_id, id, route, .. } = question
  is_same_stage = one.saved_stage == other.saved_stage and one.saved_stage is not :finished
  is_same_duel = one.seats == other.seats and one.has_terms_of(other)
  if member_id != one.seats.planter or not is_same_duel or not is_same_stage {
    return proof_only(true)
  }

  first = answer(holding(copy state, id, one, firm), people, question)
  second = answer(holding(copy state, id, other, firm), people, question)
  prove identical(first, second) by { cases route }
  proof_only(identical(first, second))
}

// Until the duel is saved as over, the auditor is told the same of any two firms that are alike in
// the ledger, the sources' counts, and the papers that have arrived, with their numbers. Before the
// handover, they needn't be alike at all.
pub fn auditor_learns_only_what_she_paid_for(
  state: State,
  people: Members,
  question: Question,
  duel: Duel,
  one: Firm,
  other: Firm,
) -> ProofOnly<Bool> fails nothing {
  claim result

  Question { member_id, id, now, route } = question
  if member_id != duel.seats.auditor or duel.saved_stage is :finished { return proof_only(true) }

  first = answer(holding(copy state, id, duel, one), people, question)
  second = answer(holding(copy state, id, duel, other), people, question)
  if duel.saved_stage is :planting {
    prove identical(first, second) by { cases route }
    return proof_only(identical(first, second))
  }

  (a, b) = (Books(one), Books(other))
  spec are_alike = a.look_like(b) and findings.send_same_papers(a, b, duel, now)
  prove if route is :duel | :deals | :errors | :report { identical(first, second) } by {
    cases route
  }

  prove if are_alike and route is :books { identical(first, second) } by {
    books_routes.free_views_keep_secrets(a, b)
  }

  prove if are_alike and route is :ledger { identical(first, second) } by {
    books_routes.free_views_keep_secrets(a, b)
  }

  prove if are_alike and route is :tests { identical(first, second) } by {
    test_views.tests_view_keeps_secrets(a, b, duel, now)
  }

  prove if are_alike and route is :schedule { identical(first, second) } by {
    schedule.schedule_keeps_secrets(a, b, duel, now)
  }

  prove if are_alike and route is :new_test(_, _) { identical(first, second) }
  proof_only(if are_alike { identical(first, second) })
}
