// The auditor's routes.
import error
import json { Json }
import random
import server/http { Created, Reply, Request, Response, SignedIn }
import server/private_rows { Private }
import server/verbs { Verbs }
import ./access
import ./books { Source }
import ./duel { Duel }
import ./evidence { Paper }
import ./refusals
import ./sampling { Sample }
import ./state { database }

pub fn add_routes(edit router: http.Router<Text>) {
  router.write("POST /duels/:id/tests", request_papers)
}

data TestView is Json {
  number: Int,
  source: Source,
  items: List<Int>,
  papers: List<Paper>,
  minutes: Int,
  arrives_at: Moment,
}

fn test_view(duel: Duel, number: Int) -> TestView {
  test = duel.tests[number - 1]
  Sample { source, items, papers } = test.sample
  TestView {
    number,
    source,
    items,
    papers,
    minutes: test.minutes,
    arrives_at: duel.arrival_of(test),
  }
}

// `random` is a number of items to draw, in place of naming them.
data NewTest is Json { source: Source, items: List<Int>?, random: Size?, papers: List<Paper> = [] }

fn chosen_items(new: NewTest, count: Size) -> List<Int> {
  match (new.items, new.random) {
    (some(items), none) => items
    (none, some(size)) => {
      error.check(size <= count, "that source has only {count} items", code: "too_many")
      var rng = random.new(Random.bytes(8).load_le64(0))
      rng.sample(List.filled_by(count, at => at + 1), size)
    }
    _ => fail error.bad_request("send either items or random", code: "items_or_random")
  }
}

fn request_papers(caller: SignedIn<Text>, request: Request, id: Str, new: NewTest) -> Response {
  database.write(request, caller, (state, tx) => {
    viewer = access.viewer_for(state, tx.user_id, id, tx.now)
    viewer.must_be(:auditor)
    count = access.books(state, viewer).items(new.source).size
    items = chosen_items(new, count)
    sample = Sample(new.source, count, items, new.papers) catch refusal {
      fail refusals.of_sample(refusal)
    }

    var duel = viewer.duel
    duel.request(sample, tx.now) catch refusal { fail refusals.of_move(refusal) }
    state.duels.put(id, Private(id, duel))
    Created(test_view(duel, duel.tests.size)).respond()
  })
}
