// What a client is told when a move is against the rules.
import error { Error }
import ./duel { MoveRefusal, SeatRefusal }
import ./firm { PlantRefusal }
import ./sampling { SampleRefusal }

pub fn of_move(refusal: MoveRefusal) -> Error {
  match refusal {
    :wrong_stage(needed, actual) =>
      error.conflict("that's for {needed}, but the stage is {actual}", code: "wrong_stage")
    :not_started => error.conflict("the duel's week hasn't started", code: "not_started")
    :papers_on_their_way => error.conflict("wait for your papers", code: "papers_on_their_way")
    :last_day => error.conflict("the papers would arrive after the week is over", code: "last_day")
    :out_of_hours(needed, left) =>
      error.conflict("that takes {needed} minutes, and {left} are left", code: "out_of_hours")
  }
}

pub fn of_seating(refusal: SeatRefusal) -> Error {
  reason: error.Sentence = match refusal {
    :over => return error.conflict("the duel is over", code: "wrong_stage")
    :same_person => "a duel takes three different people"
    :knows_secrets => "they've had the other seat, and could know its secrets"
  }

  error.bad_request(reason, code: "same_person")
}

pub fn of_planting(refusal: PlantRefusal) -> Error {
  reason: error.Sentence = match refusal {
    :no_such_order => return error.not_found("there's no such order")
    :too_many => return error.conflict("{firm.max_errors} errors are the most", code: "too_many")
    :over_limit =>
      return error.conflict("the errors may total three times materiality", code: "over_limit")
    :outside_books => "the books run from January to the end of the next January"
    :delivered => "only a canceled order can be made into a fictitious deal"
    :canceled => "that order was canceled, so it has no invoice or entry to get wrong"
    :no_effect => "that wouldn't change the year's profit"
  }

  error.bad_request(reason, code: "{refusal}")
}

pub fn of_sample(refusal: SampleRefusal) -> Error {
  match refusal {
    :items_or_random => error.bad_request("send either items or random", code: "items_or_random")
    :too_many(count) => error.bad_request("that source has only {count} items", code: "too_many")
    :no_items => error.bad_request("a sample needs at least one item", code: "no_items")
    :no_such_item => error.bad_request(
      "an item's number is from 1 to the count of its source",
      code: "no_such_item",
    )
    :no_papers =>
      error.bad_request("a sample from the ledger needs at least one paper", code: "no_papers")
  }
}
