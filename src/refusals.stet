// What a client is told when a move is against the rules.
import error { Error }
import ./duel { WrongStage }
import ./firm { PlantRefusal }

pub fn of_stage(wrong: WrongStage) -> Error {
  error.conflict("that's for {wrong.needed}, but the stage is {wrong.actual}", code: "wrong_stage")
}

pub fn of_planting(refusal: PlantRefusal) -> Error {
  reason: error.Sentence = match refusal {
    :no_such_order => return error.not_found("there's no such order")
    :too_many => return error.conflict("{firm.max_errors} errors are the most", code: "too_many")
    :outside_books => "the books run from January to the end of the next January"
    :delivered => "only a canceled order can be made into a fictitious deal"
    :canceled => "that order was canceled, so it has no invoice or entry to get wrong"
    :no_effect => "that wouldn't change the year's profit"
  }

  error.bad_request(reason, code: "{refusal}")
}
