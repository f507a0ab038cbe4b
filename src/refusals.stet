// What a client is told when a move is against the rules.
import error { Error }
import ./duel { WrongStage }

pub fn of_stage(wrong: WrongStage) -> Error {
  error.conflict("that's for {wrong.needed}, but the stage is {wrong.actual}", code: "wrong_stage")
}
