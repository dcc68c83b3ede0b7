// Writes what a player types, for the tests that run the whole game.
import ./model { Charge, Move }

// Returns each of these words on a line of its own.
pub fn typing(moves: Str) -> Text { moves.replace(" ", "\n") + "\n" }

// Returns the accusations that are typed at one question.
pub fn accusations_at(charges: [Charge], jolt: Int, is_at_lean: Bool) -> Text {
  typed = charges.filter(charge => charge.jolt == jolt and charge.is_at_lean == is_at_lean)
  typed.map(charge => "accuse {charge.suspect} {charge.habit}\n").join("")
}

// Returns the input that plays these moves, and reads the minutes before each lean.
pub fn input_for(moves: [Move], charges: [Charge] = []) -> Text {
  var input = ""
  for index, move in moves {
    input.add("{accusations_at(charges, index + 1, is_at_lean: false)}{move.said} {move.bid}\n")
    input.add("{accusations_at(charges, index + 1, is_at_lean: true)}minutes\n{move.lean}\n")
  }

  input
}
