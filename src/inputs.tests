// Writes what a player types, for the tests that run the whole game.
import ./model { Charge, Move }

// Returns each of these words on a line of its own.
pub fn typing(moves: Str) -> Text { moves.replace(" ", "\n") + "\n" }

// Returns the accusations that are typed at one question.
fn accusations_at(charges: [Charge], jolt: Int, is_at_lean: Bool) -> Text {
  typed = charges.filter(charge => charge.jolt == jolt and charge.is_at_lean == is_at_lean)
  typed.map(charge => "accuse {charge.suspect} {charge.habit}\n").join("")
}

// Returns the input that plays these moves, and reads the minutes before each lean.
pub fn input_for(moves: [Move], charges: [Charge] = []) -> Text {
  var input = ""
  for index, move in moves {
    input.add("{accusations_at(charges, index + 1, is_at_lean: false)}{move.said} {move.bid}\n")
    input.add("{accusations_at(charges, index + 1, is_at_lean: true)}minutes\n{move.lean}\n")
  }

  input
}

// The number of jolts that are settled in a meeting that's left early.
pub type Finished = Int where 0 <= it <= 11

// The player leaves at either question of the next jolt, by quitting or by ending the input.
pub data Departure { finished: Finished, has_spoken: Bool, says_so: Bool }

// Returns the input that plays these moves as far as the departure. It begins with two lines that
// should change nothing, and follows "quit" with some that should never be read.
pub fn input_until(departure: Departure, moves: [Move; 12], charges: [Charge] = []) -> Text {
  dropped = moves[departure.finished]
  last = departure.finished + 1
  var input = "nails\nhint\n{input_for(moves[..departure.finished], charges)}"
  input.add(accusations_at(charges, last, is_at_lean: false))
  if departure.has_spoken {
    input.add("{dropped.said} {dropped.bid}\n")
    input.add("{accusations_at(charges, last, is_at_lean: true)}minutes\n")
  }

  if departure.says_so {
    input.add("quit\naccuse second loud\n{input_for([dropped])}")
  }

  input
}
