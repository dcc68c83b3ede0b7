// Runs the whole game, and leaves before the last jolt is settled.
import server/scenarios { becomes_true, start_command }
import ./audit { audit_game }
import ./inputs { Departure, input_until }
import ./main { habits_option, transcript, with_game }
import ./model { Charge, Move }
import ./rebuilt { Pair }

test "leaving before the lean returns every bid" with scenarios {
  with_game(() => {
    output = transcript(each("", "quit\nl5\nl\n", "l5\n", "l5\nq\nl\n"))
    expect not output.contains("Sway: ")
    expect output.contains("1. You           100\n")
  })
}

test "leaving while ahead wins nothing" with scenarios {
  (input, settled, tiles) =
    each(("l2\nl\nquit\n", 1, 109), ("l2\nl\n".repeat(11) + "l2\n", 11, 123))
  with_game(() => {
    output = transcript(input, 6)
    expect output.contains("  1. You           {tiles}\n")
    expect output.lines().last()
      == "The meeting stands adjourned after {settled} of 12 jolts. Nobody wins."
  })
}

test "Ctrl-C stops the program at once, with no ending" with scenarios {
  with_game(() => {
    game = start_command("", has_terminal: true)
    expect becomes_true(1s, () => game.terminal_output().contains("Your announcement?"))
    game.signal(:int)
    expect game.wait_for_exit(1s) == 130
    expect not game.terminal_output().contains("Afterward")
  })
}

test "any game that's left early agrees with the model" (
  seed: Int,
  moves: [Move; 12],
  departure: Departure,
) with scenarios {
  with_game(() => {
    audit_game(transcript(input_until(departure, moves), seed), moves[..departure.finished])
  })
}

test "any rebuilt game that's left early agrees with the model" (
  seed: Int,
  pair: Pair,
  moves: [Move; 12],
  charges: [Charge; 4],
  departure: Departure,
) with scenarios {
  // A player who leaves without speaking never reaches that jolt's second question.
  last = departure.finished + 1
  typed =
    charges.filter(charge => departure.has_spoken or charge.jolt != last or not charge.is_at_lean)
  dropped_bid = if departure.has_spoken { moves[departure.finished].bid } else { none }
  with_game(() => {
    output = transcript(input_until(departure, moves, typed), seed, habits_option(pair))
    audit_game(output, moves[..departure.finished], pair, typed, dropped_bid)
  })
}
