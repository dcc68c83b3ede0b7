// These tests run the real main on a simulated machine.
import server/scenarios { becomes_true, run_command, start_command }
import ./audit as auditing { audit_game, input_for }
import ./model { Move }

fn with_game(scene: fn()) { scenarios.run(main, autostart: false, scene) }

fn transcript(input: Str, seed: Int = 7) -> Text {
  result = run_command("--seed={seed}", input: input)
  expect result.exit_code == 0 and result.stderr == ""
  result.stdout
}

test "a game has twelve jolts, and ends with the count" with scenarios {
  with_game(() => {
    output = transcript("left 2\nright\n".repeat(13))
    expect output.count("Sway: ") == 12
    expect output.contains("Total         500\n")
  })
}

test "a seed repeats a game" with scenarios {
  with_game(() => {
    input = "r4\nl\n".repeat(12)
    expect transcript(input) == transcript(input)
    expect transcript(input, 8).cut_text("--- Jolt 1").1
      != transcript(input).cut_text("--- Jolt 1").1
  })
}

test "each question is shown before it's answered" with scenarios {
  with_game(() => {
    game = start_command("", has_terminal: true)
    expect becomes_true(1s, () => game.terminal_output().contains("Your announcement?"))
    game.type_text("left 1\n")
    expect becomes_true(1s, () => game.terminal_output().contains("really lean?"))
    game.type_text("quit\n")
    expect game.wait_for_exit(1s) == 0
  })
}

test "a mistake is explained, and costs nothing" with scenarios {
  with_game(() => {
    output = transcript("left\nleft 9\nup\nhelp\nleft 2\nright 1\n\nright\n")
    for reply in ["needs tiles", "standing orders", "cannot minute", "has closed", "Upright"] {
      expect output.count(reply) == 1
    }

    expect output.cut_text("Sway: ").1 == transcript("left 2\nright\n").cut_text("Sway: ").1
  })
}

test "leaving before the lean returns every bid" with scenarios {
  with_game(() => {
    output = transcript(each("", "quit\nl5\nl\n", "l5\n", "l5\nq\nl\n"))
    expect not output.contains("Sway: ")
    expect output.contains("1. You           100\n")
  })
}

test "the minutes and the hints can be read at either question" with scenarios {
  with_game(() => {
    output = transcript("minutes\nhint\nl2\nm\nhint\nr\n")
    expect output.count("MINUTES") == 2 and output.count("In the margin") == 2
    expect output.cut_text("Sway: ").1 == transcript("l2\nr\n").cut_text("Sway: ").1
  })
}

test "a bad option is refused" with scenarios {
  with_game(() => { expect run_command("--seed oak").exit_code == 2 })
}

// One floor's part in a jolt, as printed in the minutes.
data Entry { spoke_first: Bool, said: u8, bid: Int, leaned: u8, gain: Int }

// Reads a cell such as ">L4! R* -5".
fn entry_of(cell: Str) -> Entry {
  gain = cell[7..].trim().to_int() else panic("no gain in {cell}")
  Entry { spoke_first: cell[0] == '>', said: cell[1], bid: cell[2] - '0', leaned: cell[5], gain }
}

// Checks the habits, stakes and sway against the printed minutes, using none of the game's code.
fn audit(output: Str, jolts: Int) {
  rows =
    output.lines().filter(line => line.first_bytes(5).trim().to_int() is not none and line.has('|'))
  sways = output.lines().filter_map(line => line.cut_text("Sway: ").1)
  expect rows.size == jolts

  var ground_lost = false, confident: u8? = none
  for index, row in rows {
    cells = row.split('|').list()
    entries = cells[1..6].map(cell => entry_of(cell))
    first = entries.find_where(entry => entry.spoke_first) else panic("nobody opened {row}")
    for turn in 0..5 {
      speaker = (first + turn) % 5
      if speaker == 4 and confident is some(side) { expect entries[4].said == side }
      if entries[speaker].bid >= 4 { confident = entries[speaker].said }
    }

    expect (entries[0].leaned != entries[0].said) == ground_lost
    expect (entries[1].leaned != entries[1].said) == (entries[1].bid >= 4)
    expect entries.count(entry => entry.said == entries[3].leaned) <= 2
    expect entries[4].leaned == (confident else entries[4].said)
    ground_lost = entries[0].gain < 0

    lefts = entries.count(entry => entry.leaned == 'L')
    (crowded, toward) = if lefts > 2 { (u8('L'), "left") } else { (u8('R'), "right") }
    inches = (lefts - (5 - lefts)).abs()
    expect cells[6].trim() == "{inches} {toward}"
    expect sways[index].starts_with("{inches} inch") and sways[index].ends_with("{toward}.")

    honest_winners = entries.count(entry => entry.leaned != crowded and entry.leaned == entry.said)
    expect entries.sum(entry => entry.gain) == 0
    for entry in entries.filter(entry => entry.leaned == crowded) {
      expect entry.gain == if inches == 5 { 0 } else { -entry.bid - honest_winners }
    }
  }
}

test "any whole game agrees with the model" (seed: Int, moves: [Move; 12]) with scenarios {
  with_game(() => audit_game(transcript(input_for(moves), seed), moves))
}

test "games with a rare result agree with the model" with scenarios {
  honest = Move { said: :left, bid: 2, lean: :left }
  lying = Move { said: :left, bid: 1, lean: :right }
  (seed, move, jolts, rarity) = each(
    (6, honest, 12, "You win."),
    (40, honest, 12, "You tie"),
    (18, lying, 12, "goes to the fourth floor and the top floor."),
    (1, lying, 12, "Nobody swung"),
    (6, honest, 1, "no lies"),
  )
  moves = List.filled(jolts, move)
  with_game(() => {
    output = transcript(input_for(moves), seed)
    expect output.contains(rarity)
    audit_game(output, moves)
  })
}

test "any game keeps the rules, as far as a player can see" (
  seed: Int,
  moves: [Move; 12],
  played: u8,
) with scenarios {
  // Past 11, the game is played to its end, and the minutes are read just before the last lean.
  finished = min(Int(played) % 16, 11)
  var input = "nails\nhint\n"
  for index, move in moves[..finished + 1] {
    input.add("{move.said} {move.bid}\n")
    if index == finished {
      input.add(if played % 16 > 11 { "minutes\n" } else { "minutes\nquit\n" })
    }

    input.add("{move.lean}\n")
  }

  with_game(() => {
    output = transcript(input, seed)
    audit(output, finished)
    audit_game(output, moves[..if played % 16 > 11 { 12 } else { finished }])

    prose = output.replace("\n", " ")
    expect prose.contains("The pagoda is standing.") and prose.contains("spirit of cooperation")
    expect prose.contains("Total         500 ")
    expect not prose.lower_ascii().contains("nail")
    expect output.lines().all(line => line.size <= 80)
  })
}
