// These tests run the real main on a simulated machine. So do accusing.tests, leaving.tests and
// spelling.tests, with the three helpers below.
import server/scenarios { becomes_true, run_command, start_command }
import ./audit { audit_game }
import ./briefing
import ./inputs { Finished, input_for, typing }
import ./model { Charge, Move }
import ./outputs { between }

pub fn with_game(scene: fn()) { scenarios.run(main, autostart: false, scene) }

pub fn transcript(input: Str, seed: Int = 7, options: Str = "") -> Text {
  result = run_command("--seed={seed} {options}", input: input)
  expect result.exit_code == 0 and result.stderr == ""
  result.stdout
}

pub fn habits_option(pair: Pair) -> Text { "--habits {pair.second},{pair.fourth}" }

// Whole games.

test "a game has twelve jolts, and ends with the count" with scenarios {
  with_game(() => {
    output = transcript("left 2\nright\n".repeat(13))
    expect output.count("Sway: ") == 12
    expect output.contains("Total         500\n")
  })
}

test "any whole game agrees with the model" (seed: Int, moves: [Move; 12]) with scenarios {
  with_game(() => audit_game(transcript(input_for(moves), seed), moves))
}

test "any whole rebuilt game agrees with the model" (
  seed: Int,
  pair: Pair,
  moves: [Move; 12],
  charges: [Charge?; 4],
) with scenarios {
  typed = charges.filter_map(charge => charge)
  with_game(() => {
    audit_game(transcript(input_for(moves, typed), seed, habits_option(pair)), moves, pair, typed)
  })
}

test "games with a rare result agree with the model" with scenarios {
  honest = Move { said: :left, bid: 2, lean: :left }
  lying = Move { said: :left, bid: 1, lean: :right }
  (seed, move, jolts, rarity) = each(
    (6, honest, 12, "You win."),
    (40, honest, 12, "You tie"),
    (18, lying, 12, "goes to the fourth floor and the top floor."),
    (1, lying, 12, "Nobody swung"),
    (6, honest, 1, "no lies"),
  )
  moves = List.filled(jolts, move)
  with_game(() => {
    output = transcript(input_for(moves), seed)
    expect output.contains(rarity)
    audit_game(output, moves)
  })
}

test "the engineer notices a meeting that moved as one" with scenarios {
  pair = Pair { second: :nervous, fourth: :clinging }
  moves = [Move { said: :left, bid: 1, lean: :left }]
  with_game(() => {
    output = transcript(input_for(moves) + typing("m q"), 2, habits_option(pair))
    expect output.contains("In 1 jolt it swayed 5 inches in all. The floors moved as one,")
    audit_game(output, moves, pair)
  })
}

// The questions, and what can be read at them.

test "each question is shown before it's answered" with scenarios {
  with_game(() => {
    game = start_command("", has_terminal: true)
    expect becomes_true(1s, () => game.terminal_output().contains("Your announcement?"))
    game.type_text("left 1\n")
    expect becomes_true(1s, () => game.terminal_output().contains("really lean?"))
    game.type_text("quit\n")
    expect game.wait_for_exit(1s) == 0
  })
}

test "the minutes and the hints can be read at either question" with scenarios {
  with_game(() => {
    output = transcript("minutes\nhint\nl2\nm\nhint\nr\n")
    expect output.count("MINUTES") == 2 and output.count(minutes.hints(is_rebuilt: false)) == 2
    expect output.cut_text("Sway: ").1 == transcript("l2\nr\n").cut_text("Sway: ").1
  })
}

test "help repeats the opening's rules, at either question" with scenarios {
  with_game(() => {
    expect transcript("help\nl2\nhelp\n").count(briefing.rules(is_rebuilt: false)) == 3
  })
}

test "a rebuilt meeting has its own rules and hints, at either question" with scenarios {
  with_game(() => {
    output = transcript("hint\nhelp\nl2\nhint\nhelp\nquit\n", 3, "--habits loud,counting")
    expect output.count(briefing.rules(is_rebuilt: true)) == 3
    expect output.count(minutes.hints(is_rebuilt: true)) == 2
  })
}

// Options.

test "a seed repeats a game" with scenarios {
  with_game(() => {
    input = "r4\nl\n".repeat(12)
    expect transcript(input) == transcript(input)
    expect transcript(input, 8).cut_text("--- Jolt 1").1
      != transcript(input).cut_text("--- Jolt 1").1
  })
}

// Players keep seeds, so these minutes mustn't change from one version to the next.
test "a seed gives the game that it always has" with scenarios {
  with_game(() => {
    moves = "l2\nl\nr5\nl\nl4\nr\nr1\nr\n".repeat(2) + "l2\nl\nr5\nl\nl4\nr\nr1\nminutes\n"
    written = transcript(moves, 11).cut_text("central pillar\n").1 else panic("no minutes")
    expect written.lines().first_items(14) == [
      " Jolt | Ground     | Second     | You        | Fourth     | Top        | Sway",
      "    1 |>L1  L  -3  | L3  L  -5  | L2  L  -4  | R3  R  +7  | R2  R  +5  | 1 left",
      "    2 | L1  R* +2  |>L2  L  -3  | R5! L* -6  | R1  L* -2  | R3  R  +9  | 1 left",
      "    3 | R4! R  -5  | L2  L +14  |>L4! R* -5  | R1  R  -2  | L1  R* -2  | 3 right",
      "    4 | R4! L* +6  | L2  L  +5  | R1  R  -2  |>L4! R* -5  | L3  R* -4  | 1 right",
      "    5 | L3  L  -3  | R5! L* -5  | L2  L  -2  | L4! R*+13  |>R3  L* -3  | 3 left",
      "    6 |>R2  L* -3  | R5! L* -6  | R5! L* -6  | L3  L  -4  | R2  R +19  | 3 left",
      "    7 | L2  R* -3  |>R4! L* +4  | L4! R* -5  | R1  R  -2  | L3  L  +6  | 1 right",
      "    8 | R3  L* -4  | R4! L* -5  |>R1  R  +5  | L3  L  -4  | L3  R* +8  | 1 left",
      "    9 | L1  R* -2  | L4! R* -5  | L2  L  +7  |>R2  R  -3  | R2  L* +3  | 1 right",
      "   10 | L2  R* -2  | R2  R  -2  | R5! L* +4  | R1  L* +1  |>L1  R* -1  | 1 right",
      "   11 |>R1  L* +2  | R3  R  -4  | L4! R* -5  | L4! R* -5  | L3  L +12  | 1 right",
      "  now | L3         |>R4!        | R1         | L3         | R3         |",
      "Tiles | 85         | 88         | 81         | 94         | 152        |",
    ]
  })
}

test "the old two habits play the ordinary jolts" (seed: Int, moves: [Move; 12]) with scenarios {
  with_game(() => {
    named = transcript(input_for(moves), seed, "--habits loud,counting")
    ordinary = transcript(input_for(moves), seed)
    expect between(named, "--- Jolt 1 ", "--- Afterward")
      == between(ordinary, "--- Jolt 1 ", "--- Afterward")
  })
}

test "--rebuilt plays the pair that the number picks, unless --habits names one" (
  seed: Int,
  pair: Pair,
  moves: [Move; 12],
) with scenarios {
  input = input_for(moves)
  with_game(() => {
    expect transcript(input, seed, "--rebuilt")
      == transcript(input, seed, habits_option(rebuilt.draw(seed)))
    expect transcript(input, seed, "--rebuilt {habits_option(pair)}")
      == transcript(input, seed, habits_option(pair))
  })
}

test "--help tells of both ways to hold a rebuilt meeting" with scenarios {
  with_game(() => {
    expect run_command("--help").stdout.contains(each("--rebuilt", "--habits A,B"))
  })
}

test "a bad option is refused" with scenarios {
  with_game(() => {
    result = run_command("--seed oak")
    expect result.exit_code == 2 and result.stdout == "" and result.stderr.contains("--seed")
  })
}

test "--habits takes nothing but two different habits" with scenarios {
  value = each(
    "wary,wary",
    "wary,shy",
    "shy,wary",
    "wary",
    "wary,",
    ",wary",
    "",
    "wary,loud,nervous",
    "wary,loud,",
    "Wary,loud",
    "wary;loud",
    "-wary,loud",
  )
  with_game(() => {
    result = run_command("{each("--seed 6", "--rebuilt")} --habits={value}")
    expect result.exit_code == 2 and result.stdout == "" and result.stderr.contains("--habits")
  })
}

test "the silence about nails doesn't cover the command line" with scenarios {
  with_game(() => { expect run_command("--nails").stderr.contains("--nails") })
}

// A rebuilt meeting's secret.

// Returns the leans in the picture of a jolt, if this line is part of one.
fn leans_drawn(lines: [Str], at: Int) -> List<Text> {
  spire = lines[..at].find_last_where(line => line.trim() == "+") else return []
  picture = lines[spire..].first_items(11)
  if at >= spire + picture.size { return [] }
  picture.filter_map(line => copy (try line.cut_text(" leaned ").1).first_bytes(5))
}

// Says that two meetings print the same until a lean or a ruling differs, or the carpenter speaks.
fn differ_only_fairly(one: [Str], other: [Str]) -> Bool {
  for at, line in one {
    rival = other.get(at) else return false
    if line == rival { continue }

    return match (line.cut(' ').0, rival.cut(' ').0) {
      ("Upheld.", "Dismissed.") | ("Dismissed.", "Upheld.") => true
      _ if line.starts_with("The carpenter") => one.count(text => text.contains("Sway: ")) == 12
      else => leans_drawn(one, at) != leans_drawn(other, at)
    }
  }

  one.size == other.size
}

// Each rival shares one of the two habits, so that the meetings stay alike for longer.
test "only leans and rulings give a habit away" (
  seed: Int,
  pair: Pair,
  moves: [Move; 12],
  charges: [Charge; 4],
  finished: Finished?,
) with scenarios {
  played = moves[..finished else 12]
  input = input_for(played, charges).replace("minutes\n", "hint\nhelp\naccuse\nminutes\n")
  with_game(() => {
    output = transcript(input, seed, habits_option(pair))
    for habit in rebuilt.Habit.all.filter(habit => habit != pair.second and habit != pair.fourth) {
      for rival in [Pair { ..pair, second: habit }, Pair { ..pair, fourth: habit }] {
        expect differ_only_fairly(
          output.lines(),
          transcript(input, seed, habits_option(rival)).lines(),
        )
      }
    }
  })
}
