// These tests run the real main on a simulated machine.
import server/scenarios { becomes_true, run_command, start_command }
import ./audit { audit_game }
import ./inputs { Finished, input_for, typing }
import ./model { Charge, Move }
import ./outputs { answers, between, example_accusation, needs, refusal, silence }

pub fn with_game(scene: fn()) { scenarios.run(main, autostart: false, scene) }

pub fn transcript(input: Str, seed: Int = 7, options: Str = "") -> Text {
  result = run_command("--seed={seed} {options}", input: input)
  expect result.exit_code == 0 and result.stderr == ""
  result.stdout
}

pub fn habits_option(pair: Pair) -> Text { "--habits {pair.second},{pair.fourth}" }

test "a game has twelve jolts, and ends with the count" with scenarios {
  with_game(() => {
    output = transcript("left 2\nright\n".repeat(13))
    expect output.count("Sway: ") == 12
    expect output.contains("Total         500\n")
  })
}

test "a seed repeats a game" with scenarios {
  with_game(() => {
    input = "r4\nl\n".repeat(12)
    expect transcript(input) == transcript(input)
    expect transcript(input, 8).cut_text("--- Jolt 1").1
      != transcript(input).cut_text("--- Jolt 1").1
  })
}

// Players keep seeds, so these minutes mustn't change from one version to the next.
test "a seed gives the game that it always has" with scenarios {
  with_game(() => {
    moves = "l2\nl\nr5\nl\nl4\nr\nr1\nr\n".repeat(2) + "l2\nl\nr5\nl\nl4\nr\nr1\nminutes\n"
    written = transcript(moves, 11).cut_text("central pillar\n").1 else panic("no minutes")
    expect written.lines().first_items(14) == [
      " Jolt | Ground     | Second     | You        | Fourth     | Top        | Sway",
      "    1 |>L1  L  -3  | L3  L  -5  | L2  L  -4  | R3  R  +7  | R2  R  +5  | 1 left",
      "    2 | L1  R* +2  |>L2  L  -3  | R5! L* -6  | R1  L* -2  | R3  R  +9  | 1 left",
      "    3 | R4! R  -5  | L2  L +14  |>L4! R* -5  | R1  R  -2  | L1  R* -2  | 3 right",
      "    4 | R4! L* +6  | L2  L  +5  | R1  R  -2  |>L4! R* -5  | L3  R* -4  | 1 right",
      "    5 | L3  L  -3  | R5! L* -5  | L2  L  -2  | L4! R*+13  |>R3  L* -3  | 3 left",
      "    6 |>R2  L* -3  | R5! L* -6  | R5! L* -6  | L3  L  -4  | R2  R +19  | 3 left",
      "    7 | L2  R* -3  |>R4! L* +4  | L4! R* -5  | R1  R  -2  | L3  L  +6  | 1 right",
      "    8 | R3  L* -4  | R4! L* -5  |>R1  R  +5  | L3  L  -4  | L3  R* +8  | 1 left",
      "    9 | L1  R* -2  | L4! R* -5  | L2  L  +7  |>R2  R  -3  | R2  L* +3  | 1 right",
      "   10 | L2  R* -2  | R2  R  -2  | R5! L* +4  | R1  L* +1  |>L1  R* -1  | 1 right",
      "   11 |>R1  L* +2  | R3  R  -4  | L4! R* -5  | L4! R* -5  | L3  L +12  | 1 right",
      "  now | L3         |>R4!        | R1         | L3         | R3         |",
      "Tiles | 85         | 88         | 81         | 94         | 152        |",
    ]
  })
}

test "each question is shown before it's answered" with scenarios {
  with_game(() => {
    game = start_command("", has_terminal: true)
    expect becomes_true(1s, () => game.terminal_output().contains("Your announcement?"))
    game.type_text("left 1\n")
    expect becomes_true(1s, () => game.terminal_output().contains("really lean?"))
    game.type_text("quit\n")
    expect game.wait_for_exit(1s) == 0
  })
}

test "the minutes and the hints can be read at either question" with scenarios {
  with_game(() => {
    output = transcript("minutes\nhint\nl2\nm\nhint\nr\n")
    expect output.count("MINUTES") == 2 and output.count(minutes.hints(is_rebuilt: false)) == 2
    expect output.cut_text("Sway: ").1 == transcript("l2\nr\n").cut_text("Sway: ").1
  })
}

test "help repeats the opening's rules, at either question" with scenarios {
  with_game(() => {
    expect transcript("help\nl2\nhelp\n").count(report.rules(is_rebuilt: false)) == 3
  })
}

test "a bad option is refused" with scenarios {
  with_game(() => { expect run_command("--seed oak").exit_code == 2 })
}

test "the silence about nails doesn't cover the command line" with scenarios {
  with_game(() => { expect run_command("--nails").stderr.contains("--nails") })
}

test "any whole game agrees with the model" (seed: Int, moves: [Move; 12]) with scenarios {
  with_game(() => audit_game(transcript(input_for(moves), seed), moves))
}

test "games with a rare result agree with the model" with scenarios {
  honest = Move { said: :left, bid: 2, lean: :left }
  lying = Move { said: :left, bid: 1, lean: :right }
  (seed, move, jolts, rarity) = each(
    (6, honest, 12, "You win."),
    (40, honest, 12, "You tie"),
    (18, lying, 12, "goes to the fourth floor and the top floor."),
    (1, lying, 12, "Nobody swung"),
    (6, honest, 1, "no lies"),
  )
  moves = List.filled(jolts, move)
  with_game(() => {
    output = transcript(input_for(moves), seed)
    expect output.contains(rarity)
    audit_game(output, moves)
  })
}

test "a rebuilt meeting has its own rules and hints, at either question" with scenarios {
  with_game(() => {
    output = transcript("hint\nhelp\nl2\nhint\nhelp\nquit\n", 3, "--habits loud,counting")
    expect output.count(report.rules(is_rebuilt: true)) == 3
    expect output.count(minutes.hints(is_rebuilt: true)) == 2
  })
}

test "--habits takes nothing but two different habits" with scenarios {
  value = each(
    "wary,wary",
    "wary,shy",
    "shy,wary",
    "wary",
    "wary,",
    ",wary",
    "",
    "wary,loud,nervous",
    "wary,loud,",
    "Wary,loud",
    "wary;loud",
    "-wary,loud",
  )
  with_game(() => {
    result = run_command("{each("--seed 6", "--rebuilt")} --habits={value}")
    expect result.exit_code == 2 and result.stdout == "" and result.stderr.contains("--habits")
  })
}

test "the old two habits play the ordinary jolts" (seed: Int, moves: [Move; 12]) with scenarios {
  with_game(() => {
    named = transcript(input_for(moves), seed, "--habits loud,counting")
    ordinary = transcript(input_for(moves), seed)
    expect between(named, "--- Jolt 1 ", "--- Afterward")
      == between(ordinary, "--- Jolt 1 ", "--- Afterward")
  })
}

test "--rebuilt plays the pair that the number picks, unless --habits names one" (
  seed: Int,
  pair: Pair,
  moves: [Move; 12],
) with scenarios {
  input = input_for(moves)
  with_game(() => {
    expect transcript(input, seed, "--rebuilt")
      == transcript(input, seed, habits_option(rebuilt.draw(seed)))
    expect transcript(input, seed, "--rebuilt {habits_option(pair)}")
      == transcript(input, seed, habits_option(pair))
  })
}

test "--help tells of both ways to hold a rebuilt meeting" with scenarios {
  with_game(() => {
    expect run_command("--help").stdout.contains(each("--rebuilt", "--habits A,B"))
  })
}

test "any whole rebuilt game agrees with the model" (
  seed: Int,
  pair: Pair,
  moves: [Move; 12],
  charges: [Charge?; 4],
) with scenarios {
  typed = charges.filter_map(charge => charge)
  with_game(() => {
    audit_game(transcript(input_for(moves, typed), seed, habits_option(pair)), moves, pair, typed)
  })
}

fn every_wrong_charge(pair: Pair) -> List<Charge> {
  var charges = List<Charge>()
  for jolt in 1..=12 {
    for suspect in rebuilt.Suspect.all {
      for habit in rebuilt.Habit.all.filter(habit => habit != pair.habit_of(suspect)) {
        charges.extend([false, true].map(is_at_lean => Charge { jolt, is_at_lean, suspect, habit }))
      }
    }
  }

  charges
}

// A few generated accusations seldom repeat a habit or exhaust the player's tiles. These do both.
test "a player who's wrong at every question agrees with the model, and never owes tiles" (
  seed: Int,
  pair: Pair,
  moves: [Move; 12],
) with scenarios {
  charges = every_wrong_charge(pair)
  with_game(() => {
    output = transcript(input_for(moves, charges), seed, habits_option(pair))
    audit_game(output, moves, pair, charges)
    expect not output.contains("(-") and not output.contains("| -")

    fines = answers(output).filter(answer => answer.starts_with("Dismissed."))
    expect fines.size >= 2 and Set.of(fines).size == fines.size
  })
}

// The true accusations come last at each question, when the fines have taken what can be spared.
test "a player who's right but short of tiles is told what the model needs" (
  seed: Int,
  pair: Pair,
  moves: [Move; 12],
) with scenarios {
  var charges = every_wrong_charge(pair)
  for jolt in 1..=12 {
    for suspect in rebuilt.Suspect.all {
      habit = pair.habit_of(suspect)
      charges.extend([false, true].map(is_at_lean => Charge { jolt, is_at_lean, suspect, habit }))
    }
  }

  with_game(() => {
    output = transcript(input_for(moves, charges), seed, habits_option(pair))
    audit_game(output, moves, pair, charges)
    expect not needs(output).is_empty()
  })
}

test "rulings move tiles at once, are minuted, and stand if you leave" with scenarios {
  input = "l2\nl\nr5\nl\naccuse second wary\nl3\nACCUSE  Fourth floor contrary\nminutes\nr\naccuse fourth nervous\naccuse second wary\nl1\nl\nminutes\nquit\n"
  with_game(() => {
    output = transcript(input, 11, "--habits wary,nervous")
    expect answers(output) == [
      "Upheld. The second floor is wary, and pays you 10 tiles.",
      "Dismissed. The fourth floor is not contrary, and you pay it 8 tiles.",
      "Upheld. The fourth floor is nervous, and pays you 9 tiles.",
      "The second floor has been found out, and that is enough.",
    ]
    expect output.contains("""
          1 |>L1  L  +5  | L3  R* -5  | L2  L  +9  | R3  R  -5  | R2  R  -4  | 1 right
          2 | L1  L  -2  |>L2  L  -3  | R5! L* -6  | R1  L* -2  | R3  R +13  | 3 left
        now | R4!        | L2         |>L3         | R1         | R1         |
      Tiles | 103        | 82         | 105        | 101        | 109        |
      Jolt 3: Upheld. The second floor is wary, and pays you 10 tiles.
      Jolt 3: Dismissed. The fourth floor is not contrary, and you pay it 8 tiles.
      "L4! R* -5": said left
      """)
    expect output.contains(
      "  3. You           108\n  4. Fourth floor   85\n  5. Second floor   83\n"
    )
  })
}

test "an accusation at the very last question is worth one tile" with scenarios {
  input = typing("l2 r r4 r l1 r l3 r r2 r l5 l r1 l l2 l r3 r l4 r r2 l l2")
    + "accuse second contrary\naccuse fourth wary\nm\nl\n"
  with_game(() => {
    output = transcript(input, 6, "--habits contrary,clinging")
    expect answers(output) == [
      "Upheld. The second floor is contrary, and pays you 1 tile.",
      "Dismissed. The fourth floor is not wary, and you pay it 8 tiles.",
    ]
    expect output.ends_with("""
      The carpenter owns up: the second floor was contrary, and the fourth clinging.

      Final count of tiles
        1. Fourth floor  148
        2. Ground floor   93
        3. Second floor   91
        4. You            86
        5. Top floor      82
           Total         500

      The meeting goes to the fourth floor. There will be other earthquakes.

      """)
  })
}

test "two good accusations can win the meeting" with scenarios {
  input = "accuse fourth counting\nl3\nl\nr4\nl\naccuse second loud\n"
    + typing("l1 l r5 r l2 r r2 l r2 l r3 l l3 r r1 r r5 l l2 r")
  with_game(() => {
    output = transcript(input, 6, "--habits loud,counting")
    expect answers(output) == [
      "Upheld. The fourth floor is counting, and pays you 12 tiles.",
      "Upheld. The second floor is loud, and pays you 10 tiles.",
    ]
    expect output.contains("  1. You           118\n  2. Top floor     106\n")
    expect output.contains("\nYou win.")
  })
}

test "a floor can be found out two jolts after a dismissal" with scenarios {
  input = typing("l5 r r2 r")
    + "accuse second wary\n"
    + typing("r1 r l1 l")
    + "accuse second nervous\nl1\naccuse second counting\nminutes\nl\nquit\n"
  with_game(() => {
    output = transcript(input, 11, "--rebuilt")
    expect answers(output) == [
      "Dismissed. The second floor is not wary, and you pay it 8 tiles.",
      "Upheld. The second floor is nervous, and pays you 8 tiles.",
      "The second floor has been found out, and that is enough.",
    ]
    expect output.contains("""
      Tiles | 106        | 95         | 102        | 91         | 106        |
      Jolt 3: Dismissed. The second floor is not wary, and you pay it 8 tiles.
      Jolt 5: Upheld. The second floor is nervous, and pays you 8 tiles.
      "L4! R* -5": said left
      """)
  })
}

test "a dismissed habit isn't heard again, but for the other floor" with scenarios {
  input = typing("l1 l l1 l r1 r l1 l")
    + "accuse fourth loud\naccuse fourth loud\nl2\nACCUSE  fourth floor Loud\naccuse second loud\n"
    + "accuse fourth shy\naccuse fourth nails\nminutes\nquit\n"
  with_game(() => {
    output = transcript(input, 3, "--habits nervous,counting")
    expect answers(output) == [
      "Dismissed. The fourth floor is not loud, and you pay it 8 tiles.",
      "It is already minuted that the fourth floor is not loud.",
      "It is already minuted that the fourth floor is not loud.",
      "Dismissed. The second floor is not loud, and you pay it 8 tiles.",
      example_accusation,
      silence,
    ]
    expect output.contains("""
      Tiles | 108        | 95         | 94         | 101        | 102        |
      Jolt 5: Dismissed. The fourth floor is not loud, and you pay it 8 tiles.
      Jolt 5: Dismissed. The second floor is not loud, and you pay it 8 tiles.
      "L4! R* -5": said left
      """)
  })
}

test "a floor that's been found out can't be accused of anything more" with scenarios {
  input = typing("l1 l r1 r l2 l r1 l l1 l")
    + "accuse second clinging\naccuse second wary\n"
    + "accuse second wary\naccuse second clinging\naccuse second loud\n"
    + "r1\naccuse fourth wary\naccuse fourth contrary\nm\n"
  enough = "The second floor has been found out, and that is enough."
  with_game(() => {
    output = transcript(input, 6, "--habits wary,contrary")
    expect answers(output) == [
      "Dismissed. The second floor is not clinging, and you pay it 8 tiles.",
      "Upheld. The second floor is wary, and pays you 7 tiles.",
      enough,
      enough,
      enough,
      "Dismissed. The fourth floor is not wary, and you pay it 8 tiles.",
      "Upheld. The fourth floor is contrary, and pays you 7 tiles.",
    ]
    expect output.contains("Tiles | 84         | 79         | 134        | 96         | 107   ")
  })
}

test "the minutes list every ruling in order, and the verdict counts them all" with scenarios {
  input = typing("l3 l r4 l l1 l r5 r l2 r r2 l")
    + "accuse second wary\n"
    + typing("r2 l r3 l")
    + "accuse fourth nervous\naccuse second loud\n"
    + typing("l3 r r1 r r5 l l2")
    + "accuse fourth counting\nm\nr\n"
  with_game(() => {
    output = transcript(input, 6, "--habits loud,counting")
    expect output.contains("""
      Tiles | 93         | 112        | 87         | 106        | 102        |
      Jolt 7: Dismissed. The second floor is not wary, and you pay it 8 tiles.
      Jolt 9: Dismissed. The fourth floor is not nervous, and you pay it 8 tiles.
      Jolt 9: Upheld. The second floor is loud, and pays you 4 tiles.
      Jolt 12: Upheld. The fourth floor is counting, and pays you 1 tile.
      "L4! R* -5": said left
      """)
    expect output.contains("  1. Fourth floor  111\n  2. Second floor  109\n")
    expect output.contains("\nThe meeting goes to the fourth floor.")
  })
}

test "all six habits can be tried at one question" with scenarios {
  wrong = ["loud", "contrary", "nervous", "wary", "clinging"]
  input = typing("l3 l r4 l l1 l r5 r l2 r r2 l r2 l r3 l l3 r r1 r")
    + wrong.map(habit => "accuse fourth {habit}\n").join("")
    + "accuse fourth counting\n"
    + typing("m r5 l l2 r")
  with_game(() => {
    output = transcript(input, 6, "--habits loud,counting")
    var expected =
      wrong.map(habit => "Dismissed. The fourth floor is not {habit}, and you pay it 8 tiles.")
    expected.push("Upheld. The fourth floor is counting, and pays you 2 tiles.")
    expect answers(output) == expected
    expect output.contains("Tiles | 96         | 114        | 54         | 131        | 105   ")
    expect output.contains("  5. You            58\n")
  })
}

// These jolts cost 72 tiles, so four fines would leave the player owing 4.
test "a fine that could leave you in debt isn't risked, even if you're right" with scenarios {
  input = "accuse second wary\naccuse second nervous\naccuse second clinging\n"
    + "accuse second contrary\naccuse second loud\n"
    + typing("l5 r").repeat(12)
  need = "You have 84 tiles, and would need 92. Fewer will do after this jolt."
  with_game(() => {
    output = transcript(input, 10, "--habits loud,counting")
    expect answers(output) == [
      "Dismissed. The second floor is not wary, and you pay it 8 tiles.",
      "Dismissed. The second floor is not nervous, and you pay it 8 tiles.",
      refusal,
      need,
      refusal,
      need,
      refusal,
      need,
    ]
    expect output.contains("  5. You            12\n")
  })
}

const two_fines = "accuse second loud\naccuse fourth loud\n"

test "a refusal says how many tiles are needed, and that waiting helps" with scenarios {
  input = two_fines + "accuse second wary\nl5\nl\n".repeat(6) + "minutes\nhelp\nquit\n"
  with_game(() => {
    output = transcript(input, 169, "--habits wary,nervous")
    expect needs(output) == [
      "You have 84 tiles, and would need 92. Fewer will do after this jolt.",
      "You have 77 tiles, and would need 85. Fewer will do after this jolt.",
      "You have 71 tiles, and would need 78. Fewer will do after this jolt.",
      "You have 65 tiles, and would need 71. Fewer will do after this jolt.",
      "You have 60 tiles, and would need 64. Fewer will do after this jolt.",
    ]
    expect output.contains("Jolt 6: Upheld. The second floor is wary, and pays you 7 tiles.")
    expect output.count("After two fines, you are heard only while") == 2
  })
}

test "the tiles that are needed allow for your bid, whether you're right or wrong" with scenarios {
  input = two_fines
    + "accuse second counting\naccuse second loud\nl1\naccuse second wary\n"
    + "accuse second counting\nr\naccuse second wary\nm\nquit\n"
  with_game(() => {
    expect needs(transcript(input, 169, "--habits wary,nervous")) == [
      "You have 84 tiles, and would need 92. Fewer will do after this jolt.",
      "You have 84 tiles, and would need 88. Fewer will do after this jolt.",
      "You have 84 tiles, and would need 88. Fewer will do after this jolt.",
      "You have 81 tiles, and would need 85. Fewer will do after this jolt.",
    ]
  })
}

test "a refusal in the last jolt doesn't suggest waiting" with scenarios {
  input = "accuse second wary\naccuse second nervous\n"
    + typing("l5 r").repeat(11)
    + "accuse second contrary\naccuse second loud\nl1\naccuse second loud\nr\n"
  with_game(() => {
    expect needs(transcript(input, 10, "--habits loud,counting"))
      == ["You have 10 tiles, and would need 15.", "You have 10 tiles, and would need 11."]
  })
}

test "a bad accusation is shown an example, and uses up nothing" with scenarios {
  input = "accuse\naccuse top loud\naccuse second shy\naccuse second loud twice\naccuse second nails\nl1\naccuse second loud\naccuse second shy\nquit\n"
  with_game(() => {
    output = transcript(input, 3, "--habits nervous,counting")
    expect answers(output) == [
      example_accusation,
      example_accusation,
      example_accusation,
      example_accusation,
      silence,
      "Dismissed. The second floor is not loud, and you pay it 8 tiles.",
      example_accusation,
    ]
    expect output.contains("  1. Second floor  108\n")
      and output.contains("  5. You            92\n")
  })
}

test "an ordinary meeting doesn't understand an accusation" with scenarios {
  with_game(() => {
    accusing =
      "accuse second loud\naccuse\nl2\naccuse fourth counting\naccuse 3\nl\nminutes\nquit\n"
    expect transcript(accusing, 6) == transcript("up\nup\nl2\nup\nup\nl\nminutes\nquit\n", 6)
  })
}

// Returns every speech and the pillar's every remark, and then each floor's lean and gain.
fn words_and_deeds(output: Str) -> List<Text> {
  output.lines().filter_map(line => {
    is_word = line.contains(" tile") and line.starts_with("  ") or line.starts_with("Minuted: ")
    if is_word or line.contains(" leaned ") { copy line.cut('(').0.trim_end() } else { none }
  })
}

test "an accusation changes nobody's speech, lean or gain" (
  seed: Int,
  pair: Pair,
  moves: [Move; 12],
  charges: [Charge; 3],
) with scenarios {
  with_game(() => {
    peaceful = words_and_deeds(transcript(input_for(moves), seed, habits_option(pair)))
    expect peaceful.size >= 12 * 11
    expect words_and_deeds(transcript(input_for(moves, charges), seed, habits_option(pair)))
      == peaceful
  })
}

// Returns the leans in the picture of a jolt, if this line is part of one.
fn leans_drawn(lines: [Str], at: Int) -> List<Text> {
  spire = lines[..at].find_last_where(line => line.trim() == "+") else return []
  picture = lines[spire..].first_items(11)
  if at >= spire + picture.size { return [] }
  picture.filter_map(line => copy (try line.cut_text(" leaned ").1).first_bytes(5))
}

// Says that two meetings print the same until a lean or a ruling differs, or the carpenter speaks.
fn differ_only_fairly(one: [Str], other: [Str]) -> Bool {
  for at, line in one {
    rival = other.get(at) else return false
    if line == rival { continue }

    return match (line.cut(' ').0, rival.cut(' ').0) {
      ("Upheld.", "Dismissed.") | ("Dismissed.", "Upheld.") => true
      _ if line.starts_with("The carpenter") => one.count(text => text.contains("Sway: ")) == 12
      else => leans_drawn(one, at) != leans_drawn(other, at)
    }
  }

  one.size == other.size
}

// Each rival shares one of the two habits, so that the meetings stay alike for longer.
test "only leans and rulings give a habit away" (
  seed: Int,
  pair: Pair,
  moves: [Move; 12],
  charges: [Charge; 4],
  finished: Finished?,
) with scenarios {
  played = moves[..finished else 12]
  input = input_for(played, charges).replace("minutes\n", "hint\nhelp\naccuse\nminutes\n")
  with_game(() => {
    output = transcript(input, seed, habits_option(pair))
    for habit in rebuilt.Habit.all.filter(habit => habit != pair.second and habit != pair.fourth) {
      for rival in [Pair { ..pair, second: habit }, Pair { ..pair, fourth: habit }] {
        expect differ_only_fairly(
          output.lines(),
          transcript(input, seed, habits_option(rival)).lines(),
        )
      }
    }
  })
}
