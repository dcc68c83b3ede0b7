// Runs the whole game, and accuses the second and fourth floors.
import server/scenarios
import ./audit { audit_game }
import ./inputs { input_for, typing }
import ./main { habits_option, transcript, with_game }
import ./model { Charge, Move }
import ./outputs { answers, example_accusation, needs, refusal, silence }
import ./rebuilt { Habit, Pair, Suspect }

// Rulings, and what they pay.

test "rulings move tiles at once, are minuted, and stand if you leave" with scenarios {
  input = "l2\nl\nr5\nl\naccuse second wary\nl3\nACCUSE  Fourth floor contrary\nminutes\nr\naccuse fourth nervous\naccuse second wary\nl1\nl\nminutes\nquit\n"
  with_game(() => {
    output = transcript(input, 11, "--habits wary,nervous")
    expect answers(output) == [
      "Upheld. The second floor is wary, and pays you 10 tiles.",
      "Dismissed. The fourth floor is not contrary, and you pay it 8 tiles.",
      "Upheld. The fourth floor is nervous, and pays you 9 tiles.",
      "The second floor has been found out, and that is enough.",
    ]
    expect output.contains("""
          1 |>L1  L  +5  | L3  R* -5  | L2  L  +9  | R3  R  -5  | R2  R  -4  | 1 right
          2 | L1  L  -2  |>L2  L  -3  | R5! L* -6  | R1  L* -2  | R3  R +13  | 3 left
        now | R4!        | L2         |>L3         | R1         | R1         |
      Tiles | 103        | 82         | 105        | 101        | 109        |
      Jolt 3: Upheld. The second floor is wary, and pays you 10 tiles.
      Jolt 3: Dismissed. The fourth floor is not contrary, and you pay it 8 tiles.
      "L4! R* -5": said left
      """)
    expect output.contains(
      "  3. You           108\n  4. Fourth floor   85\n  5. Second floor   83\n"
    )
  })
}

test "an accusation at the very last question is worth one tile" with scenarios {
  input = typing("l2 r r4 r l1 r l3 r r2 r l5 l r1 l l2 l r3 r l4 r r2 l l2")
    + "accuse second contrary\naccuse fourth wary\nm\nl\n"
  with_game(() => {
    output = transcript(input, 6, "--habits contrary,clinging")
    expect answers(output) == [
      "Upheld. The second floor is contrary, and pays you 1 tile.",
      "Dismissed. The fourth floor is not wary, and you pay it 8 tiles.",
    ]
    expect output.ends_with("""
      The carpenter owns up: the second floor was contrary, and the fourth clinging.

      Final count of tiles
        1. Fourth floor  148
        2. Ground floor   93
        3. Second floor   91
        4. You            86
        5. Top floor      82
           Total         500

      The meeting goes to the fourth floor. There will be other earthquakes.

      """)
  })
}

test "two good accusations can win the meeting" with scenarios {
  input = "accuse fourth counting\nl3\nl\nr4\nl\naccuse second loud\n"
    + typing("l1 l r5 r l2 r r2 l r2 l r3 l l3 r r1 r r5 l l2 r")
  with_game(() => {
    output = transcript(input, 6, "--habits loud,counting")
    expect answers(output) == [
      "Upheld. The fourth floor is counting, and pays you 12 tiles.",
      "Upheld. The second floor is loud, and pays you 10 tiles.",
    ]
    expect output.contains("  1. You           118\n  2. Top floor     106\n")
    expect output.contains("\nYou win.")
  })
}

test "the minutes list every ruling in order, and the verdict counts them all" with scenarios {
  input = typing("l3 l r4 l l1 l r5 r l2 r r2 l")
    + "accuse second wary\n"
    + typing("r2 l r3 l")
    + "accuse fourth nervous\naccuse second loud\n"
    + typing("l3 r r1 r r5 l l2")
    + "accuse fourth counting\nm\nr\n"
  with_game(() => {
    output = transcript(input, 6, "--habits loud,counting")
    expect output.contains("""
      Tiles | 93         | 112        | 87         | 106        | 102        |
      Jolt 7: Dismissed. The second floor is not wary, and you pay it 8 tiles.
      Jolt 9: Dismissed. The fourth floor is not nervous, and you pay it 8 tiles.
      Jolt 9: Upheld. The second floor is loud, and pays you 4 tiles.
      Jolt 12: Upheld. The fourth floor is counting, and pays you 1 tile.
      "L4! R* -5": said left
      """)
    expect output.contains("  1. Fourth floor  111\n  2. Second floor  109\n")
    expect output.contains("\nThe meeting goes to the fourth floor.")
  })
}

// Returns every speech and the pillar's every remark, and then each floor's lean and gain.
fn words_and_deeds(output: Str) -> List<Text> {
  output.lines().filter_map(line => {
    is_word = line.contains(" tile") and line.starts_with("  ") or line.starts_with("Minuted: ")
    if is_word or line.contains(" leaned ") { copy line.cut('(').0.trim_end() } else { none }
  })
}

test "an accusation changes nobody's speech, lean or gain" (
  seed: Int,
  pair: Pair,
  moves: [Move; 12],
  charges: [Charge; 3],
) with scenarios {
  with_game(() => {
    peaceful = words_and_deeds(transcript(input_for(moves), seed, habits_option(pair)))
    expect peaceful.size >= 12 * 11
    expect words_and_deeds(transcript(input_for(moves, charges), seed, habits_option(pair)))
      == peaceful
  })
}

// Accusing a floor again.

test "a floor can be found out two jolts after a dismissal" with scenarios {
  input = typing("l5 r r2 r")
    + "accuse second wary\n"
    + typing("r1 r l1 l")
    + "accuse second nervous\nl1\naccuse second counting\nminutes\nl\nquit\n"
  with_game(() => {
    output = transcript(input, 11, "--rebuilt")
    expect answers(output) == [
      "Dismissed. The second floor is not wary, and you pay it 8 tiles.",
      "Upheld. The second floor is nervous, and pays you 8 tiles.",
      "The second floor has been found out, and that is enough.",
    ]
    expect output.contains("""
      Tiles | 106        | 95         | 102        | 91         | 106        |
      Jolt 3: Dismissed. The second floor is not wary, and you pay it 8 tiles.
      Jolt 5: Upheld. The second floor is nervous, and pays you 8 tiles.
      "L4! R* -5": said left
      """)
  })
}

test "a dismissed habit isn't heard again, but for the other floor" with scenarios {
  input = typing("l1 l l1 l r1 r l1 l")
    + "accuse fourth loud\naccuse fourth loud\nl2\nACCUSE  fourth floor Loud\naccuse second loud\n"
    + "accuse fourth shy\naccuse fourth nails\nminutes\nquit\n"
  with_game(() => {
    output = transcript(input, 3, "--habits nervous,counting")
    expect answers(output) == [
      "Dismissed. The fourth floor is not loud, and you pay it 8 tiles.",
      "It is already minuted that the fourth floor is not loud.",
      "It is already minuted that the fourth floor is not loud.",
      "Dismissed. The second floor is not loud, and you pay it 8 tiles.",
      example_accusation,
      silence,
    ]
    expect output.contains("""
      Tiles | 108        | 95         | 94         | 101        | 102        |
      Jolt 5: Dismissed. The fourth floor is not loud, and you pay it 8 tiles.
      Jolt 5: Dismissed. The second floor is not loud, and you pay it 8 tiles.
      "L4! R* -5": said left
      """)
  })
}

test "a floor that's been found out can't be accused of anything more" with scenarios {
  input = typing("l1 l r1 r l2 l r1 l l1 l")
    + "accuse second clinging\naccuse second wary\n"
    + "accuse second wary\naccuse second clinging\naccuse second loud\n"
    + "r1\naccuse fourth wary\naccuse fourth contrary\nm\n"
  enough = "The second floor has been found out, and that is enough."
  with_game(() => {
    output = transcript(input, 6, "--habits wary,contrary")
    expect answers(output) == [
      "Dismissed. The second floor is not clinging, and you pay it 8 tiles.",
      "Upheld. The second floor is wary, and pays you 7 tiles.",
      enough,
      enough,
      enough,
      "Dismissed. The fourth floor is not wary, and you pay it 8 tiles.",
      "Upheld. The fourth floor is contrary, and pays you 7 tiles.",
    ]
    expect output.contains("Tiles | 84         | 79         | 134        | 96         | 107   ")
  })
}

test "all six habits can be tried at one question" with scenarios {
  wrong = ["loud", "contrary", "nervous", "wary", "clinging"]
  input = typing("l3 l r4 l l1 l r5 r l2 r r2 l r2 l r3 l l3 r r1 r")
    + wrong.map(habit => "accuse fourth {habit}\n").join("")
    + "accuse fourth counting\n"
    + typing("m r5 l l2 r")
  with_game(() => {
    output = transcript(input, 6, "--habits loud,counting")
    var expected =
      wrong.map(habit => "Dismissed. The fourth floor is not {habit}, and you pay it 8 tiles.")
    expected.push("Upheld. The fourth floor is counting, and pays you 2 tiles.")
    expect answers(output) == expected
    expect output.contains("Tiles | 96         | 114        | 54         | 131        | 105   ")
    expect output.contains("  5. You            58\n")
  })
}

// Lines that aren't heard as accusations.

test "a bad accusation is shown an example, and uses up nothing" with scenarios {
  input = "accuse\naccuse top loud\naccuse second shy\naccuse second loud twice\naccuse second nails\nl1\naccuse second loud\naccuse second shy\nquit\n"
  with_game(() => {
    output = transcript(input, 3, "--habits nervous,counting")
    expect answers(output) == [
      example_accusation,
      example_accusation,
      example_accusation,
      example_accusation,
      silence,
      "Dismissed. The second floor is not loud, and you pay it 8 tiles.",
      example_accusation,
    ]
    expect output.contains("  1. Second floor  108\n")
      and output.contains("  5. You            92\n")
  })
}

test "an ordinary meeting doesn't understand an accusation" with scenarios {
  with_game(() => {
    accusing =
      "accuse second loud\naccuse\nl2\naccuse fourth counting\naccuse 3\nl\nminutes\nquit\n"
    expect transcript(accusing, 6) == transcript("up\nup\nl2\nup\nup\nl\nminutes\nquit\n", 6)
  })
}

// Refusals for want of tiles.

// These jolts cost 72 tiles, so four fines would leave the player owing 4.
test "a fine that could leave you in debt isn't risked, even if you're right" with scenarios {
  input = "accuse second wary\naccuse second nervous\naccuse second clinging\n"
    + "accuse second contrary\naccuse second loud\n"
    + typing("l5 r").repeat(12)
  need = "You have 84 tiles, and would need 92. Fewer will do after this jolt."
  with_game(() => {
    output = transcript(input, 10, "--habits loud,counting")
    expect answers(output) == [
      "Dismissed. The second floor is not wary, and you pay it 8 tiles.",
      "Dismissed. The second floor is not nervous, and you pay it 8 tiles.",
      refusal,
      need,
      refusal,
      need,
      refusal,
      need,
    ]
    expect output.contains("  5. You            12\n")
  })
}

test "a fine that can just be spared is heard, and you may finish with no tiles" with scenarios {
  input = "accuse second wary\naccuse second nervous\n"
    + typing("l5 r").repeat(11)
    + "accuse second contrary\nl5\nr\n"
  with_game(() => {
    output = transcript(input, 873, "--habits loud,counting")
    expect answers(output) == [
      "Dismissed. The second floor is not wary, and you pay it 8 tiles.",
      "Dismissed. The second floor is not nervous, and you pay it 8 tiles.",
      "Dismissed. The second floor is not contrary, and you pay it 8 tiles.",
    ]
    expect output.contains("  5. You             0\n     Total         500\n")
  })
}

const two_fines = "accuse second loud\naccuse fourth loud\n"

test "a refusal says how many tiles are needed, and that waiting helps" with scenarios {
  input = two_fines + "accuse second wary\nl5\nl\n".repeat(6) + "minutes\nhelp\nquit\n"
  with_game(() => {
    output = transcript(input, 169, "--habits wary,nervous")
    expect needs(output) == [
      "You have 84 tiles, and would need 92. Fewer will do after this jolt.",
      "You have 77 tiles, and would need 85. Fewer will do after this jolt.",
      "You have 71 tiles, and would need 78. Fewer will do after this jolt.",
      "You have 65 tiles, and would need 71. Fewer will do after this jolt.",
      "You have 60 tiles, and would need 64. Fewer will do after this jolt.",
    ]
    expect output.contains("Jolt 6: Upheld. The second floor is wary, and pays you 7 tiles.")
    expect output.count("After two fines, you are heard only while") == 2
  })
}

test "the tiles that are needed allow for your bid, whether you're right or wrong" with scenarios {
  input = two_fines
    + "accuse second counting\naccuse second loud\nl1\naccuse second wary\n"
    + "accuse second counting\nr\naccuse second wary\nm\nquit\n"
  with_game(() => {
    expect needs(transcript(input, 169, "--habits wary,nervous")) == [
      "You have 84 tiles, and would need 92. Fewer will do after this jolt.",
      "You have 84 tiles, and would need 88. Fewer will do after this jolt.",
      "You have 84 tiles, and would need 88. Fewer will do after this jolt.",
      "You have 81 tiles, and would need 85. Fewer will do after this jolt.",
    ]
  })
}

test "a refusal in the last jolt doesn't suggest waiting" with scenarios {
  input = "accuse second wary\naccuse second nervous\n"
    + typing("l5 r").repeat(11)
    + "accuse second contrary\naccuse second loud\nl1\naccuse second loud\nr\n"
  with_game(() => {
    expect needs(transcript(input, 10, "--habits loud,counting"))
      == ["You have 10 tiles, and would need 15.", "You have 10 tiles, and would need 11."]
  })
}

// Returns every true accusation, or else every false one, at each question of a whole game.
fn every_charge(pair: Pair, is_true: Bool) -> List<Charge> {
  var charges = List<Charge>()
  for jolt in 1..=12 {
    for suspect in Suspect.all {
      for habit in Habit.all.filter(habit => (habit == pair.habit_of(suspect)) == is_true) {
        charges.extend([false, true].map(is_at_lean => Charge { jolt, is_at_lean, suspect, habit }))
      }
    }
  }

  charges
}

// A few generated accusations seldom repeat a habit or exhaust the player's tiles. These do both.
test "a player who's wrong at every question agrees with the model, and never owes tiles" (
  seed: Int,
  pair: Pair,
  moves: [Move; 12],
) with scenarios {
  charges = every_charge(pair, is_true: false)
  with_game(() => {
    output = transcript(input_for(moves, charges), seed, habits_option(pair))
    audit_game(output, moves, pair, charges)
    expect not output.contains("(-") and not output.contains("| -")

    fines = answers(output).filter(answer => answer.starts_with("Dismissed."))
    expect fines.size >= 2 and Set.of(fines).size == fines.size
  })
}

// The true accusations come last at each question, when the fines have taken what can be spared.
test "a player who's right but short of tiles is told what the model needs" (
  seed: Int,
  pair: Pair,
  moves: [Move; 12],
) with scenarios {
  charges = every_charge(pair, is_true: false) + every_charge(pair, is_true: true)
  with_game(() => {
    output = transcript(input_for(moves, charges), seed, habits_option(pair))
    audit_game(output, moves, pair, charges)
    expect not needs(output).is_empty()
  })
}
