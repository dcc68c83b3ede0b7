import ./examples { jolt_of }
import ./floors { Floor }
import ./habits
import ./outputs { squeezed }

test "the rules give the game's own figures" {
  printed = rules(is_rebuilt: each(false, true))
  expect printed.starts_with("There are 12 jolts. Everyone starts with 100 roof tiles;")
  expect printed.contains("bids 1 to {floors.max_bid} tiles")
  expect printed.contains("A bid of {habits.confident_bid} or {floors.max_bid} SOUNDS CONFIDENT")
}

test "the rules say who pays whom" {
  // The crowd has bid 9 in all, and the winners, who both lied, 1 and 2.
  jolt = jolt_of("L1 L2 L3 L4 L2", "RLLLR")
  expect Floor.all.map(floor => jolt.gain(floor)) == [3, -2, -3, -4, 6]
  expect squeezed(rules(is_rebuilt: false)).contains(
    "3. The crowded side loses its bids to those who swung against it, who share them in proportion to their own bids. 4."
  )
}

test "the rules give the extra that honesty really takes from every loser" {
  honest = jolt_of("L1 L2 R1 L4 L5", "LLRLL")
  lying = jolt_of("L1 L2 L1 L4 L5", "LLRLL")
  loser = each(Floor.ground, :second, :fourth, :top)
  extra = lying.gain(loser) - honest.gain(loser)
  words = ["no more tiles", "one more tile", "two more tiles"][extra]
  expect honest.gain(:third) - lying.gain(:third) == 4 * extra
  expect squeezed(rules(is_rebuilt: false))
    .contains("4. A winner who told the truth takes {words} from every loser.")
}

test "the rules of a rebuilt meeting list the six habits, and the stakes of an accusation" {
  usual = "Each of your colleagues has a habit, and has had it for some centuries."
  instead = """
    The ground and top floors have had their habits for some centuries. The second
    and fourth have been rebuilt. They talk as they always did, but each leans by
    a different one of these:
      loud      Lies exactly when it sounds confident.
      counting  Leans to the side that fewer of all five named.
      contrary  Leans against the word of the floor just below it.
      nervous   Leans away from the last jolt's crowd. At first, keeps its word.
      wary      Avoids you. Expects a lie only if you lied in the last jolt.
      clinging  Follows you. Expects a lie only if you lied in most jolts so far.
    You may accuse either, as in "accuse second wary". If you are right, it pays
    you a tile for each jolt still to come. If you are wrong, you pay it 8, and
    may try another habit. After two fines, you are heard only while you could
    pay another and still afford to lose every jolt that is left.
    """
  expect rules(is_rebuilt: false).contains(usual)
  expect rules(is_rebuilt: true) == rules(is_rebuilt: false).replace(usual, instead)
}
