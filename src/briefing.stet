// The opening of a meeting, and the rules that "help" repeats.
import ./meeting { fine, jolt_count, starting_tiles }
import ./picture
import ./rebuilt { Habit }

pub fn opening(seed: Int, is_rebuilt: Bool) -> Text {
  """
    FIVE FLOORS IN DISAGREEMENT
    Extraordinary meeting no. {seed}

    {picture.draw(none, floor => floor.title).join("\n")}

    An earthquake has been noted, and the five storeys convene to discuss it.
    You are the third. The central pillar takes the minutes.

    {rules(is_rebuilt)}
    """
}

fn rules_on_habits(is_rebuilt: Bool) -> Text {
  if not is_rebuilt {
    return "Each of your colleagues has a habit, and has had it for some centuries."
  }

  """
    The ground and top floors have had their habits for some centuries. The second
    and fourth have been rebuilt. They talk as they always did, but each leans by
    a different one of these:
    {Habit.all.map(habit => "  {habit.name.pad_end(10)}{habit.summary}").join("\n")}
    You may accuse either, as in "accuse second wary". If you are right, it pays
    you a tile for each jolt still to come. If you are wrong, you pay it {fine}, and
    may try another habit. After two fines, you are heard only while you could
    pay another and still afford to lose every jolt that is left.
    """
}

pub fn rules(is_rebuilt: Bool) -> Text {
  """
    There are {jolt_count} jolts. Everyone starts with {starting_tiles} roof tiles; finish with the most.
      1. In turn, each floor announces a side and bids 1 to 5 tiles, as in
         "left 3" or "r5". A bid of 4 or 5 SOUNDS CONFIDENT.
      2. Then all secretly lean, "left" or "right". Lying is in order.
      3. The crowded side loses its bids to those who swung against it, who share
         them in proportion to their own bids.
      4. A winner who told the truth takes one more tile from every loser.
    {rules_on_habits(is_rebuilt)}
    Study the minutes. At any time: minutes (or m), hint, help, quit.
    """
}
