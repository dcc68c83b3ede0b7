import random
import ./commands
import ./examples { announcement_of, hear_all, leans_of, meeting_after }
import ./floors { Bid }
import ./rebuilt

test "the minutes show each jolt, and the debate so far" {
  var meeting = meeting_after("L1 L2 R1 R4 L5")
  _ = meeting.shake(leans_of("LLRLL"))
  hear_all(edit meeting, "R4 L2")

  expect write_up(meeting).lines().first_items(5) == [
    "MINUTES, taken by the central pillar",
    " Jolt | Ground     | Second     | You        | Fourth     | Top        | Sway",
    "    1 |>L1  L  -2  | L2  L  -3  | R1  R +16  | R4! L* -5  | L5! L  -6  | 3 left",
    "  now |            |>R4!        | L2         |            |            |",
    "Tiles | 98         | 97         | 116        | 95         | 94         |",
  ]
}

test "the key explains the marks that the minutes make" {
  // The ground floor speaks first, says left, bids 4, leans right and loses 5.
  var meeting = meeting_after("L4 R1 R1 L1 R1")
  jolt = meeting.shake(leans_of("RRRLR"))
  expect habits.sounds_confident(jolt.said[0]) and not jolt.told_truth(:ground)
  expect jolt.gain(:ground) == -5 and meeting.speeches[0].floor == :ground

  [_, _, first_jolt, _, marks, order] = write_up(meeting).lines() else panic("not six lines")
  cell = first_jolt.split('|').list()[1].trim()
  expect marks
    == "\"{cell[1..]}\": said left, bid 4, sounded confident; leaned right, a lie; lost 5."
  expect order == "\"{cell[..1]}\" spoke first. Turns go up the building, and round to the ground."
}

test "every announcement is read back as the minutes print it" {
  said = Announcement { side: each(Side.all), bid: Bid(each(1..=floors.max_bid)) }
  expect commands.parse(word(said, is_first: false)) == :announce(said)
}

// The four habits of an ordinary meeting. Loud and counting are the game's own names, and it has
// none for the other two.
table HintedHabit | hint: Str {
  sulking         | "Honest as a rule. Takes things hard, but not for long."
  loud            | "Compare its volume with its accuracy."
  counting        | "Believes all it hears, even from itself. Counts. Hates crowds."
  copying         | "Has no ideas. Listens to the very end for someone who has."
}

// Returns the way that this floor would lean now, if it had this habit.
fn HintedHabit.lean(self, floor: Floor, meeting: Meeting) -> Side {
  said = meeting.announcements()
  own = said[Int(floor)]
  has_lost = meeting.jolts.last() is some(jolt) and jolt.gain(floor) < 0
  last_confident = meeting.speeches.last_where(speech => speech.said.bid >= 4)
  match self {
    :sulking => if has_lost { own.side.opposite() } else { own.side }
    :loud => if own.bid >= 4 { own.side.opposite() } else { own.side }
    :counting => if said.count(word => word.side is :left) > 2 { :right } else { :left }
    :copying => last_confident?.said.side else own.side
  }
}

// Returns the floors that lean by this habit in every jolt of twenty games. The player is always
// loud and honest, which is nobody's habit.
fn floors_with(habit: HintedHabit) -> List<Floor> {
  var suspects = copy Floor.all[..], rng = random.new(1)
  for _ in 0..20 {
    var meeting = Meeting.new()
    while not meeting.is_over() {
      while meeting.next_speaker() is some(floor) {
        meeting.hear(habits.announcement(meeting, floor, edit rng) else announcement_of("L4"))
      }

      leans = habits.leans(meeting, rebuilt.original, :left)
      suspects.retain(floor => leans[Int(floor)] == habit.lean(floor, meeting))
      _ = meeting.shake(leans)
    }
  }

  suspects
}

test "each hint names the one floor that's seen to have its habit" {
  habit = each(HintedHabit.all)
  named = hints(is_rebuilt: false)
    .lines()
    .filter_map(line => copy (try line.strip_suffix(habit.hint)).trim())
  expect named.size == 1
  expect named == floors_with(habit).map(floor => copy floor.title)
}

test "a rebuilt meeting has new hints for its two floors, and no others" {
  var expected = hints(is_rebuilt: false).lines().map(line => copy line)
  expected[2] = "  Second floor  New timber. Try each habit in the rules against the minutes."
  expected[3] = "  Fourth floor  The same. If two habits both fit, try changing your own."
  expect hints(is_rebuilt: true) == expected.join("\n")
}
