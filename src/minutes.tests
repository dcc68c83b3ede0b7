import ./commands
import ./examples { announcement_of, leans_of }
import ./floors { Bid }

test "the minutes show each jolt, and the debate so far" {
  var meeting = Meeting.new()
  for said in "L1 L2 R1 R4 L5".words() { meeting.hear(announcement_of(said)) }
  _ = meeting.shake(leans_of("LLRLL"))
  for said in "R4 L2".words() { meeting.hear(announcement_of(said)) }

  expect write_up(meeting).lines().first_items(5) == [
    "MINUTES, taken by the central pillar",
    " Jolt | Ground     | Second     | You        | Fourth     | Top        | Sway",
    "    1 |>L1  L  -2  | L2  L  -3  | R1  R +16  | R4! L* -5  | L5! L  -6  | 3 left",
    "  now |            |>R4!        | L2         |            |            |",
    "Tiles | 98         | 97         | 116        | 95         | 94         |",
  ]
}

test "every announcement is read back as the minutes print it" {
  said = Announcement { side: each(Side.all), bid: Bid(each(1..=floors.max_bid)) }
  expect commands.parse(word(said, is_first: false)) == :announce(said)
}
