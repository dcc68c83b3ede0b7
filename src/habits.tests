import ./examples { hear_all, leans_of, letter_of, meeting_after, play_jolt }
import ./rebuilt { original }

test "the ground floor lies after a loss, but not after a win or a jolt with no payout" {
  (first, next) = each(("LLLRR", Side.right), ("LRRRL", Side.left), ("LLLLL", Side.left))
  var meeting = meeting_after("L1 L1 L1 L1 L1")
  expect leans(meeting, original, :left)[0] == :left
  _ = meeting.shake(leans_of(first))
  hear_all(edit meeting, "L1 L1 L1 L1 L1")
  expect leans(meeting, original, :left)[0] == next
}

test "the second floor lies when it sounds confident" {
  expect leans(meeting_after("L1 L3 L1 L1 L1"), original, :left)[1] == :left
  expect leans(meeting_after("L1 L4 L1 L1 L1"), original, :left)[1] == :right
}

test "your word can tip the fourth floor" {
  expect leans(meeting_after("L1 R1 L1 R1 L1"), original, :left)[3] == :right
  expect leans(meeting_after("L1 R1 R1 R1 L1"), original, :left)[3] == :left
}

test "the top floor keeps its word until somebody sounds confident" {
  expect leans(meeting_after("L3 L3 L3 L3 R1"), original, :left)[4] == :right
}

test "the top floor repeats the last confident word, and may hear another before it leans" (
  seed: u32,
) {
  var meeting = meeting_after("R5 L4 R3 R1 L1"), rng = random.new(seed)
  _ = meeting.shake(leans(meeting, original, :left))
  hear_all(edit meeting, "R1 R1 R1")
  said = announcement(meeting, :top, edit rng) else panic("the top floor speaks for itself")
  expect said.side == :left and said.bid < 4
  meeting.hear(said)
  hear_all(edit meeting, "R4")
  expect leans(meeting, original, :left)[4] == :right
}

// Returns the leans of the second and the fourth floor, such as "LR", if each had this habit. In
// the earlier jolts everybody said left, and leaned as given. `words` go from the bottom up.
fn leans_by(habit: Habit, words: Str, earlier: Str = "") -> Text {
  var meeting = Meeting.new()
  for leaned in earlier.words() { play_jolt(edit meeting, "L1 L1 L1 L1 L1", leaned) }

  said = words.words().list()
  while meeting.next_speaker() is some(floor) { hear_all(edit meeting, said[Int(floor)]) }

  other: Habit = if habit is :loud { :wary } else { :loud }
  second = leans(meeting, Pair { second: habit, fourth: other }, :left)[1]
  fourth = leans(meeting, Pair { second: other, fourth: habit }, :left)[3]
  letter_of(second) + letter_of(fourth)
}

test "a loud floor lies when its own bid is confident" {
  expect leans_by(:loud, "L5 L3 L5 L4 L1") == "LR"
  expect leans_by(:loud, "L1 R4 L1 R3 L1") == "LR"
}

test "a counting floor leans to the side that fewer of all five named" {
  expect leans_by(:counting, "L1 R1 L1 R1 L1") == "RR"
  expect leans_by(:counting, "L1 R1 L1 R1 R1") == "LL"
}

test "a contrary floor leans against the word of the floor below, whoever spoke first" {
  earlier = "LLLLL ".repeat(each(0..5))
  expect leans_by(:contrary, "L1 L1 R1 L1 L1", earlier) == "RL"
  expect leans_by(:contrary, "R1 L1 L1 L1 L1", earlier) == "LR"
}

test "a nervous floor keeps its word at first, and then leans away from the last crowd" {
  expect leans_by(:nervous, "L1 R5 L1 L5 R1") == "RL"
  expect leans_by(:nervous, "L1 R5 L1 L5 R1", each("LRLRL", "LLLLL", "RRRRR LLLLR")) == "RR"
  expect leans_by(:nervous, "L1 R5 L1 L5 R1", each("RLRLR", "RRRRR")) == "LL"
}

test "a wary floor avoids you, and expects a lie only just after one" {
  expect leans_by(:wary, "R1 R1 L1 R1 R1", each("", "RRLRR", "LLRLL LLRLL LLLLL")) == "RR"
  expect leans_by(:wary, "R1 R1 L1 R1 R1", each("LLRLL", "LLLLL LLLLL LLRLL")) == "LL"
}

test "a clinging floor follows you, and expects a lie only after more lies than truths" {
  expect leans_by(:clinging, "R1 R1 L1 R1 R1", each("", "RRLRR", "LLLLL LLRLL")) == "LL"
  expect leans_by(:clinging, "R1 R1 L1 R1 R1", each("LLRLL", "LLRLL LLRLL LLLLL")) == "RR"
}

// Returns every announcement that a floor makes in many tries, written as "L1 R4".
fn repertoire(meeting: Meeting, floor: Floor) -> Text {
  var rng = random.new(1), heard = Set<Text>()
  for _ in 0..500 {
    said = announcement(meeting, floor, edit rng) else panic("the {floor} floor said nothing")
    heard.add("{letter_of(said.side)}{said.bid}")
  }

  heard.keys().sorted().join(" ")
}

test "the fourth floor names the quieter side, and either one at a tie" {
  expect repertoire(meeting_after("L1 R1 L1"), :fourth) == "R1 R2 R3 R4"
  expect repertoire(meeting_after("R1 R1 L1"), :fourth) == "L1 L2 L3 L4"

  // What was said about the jolt before doesn't count.
  var meeting = meeting_after("L1 L1 L1 L1 L1")
  _ = meeting.shake(leans(meeting, original, :left))
  hear_all(edit meeting, "L1 R1")
  expect repertoire(meeting, :fourth) == "L1 L2 L3 L4 R1 R2 R3 R4"
}

test "the others vary their words enough for their habits to show" {
  expect repertoire(meeting_after(""), :ground) == "L1 L2 L3 L4 R1 R2 R3 R4"
  expect repertoire(meeting_after("L1"), :second) == "L2 L3 L4 L5 R2 R3 R4 R5"
  expect repertoire(meeting_after("L1 L2 L3 R1"), :top) == "L1 L2 L3 R1 R2 R3"
}

type Player = guesser | stubborn(said: Announcement, lean: Side) | attentive

// Returns the player's tiles at the end of a game.
fn play(player: Player, seed: Int) -> Int {
  var meeting = Meeting.new(), rng = random.new(seed)
  while not meeting.is_over() {
    while meeting.next_speaker() is some(floor) {
      said = announcement(meeting, floor, edit rng) else match player {
        :stubborn(always, _) => always
        else => Announcement { side: Side.all[rng.below(2)], bid: 3 }
      }

      meeting.hear(said)
    }

    lean: Side = match player {
      :guesser => Side.all[rng.below(2)]
      :stubborn(_, always) => always
      :attentive => if floors.count_leaning(leans(meeting, original, :left), :left) <= 2 {
        :left
      } else {
        :right
      }
    }

    _ = meeting.shake(leans(meeting, original, lean))
  }

  meeting.tiles[2]
}

fn average_tiles(player: Player) -> Int {
  var total = 0
  for seed in 0..200 { total += play(player, seed) }
  total / 200
}

test "guessing loses, and learning the habits beats any one move repeated" {
  attentive = average_tiles(:attentive)
  expect average_tiles(:guesser) < 95 and attentive > 120
  for bid in 1..=5 {
    for lean in Side.all {
      expect average_tiles(:stubborn(Announcement { side: :left, bid: Bid(bid) }, lean))
        < attentive - 10
    }
  }
}
