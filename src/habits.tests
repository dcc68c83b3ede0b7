import ./examples { announcement_of, leans_of }

// Hears announcements such as "L1 R4", in speaking order.
fn Meeting.hear_all(edit self, words: Str) {
  for word in words.words() { @hear(announcement_of(word)) }
}

fn after(words: Str) -> Meeting {
  var meeting = Meeting.new()
  meeting.hear_all(words)
  meeting
}

test "the ground floor lies after a loss, but not after a win or a jolt with no payout" {
  (first, next) = each(("LLLRR", Side.right), ("LRRRL", Side.left), ("LLLLL", Side.left))
  var meeting = after("L1 L1 L1 L1 L1")
  expect leans(meeting, :left)[0] == :left
  _ = meeting.shake(leans_of(first))
  meeting.hear_all("L1 L1 L1 L1 L1")
  expect leans(meeting, :left)[0] == next
}

test "the second floor lies when it sounds confident" {
  expect leans(after("L1 L3 L1 L1 L1"), :left)[1] == :left
  expect leans(after("L1 L4 L1 L1 L1"), :left)[1] == :right
}

test "your word can tip the fourth floor" {
  expect leans(after("L1 R1 L1 R1 L1"), :left)[3] == :right
  expect leans(after("L1 R1 R1 R1 L1"), :left)[3] == :left
}

test "the top floor keeps its word until somebody sounds confident" {
  expect leans(after("L3 L3 L3 L3 R1"), :left)[4] == :right
}

test "the top floor repeats the last confident word, and may hear another before it leans" (
  seed: u32,
) {
  var meeting = after("R5 L4 R3 R1 L1"), rng = random.new(seed)
  _ = meeting.shake(leans(meeting, :left))
  meeting.hear_all("R1 R1 R1")
  said = announcement(meeting, :top, edit rng) else panic("the top floor speaks for itself")
  expect said.side == :left and said.bid < 4
  meeting.hear(said)
  meeting.hear_all("R4")
  expect leans(meeting, :left)[4] == :right
}

// Returns every announcement that a floor makes in many tries, written as "L1 R4".
fn repertoire(meeting: Meeting, floor: Floor) -> Text {
  var rng = random.new(1), heard = Set<Text>()
  for _ in 0..500 {
    said = announcement(meeting, floor, edit rng) else panic("the {floor} floor said nothing")
    heard.add("{said.side.name.upper_ascii().first_bytes(1)}{said.bid}")
  }

  heard.keys().sorted().join(" ")
}

test "the fourth floor names the quieter side, and either one at a tie" {
  expect repertoire(after("L1 R1 L1"), :fourth) == "R1 R2 R3 R4"
  expect repertoire(after("R1 R1 L1"), :fourth) == "L1 L2 L3 L4"

  // What was said about the jolt before doesn't count.
  var meeting = after("L1 L1 L1 L1 L1")
  _ = meeting.shake(leans(meeting, :left))
  meeting.hear_all("L1 R1")
  expect repertoire(meeting, :fourth) == "L1 L2 L3 L4 R1 R2 R3 R4"
}

test "the others vary their words enough for their habits to show" {
  expect repertoire(after(""), :ground) == "L1 L2 L3 L4 R1 R2 R3 R4"
  expect repertoire(after("L1"), :second) == "L2 L3 L4 L5 R2 R3 R4 R5"
  expect repertoire(after("L1 L2 L3 R1"), :top) == "L1 L2 L3 R1 R2 R3"
}

type Player = guesser | stubborn(said: Announcement, lean: Side) | attentive

// Returns the player's tiles at the end of a game.
fn play(player: Player, seed: Int) -> Int {
  var meeting = Meeting.new(), rng = random.new(seed)
  while not meeting.is_over() {
    while meeting.next_speaker() is some(floor) {
      said = announcement(meeting, floor, edit rng) else match player {
        :stubborn(always, _) => always
        else => Announcement { side: Side.all[rng.below(2)], bid: 3 }
      }

      meeting.hear(said)
    }

    lean: Side = match player {
      :guesser => Side.all[rng.below(2)]
      :stubborn(_, always) => always
      :attentive => if floors.count_leaning(leans(meeting, :left), :left) <= 2 {
        :left
      } else {
        :right
      }
    }

    _ = meeting.shake(leans(meeting, lean))
  }

  meeting.tiles[2]
}

fn average_tiles(player: Player) -> Int {
  var total = 0
  for seed in 0..200 { total += play(player, seed) }
  total / 200
}

test "guessing loses, and learning the habits beats any one move repeated" {
  attentive = average_tiles(:attentive)
  expect average_tiles(:guesser) < 95 and attentive > 120
  for bid in 1..=5 {
    for lean in Side.all {
      expect average_tiles(:stubborn(Announcement { side: :left, bid: Bid(bid) }, lean))
        < attentive - 10
    }
  }
}
