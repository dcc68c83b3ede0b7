import ./examples { hear_all, play_jolt }
import ./rebuilt { Habit }

test "a jolt moves tiles from the crowd to the winners" {
  var meeting = Meeting.new()
  play_jolt(edit meeting, "L1 L2 R1 L4 L5", "LLRLL")
  expect meeting.tiles == [98, 97, 116, 95, 94]
}

test "everyone speaks once, and the first word moves up" {
  var meeting = Meeting.new()
  for _ in 0..3 { play_jolt(edit meeting, "L1 R2 L3 R4 L5", "LLRLL") }
  hear_all(edit meeting, "L1 L1 L1 L1 L1")
  expect meeting.debate().map(speech => speech.floor) == [:fourth, :top, :ground, :second, :third]
  expect meeting.next_speaker() is none
}

test "the worst possible game leaves a floor with tiles" {
  var meeting = Meeting.new()
  while not meeting.is_over() { play_jolt(edit meeting, "R1 L5 L5 L5 R1", "RLLLR") }
  expect meeting.jolts.size == 12
  expect meeting.tiles == [232, 16, 16, 16, 220]
}

// In these tests, it's right to accuse either floor of being wary.
fn Meeting.accuse(edit self, suspect: Suspect, habit: Habit) -> Answer {
  @rule_on(Accusation { suspect, habit }, is_upheld: habit is :wary)
}

fn Answer.payment(self) -> Int? {
  if self is :ruled(ruling) { ruling.payment() } else { none }
}

test "an upheld accusation earns a tile for each jolt that isn't settled" {
  (settled, award) = each((0, 12), (5, 7), (11, 1))
  var meeting = Meeting.new(is_rebuilt: true)
  for _ in 0..settled { play_jolt(edit meeting, "L1 L1 L1 L1 L1", "LLLLL") }
  expect meeting.accuse(:fourth, :wary).payment() == award
  expect meeting.tiles == [100, 100, 100 + award, 100 - award, 100]
}

test "a dismissed habit costs 8 for each floor, and nothing when it's tried again" {
  var meeting = Meeting.new(is_rebuilt: true)
  expect meeting.accuse(:second, :loud).payment() == 8
  expect meeting.accuse(:second, :loud) is :already_dismissed
  expect meeting.tiles == [100, 108, 92, 100, 100] and meeting.rulings.size == 1
  expect meeting.accuse(:fourth, :loud).payment() == 8
}

test "a floor can be found out after a dismissal, keeps the fine, and pays only once" {
  var meeting = Meeting.new(is_rebuilt: true)
  expect meeting.accuse(:second, :loud).payment() == 8
  expect meeting.accuse(:second, :wary).payment() == 12
  expect meeting.accuse(:second, each(Habit.all)) is :already_found_out
  expect meeting.tiles == [100, 96, 104, 100, 100] and meeting.rulings.size == 2
}

test "right or wrong, an accusation waits until its fine can be spared" {
  habit: Habit = each(:wary, :nervous)
  var meeting = Meeting.new(is_rebuilt: true)
  for suspect in Suspect.all { _ = meeting.accuse(suspect, :loud) }
  expect meeting.accuse(:second, habit) == :cannot_spare_fine(92)
  expect meeting.accuse(:second, :loud) is :already_dismissed
  expect meeting.tiles == [100, 108, 84, 108, 100] and meeting.rulings.size == 2

  for _ in 0..2 { play_jolt(edit meeting, "L1 L1 L1 L1 L1", "LLLLL") }
  expect meeting.accuse(:second, habit) is :ruled(_)
}

test "a lower bid can spare the last tile of a fine" {
  (word, payment) = each(("L5", none), ("L4", some(8)))
  var meeting = Meeting.new(is_rebuilt: true)
  for suspect in Suspect.all { _ = meeting.accuse(suspect, :loud) }
  play_jolt(edit meeting, "L1 L1 L1 L1 L1", "LLLLL")
  hear_all(edit meeting, "L1")
  expect meeting.accuse(:second, :nervous) == :cannot_spare_fine(85)

  hear_all(edit meeting, "{word} L1 L1 L1")
  expect meeting.accuse(:second, :nervous).payment() == payment
}

test "the worst possible rebuilt game takes your last tile, and no more" {
  var meeting = Meeting.new(is_rebuilt: true)
  while not meeting.is_over() {
    for habit in Habit.all.filter(habit => habit is not :wary) {
      for suspect in Suspect.all { _ = meeting.accuse(suspect, habit) }
    }

    play_jolt(edit meeting, "R1 L5 L5 L5 R1", "RLLLR")
  }

  expect meeting.tiles == [232, 24, 0, 24, 220]
}
