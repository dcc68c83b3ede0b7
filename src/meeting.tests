import ./examples { announcement_of, jolt_of, leans_of }

fn Meeting.play(edit self, jolt: Jolt) {
  while @next_speaker() is some(floor) { @hear(jolt.said[Int(floor)]) }
  expect @shake(jolt.leans) == jolt
}

test "a jolt moves tiles from the crowd to the winners" {
  var meeting = Meeting.new()
  meeting.play(jolt_of("L1 L2 R1 L4 L5", "LLRLL"))
  expect meeting.tiles == [98, 97, 116, 95, 94]
}

test "everyone speaks once, and the first word moves up" {
  var meeting = Meeting.new()
  for _ in 0..3 { meeting.play(jolt_of("L1 R2 L3 R4 L5", "LLRLL")) }
  for _ in 0..5 { meeting.hear(announcement_of("L1")) }
  expect meeting.debate().map(speech => speech.floor) == [:fourth, :top, :ground, :second, :third]
  expect meeting.next_speaker() is none
}

test "the worst possible game leaves a floor with tiles" {
  var meeting = Meeting.new()
  while not meeting.is_over() { meeting.play(jolt_of("R1 L5 L5 L5 R1", "RLLLR")) }
  expect meeting.jolts.size == 12
  expect meeting.tiles == [232, 16, 16, 16, 220]
}

fn Meeting.accuse(edit self, suspect: Suspect, is_upheld: Bool) -> Ruling? {
  @rule_on(Accusation { suspect, habit: :wary }, is_upheld)
}

test "an upheld accusation earns a tile for each jolt that isn't settled" {
  (settled, award) = each((0, 12), (5, 7), (11, 1))
  var meeting = Meeting.new(is_rebuilt: true)
  for _ in 0..settled { meeting.play(jolt_of("L1 L1 L1 L1 L1", "LLLLL")) }
  expect meeting.accuse(:fourth, is_upheld: true)?.payment() == award
  expect meeting.tiles == [100, 100, 100 + award, 100 - award, 100]
}

test "a dismissed accusation costs 8, and a second try costs nothing" {
  var meeting = Meeting.new(is_rebuilt: true)
  expect meeting.accuse(:second, is_upheld: false)?.payment() == 8
  expect meeting.accuse(:second, is_upheld: each(false, true)) is none
  expect meeting.tiles == [100, 108, 92, 100, 100] and meeting.rulings.size == 1
}

test "the worst possible rebuilt game takes your last tile, and no more" {
  var meeting = Meeting.new(is_rebuilt: true)
  for suspect in Suspect.all { _ = meeting.accuse(suspect, is_upheld: false) }
  while not meeting.is_over() { meeting.play(jolt_of("R1 L5 L5 L5 R1", "RLLLR")) }
  expect meeting.tiles == [232, 24, 0, 24, 220]
}
