import ./examples { announcement_of, jolt_of, leans_of }

fn Meeting.play(edit self, jolt: Jolt) {
  while @next_speaker() is some(floor) { @hear(jolt.said[Int(floor)]) }
  expect @shake(jolt.leans) == jolt
}

test "a jolt moves tiles from the crowd to the winners" {
  var meeting = Meeting.new()
  meeting.play(jolt_of("L1 L2 R1 L4 L5", "LLRLL"))
  expect meeting.tiles == [98, 97, 116, 95, 94]
}

test "everyone speaks once, and the first word moves up" {
  var meeting = Meeting.new()
  for _ in 0..3 { meeting.play(jolt_of("L1 R2 L3 R4 L5", "LLRLL")) }
  for _ in 0..5 { meeting.hear(announcement_of("L1")) }
  expect meeting.debate().map(speech => speech.floor) == [:fourth, :top, :ground, :second, :third]
  expect meeting.next_speaker() is none
}

test "the worst possible game leaves a floor with tiles" {
  var meeting = Meeting.new()
  while not meeting.is_over() { meeting.play(jolt_of("R1 L5 L5 L5 R1", "RLLLR")) }
  expect meeting.jolts.size == 12
  expect meeting.tiles == [232, 16, 16, 16, 220]
}
