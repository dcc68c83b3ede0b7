import ./examples { announcement_of, hear_all, jolt_of, leans_of }

test "no remark comes again until the others have had a turn" (seed: u32) {
  var remarks = Remarks.new(random.new(seed))
  for _ in 0..3 {
    var heard = Set<Text>()
    for _ in top_lines { heard.add(remarks.pick(top_lines)) }
    expect heard.size == top_lines.size
  }
}

fn Meeting.remark_on(edit self, word: Str) -> Text {
  @hear(announcement_of(word))
  var remarks = Remarks.new(random.new(1))
  remarks.on_speech(self, @speeches[@speeches.size - 1]) else ""
}

test "a floor's remark is a true clue to its habit" {
  var meeting = Meeting.new()
  expect ground_content.has(meeting.remark_on("L1"))
  expect second_quiet.has(meeting.remark_on("L3"))
  expect meeting.remark_on("L1") == ""
  expect fourth_lines.has(meeting.remark_on("R1"))
  expect top_unprompted.has(meeting.remark_on("L1"))

  _ = meeting.shake(leans_of("LLLRL"))
  expect second_loud.has(meeting.remark_on("L4"))
  hear_all(edit meeting, "L1 R1")
  expect top_lines.has(meeting.remark_on("L1"))
  expect ground_sore.has(meeting.remark_on("L1"))
}

test "the pillar tells a hopeless jolt from a blunder" {
  var remarks = Remarks.new(random.new(1))
  said = "L1 L1 L1 L1 L1"
  expect after_deadlock.has(remarks.on_jolt(jolt_of(said, each("LLLRR", "LLRRR"))))
  expect after_avoidable_loss.has(remarks.on_jolt(jolt_of(said, "LLLLR")))
  expect after_honest_win.has(remarks.on_jolt(jolt_of(said, "RRLLR")))
  expect after_lying_win.has(remarks.on_jolt(jolt_of(said, "LLRLL")))
  expect after_unanimity.has(remarks.on_jolt(jolt_of(said, "RRRRR")))
}
