import ./examples { jolt_of }

test "no remark comes again until the others have had a turn" (seed: u32) {
  var remarks = Remarks.new(random.new(seed))
  for _ in 0..3 {
    var heard = Set<Text>()
    for _ in top_lines { heard.add(remarks.pick(top_lines)) }
    expect heard.size == top_lines.size
  }
}

test "the pillar tells a hopeless jolt from a blunder" {
  var remarks = Remarks.new(random.new(1))
  said = "L1 L1 L1 L1 L1"
  expect after_deadlock.has(remarks.on_jolt(jolt_of(said, each("LLLRR", "LLRRR"))))
  expect after_avoidable_loss.has(remarks.on_jolt(jolt_of(said, "LLLLR")))
  expect after_honest_win.has(remarks.on_jolt(jolt_of(said, "RRLLR")))
  expect after_lying_win.has(remarks.on_jolt(jolt_of(said, "LLRLL")))
  expect after_unanimity.has(remarks.on_jolt(jolt_of(said, "RRRRR")))
}
