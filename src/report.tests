import ./examples { jolt_of }

test "the payout names the crowd, the winners and the honest" {
  expect payout(jolt_of("L1 L2 R1 L4 L5", "LLRLL"))
    == "The left is crowded, and loses 12 tiles to you. Honesty earns you 4 more."
  expect payout(jolt_of("R1 R1 R1 R1 R1", "LRRRL"))
    == "The right is crowded, and loses 3 tiles to the ground floor and the top floor."
  expect payout(jolt_of("L1 R1 R1 R1 L1", "LRRRL")).ends_with("Honesty earns each winner 3 more.")
  expect payout(jolt_of("L1 R1 R1 R1 L1", "RRRRR")).starts_with("Nobody swung")
}

test "the sway is reported from the leans, and not from the announcements" {
  expect movement(jolt_of("L1 L1 L1 L1 L1", "RLRLR"))
    == "The building snakes perfectly. Sway: 1 inch to the right."
}

test "a caption has the word, the lean, the gain and the tiles" {
  expect caption(jolt_of("L1 L2 L1 L4 L5", "LLRLL"), :third, 112)
    == "You     said left,  leaned right  +12  (112)"
}
