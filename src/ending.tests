import ./examples { jolt_of }

test "the engineer adds up the real sway, and the pillar the real lies" {
  jolts = [jolt_of("L1 L1 L1 L1 L1", "LRRLL"), jolt_of("L1 L1 L1 L1 L1", "LRLLL")]
  expect measurements(jolts)
    .starts_with("In 2 jolts it swayed 4 inches in all. A rigid tower would have swayed 10.")
  expect footnote(jolts).starts_with("The minutes record 3 lies, 1 by the third floor.")
}

test "the engineer sees no canceling where there was none" {
  jolts = [jolt_of("L1 L1 L1 L1 L1", "LLLLL")]
  expect measurements(jolts)
    .starts_with("In 1 jolt it swayed 5 inches in all. The floors moved as one")
  expect footnote(jolts).contains("no lies")
}

test "the verdict goes to whoever has the most tiles" {
  expect verdict([99, 99, 104, 99, 99]).starts_with("You win.")
  expect verdict([103, 98, 103, 98, 98]).starts_with("You tie")
  expect verdict([103, 98, 98, 98, 103])
    .starts_with("The meeting goes to the ground floor and the top floor.")
  expect verdict([100; 5]).starts_with("Everyone has what they came with")
}
