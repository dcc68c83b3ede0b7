import ./examples { jolt_of }

test "the engineer adds up the real sway, and the pillar the real lies" {
  jolts = [jolt_of("L1 L1 L1 L1 L1", "LRRLL"), jolt_of("L1 L1 L1 L1 L1", "LRLLL")]
  expect measurements(jolts)
    .starts_with("In 2 jolts it swayed 4 inches in all. A rigid tower would have swayed 10.")
  expect footnote(jolts).starts_with("The minutes record 3 lies, 1 by the third floor.")
}

test "the engineer sees no canceling where there was none" {
  jolts = [jolt_of("L1 L1 L1 L1 L1", "LLLLL")]
  expect measurements(jolts)
    .starts_with("In 1 jolt it swayed 5 inches in all. The floors moved as one")
  expect footnote(jolts).contains("no lies")
}

test "the verdict goes to whoever has the most tiles" {
  is_rebuilt = each(false, true)
  expect verdict([99, 99, 104, 99, 99], is_rebuilt).starts_with("You win.")
  expect verdict([103, 98, 103, 98, 98], is_rebuilt).starts_with("You tie")
  expect verdict([103, 98, 98, 98, 103], is_rebuilt)
    .starts_with("The meeting goes to the ground floor and the top floor.")
  expect verdict([100; 5], is_rebuilt).starts_with("Everyone has what they came with")
}

test "only an ordinary meeting promises the same habits next time" {
  tiles = [90, 100, 100, 110, 100]
  expect verdict(tiles, is_rebuilt: true)
    == "The meeting goes to the fourth floor. There will be other earthquakes."
  expect verdict(tiles, is_rebuilt: false)
    == "The meeting goes to the fourth floor. There will be other earthquakes, and nobody's habits will have changed."
}

test "a tie shares a place" {
  expect standings([90, 110, 110, 95, 95]) == """
    Final count of tiles
      1. Second floor  110
      1. You           110
      3. Fourth floor   95
      3. Top floor      95
      5. Ground floor   90
         Total         500
    """
}
