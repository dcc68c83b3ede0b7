// Returns how often each value comes up, over the first 30,000 meetings.
fn tally(value_at: fn(Int) -> Text) -> List<Int> {
  var counts = Map<Text, Int>()
  for seed in 1..=30_000 { counts.increment(value_at(seed)) }
  counts.values()
}

test "all 30 pairs are about equally common" {
  counts = tally(seed => "{draw(seed)}")
  expect counts.size == 30 and counts.all(count => 880 <= count <= 1120)
}

test "one meeting's pair says nothing about a later one's" {
  gap = each(1, 2, 5, 6, 10, 30, 100)
  expect tally(seed => "{draw(seed)} {draw(seed + gap)}").size == 30 * 30
}

// Players keep numbers, so these mustn't change from one version to the next.
test "a number picks the pair that it always has" {
  expect [1, 2, 3, 11, 999_999].map(seed => "{draw(seed)}").join(" ")
    == "contrary,clinging loud,contrary clinging,loud nervous,clinging wary,contrary"
}
