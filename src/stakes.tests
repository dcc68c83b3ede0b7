import ./examples { jolt_of }

fn gains(said: Str, leans: Str) -> List<Int> {
  jolt = jolt_of(said, leans)
  Floor.all.map(floor => jolt.gain(floor))
}

test "a lone winner takes every bid, whatever its own" {
  expect gains("L1 L2 L1 L4 L5", "LLRLL") == [-1, -2, 12, -4, -5]
}

test "an honest winner gets one more tile from each loser" {
  expect gains("L1 L2 R1 L4 L5", "LLRLL") == [-2, -3, 16, -5, -6]
  expect gains("R2 L2 R1 L2 L5", "RLRLL") == [9, -4, 6, -4, -7]
}

test "two winners split the pot by their bids" {
  expect gains("L1 L4 L3 L4 L4", "RLRLL") == [3, -4, 9, -4, -4]
}

test "an odd tile goes to the larger bid, or else to the lower floor" {
  expect gains("L4 L1 L5 L1 L1", "RLRLL") == [1, -1, 2, -1, -1]
  expect gains("L2 L1 L2 L1 L1", "RLRLL") == [2, -1, 1, -1, -1]
}

test "the smallest share is one tile" {
  expect gains("L5 L1 L1 L1 L1", "RLRLL") == [2, -1, 1, -1, -1]
}

test "nobody pays when all five lean together" {
  expect gains("L1 R2 L3 R4 L5", "LLLLL") == [0, 0, 0, 0, 0]
}
