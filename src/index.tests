test "the same ratio ties, whatever its terms" {
  expect Index(1, 2).ties(Index(3, 6)) and not Index(1, 2).beats(Index(3, 6))
  expect Index(2, 3).beats(Index(3, 6)) and not Index(2, 3).ties(Index(3, 6))
}

test "ratios that are the same as floats are told apart" {
  most = Int.max_value()
  higher = Index(most - 1, most)
  lower = Index(most - 2, most - 1)
  expect F64(higher.finishes()) / F64(higher.work()) == F64(lower.finishes()) / F64(lower.work())
  expect higher.beats(lower) and not lower.beats(higher) and not higher.ties(lower)
}

expect "{Index(3, 20)}" == "3/20"
