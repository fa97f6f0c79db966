import ./helpers { SmallSize }

test "the bins list each size once, in order, with its count" (sizes: List<SmallSize>) {
  var histogram = Histogram.new()
  for size in sizes { histogram.add(size) }

  var expected = List<Bin>()
  for size in 1..=12 {
    if sizes.has(size) {
      expected.push(Bin { size, count: sizes.count(other => other == size) })
    }
  }

  expect histogram.bins() == expected
  expect histogram.task_count == sizes.size and histogram.total_work == sizes.sum()
}

test "a size that would overflow the total is refused, and changes nothing" {
  var histogram = Histogram.new()
  histogram.add(Int.max_value() - 1)
  expect histogram.add(2) fails TooMuchWork {}
  expect histogram.task_count == 1 and histogram.count(2) == 0
  expect histogram.add(1) succeeds
}
