import ./scheduler { max_ticks }

fn scale_of(new_ticks: Length, saved_ticks: Length) -> Scale { Scale { new_ticks, saved_ticks } }

test "a scaled size is exact, and is rounded up" {
  expect [1, 3, 4, 6, 7].filter_map(size => scale_of(1, 3).apply(size)) == [1, 1, 2, 2, 3]
  expect scale_of(1, max_ticks).apply(1) == 1
  expect scale_of(max_ticks, max_ticks - 1).apply(1 << 60) == (1 << 60) + 1
  expect scale_of(max_ticks - 1, max_ticks).apply(1 << 60) == 1 << 60
  expect scale_of(max_ticks, 1).apply(3) is none
}
