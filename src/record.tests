import ./helpers { SmallSize, sizes_in }

test "after every task, a record holds just the last few" (sizes: List<SmallSize>) {
  memory = each(1..=8)
  var record = Record.new(memory), so_far = List<Int>()
  for size in sizes {
    _ = record.learn(size)
    so_far.push(size)
    last = so_far.last_items(memory)
    expect record.order.map(item => item) == last
    expect sizes_in(record.histogram) == last.sorted()
  }
}
