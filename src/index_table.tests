import ./plain { best_ratio, plain_index }

fn table_of(sizes: [Int]) -> IndexTable {
  var histogram = Histogram.new()
  for size in sizes { histogram.add(size) }
  IndexTable(histogram)
}

fn expect_true_indexes(sizes: [Int]) {
  built = table_of(sizes)
  for service in 0..(sizes.max() else 0) + 2 {
    found = built.at(service)
    expect plain_index(sizes, service).equals(found.finishes(), found.work())
  }

  expect built.row_count() <= 2 * Set.of(sizes).size
}

test "the index drops once a task outlasts the quick ones, and rises as the slow ones' end nears" {
  built = table_of([2, 2, 2, 10])
  expect built.at(0).ties(Index(3, 8))
  expect built.at(1).ties(Index(3, 4))
  expect built.at(2).ties(Index(1, 8))
  expect built.at(9).ties(Index(1, 1))
}

test "the best stopping point can lie beyond the next size" {
  expect table_of([4, 5, 5, 5, 100]).at(0).ties(Index(4, 24))
}

test "past all that's known, a task is guessed to need as much again" {
  expect table_of([]).at(0).ties(Index(1, 1))
  expect table_of([]).at(9).ties(Index(1, 10))
  expect table_of([3]).at(3).ties(Index(1, 4))
}

test "every histogram with up to two tasks of each of six sizes gets its true indexes" {
  for choice in 0..3.pow(6) {
    var sizes = List<Int>()
    for digit, size in [1, 2, 3, 6, 7, 13] { sizes.grow_by(choice / 3.pow(digit) % 3, size) }
    expect_true_indexes(sizes)
  }
}

type ClusterSize = Int where 1 <= it <= 40
type Copies = Int where 1 <= it <= 6
type Clusters = List<(ClusterSize, Copies)> where it.size <= 12

test "a table agrees with the definition at every amount of service" (clusters: Clusters) {
  var sizes = List<Int>()
  for (size, copies) in clusters { sizes.grow_by(copies, size) }
  expect_true_indexes(sizes)
}

type HugeSize = Int where 1 <= it <= 1 << 59
type HugeSizes = List<HugeSize> where it.size <= 15

// There are too many ticks to try, so this looks at both ends of each row, and stops only at sizes.
test "huge sizes get exact indexes from a small table" (sizes: HugeSizes) {
  plain_sizes = sizes.map(size => Int(size))
  built = table_of(plain_sizes)
  expect built.row_count() <= 2 * sizes.size
  for edge in built.rows.map(row => row.start) + plain_sizes {
    for service in max(edge - 1, 0)..=edge + 1 {
      found = built.at(service)
      expect best_ratio(plain_sizes, service, plain_sizes).equals(found.finishes(), found.work())
    }
  }
}

test "sizes that add up to the largest Int don't overflow" {
  most = Int.max_value()
  expect table_of([most]).at(0).ties(Index(1, most))
  expect table_of([1, 1, most - 2]).at(0).ties(Index(2, 3))
  expect table_of([most / 2, most / 2 + 1]).at(0).ties(Index(2, most))
}
