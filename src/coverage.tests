fn coverage_of(writes: [(Int, Int)]) -> Coverage {
  var coverage = Coverage.new()
  for (start, size) in writes { coverage.add(start, size) }
  coverage
}

test "writes that fill a file may come in any order, and may be empty" {
  expect coverage_of([(4, 2), (0, 3), (4, 0), (6, 4), (3, 1), (10, 0)]).is_exactly(10)
  expect coverage_of([]).is_exactly(0)
}

test "a hole isn't made up for by an overlap" {
  expect not coverage_of([(0, 4), (3, 3), (7, 3)]).is_exactly(10)
}

type Small = Int where 0 <= it < 4

test "Coverage agrees with a count for each byte" (writes: List<(Small, Small)>) {
  few: List<(Int, Int)> = writes.first_items(4).map(((start, size)) => (Int(start), Int(size)))
  for size in 0..8 {
    is_filled = List.filled_by(8, at => {
      few.count(((start, count)) => start <= at < start + count) == Int(at < size)
    })

    expect coverage_of(few).is_exactly(size) == not is_filled.has(false)
  }
}
