fn fit(low: Level, high: Level, width: Width, origin: Level, limit: Limit) -> (Int, Int, Int)? {
  found = try finest_grid(Needs { low, high, origin, limit }, width)
  (found.start, found.width, found.size)
}

test fit {
  30, 70, 5, 0, 8  => (30, 5, 8)
  30, 70, 5, 0, 7  => (30, 10, 4)
  30, 70, 5, 0, 3  => (20, 20, 3)
  30, 70, 5, 0, 1  => (0, 80, 1)
  30, 70, 5, 30, 2 => (30, 20, 2)
  31, 69, 5, 0, 8  => (30, 5, 8)
  -7, -2, 1, 0, 2  => (-8, 4, 2)
  -7, 2, 1, 0, 2   => (-8, 8, 2)
}

test "one bucket can't hold levels on both sides of the origin" {
  expect fit(-1, 1, 1, 0, 1) is none
  expect fit(-1, 1, 1, -1, 1) == (-1, 2, 1)
}

test "a grid stays within the range of levels" {
  expect fit(-max_level, max_level, 1, 0, Int.max_value()) == (-max_level, 1, 2 * max_level)
  expect fit(-max_level, max_level, max_level / 8, 0, 2) == (-max_level, max_level, 2)
  expect fit(-max_level, max_level, 1, 0, 2) is none
}
