test "a column that's exactly at the threshold is kept" {
  // In floating point, 0.07 * 100 is a little more than 7.
  expect columns_to_keep([6, 7, 8], 100, 0.07).blocks == [0b110]
  expect columns_to_keep([0, 1, 2, 3, 4], 4, 0.5).blocks == [0b11100]
  expect columns_to_keep([1, 2, 3], 3, 0.6666666666666666).blocks == [0b110]
  expect columns_to_keep([1, 2, 3], 3, 0.6666666666666667).blocks == [0b100]
}

test "0 keeps every column, and 1 only the full ones" {
  expect columns_to_keep([0, 1, 2], 2, 0).blocks == [0b111]
  expect columns_to_keep([0, 1, 2], 2, 1).blocks == [0b100]
}

test "with no genes, no column is kept" {
  expect columns_to_keep([0, 0], 0, each(0, 0.5, 1)).count() == 0
}
