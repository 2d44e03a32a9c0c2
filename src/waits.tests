test "a percentile is the first wait that covers its share" {
  (count, median, most) =
    each((1, 1, 1), (2, 1, 2), (3, 2, 3), (19, 10, 19), (20, 10, 19), (21, 11, 20))
  waits = List.filled_by(count, index => (index + 1) * 1s)
  expect percentile(waits, 50) == median * 1s
  expect percentile(waits, 95) == most * 1s
}
