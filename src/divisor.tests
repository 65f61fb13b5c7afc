// A mean only grows with its sum, so it's enough to try each side of every step.
fn expect_exact(count: Count) {
  var sums: List<u32> = [0, u32(255 * count)], expected: List<u8> = [0, 255]
  for mean in 1..=255 {
    least = mean * count - count / 2
    sums.extend([u32(least - 1), u32(least)])
    expected.extend([u8(mean - 1), u8(mean)])
  }

  var means = List.filled(sums.size, u8(0))
  Divisor(count).write_means(sums, edit means)
  expect means == expected
}

test "means are exact for every square" {
  for side in 1..=2048 { expect_exact(side * side) }
}

test "means are exact for any count" (count: Count) { expect_exact(count) }
