import /testing/plain

fn weights_for(sigma: F64) -> List<u16>? { (try Kernel.of(sigma)).weights }

test "known kernels" {
  expect weights_for(0.0) == [256] and weights_for(1e-300) == [256]
  expect weights_for(0.5) == [202, 27]
  expect weights_for(1.0) == [102, 62, 14, 1]
}

test "a sigma that's out of range has no kernel" {
  expect Kernel.of(each(-0.1, 16.1, F64.infinity(), 0.0 / 0.0)) is none
}

test "each weight is the plain one, and within a 256th of the true bell's" {
  for tenths in 1..=160 {
    sigma = F64(tenths) / 10.0
    weights = try weights_for(sigma)
    expect weights == plain.gaussian_weights(sigma)
    bell = List.filled_by(200, d => (-F64(d * d) / (2.0 * sigma * sigma)).exp())
    area = 2.0 * bell.sum() - bell[0]
    for d, height in bell {
      expect (F64(weights.get(d) else 0) - 256.0 * height / area).abs() <= 1.0
    }
  }
}
