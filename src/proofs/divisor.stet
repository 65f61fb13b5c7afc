// Why multiplying gives the exact mean.
part of divisor

// The multiplier's excess adds less than 1 / count to a quotient, which can't carry it past the
// next whole number.
proof fn multiplying_divides(n: Int, count: Int, multiplier: Int, scale: Int) {
  require count >= 1, 0 <= n < 256 * count, 256 * count * count <= scale
  require 0 <= multiplier * count - scale < count
  claim n * multiplier / scale == n / count
  claim 0 <= n * multiplier < 256 * scale

  spec quotient = n / count
  spec excess = multiplier * count - scale
  prove 0 <= n * excess < scale
  prove quotient * count * scale <= n * scale <= (quotient * count + count - 1) * scale
}
