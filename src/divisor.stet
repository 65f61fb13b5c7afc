// Turns sums of samples into their means, by multiplying, since vectors can't divide.
part proofs/divisor

// The multiplier has to fit in 32 bits, which it does for a square of up to 2,048 pixels a side.
pub type Count = Int where 1 <= it <= 2048 * 2048

// multiplier / 2^shift is just over 1 / count, and too close to it to change any rounded mean.
pub type Divisor { count: Count, multiplier: u32, shift: Int }
  where 8 <= shift <= 52,
    256 * count * count <= 1 << shift,
    0 <= Int(multiplier) * count - (1 << shift) < count

// README.md's definition: the nearest whole number, with a half going up.
pub spec fn exact_mean(sum: Int, count: Int) -> Int {
  require count > 0

  (sum + count / 2) / count
}

pub fn Divisor.new(count: Count) -> Divisor {
  claim result.count == count

  shift = 8 + 2 * (count - 1).bit_width()
  Divisor { count, multiplier: u32((1 << shift).ceil_div(count)), shift }
}

// The sum has to be that of `count` samples. A half rounds upward.
pub inline fn Divisor.mean(self, sum: u32) -> u8 {
  claim if sum <= 255 * @count { Int(result) == exact_mean(sum, @count) }

  proof if sum <= 255 * @count {
    multiplying_divides(Int(sum) + @count / 2, @count, Int(@multiplier), 1 << @shift)
  }

  u8.wrap((u64(sum +% u32(@count / 2)) * u64(@multiplier)) >> @shift)
}

// The same for a small count, whose products fit in lanes that are half as wide.
inline fn Divisor.small_mean(self, sum: u32) -> u8 {
  require @shift <= 24
  claim if sum <= 255 * @count { result == @mean(sum) }

  u8.wrap(((sum +% u32(@count / 2)) *% @multiplier) >> @shift)
}

pub simd fn Divisor.write_means(self, sums: [u32], edit means: [u8]) {
  require sums.size == means.size

  if @shift <= 24 {
    for i in 0..means.size { means[i] = @small_mean(sums[i]) }
  } else {
    for i in 0..means.size { means[i] = @mean(sums[i]) }
  }
}
