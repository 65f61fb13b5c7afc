// Why a vector's lanes blend and sharpen exactly.
part of mix_rows

proof fn lanes_blend(mix: Mix, other: u8, made: u8, sum: i16) {
  require mix.kind is :blend, sum == weighed(other, made, mix.weights.0, mix.weights.1)
  claim mixing.hundredth(u16.wrap(sum)) == mix.exact(other, made)
}

proof fn lanes_blend_roundly(mix: Mix, other: u8, made: u8, sum: i16) {
  require mix.kind is :round_blend, sum == weighed(other, made, mix.weights.0, mix.weights.1)
  claim scaled(sum, mix.fraction) == mix.exact(other, made)
}

proof fn lanes_sharpen(mix: Mix, original: u8, blurred: u8, gap: i16, pushed: i16) {
  require mix.kind is :sharpen, gap == weighed(original, blurred, 1, -1)
  require pushed == weighed(original, blurred, mix.weights.0, mix.weights.1)
  claim pushed.saturating_add(scaled(gap, mix.fraction)).clamp(0, 255)
    == mix.exact(original, blurred)

  fraction_rounds(Int(gap).abs(), mix.strength % 100, mix.fraction)
}

// The fraction's excess is enough to round a half away from zero, and too little to do more.
proof fn fraction_rounds(gap: Int, percent: Int, fraction: Int) {
  require 0 <= gap <= 255, 0 <= percent < 100, fraction == percent * 32_768 / 100 + 1
  claim (gap * fraction + 16_384) / 32_768 == (gap * percent + 50) / 100
  claim (16_384 - gap * fraction).floor_div(32_768) == -((gap * percent + 50) / 100)
}
