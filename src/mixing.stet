// The arithmetic of blends and sharpens, which combine two rows sample by sample in 16 bits.

pub type Percent = Int where 0 <= it <= 100

// At this strength the least difference is already enough to turn black to white.
pub const max_strength = 25_500
pub type Strength = Int where 0 <= it <= max_strength

// README.md's definitions, which both the buffered and the streamed filters are proved to meet.
pub spec fn exact_blend(first: Int, second: Int, percent: Int) -> Int {
  claim if 0 <= percent <= 100 and first >= 0 and second >= 0 {
    min(first, second) <= result <= max(first, second)
  }

  (first * (100 - percent) + second * percent + 50) / 100
}

pub spec fn exact_sharpen(original: Int, blurred: Int, strength: Int) -> Int {
  push = ((original - blurred).abs() * strength + 50) / 100
  if original > blurred { min(original + push, 255) } else { max(original - push, 0) }
}

pub simd fn blend_row(first: [u8], second: [u8], percent: Percent, edit row: [u8]) {
  require first.size == row.size, second.size == row.size
  claim never panics

  for i in 0..row.size { row[i] = blended(first[i], second[i], percent) }
}

inline fn blended(first: u8, second: u8, percent: Percent) -> u8 {
  claim Int(result) == exact_blend(first, second, percent)

  // A blend never makes a spot that's brighter or darker than both of its pictures.
  claim min(first, second) <= result <= max(first, second)

  u8.wrap(hundredth(u16(first) *% u16(100 - percent) +% u16(second) *% u16(percent)))
}

// The row starts as the blurred original, and ends as the sharpened one.
pub simd fn sharpen_row(original: [u8], strength: Strength, edit row: [u8]) {
  require original.size == row.size
  claim never panics

  for i in 0..row.size { row[i] = sharpened(original[i], row[i], strength) }
}

pub inline fn sharpened(original: u8, blurred: u8, strength: Strength) -> u8 {
  claim Int(result) == exact_sharpen(original, blurred, strength)

  // A flat area is left alone, and a highlight never wraps around to black, or a shadow to white.
  claim if original >= blurred { result >= original }
  claim if original <= blurred { result <= original }

  // The strength is split at 100 so that both products fit in 16 bits.
  gap = u16(max(original, blurred) - min(original, blurred))
  scaled = gap *% u16(strength / 100) +% hundredth(gap *% u16(strength % 100))
  step = u8(min(scaled, 255))
  if original > blurred { original.saturating_add(step) } else { original.saturating_sub(step) }
}

// Divides by 100 and rounds, in half the instructions that a division of any u16 takes.
pub inline fn hundredth(n: u16) -> u16 {
  claim if n <= 25_500 { Int(result) == (Int(n) + 50) / 100 }

  u16((u32(n +% 50) * 5243) >> 16) >> 3
}
