// Blends and sharpens, which mix a filter's result with another picture. They're done to each block
// while it's still in a register, so that the unmixed result never goes to memory.
part proofs/mix_rows

import ../geometry
import ../mixing { Percent, Strength, exact_blend, exact_sharpen }
import ./blocks {
  Block, Offset, Words, alternating, block_size, half_of, load, load_rows, scaled, store,
  unzip_clipped, weigh_pairs, word_of, zip,
}
import ./ring { Batch, Window, batch_rows }

// A round blend is one in tenths or quarters, whose division takes a single instruction. A harsh
// sharpen is one whose weights don't fit in an i8.
type Kind = keep | blend | round_blend | sharpen | harsh_sharpen

// The weights are those of the other picture and of the result. The fraction is in 32,768ths.
pub type Mix {
  kind: Kind,
  weights: (i8, i8) = (0, 0),
  fraction: i16 = 0,
  percent: Percent = 0,
  strength: Strength = 0,
}
  claim match @kind {
    :keep | :harsh_sharpen => true
    :blend => @weights.0 == 100 - @percent and @weights.1 == @percent
    :round_blend => is_round(@weights.0, @weights.1, @fraction, @percent)
    :sharpen => is_split(@weights.0, @weights.1, @fraction, @strength)
  }

spec fn is_round(first: Int, second: Int, fraction: Int, percent: Int) -> Bool {
  (fraction == 8192 and first + second == 4 and percent == 25 * second)
    or (fraction == 3277 and first + second == 10 and percent == 10 * second)
}

spec fn is_split(first: Int, second: Int, fraction: Int, strength: Int) -> Bool {
  second == -(strength / 100)
    and first == 1 - second
    and fraction == strength % 100 * 32_768 / 100 + 1
}

// What a sample of the result has to become, beside that of the other picture.
pub spec fn Mix.exact(self, other: u8, made: u8) -> Int {
  match @kind {
    :keep => made
    :blend | :round_blend => exact_blend(other, made, @percent)
    :sharpen | :harsh_sharpen => exact_sharpen(other, made, @strength)
  }
}

pub const no_mix = Mix { kind: :keep }

// The percent is the result's share.
pub fn Mix.blend(percent: Percent) -> Mix {
  claim result.is_needed()
  claim every other: u8 {
    every made: u8 {
      result.exact(other, made) == exact_blend(other, made, percent)
    }
  }

  for parts in [4, 10] {
    if percent * parts % 100 != 0 { continue }
    share = percent * parts / 100
    return Mix {
      kind: :round_blend,
      weights: (i8(parts - share), i8(share)),
      fraction: i16(32_768.ceil_div(parts)),
      percent,
    }
  }

  Mix { kind: :blend, weights: (i8(100 - percent), i8(percent)), percent }
}

// The other picture is the original, and the result is its blur. The fraction is a little too
// large, so that a half rounds away from zero.
pub fn Mix.sharpen(strength: Strength) -> Mix {
  claim every other: u8 {
    every made: u8 {
      result.exact(other, made) == exact_sharpen(other, made, strength)
    }
  }

  whole = strength / 100
  if whole > 126 { return Mix { kind: :harsh_sharpen, strength } }
  Mix {
    kind: :sharpen,
    weights: (i8(1 + whole), i8(-whole)),
    fraction: i16(strength % 100 * 32_768 / 100 + 1),
    strength,
  }
}

pub fn Mix.is_needed(self) -> Bool { @kind != :keep }

// A mix, and the other picture's rows for one batch.
pub data Mixer { mix: Mix, samples: [u8], rows: [Offset; 4] }

pub spec fn Mixer.has_room(self, width: Int) -> Bool {
  not @mix.is_needed() or every row in @rows { row + width.round_up(block_size) <= @samples.size }
}

pub const no_mixer = Mixer { mix: no_mix, samples: [], rows: [0; 4] }

pub fn Mixer.new(mix: Mix, other: Window, y: Int) -> Mixer {
  proved require other.has_rows(y, y + batch_rows)
  proved require y.abs() <= 2 * geometry.max_side and other.room() >= 0
  claim never panics
  claim every width in 0..=geometry.max_side {
    if other.room() >= width + block_size { result.has_room(width) }
  }

  Mixer { mix, samples: other.samples, rows: other.offsets<4>(y) }
}

// Calls `make` with the column of each of a batch's blocks, and stores its four rows once they're
// mixed.
pub inline fn Mixer.fill(self, batch: Batch, edit out: [u8], make: fn(Offset) -> [Block; 4]) {
  match @mix.kind {
    :keep => {
      for x in 0..batch.width by block_size {
        prove x + block_size <= batch.width.round_up(block_size)
        made = make(x)
        for i in 0..batch_rows { store(edit out, i * batch.pitch + x, made[i]) }
      }
    }
    :blend => @fill_by(batch, edit out, make, (other, made) => @mix.blended(other, made))
    :round_blend =>
      @fill_by(batch, edit out, make, (other, made) => @mix.roundly_blended(other, made))
    :sharpen => @fill_by(batch, edit out, make, (other, made) => @mix.sharpened(other, made))
    :harsh_sharpen =>
      @fill_by(batch, edit out, make, (other, made) => @mix.harshly_sharpened(other, made))
  }
}

inline fn Mixer.fill_by(
  self,
  batch: Batch,
  edit out: [u8],
  make: fn(Offset) -> [Block; 4],
  mix: fn(Block, Block) -> Block,
) {
  for x in 0..batch.width by block_size {
    prove x + block_size <= batch.width.round_up(block_size)
    made = make(x)
    for i in 0..batch_rows {
      store(edit out, i * batch.pitch + x, mix(load(@samples, @rows[i] + x), made[i]))
    }
  }
}

// Mixes a source as it is.
pub simd fn mix_source(source: Window, mixer: Mixer, batch: Batch, edit out: [u8]) {
  proved require source.has_rows(batch.y, batch.y + batch_rows)
  proved require batch.fits(out.size) and mixer.has_room(batch.width)
  proved require source.room() >= batch.width + block_size
  claim never panics

  rows = source.offsets<4>(batch.y)
  mixer.fill(batch, edit out, x => load_rows(source.samples, rows, x))
}

inline fn Mix.blended(self, other: Block, made: Block) -> Block {
  proved require @kind is :blend
  claim every k in 0..64 { result[k] == @exact(other[k], made[k]) }

  sums = weigh_zipped(other, made, @weights.0, @weights.1)
  var means = [[i16(0); 32]; 2]
  for half in 0..2 {
    for k in 0..32 {
      means[half][k] = i16(mixing.hundredth(u16.wrap(sums[half][k])))
    }
  }

  prove every k in 0..64 { means[half_of(k)][word_of(k)] == @exact(other[k], made[k]) } by {
    lanes_blend(self, other[k], made[k], sums[half_of(k)][word_of(k)])
  }

  unzip_clipped(means[0], means[1])
}

inline fn Mix.roundly_blended(self, other: Block, made: Block) -> Block {
  proved require @kind is :round_blend
  claim every k in 0..64 { result[k] == @exact(other[k], made[k]) }

  sums = weigh_zipped(other, made, @weights.0, @weights.1)
  var means = [[i16(0); 32]; 2]
  for half in 0..2 {
    for k in 0..32 { means[half][k] = scaled(sums[half][k], @fraction) }
  }

  prove every k in 0..64 { means[half_of(k)][word_of(k)] == @exact(other[k], made[k]) } by {
    lanes_blend_roundly(self, other[k], made[k], sums[half_of(k)][word_of(k)])
  }

  unzip_clipped(means[0], means[1])
}

inline fn Mix.sharpened(self, original: Block, blurred: Block) -> Block {
  proved require @kind is :sharpen
  claim every k in 0..64 { result[k] == @exact(original[k], blurred[k]) }

  gaps = weigh_zipped(original, blurred, 1, -1)
  pushed = weigh_zipped(original, blurred, @weights.0, @weights.1)
  var results = [[i16(0); 32]; 2]
  for half in 0..2 {
    for k in 0..32 {
      results[half][k] = pushed[half][k].saturating_add(scaled(gaps[half][k], @fraction))
    }
  }

  prove every k in 0..64 {
    results[half_of(k)][word_of(k)].clamp(0, 255) == @exact(original[k], blurred[k])
  } by {
    lanes_sharpen(
      self,
      original[k],
      blurred[k],
      gaps[half_of(k)][word_of(k)],
      pushed[half_of(k)][word_of(k)],
    )
  }

  unzip_clipped(results[0], results[1])
}

inline fn Mix.harshly_sharpened(self, original: Block, blurred: Block) -> Block {
  proved require @kind is :harsh_sharpen
  claim every k in 0..64 { result[k] == @exact(original[k], blurred[k]) }

  var block = [u8(0); 64]
  for k in 0..64 {
    block[k] = mixing.sharpened(original[k], blurred[k], @strength)
  }

  block
}

// Returns the weighted sum of each sample and its partner, in the order that `unzip_clipped`
// undoes.
inline fn weigh_zipped(first: Block, second: Block, of_first: i8, of_second: i8) -> [Words; 2] {
  claim every k in 0..64 {
    result[half_of(k)][word_of(k)] == weighed(first[k], second[k], of_first, of_second)
  }

  weights = alternating(of_first, of_second)
  [weigh_pairs(zip<1, 0>(first, second), weights), weigh_pairs(zip<1, 1>(first, second), weights)]
}

spec fn weighed(first: Int, second: Int, of_first: Int, of_second: Int) -> Int {
  opaque
  (first * of_first + second * of_second).clamp(-32_768, 32_767)
}
