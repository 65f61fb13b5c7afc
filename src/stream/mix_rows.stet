// Blends and sharpens, which mix a filter's result with another picture. They're done to each block
// while it's still in a register, so that the unmixed result never goes to memory.
import ../mixing { Percent, Strength }
import ./blocks {
  Block, Offset, Weights, Words, alternating, block_size, load, load_rows, scaled, store,
  unzip_clipped, weigh_pairs, zip,
}
import ./ring { Batch, Window, batch_rows }

// A round blend is one in tenths or quarters, whose division takes a single instruction. A harsh
// sharpen is one whose weights don't fit in an i8.
type Kind = keep | blend | round_blend | sharpen | harsh_sharpen

// The weights are those of the other picture and of the result. The fraction is in 32,768ths.
pub type Mix { kind: Kind, weights: (i8, i8) = (0, 0), fraction: i16 = 0, strength: Strength = 0 }

pub const no_mix = Mix { kind: :keep }

// The percent is the result's share.
pub fn Mix.blend(percent: Percent) -> Mix {
  for parts in [4, 10] {
    if percent * parts % 100 != 0 { continue }
    share = percent * parts / 100
    return Mix {
      kind: :round_blend,
      weights: (i8(parts - share), i8(share)),
      fraction: i16(32_768.ceil_div(parts)),
    }
  }

  Mix { kind: :blend, weights: (i8(100 - percent), i8(percent)) }
}

// The other picture is the original, and the result is its blur. The fraction is a little too
// large, so that a half rounds away from zero.
pub fn Mix.sharpen(strength: Strength) -> Mix {
  whole = strength / 100
  if whole > 126 { return Mix { kind: :harsh_sharpen, strength } }
  Mix {
    kind: :sharpen,
    weights: (i8(1 + whole), i8(-whole)),
    fraction: i16(strength % 100 * 32_768 / 100 + 1),
  }
}

pub fn Mix.is_needed(self) -> Bool { @kind != :keep }

// A mix, and the other picture's rows for one batch.
pub data Mixer { mix: Mix, samples: [u8], rows: [Offset; 4] }

pub const no_mixer = Mixer { mix: no_mix, samples: [], rows: [0; 4] }

pub fn Mixer.new(mix: Mix, other: Window, y: Int) -> Mixer {
  Mixer { mix, samples: other.samples, rows: other.offsets<4>(y) }
}

// Calls `make` with the column of each of a batch's blocks, and stores its four rows once they're
// mixed.
pub inline fn Mixer.fill(self, batch: Batch, edit out: [u8], make: fn(Offset) -> [Block; 4]) {
  weights = alternating(@mix.weights.0, @mix.weights.1)
  fraction = [@mix.fraction; 32]
  match @mix.kind {
    :keep => {
      for x in 0..batch.width by block_size {
        made = make(x)
        for i in 0..batch_rows { store(edit out, i * batch.pitch + x, made[i]) }
      }
    }
    :blend => @fill_by(batch, edit out, make, (other, made) => blended(other, made, weights))
    :round_blend => @fill_by(
      batch,
      edit out,
      make,
      (other, made) => roundly_blended(other, made, weights, fraction),
    )
    :sharpen =>
      @fill_by(batch, edit out, make, (other, made) => sharpened(other, made, weights, fraction))
    :harsh_sharpen => @fill_by(
      batch,
      edit out,
      make,
      (other, made) => harshly_sharpened(other, made, @mix.strength),
    )
  }
}

inline fn Mixer.fill_by(
  self,
  batch: Batch,
  edit out: [u8],
  make: fn(Offset) -> [Block; 4],
  mix: fn(Block, Block) -> Block,
) {
  for x in 0..batch.width by block_size {
    made = make(x)
    for i in 0..batch_rows {
      store(edit out, i * batch.pitch + x, mix(load(@samples, @rows[i] + x), made[i]))
    }
  }
}

// Mixes a source as it is.
pub simd fn mix_source(source: Window, mixer: Mixer, batch: Batch, edit out: [u8]) {
  rows = source.offsets<4>(batch.y)
  mixer.fill(batch, edit out, x => load_rows(source.samples, rows, x))
}

inline fn blended(other: Block, made: Block, shares: Weights) -> Block {
  pairs = [zip<1, 0>(other, made), zip<1, 1>(other, made)]
  var means = [[i16(0); 32]; 2]
  for half in 0..2 {
    sums = weigh_pairs(pairs[half], shares)
    for k in 0..32 { means[half][k] = i16(mixing.hundredth(u16.wrap(sums[k]))) }
  }

  unzip_clipped(means[0], means[1])
}

inline fn roundly_blended(other: Block, made: Block, shares: Weights, fraction: Words) -> Block {
  pairs = [zip<1, 0>(other, made), zip<1, 1>(other, made)]
  var means = [[i16(0); 32]; 2]
  for half in 0..2 {
    sums = weigh_pairs(pairs[half], shares)
    for k in 0..32 { means[half][k] = scaled(sums[k], fraction[k]) }
  }

  unzip_clipped(means[0], means[1])
}

inline fn sharpened(original: Block, blurred: Block, whole: Weights, fraction: Words) -> Block {
  pairs = [zip<1, 0>(original, blurred), zip<1, 1>(original, blurred)]
  var results = [[i16(0); 32]; 2]
  for half in 0..2 {
    gaps = weigh_pairs(pairs[half], alternating(1, -1))
    pushed = weigh_pairs(pairs[half], whole)
    for k in 0..32 {
      results[half][k] = pushed[k].saturating_add(scaled(gaps[k], fraction[k]))
    }
  }

  unzip_clipped(results[0], results[1])
}

inline fn harshly_sharpened(original: Block, blurred: Block, strength: Strength) -> Block {
  var block = [u8(0); 64]
  for k in 0..64 {
    block[k] = mixing.sharpened(original[k], blurred[k], strength)
  }

  block
}
