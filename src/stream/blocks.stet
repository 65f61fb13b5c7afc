// Blocks of 64 samples, which the streamed filters work on. Each function here is written in the
// form that the compiler turns into one or two vector instructions.

pub const block_size = 64
pub type Block = [u8; 64]

// A place in a buffer or a picture. The range spares the loops their checks for overflow.
pub type Offset = Int where 0 <= it <= 1 << 56

pub inline fn load(samples: [u8], at: Int) -> Block {
  part = samples[at..at + 64]
  var block = [u8(0); 64]
  for k in 0..64 { block[k] = part[k] }
  block
}

pub inline fn load_rows(samples: [u8], rows: [Offset; 4], x: Offset) -> [Block; 4] {
  var blocks = [[u8(0); 64]; 4]
  for i in 0..4 { blocks[i] = load(samples, rows[i] + x) }
  blocks
}

pub inline fn store(edit samples: [u8], at: Int, block: Block) {
  edit part = samples[at..at + 64]
  for k in 0..64 { part[k] = block[k] }
}

pub type Weights = [i8; 64]
pub type Words = [i16; 32]

// Takes `unit` bytes from each block in turn. Like the instruction, it works within each group of
// 16 bytes, on the first half (0) or the second (1).
pub inline fn zip<unit, half>(first: Block, second: Block) -> Block {
  var zipped = [u8(0); 64]
  for k in 0..64 {
    from = k / 16 * 16 + half * 8 + k % 16 / (2 * unit) * unit + k % unit
    zipped[k] = if k / unit % 2 == 0 { first[from] } else { second[from] }
  }

  zipped
}

// Where sample k of two blocks is, once they're zipped into words.
pub spec fn half_of(k: Int) -> Int { k % 16 / 8 }

pub spec fn word_of(k: Int) -> Int { k / 16 * 8 + k % 8 }

// Undoes the order of the two halves of a `zip`, and stops each word at 0 and 255.
pub inline fn unzip_clipped(low: Words, high: Words) -> Block {
  claim every k in 0..64 {
    result[k] == [low, high][half_of(k)][word_of(k)].clamp(0, 255)
  }

  var block = [u8(0); 64]
  for k in 0..64 {
    word = if k % 16 < 8 { low[k / 16 * 8 + k % 8] } else { high[k / 16 * 8 + k % 8] }
    block[k] = u8(word.clamp(0, 255))
  }

  block
}

pub inline fn alternating(even: i8, odd: i8) -> Weights {
  var weights = [i8(0); 64]
  for k in 0..64 {
    weights[k] = if k % 2 == 0 { even } else { odd }
  }

  weights
}

// Returns the weighted sum of each pair of samples, which stops at the ends of an i16's range.
pub inline fn weigh_pairs(block: Block, weights: Weights) -> Words {
  claim every k in 0..32 {
    spec sum = block[2 * k] * Int(weights[2 * k]) + block[2 * k + 1] * Int(weights[2 * k + 1])
    result[k] == sum.clamp(-32_768, 32_767)
  }

  var sums = [i16(0); 32]
  for k in 0..32 {
    sum = i32(block[2 * k]) * i32(weights[2 * k]) + i32(block[2 * k + 1]) * i32(weights[2 * k + 1])
    sums[k] = i16(sum.clamp(-32_768, 32_767))
  }

  sums
}

// Returns word * fraction / 32,768, to the nearest whole number. A half rounds upward.
pub inline fn scaled(word: i16, fraction: i16) -> i16 {
  i16.wrap((i32(word) * i32(fraction) + 0x4000) >> 15)
}

pub type Sums = [i32; 16]

// Repeats four weights across a block.
pub inline fn repeated(packed: u32) -> Weights {
  copies = [packed; 16]
  var weights = [i8(0); 64]
  for k in 0..64 { weights[k] = i8.wrap(copies[k / 4] >> (8 * (k % 4))) }
  weights
}

// Adds the weighted sum of each four samples.
pub inline fn add_quads(sums: Sums, block: Block, weights: Weights) -> Sums {
  var result = [i32(0); 16]
  for k in 0..16 {
    result[k] = sums[k] +% (
      i32(block[4 * k]) * i32(weights[4 * k]) + i32(block[4 * k + 1]) * i32(weights[4 * k + 1])
        + i32(block[4 * k + 2]) * i32(weights[4 * k + 2])
        + i32(block[4 * k + 3]) * i32(weights[4 * k + 3])
    )
  }

  result
}

pub inline fn bytes_of_sums(sums: Sums) -> Block {
  var block = [u8(0); 64]
  for k in 0..64 { block[k] = u8.wrap(sums[k / 4] >> (8 * (k % 4))) }
  block
}

pub inline fn add_bytes(first: Block, second: Block) -> Block {
  var sums = [u8(0); 64]
  for k in 0..64 { sums[k] = first[k] +% second[k] }
  sums
}

// These two read the same 64 bytes as the other type, which takes no instruction.
pub inline fn words_of(block: Block) -> Words {
  var words = [i16(0); 32]
  for k in 0..32 {
    words[k] = i16.wrap(u16(block[2 * k]) | (u16(block[2 * k + 1]) << 8))
  }

  words
}

pub inline fn bytes_of(words: Words) -> Block {
  var block = [u8(0); 64]
  for k in 0..64 { block[k] = u8.wrap(words[k / 2] >> (8 * (k % 2))) }
  block
}

pub inline fn add(first: Words, second: Words) -> Words {
  var sums = [i16(0); 32]
  for k in 0..32 { sums[k] = first[k] +% second[k] }
  sums
}

pub inline fn subtract(first: Words, second: Words) -> Words {
  var differences = [i16(0); 32]
  for k in 0..32 { differences[k] = first[k] -% second[k] }
  differences
}

// Returns the words that are `distance` lanes back, where `earlier` comes before `words`.
pub inline fn back<distance>(earlier: Words, words: Words) -> Words {
  var lanes = [i16(0); 32]
  for k in 0..32 {
    lanes[k] = if k >= distance { words[k - distance] } else { earlier[32 + k - distance] }
  }

  lanes
}
