// Blends and sharpens, a block at a time.
import ../mixing { Percent, Strength }
import ./blocks {
  Block, Weights, Words, alternating, block_size, load, scaled, store, unzip_clipped, weigh_pairs,
  zip,
}
import ./ring { Batch, Window, batch_rows }

// Beyond this, the original's weight in a sharpen doesn't fit in an i8.
const max_block_strength = 12_699

pub simd fn blend(first: Window, second: Window, percent: Percent, batch: Batch, edit out: [u8]) {
  shares = alternating(i8(100 - percent), i8(percent))
  for i in 0..batch_rows {
    (first_row, second_row) = (first.row(batch.y + i), second.row(batch.y + i))
    edit row = out[i * batch.pitch..]
    for x in 0..batch.width by block_size {
      store(edit row, x, blended(load(first_row, x), load(second_row, x), shares))
    }
  }
}

inline fn blended(first: Block, second: Block, shares: Weights) -> Block {
  var halves = [zip<1, 0>(first, second), zip<1, 1>(first, second)]
  var means = [[i16(0); 32]; 2]
  for half in 0..2 {
    sums = weigh_pairs(halves[half], shares)
    for k in 0..32 { means[half][k] = i16(mixing.hundredth(u16.wrap(sums[k]))) }
  }

  unzip_clipped(means[0], means[1])
}

// The rows start as the blurred original, and end as the sharpened one.
pub simd fn sharpen(original: Window, strength: Strength, batch: Batch, edit out: [u8]) {
  if strength > max_block_strength {
    for i in 0..batch_rows {
      edit row = out[i * batch.pitch..][..batch.width]
      mixing.sharpen_row(original.row(batch.y + i)[..batch.width], strength, edit row)
    }

    return
  }

  whole = alternating(i8(1 + strength / 100), i8(-(strength / 100)))

  // This is in 32,768ths. It's a little too large, so that a half rounds away from zero.
  fraction = [i16(strength % 100 * 32_768 / 100 + 1); 32]
  for i in 0..batch_rows {
    original_row = original.row(batch.y + i)
    edit row = out[i * batch.pitch..]
    for x in 0..batch.width by block_size {
      store(edit row, x, sharpened(load(original_row, x), load(row, x), whole, fraction))
    }
  }
}

inline fn sharpened(original: Block, blurred: Block, whole: Weights, fraction: Words) -> Block {
  pairs = [zip<1, 0>(original, blurred), zip<1, 1>(original, blurred)]
  var results = [[i16(0); 32]; 2]
  for half in 0..2 {
    gaps = weigh_pairs(pairs[half], alternating(1, -1))
    pushed = weigh_pairs(pairs[half], whole)
    for k in 0..32 {
      results[half][k] = pushed[k].saturating_add(scaled(gaps[k], fraction[k]))
    }
  }

  unzip_clipped(results[0], results[1])
}
