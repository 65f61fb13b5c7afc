// Blends and sharpens, a block at a time.
import ../mixing { Percent }
import ./blocks {
  Block, Weights, alternating, block_size, load, store, unzip_clipped, weigh_pairs, zip,
}
import ./ring { Batch, Window, batch_rows }

pub simd fn blend(first: Window, second: Window, percent: Percent, batch: Batch, edit out: [u8]) {
  shares = alternating(i8(100 - percent), i8(percent))
  for i in 0..batch_rows {
    (first_row, second_row) = (first.row(batch.y + i), second.row(batch.y + i))
    edit row = out[i * batch.pitch..]
    for x in 0..batch.width by block_size {
      store(edit row, x, blended(load(first_row, x), load(second_row, x), shares))
    }
  }
}

inline fn blended(first: Block, second: Block, shares: Weights) -> Block {
  var halves = [zip<1, 0>(first, second), zip<1, 1>(first, second)]
  var means = [[i16(0); 32]; 2]
  for half in 0..2 {
    sums = weigh_pairs(halves[half], shares)
    for k in 0..32 { means[half][k] = i16(mixing.hundredth(u16.wrap(sums[k]))) }
  }

  unzip_clipped(means[0], means[1])
}
