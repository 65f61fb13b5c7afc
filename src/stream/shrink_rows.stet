// The shrink of a batch of rows.
import ../box
import ../divisor { Divisor, exact_mean }
import ../geometry { Position }
import ../shrink { Factor }
import ./blocks {
  Block, Sums, add_quads, alternating, block_size, load, repeated, scaled, store, weigh_pairs,
}
import ./ring { Batch, Window, batch_rows, overread }

// Up to this factor, a square's row fits in one lane of a vector, and has loops of its own.
pub const max_small_factor = 4

// Returns the room for the columns' sums and the squares' sums.
pub fn line_size(factor: Factor, width: Position, source_width: Position) -> Size {
  min(width * factor, source_width) + width
}

// `source_width` is how many of the source's columns there are from the batch's first one on.
pub fn reduce(
  factor: Factor,
  source: Window,
  source_width: Position,
  batch: Batch,
  edit line: [u32],
  edit out: [u8],
) {
  proved require source.has_rows(batch.y * factor, (batch.y + batch_rows) * factor)
  proved require batch.fits(out.size) and (batch.width - 1) * factor < source_width
  proved require source.room() >= min(batch.width * factor, source_width) + overread
  proved require line.size >= line_size(factor, batch.width, source_width)
  claim never panics

  full_width = min(source_width / factor, batch.width)
  for i in 0..batch_rows {
    top = (batch.y + i) * factor
    if not source.rows.start <= top < source.rows.end { continue }
    height = min(factor, source.rows.end - top)
    edit row = out[i * batch.pitch..]
    match if height == factor { factor } else { 0 } {
      2 => halve(source.row(top), source.row(top + 1), full_width, edit row)
      3 => shrink_small<3>(source, top, full_width, edit row)
      shrink_rows.max_small_factor =>
        shrink_small<max_small_factor>(source, top, full_width, edit row)
      else => write_means(source, top, factor, height, edit line, edit row[..full_width])
    }

    if full_width < batch.width {
      left = full_width * factor
      rest = Window { ..source, left: source.left + left }
      write_means(
        rest,
        top,
        source_width - left,
        height,
        edit line,
        edit row[full_width..batch.width],
      )
    }
  }
}

// Takes the means of rectangles of any size.
fn write_means(
  source: Window,
  top: Int,
  width: Factor,
  height: Factor,
  edit line: [u32],
  edit means: [u8],
) {
  proved require source.has_rows(top, top + height)
  proved require 0 <= top <= geometry.max_side and source.room() >= means.size * width
  proved require line.size >= means.size * width + means.size
  claim never panics

  split = means.size * width
  end = split + means.size
  line[..split].fill(0)
  for y in top..top + height { box.add_row(source.row(y)[..split], edit line[..split]) }
  shrink.add_across<1>(line[..split], width, edit line[split..end])
  Divisor(width * height).write_means(line[split..end], edit means)
}

simd fn halve(upper: [u8], lower: [u8], width: Position, edit row: [u8]) {
  proved require min(upper.size, lower.size) >= 2 * width + overread
    and row.size >= width.round_up(block_size)
  claim never panics

  for x in 0..width by block_size {
    store(edit row, x, halved(upper[2 * x..][..128], lower[2 * x..][..128]))
  }
}

inline fn halved(upper: [u8], lower: [u8]) -> Block {
  require upper.size == 128, lower.size == 128
  claim every k in 0..64 {
    result[k]
      == exact_mean(Int(upper[2 * k]) + upper[2 * k + 1] + lower[2 * k] + lower[2 * k + 1], 4)
  }

  ones = alternating(1, 1)
  var means = [[i16(0); 32]; 2]
  for half in 0..2 {
    above = weigh_pairs(load(upper, 64 * half), ones)
    below = weigh_pairs(load(lower, 64 * half), ones)
    for k in 0..32 { means[half][k] = (above[k] +% below[k] +% 2) >> 2 }
  }

  var block = [u8(0); 64]
  for k in 0..64 { block[k] = u8.wrap(means[k / 32][k % 32]) }
  block
}

// Gives each square a lane of four samples in each of its rows.
simd fn shrink_small<factor>(source: Window, top: Int, width: Position, edit row: [u8]) {
  proved require source.has_rows(top, top + factor)
  proved require 0 <= top <= geometry.max_side and source.room() >= factor * width + overread
  proved require row.size >= width.round_up(block_size)
  claim never panics

  rows = source.offsets<factor>(top)
  ones = repeated(0x0101_0101 >> (8 * (4 - factor)))
  for x in 0..width by block_size {
    var sums = [[i32(0); 16]; 4]
    for i in 0..factor {
      samples = source.samples[rows[i] + factor * x..][..48 * factor + 64]
      for j in 0..4 {
        packed = load(samples, 16 * factor * j)
        var spread = [u8(0); 64]
        for k in 0..64 { spread[k] = packed[k / 4 * factor + k % 4] }
        sums[j] = add_quads(sums[j], spread, ones)
      }
    }

    store(edit row, x, small_means<factor>(sums))
  }
}

inline fn small_means<factor>(sums: [Sums; 4]) -> Block {
  claim every k in 0..64 {
    spec sum = sums[k / 16][k % 16]
    if 0 <= sum <= 255 * factor * factor { result[k] == exact_mean(sum, factor * factor) }
  }

  fraction = i16(32_768.ceil_div(factor * factor))
  var means = [[i16(0); 32]; 2], block = [u8(0); 64]
  for half in 0..2 {
    for k in 0..32 { means[half][k] = i16.wrap(sums[2 * half + k / 16][k % 16]) }
    for k in 0..32 { means[half][k] = scaled(means[half][k], fraction) }
  }

  for k in 0..64 { block[k] = u8.wrap(means[k / 32][k % 32]) }
  block
}
