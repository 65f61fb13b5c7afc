// The Gaussian blur. Each row of the result is made by blurring down the columns into one line,
// and then along that line, so the first half's result never leaves the fastest cache.
import ./geometry { Channels, Reach, Span }
import ./view { View, repeat_edges }

// Weights are in 256ths so that a sum fits in 16 bits. They're too coarse for a wider bell.
pub const max_sigma = 16
const total_weight = 256

// How many samples are blurred at once, in a row that has at least that many.
pub const wide_block = 128
pub const narrow_block = 16

// weights[d] is the share of each pixel that's d away from the center.
pub data Kernel { weights: List<u16> }
  where 1 <= weights.size <= 128,
    weights[0] + 2 * weights[1..].sum(weight => Int(weight)) == total_weight

// Rounds the area under each tail of the bell, rather than each weight, so that the errors of
// neighboring weights cancel and the total is exact.
pub fn Kernel.of(sigma: F64) -> Kernel? {
  claim (result is not none) == (0.0 <= sigma <= 16.0)

  if not 0.0 <= sigma <= F64(max_sigma) { return none }

  // Beyond nine sigmas, the bell is too low to change a sum of floats.
  count = (9.0 * sigma).ceil().to_int() else panic("sigma is in range")
  heights = List.filled_by(count, i => (-0.5 * (F64(i + 1) / sigma).powi(2)).exp())
  area = 1.0 + 2.0 * heights.sum()
  var tails = List.filled_by(count, i => {
    share = F64(total_weight) * heights[i..].sum() / area
    share.round().to_int() else panic("a share is finite")
  })

  tails.retain(tail => tail > 0)
  tails.push(0)
  var weights: List<u16> = [u16(total_weight - 2 * tails[0])]
  for d in 1..tails.size { weights.push(u16(tails[d - 1] - tails[d])) }
  Kernel { weights }
}

pub fn Kernel.radius(self) -> Int {
  claim 0 <= result < 128

  @weights.size - 1
}

pub fn Kernel.footprint(self) -> Reach { Reach { scale: 1, halo: @radius() } }

// Returns how long a line has to be for rows of this many pixels.
pub fn Kernel.line_size(self, width: Int, channels: Channels) -> Int {
  (width + 2 * @radius()) * channels
}

// Makes these columns of row y of the blurred picture.
pub fn blur_row(
  kernel: Kernel,
  source: View,
  columns: Span,
  y: Int,
  edit row: [u8],
  edit line: [u16],
) {
  proved require source.serves_row(kernel.footprint(), columns, y)
  proved require row.size == columns.size() * source.shape.channels
  proved require line.size >= kernel.line_size(columns.size(), source.shape.channels)
  claim never panics

  radius = kernel.radius()
  channels = source.shape.channels
  inside = kernel.footprint().span(:across, columns, source.shape.width)
  before = inside.start - (columns.start - radius)

  // Rows beyond the picture repeat its first or last one.
  top = max(y - radius, 0)
  bottom = min(y + radius, source.shape.height - 1)
  prove bottom < source.patch.rows.end
  prove (bottom - top) * source.stride() <= (source.patch.rows.end - 1 - top) * source.stride()
  rows = Rows {
    samples: source.starting_at(inside, top),
    stride: source.stride(),
    center: (y - top) * source.stride(),
    last: (bottom - top) * source.stride(),
  }

  edit padded = line[..kernel.line_size(columns.size(), channels)]
  blur_down(kernel.weights, rows, edit padded[before * channels..][..inside.size() * channels])
  repeat_edges(edit padded, before, inside, channels)
  blur_across(kernel.weights, padded, channels, edit row)
}

// The rows around one row. `center` and `last` are the offsets of that row and of the lowest one.
data Rows { samples: [u8], stride: Size, center: Size, last: Size }

// These two work on as many samples at once as they can. If a row isn't a whole number of blocks,
// its last block overlaps the one before it.
fn blur_down(weights: [u16], rows: Rows, edit line: [u16]) {
  proved require weights.size > 0
    and line.size > 0
    and rows.center <= rows.last
    and rows.last + line.size <= rows.samples.size
  claim never panics

  if line.size >= wide_block {
    down_in_blocks<wide_block>(weights, rows, edit line)
  } else if line.size >= narrow_block {
    down_in_blocks<narrow_block>(weights, rows, edit line)
  } else {
    down_in_blocks<1>(weights, rows, edit line)
  }
}

fn blur_across(weights: [u16], line: [u16], channels: Channels, edit row: [u8]) {
  proved require weights.size > 0
    and row.size > 0
    and line.size >= row.size + 2 * (weights.size - 1) * channels
  claim never panics

  if row.size >= wide_block {
    across_in_blocks<wide_block>(weights, line, channels, edit row)
  } else if row.size >= narrow_block {
    across_in_blocks<narrow_block>(weights, line, channels, edit row)
  } else {
    across_in_blocks<1>(weights, line, channels, edit row)
  }
}

// The sums here and below never wrap, since a Kernel's weights add up to 256 and 255 * 256 + 128
// fits in a u16. The wrapping operators only spare each lane a check.
simd fn down_in_blocks<lanes>(weights: [u16], rows: Rows, edit line: [u16]) {
  require line.size >= lanes
  proved require weights.size > 0
    and line.size > 0
    and rows.center <= rows.last
    and rows.last + line.size <= rows.samples.size
  claim never panics

  for start in 0..line.size by lanes {
    x = min(start, line.size - lanes)
    center = rows.samples[rows.center + x..][..lanes]
    center_weight = weights[0]
    var sums = [u16(0); lanes], up = rows.center, down = rows.center
    for k in 0..lanes { sums[k] = u16(center[k]) *% center_weight +% 128 }
    for weight in weights[1..] {
      up = max(up - rows.stride, 0)
      down = min(down + rows.stride, rows.last)
      above = rows.samples[up + x..][..lanes]
      below = rows.samples[down + x..][..lanes]
      for k in 0..lanes {
        sums[k] = sums[k] +% (u16(above[k]) + u16(below[k])) *% weight
      }
    }

    edit block = line[x..x + lanes]
    for k in 0..lanes { block[k] = sums[k] >> 8 }
  }
}

simd fn across_in_blocks<lanes>(weights: [u16], line: [u16], channels: Channels, edit row: [u8]) {
  require row.size >= lanes
  proved require weights.size > 0
    and row.size > 0
    and line.size >= row.size + 2 * (weights.size - 1) * channels
  claim never panics

  for start in 0..row.size by lanes {
    x = min(start, row.size - lanes)
    at = x + (weights.size - 1) * channels
    center = line[at..][..lanes]
    center_weight = weights[0]
    var sums = [u16(0); lanes]
    for k in 0..lanes { sums[k] = center[k] *% center_weight +% 128 }
    for d in 1..weights.size {
      weight = weights[d]
      left = line[at - d * channels..][..lanes]
      right = line[at + d * channels..][..lanes]
      for k in 0..lanes { sums[k] = sums[k] +% (left[k] +% right[k]) *% weight }
    }

    edit block = row[x..x + lanes]
    for k in 0..lanes { block[k] = u8(sums[k] >> 8) }
  }
}
