// The shrink, which makes each pixel the mean of a square block. A block at the right or the bottom
// may be cut short, and is then the mean of the pixels that it has.
import ./box
import ./divisor { Divisor }
import ./geometry { Channels, Patch, Reach, Shape, Span }
import ./view { View }

// This is the largest square that a Divisor takes.
pub const max_factor = 2048
pub type Factor = Int where 1 <= it <= max_factor

pub fn footprint(factor: Factor) -> Reach { Reach { scale: factor, halo: 0 } }

pub fn shrunk_shape(source: Shape, factor: Factor) -> Shape {
  claim source.width <= result.width * factor and source.height <= result.height * factor

  Shape { ..source, width: source.width.ceil_div(factor), height: source.height.ceil_div(factor) }
}

// Returns the room for the columns' sums and the blocks' sums.
pub fn line_size(factor: Factor, width: Int, source: Shape) -> Int {
  (min(width * factor, source.width) + width) * source.channels
}

// Makes these columns of row y of the shrunk picture.
pub fn shrink_row(
  factor: Factor,
  source: View,
  columns: Span,
  y: Int,
  edit row: [u8],
  edit line: [u32],
) {
  proved require source.serves_row(footprint(factor), columns, y)
  proved require row.size == columns.size() * source.shape.channels
  proved require line.size >= line_size(factor, columns.size(), source.shape)
  claim never panics

  channels = source.shape.channels
  needed =
    footprint(factor).patch(Patch { columns, rows: Span { start: y, end: y + 1 } }, source.shape)
  full_blocks = needed.columns.size() / factor
  full = Span { ..needed.columns, end: needed.columns.start + full_blocks * factor }
  rest = Span { ..needed.columns, start: full.end }
  split = full_blocks * channels
  if factor == 2 {
    // If the picture has only one row left, taking it twice gives the same means.
    (upper, lower) = (source.row(full, needed.rows.start), source.row(full, needed.rows.end - 1))
    halve(upper, lower, channels, edit row[..split])
  } else {
    write_block_means(
      source,
      Patch { ..needed, columns: full },
      factor,
      edit row[..split],
      edit line,
    )
  }

  if rest.size() > 0 {
    prove row.size - split == channels
    write_block_means(
      source,
      Patch { ..needed, columns: rest },
      rest.size(),
      edit row[split..],
      edit line,
    )
  }
}

// Cuts a patch into blocks that are `width` wide and as high as it is.
fn write_block_means(
  source: View,
  patch: Patch,
  width: Factor,
  edit means: [u8],
  edit line: [u32],
) {
  proved require source.is_sound()
    and source.patch.covers(patch)
    and 1 <= patch.rows.size() <= max_factor
  proved require means.size * width == patch.columns.size() * source.shape.channels
  proved require line.size >= means.size * width + means.size
  claim never panics

  split = patch.columns.size() * source.shape.channels
  end = split + means.size
  line[..split].fill(0)
  for y in patch.rows.start..patch.rows.end {
    box.add_row(source.row(patch.columns, y), edit line[..split])
  }

  match source.shape.channels {
    1 => add_across<1>(line[..split], width, edit line[split..end])
    2 => add_across<2>(line[..split], width, edit line[split..end])
    3 => add_across<3>(line[..split], width, edit line[split..end])
    else => add_across<4>(line[..split], width, edit line[split..end])
  }

  Divisor(width * patch.rows.size()).write_means(line[split..end], edit means)
}

// A block's sum is at most 2,048 * 2,048 * 255, so it never wraps.
pub simd fn add_across<channels>(columns: [u32], width: Factor, edit blocks: [u32]) {
  proved require columns.size == blocks.size * width
  claim never panics

  for x in 0..blocks.size / channels {
    block = columns.chunk(x, width * channels)
    var sums = [u32(0); channels]
    for i in 0..width {
      for c in 0..channels { sums[c] = sums[c] +% block[i * channels + c] }
    }

    for c in 0..channels { blocks[x * channels + c] = sums[c] }
  }
}

// Halving is the commonest shrink, and has the most work for each pixel that's read.
fn halve(upper: [u8], lower: [u8], channels: Channels, edit row: [u8]) {
  proved require upper.size == 2 * row.size and lower.size == upper.size
  claim never panics

  match channels {
    1 => halve_pixels<1>(upper, lower, edit row)
    2 => halve_pixels<2>(upper, lower, edit row)
    3 => halve_pixels<3>(upper, lower, edit row)
    else => halve_pixels<4>(upper, lower, edit row)
  }
}

simd fn halve_pixels<channels>(upper: [u8], lower: [u8], edit row: [u8]) {
  require upper.size == 2 * row.size, lower.size == upper.size

  for x in 0..row.size / channels {
    for c in 0..channels {
      (left, right) = (2 * x * channels + c, (2 * x + 1) * channels + c)
      sum = u16(upper[left]) + u16(upper[right]) + u16(lower[left]) + u16(lower[right])
      row[x * channels + c] = u8((sum + 2) >> 2)
    }
  }
}
