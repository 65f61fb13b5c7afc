// The box blur, which takes about as long at any radius. It keeps a running sum of each column as
// it goes down the patch, and finds each square's sum as a difference of totals along the row.
import ./divisor { Divisor }
import ./geometry { Channels, Reach }
import ./view { Layout, View, repeat_edges }

// This is the largest square that a Divisor takes.
pub const max_radius = 1023
pub type Radius = Int where 0 <= it <= max_radius

pub fn footprint(radius: Radius) -> Reach { Reach { scale: 1, halo: radius } }

// Returns the room for the columns' sums, the totals along the row and the squares' sums.
pub fn line_size(radius: Radius, width: Int, channels: Channels) -> Int {
  (3 * width + 4 * radius + 1) * channels
}

pub fn blur(radius: Radius, source: View, layout: Layout, edit out: [u8], edit line: [u32]) {
  proved require source.serves(footprint(radius), layout.patch)
    and layout.fits(source.shape.channels, out.size)
  proved require line.size >= line_size(radius, layout.patch.columns.size(), source.shape.channels)
  claim never panics

  channels = source.shape.channels
  columns = layout.patch.columns
  inside = footprint(radius).span(:across, columns, source.shape.width)
  before = inside.start - (columns.start - radius)
  (inside_start, inside_end) = (before * channels, (before + inside.size()) * channels)
  padded_size = (columns.size() + 2 * radius) * channels
  (first_y, last_y) = (layout.patch.rows.start, source.shape.height - 1)
  side = 2 * radius + 1
  divisor = Divisor(side * side)

  line[inside_start..inside_end].fill(0)
  for y in first_y - radius..=first_y + radius {
    add_row(source.row(inside, y.clamp(0, last_y)), edit line[inside_start..inside_end])
  }

  layout.each_row(edit out, (y, edit row) => {
    if y > first_y {
      entering = source.row(inside, min(y + radius, last_y))
      leaving = source.row(inside, max(y - radius - 1, 0))
      slide_down(entering, leaving, edit line[inside_start..inside_end])
    }

    repeat_edges(edit line[..padded_size], before, inside, channels)
    write_row(line[..padded_size], channels, divisor, edit line[padded_size..], edit row)
  })
}

// A column's sum is at most 2,048 * 255, so this and slide_down never wrap.
pub simd fn add_row(row: [u8], edit sums: [u32]) {
  require row.size == sums.size

  for i in 0..sums.size { sums[i] = sums[i] +% u32(row[i]) }
}

simd fn slide_down(entering: [u8], leaving: [u8], edit sums: [u32]) {
  require entering.size == sums.size, leaving.size == sums.size

  for i in 0..sums.size { sums[i] = sums[i] +% u32(entering[i]) -% u32(leaving[i]) }
}

fn write_row(
  columns: [u32],
  channels: Channels,
  divisor: Divisor,
  edit line: [u32],
  edit row: [u8],
) {
  proved require row.size <= columns.size and line.size >= columns.size + channels + row.size
  claim never panics

  split = columns.size + channels
  match channels {
    1 => write_totals<1>(columns, edit line[..split])
    2 => write_totals<2>(columns, edit line[..split])
    3 => write_totals<3>(columns, edit line[..split])
    else => write_totals<4>(columns, edit line[..split])
  }

  write_differences(line[..split], edit line[split..split + row.size])
  divisor.write_means(line[split..split + row.size], edit row)
}

// Each total is of the columns to its left. On a wide row they do wrap, but their differences are
// still exact, because a square's sum fits in a u32.
fn write_totals<channels>(columns: [u32], edit totals: [u32]) {
  require totals.size == columns.size + channels

  var running = [u32(0); channels]
  totals[..channels].fill(0)
  for x in 0..columns.size / channels {
    for c in 0..channels {
      running[c] = running[c] +% columns[x * channels + c]
      totals[(x + 1) * channels + c] = running[c]
    }
  }
}

simd fn write_differences(totals: [u32], edit squares: [u32]) {
  require squares.size <= totals.size

  later = totals[totals.size - squares.size..]
  for i in 0..squares.size { squares[i] = later[i] -% totals[i] }
}
