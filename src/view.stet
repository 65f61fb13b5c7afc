// The parts of pictures that a filter reads and writes.
import ./geometry { Region, Shape, Span }

// A region of a picture that has this shape. The samples hold just that region, with no gaps.
pub data View { samples: [u8], shape: Shape, region: Region }

pub fn View.whole(samples: [u8], shape: Shape) -> View {
  View { samples, shape, region: Region.whole(shape) }
}

pub spec fn View.is_sound(self) -> Bool { @samples.size >= @region.rows.size() * @stride() }

// The distance in samples from one row to the next.
pub inline fn View.stride(self) -> Size { @region.columns.size() * @shape.channels }

// Returns the samples from a pixel onward. A halo that was too narrow would panic here, rather
// than read some other pixel.
pub inline fn View.starting_at(self, columns: Span, y: Int) -> [u8] {
  require @region.columns.covers(columns), @region.rows.start <= y < @region.rows.end
  claim if @is_sound() { result.size >= columns.size() * @shape.channels }

  left = (columns.start - @region.columns.start) * @shape.channels
  @samples[(y - @region.rows.start) * @stride() + left..]
}

pub inline fn View.row(self, columns: Span, y: Int) -> [u8] {
  @starting_at(columns, y)[..columns.size() * @shape.channels]
}

// Says where a filter's result goes: the region's first pixel is at the start of the samples that
// are passed with it, and its rows are stride samples apart.
pub data Layout { region: Region, row_size: Size, stride: Size }

// Calls fill with the number and the samples of each of the region's rows, from the top.
pub inline fn Layout.each_row(self, edit samples: [u8], fill: fn(Int, edit [u8])) {
  for i in 0..@region.rows.size() {
    fill(@region.rows.start + i, edit samples[i * @stride..i * @stride + @row_size])
  }
}

// A line holds the columns `inside` a picture, and `before` pixels to the left of them. This fills
// both of its ends with copies of the nearest pixel that's inside.
pub inline fn repeat_edges<T: Plain>(edit line: [T], before: Int, inside: Span, channels: Int) {
  for i in reverse 0..before * channels { line[i] = line[i + channels] }
  for i in (before + inside.size()) * channels..line.size { line[i] = line[i - channels] }
}
