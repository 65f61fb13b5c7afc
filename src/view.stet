// The parts of pictures that a filter reads and writes.
import ./geometry { Patch, Reach, Shape, Span }

// A patch of a picture that has this shape. The samples hold just that patch, with no gaps.
pub data View { samples: [u8], shape: Shape, patch: Patch }

pub fn View.whole(samples: [u8], shape: Shape) -> View {
  View { samples, shape, patch: Patch.whole(shape) }
}

pub spec fn View.is_sound(self) -> Bool { @samples.size >= @patch.rows.size() * @stride() }

// The pixel is counted from the corner of the whole picture.
pub spec fn View.sample(self, x: Int, y: Int, channel: Int) -> u8? {
  @samples.get(
    (y - @patch.rows.start) * @stride() + (x - @patch.columns.start) * @shape.channels + channel
  )
}

// The view has all that a filter with this footprint reads, to make this part of its result.
pub spec fn View.serves(self, footprint: Reach, part: Patch) -> Bool {
  @is_sound()
    and @patch.covers(footprint.patch(part, @shape))
    and part.columns.size() > 0
    and (part.columns.end - 1) * footprint.scale + footprint.shift.across.most < @shape.width
    and part.rows.size() > 0
    and (part.rows.end - 1) * footprint.scale + footprint.shift.down.most < @shape.height
}

pub spec fn View.serves_row(self, footprint: Reach, columns: Span, y: Int) -> Bool {
  0 <= y < geometry.max_side
    and @serves(footprint, Patch { columns, rows: Span { start: y, end: y + 1 } })
}

// The distance in samples from one row to the next.
pub inline fn View.stride(self) -> Size { @patch.columns.size() * @shape.channels }

// Returns the samples from a pixel onward. A halo that was too narrow would panic here, rather
// than read some other pixel.
pub inline fn View.starting_at(self, columns: Span, y: Int) -> [u8] {
  require @patch.columns.covers(columns), @patch.rows.start <= y < @patch.rows.end
  proved require @is_sound()
  claim result.size >= (@patch.rows.end - 1 - y) * @stride() + columns.size() * @shape.channels
  claim never panics

  // The row is inside the view, and the column inside the row.
  prove 0 <= (y - @patch.rows.start) * @stride() <= (@patch.rows.size() - 1) * @stride()
  prove (columns.start - @patch.columns.start) * @shape.channels <= @stride()
  prove (y - @patch.rows.start) * @stride() + @stride() <= @samples.size
  left = (columns.start - @patch.columns.start) * @shape.channels
  @samples[(y - @patch.rows.start) * @stride() + left..]
}

pub inline fn View.row(self, columns: Span, y: Int) -> [u8] {
  proved require @is_sound()
    and @patch.columns.covers(columns)
    and @patch.rows.start <= y < @patch.rows.end
  claim result.size == columns.size() * @shape.channels
  claim never panics

  @starting_at(columns, y)[..columns.size() * @shape.channels]
}

// Copies a patch into a picture of its own size.
pub fn View.copy_to(self, patch: Patch, edit out: [u8]) {
  proved require @is_sound() and @patch.covers(patch)
  proved require out.size == patch.rows.size() * (patch.columns.size() * @shape.channels)
  claim never panics

  if patch == @patch { return out.copy_from(@samples[..out.size]) }
  row_size = patch.columns.size() * @shape.channels
  layout = Layout { patch, row_size, stride: row_size }
  layout.each_row(edit out, (y, edit row) => row.copy_from(@row(patch.columns, y)))
}

// Says where a filter's result goes: the patch's first pixel is at the start of the samples that
// are passed with it, and its rows are stride samples apart.
pub data Layout { patch: Patch, row_size: Size, stride: Size }

pub spec fn Layout.fits(self, channels: Int, size: Int) -> Bool {
  @row_size == @patch.columns.size() * channels
    and (@patch.rows.size() - 1) * @stride + @row_size <= size
}

// Calls fill with the number and the samples of each of the patch's rows, from the top.
pub inline fn Layout.each_row(self, edit samples: [u8], fill: fn(Int, edit [u8])) {
  for i in 0..@patch.rows.size() {
    fill(@patch.rows.start + i, edit samples[i * @stride..i * @stride + @row_size])
  }
}

// A line holds the columns `inside` a picture, and `before` pixels to the left of them. This fills
// both of its ends with copies of the nearest pixel that's inside.
pub inline fn repeat_edges<T: Plain>(edit line: [T], before: Int, inside: Span, channels: Int) {
  for i in reverse 0..before * channels { line[i] = line[i + channels] }
  for i in (before + inside.size()) * channels..line.size { line[i] = line[i - channels] }
}
