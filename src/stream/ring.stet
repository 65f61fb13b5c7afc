// A streamed stage makes a few rows at a time, and keeps just those that its readers still need.
// They're in a ring, where each new row takes the place of the oldest.
import ../geometry { Span }
import ./blocks { Offset, block_size }

// The filters share their work among this many rows, which they make at once.
pub const batch_rows = 4

// The filters read whole blocks, and so can go this far beyond the last row of a ring.
pub const overread = 5 * block_size

// A footprint can be wider than the widest picture.
pub type Width = Int where 0 <= it <= 2 * geometry.max_side

// The rows that a filter is to make of one plane: those from y on, `pitch` apart. It writes whole
// blocks, so what's beyond `width` in the last one means nothing. Nor do rows outside the picture.
//
// A filter that keeps a state starts it in a tile's first batch. A wide blur begins above the rows
// that are wanted of it, to take in its source's.
pub data Batch {
  y: Int,
  width: Width,
  pitch: Offset,
  is_first: Bool,
  is_wanted: Bool = true,
  ahead: Lookahead = Lookahead {},
}

// The batch's rows fit in this many samples, in whole blocks.
pub spec fn Batch.fits(self, size: Int) -> Bool {
  @y.abs() <= 2 * geometry.max_side
    and 1 <= @width <= geometry.max_side
    and @width.round_up(block_size) <= @pitch
    and batch_rows * @pitch <= size
}

// One plane of a source's ring, as its reader sees it.
pub data Window {
  samples: [u8],
  // Where the first column that the filter reads is, in the ring's first slot.
  left: Offset,
  pitch: Offset,
  slots: Offset,
  // The rows that the ring holds, and the latest row to belong in its first slot.
  rows: Span,
  origin: Int,
  // All the rows that the source makes for this tile.
  made: ProofOnly<Span>,
}

// Each row that the ring holds has a slot of its own.
pub spec fn Window.is_sound(self) -> Bool {
  @rows.start < @rows.end
    and @made.covers(@rows)
    and @origin - @slots <= @rows.start
    and @rows.end <= @origin + @slots
    and @rows.size() <= @slots
}

pub spec fn Window.slot_of(self, y: Int) -> Int {
  require @slots > 0

  (y - @origin).floor_mod(@slots)
}

// How many samples can be read from the start of any row.
pub spec fn Window.room(self) -> Int { @samples.size - @left - (@slots - 1) * @pitch }

// The rows from `top` up to `bottom` have been made, and haven't been overwritten since. One that's
// beyond all of the source's rows stands for the nearest of them.
pub spec fn Window.has_rows(self, top: Int, bottom: Int) -> Bool {
  @is_sound()
    and @rows.start <= max(min(top, @made.end - 1), @made.start)
    and max(min(bottom - 1, @made.end - 1), @made.start) < @rows.end
}

// Returns where a row starts in the samples. Rows beyond the picture repeat its first or last one.
inline fn Window.offset(self, y: Int) -> Offset {
  proved require @is_sound()
  claim if @rows.start <= y < @rows.end { result == @left + @slot_of(y) * @pitch }
  claim result + @room() <= @samples.size

  slot = y.clamp(@rows.start, @rows.end - 1) - @origin
  @left + (if slot < 0 { slot + @slots } else { slot }) * @pitch
}

pub inline fn Window.row(self, y: Int) -> [u8] {
  proved require @has_rows(y, y + 1)
  claim result.size >= @room()

  @samples[@offset(y)..]
}

// Returns the offsets of the rows from y on. The last `spare` of them may be those of other rows.
pub inline fn Window.offsets<count>(self, y: Int, spare: Int = 0) -> [Offset; count] {
  proved require @has_rows(y, y + count - spare)
  claim every offset in result { offset + @room() <= @samples.size }

  var offsets = [Offset(0); count]
  for i in 0..count { offsets[i] = @offset(y + i) }
  offsets
}

// A part of the rows that the next batch will fetch from a picture. A blur asks for them a
// little at a time as it goes, so that they come from memory while it works. For each of its
// columns it moves along them by `pace` 256ths of a sample.
pub data Lookahead { samples: [u8] = [], stride: Offset = 0, pace: u16 = 0 }

pub inline fn Lookahead.prefetch(self, row: Offset, x: Size) {
  @samples.prefetch(row * @stride + ((x * @pace) >> 8))
}
