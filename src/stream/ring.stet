// A streamed stage makes a few rows at a time, and keeps just those that its readers still need.
// They're in a ring, where each new row takes the place of the oldest.
import ../geometry { Position, Span }
import ./blocks { Offset }

// The filters share their work among this many rows, which they make at once.
pub const batch_rows = 4

// The rows that a filter is to make of one plane: those from y on, `pitch` apart. It writes whole
// blocks, so what's beyond `width` in the last one means nothing. Nor do rows outside the picture.
pub data Batch { y: Int, width: Position, pitch: Offset, is_first: Bool }

// One plane of a source's ring, as its reader sees it.
pub data Window {
  samples: [u8],
  // Where the first column that the filter reads is, in the ring's first slot.
  left: Offset,
  pitch: Offset,
  slots: Offset,
  // A row that goes in the first slot.
  origin: Int,
  // The rows that are made for this tile.
  rows: Span,
}

// Returns where a row starts in the samples. Rows beyond the picture repeat its first or last one.
pub inline fn Window.offset(self, y: Int) -> Offset {
  @left + (y.clamp(@rows.start, @rows.end - 1) - @origin).floor_mod(@slots) * @pitch
}

pub inline fn Window.row(self, y: Int) -> [u8] { @samples[@offset(y)..] }

// Writes the offsets of the rows from y on, with only one division.
pub inline fn Window.find_rows(self, y: Int, edit offsets: [Offset]) {
  var offset = @offset(y)
  last_slot = @left + (@slots - 1) * @pitch
  for i in 0..offsets.size {
    offsets[i] = offset
    if @rows.start <= y + i < @rows.end - 1 {
      offset = if offset == last_slot { @left } else { offset + @pitch }
    }
  }
}
