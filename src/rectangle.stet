// The parts of pictures that a caller names. They can hold any numbers, until a plan checks them.
import ./geometry { Patch, Shape, Span }

// It's in its own picture's pixels, counted from 0.
pub data Rectangle { left: Int, top: Int, width: Int, height: Int }

Rectangle is Shown {
  fn text(self) -> Text { "({@left}, {@top}, {@width}, {@height})" }
}

// A rectangle of an input, and its samples, which are laid out as a picture of that size.
pub data Part { rectangle: Rectangle, samples: [u8] }

// It's inside an input of this shape, covers what's needed of that, and has the right samples.
internal spec fn Part.serves(self, shape: Shape, need: Patch) -> Bool {
  Rectangle { left, top, width, height } = @rectangle
  0 <= left <= need.columns.start
    and need.columns.end <= left + width <= shape.width
    and 0 <= top <= need.rows.start
    and need.rows.end <= top + height <= shape.height
    and @samples.size == width * height * shape.channels
}

pub fn Rectangle.new(left: Int, top: Int, width: Int, height: Int) -> Rectangle {
  Rectangle { left, top, width, height }
}

internal fn Rectangle.of(patch: Patch) -> Rectangle {
  Rectangle(patch.columns.start, patch.rows.start, patch.columns.size(), patch.rows.size())
}

internal fn Rectangle.is_inside(self, shape: Shape) -> Bool {
  claim result
    == (0 <= @left <= @left + @width <= shape.width and 0 <= @top <= @top + @height <= shape.height)

  // This subtracts, since a caller's numbers may be too large to add.
  @left >= 0
    and @top >= 0
    and 0 <= @width <= shape.width - @left
    and 0 <= @height <= shape.height - @top
}

internal fn Rectangle.patch(self) -> Patch {
  require 0 <= @left <= @left + @width <= geometry.max_side
  require 0 <= @top <= @top + @height <= geometry.max_side

  Patch {
    columns: Span { start: @left, end: @left + @width },
    rows: Span { start: @top, end: @top + @height },
  }
}

internal fn Rectangle.sample_count(self, shape: Shape) -> Size {
  require @is_inside(shape)

  @width * @height * shape.channels
}
