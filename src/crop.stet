// The crop, which keeps one rectangle of a picture and changes no sample.
import ./geometry { Position, Reach, Shape, Shift, Side, Span }
import ./view { View }

pub data Crop { left: Position, top: Position, width: Side, height: Side }

pub spec fn Crop.is_inside(self, source: Shape) -> Bool {
  @left + @width <= source.width and @top + @height <= source.height
}

pub fn Crop.footprint(self) -> Reach {
  shift = Shift {
    columns: Span { start: @left, end: @left },
    rows: Span { start: @top, end: @top },
  }

  Reach { scale: 1, halo: 0, shift }
}

// Makes these columns of row y of the cropped picture.
pub fn Crop.copy_row(self, source: View, columns: Span, y: Int, edit row: [u8]) {
  proved require source.serves_row(@footprint(), columns, y)
  proved require row.size == columns.size() * source.shape.channels
  claim never panics

  row.copy_from(source.row(columns.moved(@left), @top + y))
}
