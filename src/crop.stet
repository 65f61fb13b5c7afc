// The crop, which keeps one rectangle of a picture and changes no sample.
import ./geometry { Patch, Position, Reach, Shape, Shift, Side, Span }
import ./view { View }

pub data Crop { left: Position, top: Position, width: Side, height: Side }

pub spec fn Crop.is_inside(self, source: Shape) -> Bool {
  @left + @width <= source.width and @top + @height <= source.height
}

pub fn Crop.footprint(self) -> Reach { Reach { scale: 1, halo: 0, shift: Shift(@left, @top) } }

// A part of a crop needs just that part of its source, moved by the crop's left and top.
pub proof fn a_need_is_only_moved(area: Crop, part: Patch, source: Shape) {
  require area.is_inside(source), part.columns.end <= area.width, part.rows.end <= area.height

  spec need = area.footprint().patch(part, source)
  claim need.columns.start == area.left + part.columns.start
    and need.columns.end == area.left + part.columns.end
  claim need.rows.start == area.top + part.rows.start and need.rows.end == area.top + part.rows.end
}

// Makes these columns of row y of the cropped picture.
pub fn Crop.copy_row(self, source: View, columns: Span, y: Int, edit row: [u8]) {
  proved require source.serves_row(@footprint(), columns, y)
  proved require row.size == columns.size() * source.shape.channels
  claim every x in columns.start..columns.end {
    every channel in 0..source.shape.channels {
      row[(x - columns.start) * source.shape.channels + channel]
        == source.sample(@left + x, @top + y, channel)
    }
  }

  claim never panics

  row.copy_from(source.row(columns.moved(@left), @top + y))
}
