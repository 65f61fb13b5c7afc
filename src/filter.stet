// What the rest of the package needs to know about each kind of filter.
import ./gaussian { Kernel }
import ./geometry { Reach, Shape, Side }
import ./view { Layout, View }

pub type Filter = blur(Kernel)

// Says which pixels of its sources the filter reads to make a part of its result.
pub fn Filter.footprint(self) -> Reach {
  match self {
    :blur(kernel) => kernel.footprint()
  }
}

// A filter's working space, which holds a row or two of sums.
pub data Lines { narrow: List<u16>, wide: List<u32> }
pub data LineSizes { narrow: Size = 0, wide: Size = 0 }

pub fn Lines.new(sizes: LineSizes) -> Lines {
  Lines { narrow: List.filled(sizes.narrow, u16(0)), wide: List.filled(sizes.wide, u32(0)) }
}

// Returns the working space for a result that's up to this many pixels wide.
pub fn Filter.line_sizes(self, width: Side, source: Shape) -> LineSizes {
  match self {
    :blur(kernel) => LineSizes { narrow: kernel.line_size(width, source.channels) }
  }
}

// Makes one region of the filter's result. The source has to hold that region's footprint.
pub fn Filter.apply(self, source: View, layout: Layout, edit out: [u8], edit lines: Lines) {
  columns = layout.region.columns
  match self {
    :blur(kernel) => layout.each_row(edit out, (y, edit row) => {
      gaussian.blur_row(kernel, source, columns, y, edit row, edit lines.narrow)
    })
  }
}
