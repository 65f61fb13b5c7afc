// What the rest of the package needs to know about each kind of filter.
import ./box { Radius }
import ./crop { Crop }
import ./gaussian { Kernel }
import ./geometry { Position, Reach, Shape }
import ./mixing { Percent, Strength }
import ./shrink { Factor }
import ./view { Layout, View }

pub type Filter =
  | blur(Kernel)
  | box_blur(Radius)
  | sharpen(Kernel, Strength)
  | shrink(Factor)
  | blend(Percent)
  | crop(Crop)

pub table Filter.title(self) -> Str {
  :blur(_)       => "blur"
  :box_blur(_)   => "box blur"
  :sharpen(_, _) => "sharpen"
  :shrink(_)     => "shrink"
  :blend(_)      => "blend"
  :crop(_)       => "crop"
}

pub spec fn Filter.source_count(self) -> Int {
  if self is :blend(_) { 2 } else { 1 }
}

// Says which pixels of its sources the filter reads to make a part of its result.
pub fn Filter.footprint(self) -> Reach {
  match self {
    :blur(kernel) | :sharpen(kernel, _) => kernel.footprint()
    :box_blur(radius) => box.footprint(radius)
    :shrink(factor) => shrink.footprint(factor)
    :blend(_) => geometry.same_pixels
    :crop(area) => area.footprint()
  }
}

// Only a crop is limited in the pictures that it can read.
pub spec fn Filter.takes(self, source: Shape) -> Bool {
  if self is :crop(area) { area.is_inside(source) } else { true }
}

pub spec fn Filter.makes(self, shape: Shape, source: Shape) -> Bool {
  @takes(source) and @result_shape(source) == shape
}

pub fn Filter.result_shape(self, source: Shape) -> Shape {
  // Only a crop leaves any of its source out.
  spec scale = @footprint().scale
  claim self is :crop(_)
    or (source.width <= result.width * scale and source.height <= result.height * scale)
  claim if @takes(source) { @footprint().connects(result, source) }

  match self {
    :shrink(factor) => shrink.shrunk_shape(source, factor)
    :crop(area) => Shape { ..source, width: area.width, height: area.height }
    else => source
  }
}

// A filter's working space, which holds a row or two of sums.
pub data Lines { narrow: List<u16>, wide: List<u32> }
pub data LineSizes { narrow: Size = 0, wide: Size = 0 }

pub spec fn LineSizes.covers(self, other: LineSizes) -> Bool {
  @narrow >= other.narrow and @wide >= other.wide
}

pub spec fn Lines.sizes(self) -> LineSizes { LineSizes { narrow: @narrow.size, wide: @wide.size } }

pub fn Lines.new(sizes: LineSizes) -> Lines {
  Lines { narrow: List.filled(sizes.narrow, u16(0)), wide: List.filled(sizes.wide, u32(0)) }
}

// Returns the working space for a result that's up to this many pixels wide.
pub fn Filter.line_sizes(self, width: Position, source: Shape) -> LineSizes {
  match self {
    :blur(kernel) | :sharpen(kernel, _) => {
      LineSizes { narrow: kernel.line_size(width, source.channels) }
    }
    :box_blur(radius) => LineSizes { wide: box.line_size(radius, width, source.channels) }
    :shrink(factor) => LineSizes { wide: shrink.line_size(factor, width, source) }
    :blend(_) | :crop(_) => LineSizes {}
  }
}

// Makes one patch of the filter's result. Each source has to hold that patch's footprint.
pub fn Filter.apply(self, sources: [View], layout: Layout, edit out: [u8], edit lines: Lines) {
  proved require sources.size >= @source_count() and every view in sources {
    view.serves(@footprint(), layout.patch) and view.shape.channels == sources[0].shape.channels
  }

  proved require layout.fits(sources[0].shape.channels, out.size)
  proved require lines.sizes().covers(@line_sizes(layout.patch.columns.size(), sources[0].shape))
  claim never panics

  source = sources[0]
  columns = layout.patch.columns
  match self {
    :blur(kernel) => layout.each_row(edit out, (y, edit row) => {
      gaussian.blur_row(kernel, source, columns, y, edit row, edit lines.narrow)
    })
    :box_blur(radius) => box.blur(radius, source, layout, edit out, edit lines.wide)
    :sharpen(kernel, strength) => layout.each_row(edit out, (y, edit row) => {
      gaussian.blur_row(kernel, source, columns, y, edit row, edit lines.narrow)
      mixing.sharpen_row(source.row(columns, y), strength, edit row)
    })
    :shrink(factor) => layout.each_row(edit out, (y, edit row) => {
      shrink.shrink_row(factor, source, columns, y, edit row, edit lines.wide)
    })
    :blend(percent) => layout.each_row(edit out, (y, edit row) => {
      mixing.blend_row(source.row(columns, y), sources[1].row(columns, y), percent, edit row)
    })
    :crop(area) =>
      layout.each_row(edit out, (y, edit row) => { area.copy_row(source, columns, y, edit row) })
  }
}
