// How a pass is cut into tiles, and by which method they're made. tiler.stet chooses that.
import ./geometry { Patch, Shape, Side }
import ./pass { Pass }
import ./stream/pipeline { Capacity, Pipeline }

// How a tile is made.
// - `buffered`: each step makes all of its part in a buffer. That's the slowest way, but it works
//   for any pass, and on small tiles it takes the least memory.
// - `streamed`: the tile goes through the pass's pipeline.
// - `by_channel`: it does so once for each channel. That reads the sources more often, but a tile
//   can be that many times wider in the same memory, which pays if the halos are wide.
pub type Method = buffered | streamed | by_channel

pub data TileSize { width: Side, height: Side }

// A pass's picture is cut into a band of rows for each thread, and each band into tiles.
pub data Tiling { width: Side, height: Side, threads: Side, method: Method = :buffered }

pub spec fn Tiling.takes(self, tile: Patch, shape: Shape) -> Bool {
  tile.is_part_of(shape) and tile.columns.size() <= @width and tile.rows.size() <= @height
}

// A region may need less of a pass than the tile that was planned.
pub fn Tiling.cut_to(self, target: Shape) -> Tiling {
  Tiling { ..self, width: min(@width, target.width), height: min(@height, target.height) }
}

// Returns the pipeline that the pass's tiles stream through, or none if they're buffered. A pass
// that has no pipeline is buffered whatever the method.
pub fn Tiling.pipeline(self, pass: Pass) -> read Pipeline? {
  if @method is not :buffered and pass.pipeline is some(pipeline) { pipeline } else { none }
}

pub fn Tiling.capacity(self, pass: Pass) -> Capacity {
  planes = if @method is :by_channel { 1 } else { pass.shape.channels }
  Capacity { width: @width, height: @height, planes }
}

pub fn band_height(height: Side, threads: Side) -> Side {
  claim result * threads >= height

  height.ceil_div(threads)
}
