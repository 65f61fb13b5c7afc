// Graphs on large pictures, for checking how quick their plans are.
import random
import ./arbitrary { any_of }
import /src/graph { Graph, Node }
import /src/rectangle { Rectangle }

pub type Effect = blur(F64) | sharpen(F64) | box_blur(Int) | shrink(Int)

// The output is the last node, and the one input is the first.
pub data Giant { graph: Graph, nodes: List<Node>, tile: (Int, Int)? = none }

pub fn Giant.new(width: Int, height: Int, channels: Int, effects: [Effect]) -> Giant {
  var graph = Graph.new()
  input = graph.input(width, height, channels)
  var giant = Giant { graph, nodes: [input] }
  _ = giant.apply(input, effects)
  giant
}

pub fn Giant.output(self) -> Node { @nodes[@nodes.size - 1] }

pub fn Giant.apply(edit self, source: Node, effects: [Effect]) -> Node {
  var node = source
  for effect in effects {
    node = match effect {
      :blur(sigma) => @graph.blur(node, sigma)
      :sharpen(sigma) => @graph.sharpen(node, sigma, 80)
      :box_blur(radius) => @graph.box_blur(node, radius)
      :shrink(factor) => @graph.shrink(node, factor)
    }

    @nodes.push(node)
  }

  node
}

pub fn Giant.blend(edit self, first: Node, second: Node) {
  @nodes.push(@graph.blend(first, second, 50))
}

// Ends with a blend of the output's opposite corners.
pub fn Giant.with_corners(take self, width: Int, height: Int) -> Giant {
  source = @output()
  (left, top) = (source.shape.width - width, source.shape.height - height)
  near = @graph.crop(source, Rectangle(0, 0, width, height))
  far = @graph.crop(source, Rectangle(left, top, width, height))
  @blend(near, far)
  self
}

// What a random graph can have, beside filters in turn.
pub type Kind = chain | branches | crops

// Returns a graph of up to this many filters, with wide halos and steep shrinks among them.
pub fn any_giant(width: Int, filters: Int, kind: Kind, edit rng: random.Rng) -> Giant {
  var giant = Giant(width, width * 3 / 4, 1 + rng.below(4), [])
  if rng.below(5) == 0 { giant.tile = [(16, 16), (256, 64), (1024, 8)][rng.below(3)] }
  var left = filters
  while left > 0 {
    if kind is not :chain and left >= 3 and rng.below(3) == 0 {
      left -= giant.add_any_blend(kind, edit rng)
    } else {
      _ = giant.apply(giant.output(), [any_effect(giant.output(), edit rng)])
      left -= 1
    }
  }

  giant
}

fn any_effect(source: Node, edit rng: random.Rng) -> Effect {
  match rng.below(if source.shape.width > 300 { 5 } else { 4 }) {
    0 => :blur(F64(1 << rng.below(5)))
    1 => :sharpen(F64(1 << rng.below(5)))
    2 | 3 => :box_blur(any_of([1, 3, 5, 20, 50, 100, 200, 500, 1000], edit rng))
    else => :shrink(any_of([2, 2, 3, 4, 5, 10, 40], edit rng))
  }
}

// Blends the output with any earlier picture that can be made its size. Returns how many filters
// that took.
fn Giant.add_any_blend(edit self, kind: Kind, edit rng: random.Rng) -> Int {
  (latest, earlier) = (@output(), @nodes[rng.below(@nodes.size)])
  if kind is :crops and rng.below(3) > 0 {
    percent = any_of([98, 50, 12, 2], edit rng)
    width = (latest.shape.width * percent).ceil_div(100)
    height = (latest.shape.height * percent).ceil_div(100)
    crops = [latest, earlier].map(source => @any_crop(source, width, height, edit rng))
    @blend(crops[0], crops[1])
    return 3
  }

  if earlier.shape == latest.shape {
    @blend(latest, earlier)
    return 1
  }

  shrunk = @graph.shrink(earlier, min(earlier.shape.width.ceil_div(latest.shape.width), 2048))
  if shrunk.shape != latest.shape { return 0 }
  @blend(latest, shrunk)
  2
}

pub fn Giant.any_crop(
  edit self,
  source: Node,
  width: Int,
  height: Int,
  edit rng: random.Rng,
) -> Node {
  left = rng.below(source.shape.width - width + 1)
  top = rng.below(source.shape.height - height + 1)
  @graph.crop(source, Rectangle(left, top, width, height))
}

// In each of these, one of the larger limits has room for a stage that's a poor one to store. If
// the input's top half is 40 and the rest 201, some have just one `sample` all over the output.
pub data Trap { giant: Giant, limits_in_mib: [Int; 3], sample: u8? }

pub fn traps() -> List<Trap> {
  long: List<Effect> = [
    :box_blur(500),
    :blur(8.0),
    :box_blur(3),
    :sharpen(8.0),
    :shrink(10),
    :shrink(3),
    :box_blur(20),
  ]
  short: List<Effect> = [:box_blur(1000), :shrink(10), :shrink(2), :box_blur(100)]
  steep: List<Effect> = [:box_blur(50), :shrink(40), :blur(4.0)]
  soft: List<Effect> = [:sharpen(8.0), :blur(16.0), :shrink(10)]
  [
    trap(Giant(12_000, 8400, 3, long), [2, 3, 4]),
    trap(Giant(12_000, 8400, 4, short), [3, 4, 6]),
    trap(in_fixed_tiles(1), [128, 320, 640]),
    trap(in_fixed_tiles(3), [512, 1024, 2048]),
    trap(two_branches(), [2, 3, 4]),
    trap(crop_and_shrink(), [2, 3, 4]),
    trap(Giant(40_000, 37_000, 3, steep).with_corners(125, 115), [2, 3, 4]),
    trap(woven(24_000, 16_000).with_corners(256, 256), [1, 64, 4096], 121),
    trap(Giant(24_000, 16_000, 3, soft).with_corners(100, 92), [1, 64, 1024], 121),
    trap(Giant(40_000, 37_000, 3, soft).with_corners(100, 92), [1, 64, 1024], 121),
  ]
}

fn trap(take giant: Giant, limits_in_mib: [Int; 3], sample: u8? = none) -> Trap {
  Trap { giant, limits_in_mib, sample }
}

fn in_fixed_tiles(channels: Int) -> Giant {
  effects: List<Effect> = [
    :sharpen(8.0),
    :blur(4.0),
    :box_blur(100),
    :blur(16.0),
    :box_blur(100),
    :shrink(2),
    :box_blur(1000),
  ]
  Giant { ..Giant(20_000, 15_000, channels, effects), tile: (256, 64) }
}

fn two_branches() -> Giant {
  var giant = Giant(40_000, 37_000, 3, [:shrink(50)])
  second = giant.apply(giant.nodes[0], [:shrink(10), :box_blur(50), :shrink(5)])
  giant.blend(giant.nodes[1], second)
  small = giant.output()
  haze = giant.apply(small, [:box_blur(200)])
  giant.blend(small, haze)
  giant
}

fn crop_and_shrink() -> Giant {
  var giant = Giant(40_000, 37_000, 3, [:shrink(40), :sharpen(2.0), :box_blur(100), :shrink(2)])
  middle = giant.graph.crop(giant.nodes[3], Rectangle(250, 231, 500, 463))
  giant.blend(middle, giant.output())
  giant
}

// Eight filters, of which the first three are each read twice.
pub fn woven(width: Int, height: Int) -> Giant {
  var giant = Giant(width, height, 3, [:box_blur(20), :box_blur(5), :blur(2.0), :blur(2.0)])
  giant.blend(giant.output(), giant.nodes[2])
  giant.blend(giant.output(), giant.nodes[3])
  soft = giant.apply(giant.output(), [:blur(2.0)])
  giant.blend(soft, giant.nodes[1])
  giant
}
