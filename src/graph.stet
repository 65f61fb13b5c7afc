// A caller's description of the work. Building one touches no pixels.
import fnv
import ./box { Radius }
import ./crop { Crop }
import ./filter { Filter }
import ./gaussian { Kernel }
import ./geometry { Channels, Shape, Side }
import ./mixing { Percent, Strength }
import ./problem { Problem }
import ./rectangle { Rectangle }
import ./shrink { Factor }

// A stage is a picture. It's either the input with this number, or a filter's result.
pub type Origin = input(Size) | filtered(Filter)

// `largest` is the most of it that a run can need. That's all of it, until a plan narrows it.
pub data Stage { shape: Shape, largest: Shape, origin: Origin, sources: List<Size> }

// A stage comes after those that it reads, so there are no cycles, and their shapes suit its
// filter.
pub spec fn Stage.can_follow(self, stages: [Stage], count: Int) -> Bool {
  @largest.channels == @shape.channels and match @origin {
    :input(_) => @sources.size == 0
    :filtered(filter) => @sources.size == filter.source_count() and every source in @sources {
      source < count and source < stages.size and filter.makes(@shape, stages[source].shape)
    }
  }
}

pub spec fn Stage.is_like(self, other: Stage) -> Bool {
  @shape == other.shape and @origin == other.origin
}

pub spec fn is_well_formed(stages: [Stage]) -> Bool {
  every index, stage in stages { stage.can_follow(stages, index) }
}

// Each stage but the last has a reader.
pub spec fn are_all_read(stages: [Stage]) -> Bool {
  stages.size > 0 and every index in 0..stages.size - 1 { is_read(stages, index) }
}

pub spec fn is_read(stages: [Stage], index: Int) -> Bool {
  any reader in index + 1..stages.size { reader >= 0 and stages[reader].reads(index) }
}

pub spec fn Stage.reads(self, index: Int) -> Bool {
  any source in @sources { source == index }
}

// Each stage that's an input has the shape of the input with its number.
pub spec fn takes_inputs(stages: [Stage], inputs: [Shape]) -> Bool {
  every stage in stages {
    if stage.origin is :input(number) { number < inputs.size and inputs[number] == stage.shape }
  }
}

pub fn filter_count(stages: [Stage]) -> Size { stages.count(stage => stage.origin is :filtered(_)) }

// Returns the stages that a plan could store. The inputs and the output are the caller's.
pub fn storable(stages: [Stage]) -> List<Int> {
  List
    .filled_by(stages.size - 1, index => index)
    .filter(index => stages[index].origin is :filtered(_))
}

// Names a picture in the graph that returned it. The fingerprint is a hash of all the stages up to
// this one, so another graph takes the node only if it means the same picture there.
pub type Node { index: Size, fingerprint: u64, pub readonly shape: Shape }

pub type Graph {
  internal readonly stages: List<Stage>,
  internal readonly inputs: List<Shape>,
  nodes: List<Node>,
}
  claim @nodes.size == @stages.size
  claim every index, stage in @stages { @nodes[index].shape == stage.shape }
  claim every stage in @stages { stage.largest == stage.shape }
  claim is_well_formed(@stages) and takes_inputs(@stages, @inputs)

pub fn Graph.new() -> Graph { Graph { stages: [], inputs: [], nodes: [] } }

pub spec fn Graph.knows(self, node: Node) -> Bool { @nodes.get(node.index) == node }

// The node names one new stage, which reads these sources, and the earlier ones are as they were.
pub spec fn Graph.has_added(self, before: Graph, node: Node, sources: [Node]) -> Bool {
  count = before.stages.size
  @nodes == before.nodes + [node]
    and node.index == count
    and @stages.size == count + 1
    and @stages[..count] == before.stages
    and @stages[count].sources == sources.map(source => source.index)
}

// The new stage is this filter of these sources, and the inputs are as they were.
spec fn Graph.has_filtered(
  self,
  before: Graph,
  node: Node,
  filter: Filter,
  sources: [Node],
) -> Bool {
  @has_added(before, node, sources)
    and @stages[node.index].origin == :filtered(filter)
    and @inputs == before.inputs
}

// Declares a picture that's supplied when a plan is run. Inputs are passed in the order that they
// were declared.
pub fn Graph.input(edit self, width: Int, height: Int, channels: Int) -> Node fails Problem {
  claim succeeds == (1 <= width <= 4_194_304 and 1 <= height <= 4_194_304 and 1 <= channels <= 4)
  claim if succeeds {
    @has_added(old self, result, [])
      and result.shape.width == width
      and result.shape.height == height
      and result.shape.channels == channels
      and @stages[result.index].origin == :input((old self).inputs.size)
      and @inputs == (old self).inputs + [result.shape]
  }

  claim if fails { identical(self, old self) }

  shape = Shape {
    width: Side.of(width) else fail :out_of_range(:width),
    height: Side.of(height) else fail :out_of_range(:height),
    channels: Channels.of(channels) else fail :out_of_range(:channels),
  }

  @inputs.push(shape)
  @push(Stage { shape, largest: shape, origin: :input(@inputs.size - 1), sources: [] })
}

// A Gaussian blur, with a standard deviation of sigma pixels.
pub fn Graph.blur(edit self, source: Node, sigma: F64) -> Node fails Problem {
  claim succeeds == ((old self).knows(source) and 0.0 <= sigma <= 16.0)
  claim if succeeds {
    Kernel.of(sigma) is some(kernel) and @has_filtered(old self, result, :blur(kernel), [source])
  }

  claim if fails { identical(self, old self) }

  @add(:blur(Kernel.of(sigma) else fail :out_of_range(:sigma)), [source])
}

// Makes each pixel the mean of the square that reaches `radius` pixels to each side of it.
pub fn Graph.box_blur(edit self, source: Node, radius: Int) -> Node fails Problem {
  claim succeeds == ((old self).knows(source) and 0 <= radius <= 1023)
  claim if succeeds { @has_filtered(old self, result, :box_blur(radius), [source]) }
  claim if fails { identical(self, old self) }

  @add(:box_blur(Radius.of(radius) else fail :out_of_range(:radius)), [source])
}

// An unsharp mask, which adds this percent of each pixel's difference from its Gaussian blur.
pub fn Graph.sharpen(edit self, source: Node, sigma: F64, percent: Int) -> Node fails Problem {
  claim succeeds == ((old self).knows(source) and 0.0 <= sigma <= 16.0 and 0 <= percent <= 25_500)
  claim if succeeds {
    Kernel.of(sigma) is some(bell)
      and @has_filtered(old self, result, :sharpen(bell, percent), [source])
  }

  claim if fails { identical(self, old self) }

  kernel = Kernel.of(sigma) else fail :out_of_range(:sigma)
  strength = Strength.of(percent) else fail :out_of_range(:sharpen_percent)
  @add(:sharpen(kernel, strength), [source])
}

// Divides the width and the height by the factor, rounding up. Each pixel is the mean of a block.
pub fn Graph.shrink(edit self, source: Node, factor: Int) -> Node fails Problem {
  claim succeeds == ((old self).knows(source) and 1 <= factor <= 2048)
  claim if succeeds { @has_filtered(old self, result, :shrink(factor), [source]) }
  claim if fails { identical(self, old self) }

  @add(:shrink(Factor.of(factor) else fail :out_of_range(:factor)), [source])
}

// Mixes two pictures of one shape. A percent of 0 gives the first, and 100 gives the second.
pub fn Graph.blend(edit self, first: Node, second: Node, percent: Int) -> Node fails Problem {
  claim succeeds
    == ((old self).knows(first)
      and (old self).knows(second)
      and first.shape == second.shape
      and 0 <= percent <= 100)
  claim if succeeds {
    @has_filtered(old self, result, :blend(percent), [first, second])
  }

  claim if fails { identical(self, old self) }

  if first.shape != second.shape { fail :shapes_differ(first.shape, second.shape) }
  @add(:blend(Percent.of(percent) else fail :out_of_range(:blend_percent)), [first, second])
}

// Keeps just a rectangle of the source, which has to be wholly inside it.
pub fn Graph.crop(edit self, source: Node, rectangle: Rectangle) -> Node fails Problem {
  spec right = rectangle.left + rectangle.width
  spec bottom = rectangle.top + rectangle.height
  claim if not (old self).knows(source) {
    fails :unknown_node
  } else if min(rectangle.width, rectangle.height) < 1 {
    fails :empty_crop
  } else if min(rectangle.left, rectangle.top) < 0
      or right > source.shape.width
      or bottom > source.shape.height {
    fails :crop_outside(shape) and shape == source.shape
  } else {
    succeeds
  }

  claim if succeeds {
    @stages[result.index].origin is :filtered(:crop(area))
      and Rectangle(area.left, area.top, area.width, area.height) == rectangle
      and @has_filtered(old self, result, :crop(area), [source])
      and result.shape == Shape { ..source.shape, width: area.width, height: area.height }
  }

  claim if fails { identical(self, old self) }

  _ = @index_of(source)  // Another graph's node is refused first.
  Rectangle { left, top, width, height } = rectangle
  if width < 1 or height < 1 { fail :empty_crop }
  if not rectangle.is_inside(source.shape) { fail :crop_outside(source.shape) }
  @add(:crop(Crop { left, top, width, height }), [source])
}

fn Graph.add(edit self, take filter: Filter, nodes: [Node]) -> Node fails Problem {
  require nodes.size > 0
  proved require nodes.size == filter.source_count() and filter.takes(nodes[0].shape)
  proved require every node in nodes { node.shape == nodes[0].shape }

  sources = nodes.map(node => @index_of(node))
  shape = filter.result_shape(nodes[0].shape)
  @push(Stage { shape, largest: shape, origin: :filtered(filter), sources })
}

fn Graph.push(edit self, take stage: Stage) -> Node {
  proved require stage.can_follow(@stages, @stages.size) and takes_inputs([stage], @inputs)
  proved require stage.largest == stage.shape

  fingerprint = fnv.hash_64("{@nodes.last()?.fingerprint else 0} {stage}")
  node = Node { index: @stages.size, fingerprint, shape: stage.shape }
  @stages.push(stage)
  @nodes.push(node)
  node
}

internal fn Graph.index_of(self, node: Node) -> Size fails Problem {
  claim if succeeds {
    result < @stages.size and @stages[result].shape == node.shape
  }

  if @nodes.get(node.index) != node { fail :unknown_node }
  node.index
}
