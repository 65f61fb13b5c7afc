import random
import tilechain { Graph, Node, Plan, Problem, Rectangle, Shape }
import /testing/chains
import /testing/plain
import /testing/regions

type Small = Int where 1 <= it <= 40
const plenty = 1 << 40

fn blurred_row() -> Plan {
  var graph = Graph.new()
  output = graph.box_blur(graph.input(8, 1, 1), 1)
  Plan(graph, output, plenty, 1)
}

test "a blur's region needs its radius more, up to the picture's edges" {
  plan = blurred_row()
  expect plan.needs(Rectangle(3, 0, 2, 1)) == [Rectangle(2, 0, 4, 1)]
  expect plan.needs(Rectangle(0, 0, 2, 1)) == [Rectangle(0, 0, 3, 1)]
  expect plan.needs(Rectangle(7, 0, 1, 1)) == [Rectangle(6, 0, 2, 1)]
}

test "a shrink's blocks start where they do in the whole picture" {
  var graph = Graph.new()
  output = graph.shrink(graph.box_blur(graph.input(8, 1, 1), 1), 3)
  plan = Plan(graph, output, plenty, 1)
  expect plan.needs(Rectangle(1, 0, 1, 1)) == [Rectangle(2, 0, 5, 1)]
  expect plan.needs(Rectangle(2, 0, 1, 1)) == [Rectangle(5, 0, 3, 1)]
}

test "a picture that's read at two scales is needed only as far as those reach" {
  var graph = Graph.new()
  ramp = graph.input(12, 1, 1)
  output = graph.blend(graph.shrink(ramp, 4), graph.shrink(ramp, 5), 50)
  plan = Plan(graph, output, plenty, 1)
  expect plan.needs(Rectangle(1, 0, 1, 1)) == [Rectangle(4, 0, 6, 1)]
  expect plan.needs(Rectangle(2, 0, 1, 1)) == [Rectangle(8, 0, 4, 1)]
}

test "a blend needs both pictures even at 0 percent, and an unused input isn't needed" {
  var graph = Graph.new()
  photos = List.filled_by(3, _ => graph.input(1000, 800, 3))
  mixed = graph.blend(graph.blur(photos[0], 2.0), graph.box_blur(photos[1], 10), 0)
  output = graph.sharpen(graph.shrink(mixed, 3), 1.0, 80)
  plan = Plan(graph, output, plenty, 4)
  (middle, corner) = (Rectangle(100, 50, 64, 32), Rectangle(300, 0, 34, 20))
  expect plan.needs(middle) == [Rectangle(285, 135, 222, 126), Rectangle(281, 131, 230, 134), none]
  expect plan.needs(corner) == [Rectangle(885, 0, 115, 75), Rectangle(881, 0, 119, 79), none]
}

test "any region of any graph needs what working backward gives" (size: (Small, Small), seed: u64) {
  var rng = random.new(seed)
  ceilings = if seed % 3 == 0 { chains.every_path } else { chains.light }
  chain = chains.any_chain(plain.noise(size.0, size.1, 1, seed), rng.below(9), seed, ceilings)
  plan = Plan(chain.graph, chain.output().node, plenty, 1)
  for _ in 0..10 {
    region = regions.any_rectangle(chain.output().picture, (6, 6), edit rng)
    expect plan.needs(region) == regions.plain_needs(chain, region)
  }
}

test "a region that's empty or outside the output is refused" {
  plan = blurred_row()
  (least, most) = (Int.min_value(), Int.max_value())
  for region in [Rectangle(3, 0, 0, 1), Rectangle(9, 0, 1, -1), Rectangle(least, 0, least, 1)] {
    expect plan.needs(region) fails :empty_region
  }

  for region in [
    Rectangle(7, 0, 2, 1),
    Rectangle(-1, 0, 2, 1),
    Rectangle(0, 0, 9, 1),
    Rectangle(0, 1, 1, 1),
    Rectangle(most, 0, most, 1),
    Rectangle(0, least, 1, most),
  ] {
    expect plan.needs(region) fails :region_outside(Shape { width: 8, height: 1, channels: 1 })
  }
}

test "a region's refusal says what's wrong" {
  shape = Shape { width: 8, height: 1, channels: 3 }
  expect "{Problem.empty_region}" == "a region has to be at least one pixel wide and high"
  expect "{Problem.region_outside(shape)}" == "the region isn't inside the 8x1x3 output"
}
