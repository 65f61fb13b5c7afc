import random
import tilechain { Graph, Node, Part, Plan, Problem, Rectangle, Shape, WrongSize }
import /testing/arbitrary { Small }
import /testing/chains
import /testing/plain
import /testing/plans { least_limit, plenty }
import /testing/regions

const row: [u8] = [0, 90, 30, 60, 240, 0, 120, 255]
const row_shape = Shape { width: 8, height: 1, channels: 1 }

// A part of a gray picture that's one row high.
fn part_of(samples: [u8], left: Int, width: Int) -> Part {
  Part { rectangle: Rectangle(left, 0, width, 1), samples: samples[left..left + width] }
}

fn blurred_row() -> Plan {
  var graph = Graph.new()
  output = graph.box_blur(graph.input(8, 1, 1), 1)
  Plan(graph, output, plenty, 1, largest_region: (2, 1))
}

test "a blur's region needs its radius more, up to the picture's edges" {
  plan = blurred_row()
  expect plan.needs(Rectangle(3, 0, 2, 1)) == [Rectangle(2, 0, 4, 1)]
  expect plan.needs(Rectangle(0, 0, 2, 1)) == [Rectangle(0, 0, 3, 1)]
  expect plan.needs(Rectangle(7, 0, 1, 1)) == [Rectangle(6, 0, 2, 1)]
}

test "a region is made from any part that covers what it needs" {
  plan = blurred_row()
  for part in [part_of(row, 2, 4), part_of(row, 1, 6), part_of(row, 0, 8)] {
    expect plan.run_region(Rectangle(3, 0, 2, 1), [part]) == [110, 100]
  }

  expect plan.run_region(Rectangle(0, 0, 2, 1), [part_of(row, 0, 3)]) == [30, 40]
  var output: List<u8> = [7]
  plan.run_region_into(Rectangle(7, 0, 1, 1), [part_of(row, 6, 2)], edit output)
  expect output == [210]
}

test "a shrink's blocks start where they do in the whole picture" {
  var graph = Graph.new()
  output = graph.shrink(graph.box_blur(graph.input(8, 1, 1), 1), 3)
  plan = Plan(graph, output, plenty, 1)
  expect plan.needs(Rectangle(1, 0, 1, 1)) == [Rectangle(2, 0, 5, 1)]
  expect plan.needs(Rectangle(2, 0, 1, 1)) == [Rectangle(5, 0, 3, 1)]
  expect plan.run_region(Rectangle(1, 0, 1, 1), [part_of(row, 2, 5)]) == [110]
  expect plan.run_region(Rectangle(2, 0, 1, 1), [part_of(row, 5, 3)]) == [168]
  expect plan.run([row]) == [43, 110, 168]
}

test "a picture that's read at two scales is needed only as far as those reach" {
  var graph = Graph.new()
  ramp = graph.input(12, 1, 1)
  output = graph.blend(graph.shrink(ramp, 4), graph.shrink(ramp, 5), 50)
  plan = Plan(graph, output, plenty, 1)
  expect plan.needs(Rectangle(1, 0, 1, 1)) == [Rectangle(4, 0, 6, 1)]
  expect plan.needs(Rectangle(2, 0, 1, 1)) == [Rectangle(8, 0, 4, 1)]
  samples = List.filled_by(12, x => u8(10 * x))
  expect plan.run_region(Rectangle(1, 0, 1, 1), [part_of(samples, 4, 6)]) == [63]
  expect plan.run_region(Rectangle(2, 0, 1, 1), [part_of(samples, 8, 4)]) == [100]
}

test "a blend needs both pictures even at 0 percent, and an unused input isn't needed" {
  var graph = Graph.new()
  photos = List.filled_by(3, _ => graph.input(1000, 800, 3))
  mixed = graph.blend(graph.blur(photos[0], 2.0), graph.box_blur(photos[1], 10), 0)
  output = graph.sharpen(graph.shrink(mixed, 3), 1.0, 80)
  plan = Plan(graph, output, plenty, 4)
  (middle, corner) = (Rectangle(100, 50, 64, 32), Rectangle(300, 0, 34, 20))
  expect plan.needs(middle) == [Rectangle(285, 135, 222, 126), Rectangle(281, 131, 230, 134), none]
  expect plan.needs(corner) == [Rectangle(885, 0, 115, 75), Rectangle(881, 0, 119, 79), none]

  (first, second) = (plain.noise(1000, 800, 3, 1), plain.noise(1000, 800, 3, 2))
  samples = plan.run([first.samples, second.samples, first.samples])
  whole = plain.Picture { width: 334, height: 267, channels: 3, samples }
  nothing = regions.Cutting { rectangle: Rectangle(0, 0, 0, 0), samples: [] }
  for region in [middle, corner] {
    needs = plan.needs(region)
    cuttings = [regions.cut(first, try needs[0]), regions.cut(second, try needs[1]), nothing]
    expect plan.run_region(region, regions.parts(cuttings)) == regions.cut(whole, region).samples
  }
}

test "a region of an output that's an input is copied from its part" {
  var graph = Graph.new()
  _ = graph.input(1, 1, 1)
  output = graph.input(9, 9, 1)
  plan = Plan(graph, output, 0, 1)
  part = Part { rectangle: Rectangle(2, 5, 4, 2), samples: row }
  expect plan.needs(Rectangle(3, 5, 2, 2)) == [none, Rectangle(3, 5, 2, 2)]
  expect plan.run_region(Rectangle(3, 5, 2, 2), [part, part]) == [90, 30, 0, 120]
  expect plan.run_region(part.rectangle, [part, part]) == row
}

test "any region of any graph needs what working backward gives" (size: (Small, Small), seed: u64) {
  var rng = random.new(seed)
  ceilings = if seed % 3 == 0 { chains.every_path } else { chains.light }
  chain = chains.any_chain(plain.noise(size.0, size.1, 1, seed), rng.below(9), seed, ceilings)
  plan = Plan(chain.graph, chain.output().node, plenty, 1)
  for _ in 0..10 {
    region = regions.any_rectangle(chain.output().picture, (6, 6), edit rng)
    expect plan.needs(region) == regions.plain_needs(chain, region)
  }
}

fn glow(edit graph: Graph, width: Int, height: Int) -> Node {
  photo = graph.input(width, height, 3)
  haze = graph.box_blur(graph.box_blur(graph.box_blur(photo, 20), 20), 20)
  graph.sharpen(graph.shrink(graph.blend(photo, haze, 25), 2), 1.0, 80)
}

test "a region of the largest picture is made in a small limit, from a small part" {
  var graph = Graph.new()
  output = glow(edit graph, 4_194_304, 4_194_304)
  plan = Plan(graph, output, 1 << 20, 4, largest_region: (256, 256))
  (region, need) = each(
    (Rectangle(2_000_000, 1_500_000, 256, 256), Rectangle(3_999_934, 2_999_934, 644, 644)),
    (Rectangle(2_096_896, 2_096_896, 256, 256), Rectangle(4_193_726, 4_193_726, 578, 578)),
  )
  expect plan.needs(region) == [need]
  samples = List.filled(need.width * need.height * 3, u8(200))
  expect plan.run_region(region, [Part { rectangle: need, samples }])
    == List.filled(196_608, u8(200))
}

test "strips in any order join up to the whole output" {
  var graph = Graph.new()
  (output, photo, threads) = (glow(edit graph, 1001, 777), plain.noise(1001, 777, 3, 1), each(1, 4))
  plan = Plan(graph, output, plenty, threads, largest_region: (9999, 100))
  var joined = List.filled(501 * 389 * 3, u8(0))
  for (top, height) in [(200, 100), (0, 100), (300, 89), (100, 100)] {
    strip = Rectangle(0, top, 501, height)
    cuttings = [regions.cut(photo, try plan.needs(strip)[0])]
    edit rows = joined[top * 501 * 3..(top + height) * 501 * 3]
    plan.run_region_into(strip, regions.parts(cuttings), edit rows)
  }

  expect joined == Plan(graph, output, plenty, threads).run([photo.samples])
}

test "a plan for regions gives the plain pixels anywhere, from its least limit up" (
  size: (Small, Small),
  seed: u64,
  spare: u16,
  threads: Small,
) {
  var rng = random.new(seed)
  photo = plain.noise(size.0, size.1, 1 + rng.below(4), seed)
  cropping = chains.cropping_chain(photo, 4, seed)
  for chain in [
    chains.any_chain(photo, rng.below(9), seed),
    chains.two_scale_chain(seed),
    cropping,
  ] {
    (node, whole) = (chain.output().node, chain.output().picture)
    largest = regions.any_size(whole, edit rng)
    least = least_limit(chain.graph, node, largest_region: largest)
    expect Plan(chain.graph, node, least - 1, threads, none, largest) fails :does_not_fit(_)
    plan = Plan(chain.graph, node, least + spare, threads, none, largest)
    expect plan.scratch_bytes <= least + spare
    for _ in 0..3 {
      region = regions.any_rectangle(whole, largest, edit rng)
      expect plan.needs(region) == regions.plain_needs(chain, region)
      cuttings = regions.any_cuttings(chain, region, edit rng)
      expect plan.run_region(region, regions.parts(cuttings)) == regions.cut(whole, region).samples
    }
  }
}

// Both shrinks give 1,954 pixels, and near the far end their blocks hardly overlap.
fn giant_at_two_scales(edit graph: Graph) -> Node {
  soft = graph.box_blur(graph.input(3_999_800, 3_999_800, 1), 1)
  graph.blend(graph.shrink(soft, 2047), graph.shrink(soft, 2048), 50)
}

test "a giant stage that's read at two scales needs room for just its worst region" {
  var graph = Graph.new()
  output = giant_at_two_scales(edit graph)
  expect Plan(graph, output, Int.max_value(), 1, largest_region: (1, 1)).scratch_bytes < 4010 * 4010

  // The least is for storing a shrink, so that each pass has one scale, and needs one block.
  expect 2048 * 2048 < least_limit(graph, output, largest_region: (1, 1)) < 2060 * 2060
}

test "a plan prints how much of each stage it keeps" {
  var graph = Graph.new()
  small = graph.shrink(graph.box_blur(graph.input(64_000, 64_000, 1), 1), 32)
  output = graph.box_blur(small, 20)
  plan = Plan(
    graph,
    output,
    least_limit(graph, output, largest_region: (10, 5)),
    1,
    largest_region: (10, 5),
  )
  expect "{plan}".contains("store 2000x2000x1, up to 50x45, in ")
  expect "{plan}".contains("output 2000x2000x1, up to 10x5, in ")
}

// Both ways of running have to give the same refusal, before that of the output's size.
fn refusal(plan: Plan, region: Rectangle, parts: [Part]) -> Problem? {
  var output: List<u8> = [7, 7, 7]
  _ = plan.run_region(region, parts) catch problem {
    for size in [2, 3] {
      var other: Problem? = none
      plan.run_region_into(region, parts, edit output[..size]) catch e { other = e }
      expect other == problem and output == [7, 7, 7]
    }

    return problem
  }

  none
}

test "a region that's empty or outside the output is refused" {
  plan = blurred_row()
  (least, most) = (Int.min_value(), Int.max_value())
  for region in [Rectangle(3, 0, 0, 1), Rectangle(9, 0, 1, -1), Rectangle(least, 0, least, 1)] {
    expect plan.needs(region) fails :empty_region
    expect refusal(plan, region, []) == :empty_region
  }

  for region in [
    Rectangle(7, 0, 2, 1),
    Rectangle(-1, 0, 2, 1),
    Rectangle(0, 0, 9, 1),
    Rectangle(0, 1, 1, 1),
    Rectangle(most, 0, most, 1),
    Rectangle(0, least, 1, most),
  ] {
    expect plan.needs(region) fails :region_outside(_)
    expect refusal(plan, region, []) == :region_outside(row_shape)
  }
}

test "so is one that's larger than planned, and so is a whole run" {
  (plan, region) = (blurred_row(), Rectangle(0, 0, 3, 1))
  expect plan.needs(region) fails :region_too_large(_)
  expect refusal(plan, region, []) == :region_too_large(Shape { ..row_shape, width: 2 })
  expect plan.run([row]) fails :region_too_large(_)
  expect plan.run([]) fails :region_too_large(_)
  var output = copy row
  expect plan.run_into([row], edit output) fails :region_too_large(_)
  expect output == row
}

test "the largest region is cut to the output, and refused if it's empty" {
  var graph = Graph.new()
  input = graph.input(2, 4, 1)
  output = [input, graph.box_blur(input, 0)][each(0, 1)]
  expect Plan(graph, output, plenty, 1, largest_region: each((0, 1), (1, -1))) fails :empty_region
  most = Int.max_value()
  expect Plan(graph, output, plenty, 1, largest_region: (most, most)).run([row]) == row
  plan = Plan(graph, output, plenty, 1, largest_region: (most, 3))
  expect plan.largest_region == Shape { width: 2, height: 3, channels: 1 }
  expect plan.needs(Rectangle(0, 0, 1, 4)) fails :region_too_large(_)
  expect plan.run([row]) fails :region_too_large(_)
}

test "parts are refused for their number, their place, what they cover and then their samples" {
  (plan, region) = (blurred_row(), Rectangle(3, 0, 2, 1))
  right = part_of(row, 2, 4)
  expect refusal(plan, region, []) == :wrong_input_count(WrongSize { expected: 1, given: 0 })
  expect refusal(plan, region, [right, right])
    == :wrong_input_count(WrongSize { expected: 1, given: 2 })
  most = Int.max_value()
  for rectangle in [Rectangle(2, 0, 7, 1), Rectangle(6, 0, -4, 1), Rectangle(2, most, most, most)] {
    expect refusal(plan, region, [Part { rectangle, samples: row[..7] }])
      == :part_outside(0, row_shape)
  }

  for rectangle in [Rectangle(3, 0, 3, 1), Rectangle(2, 0, 3, 1), Rectangle(2, 0, 4, 0)] {
    for samples in [row[..3], row[..5]] {
      expect refusal(plan, region, [Part { rectangle, samples }])
        == :part_too_small(0, Rectangle(2, 0, 4, 1))
    }
  }

  expect refusal(plan, region, [Part { ..right, samples: row[..5] }])
    == :wrong_input_size(0, WrongSize { expected: 4, given: 5 })
  var output: List<u8> = [7, 7, 7]
  expect plan.run_region_into(region, [right], edit output) fails :wrong_output_size(WrongSize {
    expected: 2,
    given: 3,
  })

  expect output == [7, 7, 7]
}

test "each input is checked in full before the next, in the order that they were declared" {
  var graph = Graph.new()
  inputs = List.filled_by(3, _ => graph.input(8, 1, 1))
  output = graph.blend(inputs[2], inputs[1], 50)
  (plan, region) = (Plan(graph, output, plenty, 1), Rectangle(3, 0, 2, 1))
  outside = Part { rectangle: Rectangle(-1, 0, 9, 1), samples: [] }
  short = Part { rectangle: region, samples: [] }
  expect refusal(plan, region, [outside, short, outside])
    == :wrong_input_size(1, WrongSize { expected: 2, given: 0 })
  expect refusal(plan, region, [outside, part_of(row, 3, 2), outside])
    == :part_outside(2, row_shape)
}

test "a region's refusal says what's wrong" {
  shape = Shape { width: 8, height: 1, channels: 3 }
  expect "{Problem.empty_region}" == "a region has to be at least one pixel wide and high"
  expect "{Problem.region_outside(shape)}" == "the region isn't inside the 8x1x3 output"
  expect "{Problem.region_too_large(shape)}" == "the plan is for regions of up to 8x1"
  expect "{Problem.part_outside(2, shape)}" == "the part of input 2 isn't inside its 8x1x3 picture"
  expect "{Problem.part_too_small(1, Rectangle(2, 0, 4, 1))}"
    == "the part of input 1 doesn't cover (2, 0, 4, 1), which is needed"
}
