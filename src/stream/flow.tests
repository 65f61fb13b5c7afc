import random
import sim
import ../box
import ../geometry { Shape }
import ../graph { Graph, Node }
import ../job { Job }
import ../mixing
import ../rectangle { Rectangle }
import ../scope { Scope }
import ../view { Layout }
import /testing/arbitrary { Height, Sample, Width }
import /testing/chains
import /testing/plain { Picture }
import /testing/plans { only_pass }

fn Graph.input_for(edit self, picture: Picture) -> Node {
  @input(picture.width, picture.height, picture.channels)
}

fn streamed(graph: Graph, output: Node, inputs: [[u8]], capacity: Capacity) -> List<u8> {
  (width, height) = (capacity.width, capacity.height)
  line = only_pass(graph, output).pipeline else panic("a test's pass can be streamed")
  var scratch = StreamedScratch(line, capacity)
  scratch.samples.fill(0xa5)
  scratch.line.fill(0x5a)
  scratch.sums.fill(0xdead_beef)
  shape = output.shape
  needs = Scope(graph, output, shape).whole_needs
  pictures = Pictures { job: Job { inputs: :whole(inputs), needs }, stored: [] }
  var out = List.filled(shape.sample_count(), u8(77))
  for y in 0..shape.height by height {
    for x in 0..shape.width by width {
      tile = Patch {
        columns: Span { start: x, end: min(x + width, shape.width) },
        rows: Span { start: y, end: min(y + height, shape.height) },
      }

      corner = y * shape.row_size() + x * shape.channels
      stream_tile(line, tile, pictures, shape, edit scratch, edit out[corner..])
    }
  }

  out
}

// Streams the picture as one tile, and then in tiles of some other size, perhaps by channel.
fn expect_matches(graph: Graph, output: Node, inputs: [[u8]], expected: Picture, seed: u64) {
  (width, height) = (expected.width, expected.height)
  expect streamed(graph, output, inputs, Capacity { width, height, planes: expected.channels })
    == expected.samples
  var rng = random.new(seed)
  count = if rng.below(2) == 0 { 1 } else { expected.channels }
  tile = (1 + width / 4 + rng.below(width), 1 + height / 4 + rng.below(height))
  expect streamed(graph, output, inputs, Capacity { width: tile.0, height: tile.1, planes: count })
    == expected.samples
}

test "streamed blends match the plain ones" (sample: Sample, percent: mixing.Percent) {
  first = sample.picture()
  second = Sample { ..sample, seed: sample.seed +% 1 }.picture()
  var graph = Graph.new()
  (first_node, second_node) = (graph.input_for(first), graph.input_for(second))
  output = graph.blend(graph.blend(first_node, second_node, percent), first_node, 30)
  expected = plain.blend(plain.blend(first, second, percent), first, 30)
  expect_matches(graph, output, [first.samples, second.samples], expected, sample.seed)
}

test "a streamed blur matches the plain one" (sample: Sample, size: u8) {
  source = sample.picture()
  for sigma in [F64(size % 13) / 10.0, F64(size) / 16.0] {
    var graph = Graph.new()
    output = graph.blur(graph.input_for(source), sigma)
    expected = plain.blur(source, plain.gaussian_weights(sigma))
    expect_matches(graph, output, [source.samples], expected, sample.seed)
  }
}

test "a streamed sharpen matches the plain one" (sample: Sample, strength: mixing.Strength) {
  source = sample.picture()
  sigma = F64(sample.seed % 30) / 10.0
  for percent in [strength, strength % 300] {
    var graph = Graph.new()
    output = graph.sharpen(graph.input_for(source), sigma, percent)
    expected = plain.sharpen(source, plain.gaussian_weights(sigma), percent)
    expect_matches(graph, output, [source.samples], expected, sample.seed)
  }
}

test "a streamed shrink matches the plain one" (sample: Sample, size: u8) {
  source = sample.picture()
  for factor in [2, 3, 4, 1 + size % 40] {
    var graph = Graph.new()
    output = graph.shrink(graph.input_for(source), factor)
    expect_matches(graph, output, [source.samples], plain.shrink(source, factor), sample.seed)
  }
}

test "shrinks by different factors keep in step" (seed: u64) {
  (first, second) = (plain.noise(270, 60, 1, seed), plain.noise(404, 89, 1, seed))
  var graph = Graph.new()
  halved = graph.shrink(graph.blur(graph.input_for(first), 0.5), 2)
  output = graph.blur(graph.blend(halved, graph.shrink(graph.input_for(second), 3), 50), 0.5)
  weights = plain.gaussian_weights(0.5)
  mixed = plain.blend(plain.shrink(plain.blur(first, weights), 2), plain.shrink(second, 3), 50)
  expect_matches(graph, output, [first.samples, second.samples], plain.blur(mixed, weights), seed)
}

test "two crops of one stage keep in step, however far apart they are" (sample: Sample) {
  photo = plain.noise(sample.width + 70, sample.height + 30, sample.channels, sample.seed)
  var rng = random.new(sample.seed), graph = Graph.new()
  (node, soft) = (graph.box_blur(graph.input_for(photo), 1), plain.box_blur(photo, 1))
  areas = List.filled_by(2, _ => {
    left = rng.below(71)
    Rectangle(left, rng.below(31), sample.width, sample.height)
  })

  nodes = areas.map(area => graph.crop(node, area))
  crops = areas.map(area => plain.crop(soft, area.left, area.top, area.width, area.height))
  output = graph.box_blur(graph.blend(nodes[0], nodes[1], 30), 2)
  expected = plain.box_blur(plain.blend(crops[0], crops[1], 30), 2)
  expect_matches(graph, output, [photo.samples], expected, sample.seed)
}

test "a streamed box blur matches the plain one" (sample: Sample, size: u8) {
  source = sample.picture()
  radius = size % 8
  var graph = Graph.new()
  output = graph.box_blur(graph.input_for(source), radius)
  expect_matches(graph, output, [source.samples], plain.box_blur(source, radius), sample.seed)
}

// The plain box blur is too slow for many of these, so they're compared with the buffered one.
fn buffered_box_blur(source: Picture, radius: Int) -> Picture {
  shape = Shape { width: source.width, height: source.height, channels: source.channels }
  layout = Layout {
    patch: Patch.whole(shape),
    row_size: shape.row_size(),
    stride: shape.row_size(),
  }

  var result = copy source
  var line = List.filled(box.line_size(radius, shape.width, shape.channels), u32(0))
  box.blur(radius, View.whole(source.samples, shape), layout, edit result.samples, edit line)
  result
}

test "a wide streamed box blur matches the buffered one" (sample: Sample, size: u8) {
  source = sample.picture()
  radius = 6 + size % 40
  var graph = Graph.new()
  output = graph.box_blur(graph.input_for(source), radius)
  expect_matches(graph, output, [source.samples], buffered_box_blur(source, radius), sample.seed)
}

test "a square's sum can swing as fast as black and white allow" {
  radius = each(1, 2, 3, 4, 5, 6, 25, 26, 27, box.max_radius)
  samples = List.filled_by(3 * 170, i => if 2 <= i / 3 < 90 { u8(255) } else { 0 })
  source = Picture { width: 3, height: 170, channels: 1, samples }
  var graph = Graph.new()
  output = graph.box_blur(graph.input_for(source), radius)
  expect streamed(graph, output, [source.samples], Capacity { width: 3, height: 170, planes: 1 })
    == buffered_box_blur(source, radius).samples
}

test "any graph that can be streamed gives the plain pixels" (sample: Sample) {
  photo = Sample { ..sample, width: 1 + sample.width / 2 }.picture()
  chain = chains.any_chain(photo, 1 + Int(sample.seed % 8), sample.seed)
  (node, expected) = (chain.output().node, chain.output().picture)
  if only_pass(chain.graph, node).pipeline is none { return }
  expect_matches(chain.graph, node, chain.input_samples(), expected, sample.seed)
}

test "a thread's scratch is as large as it's counted to be" (width: Width, height: Height) {
  var graph = Graph.new()
  small = graph.shrink(graph.box_blur(graph.blur(graph.input(900, 700, 3), 2.0), 5), 5)
  output = graph.box_blur(small, 40)
  line = try only_pass(graph, output).pipeline
  capacity = Capacity { width, height, planes: each(1, 3) }
  allocated = sim.bytes_allocated(() => { _ = StreamedScratch(line, capacity) })
  expect allocated == scratch_bytes(line, capacity)
}
