import random
import ../geometry { Channels }
import ../graph { Graph, Node }
import ../order
import /testing/plain { Picture }
import ../mixing

// Widths reach past two blocks, and heights past several turns of a ring.
type Width = Int where 1 <= it <= 150
type Height = Int where 1 <= it <= 24
data Sample { width: Width, height: Height, channels: Channels, seed: u64 }

fn Sample.picture(self) -> Picture { plain.noise(@width, @height, @channels, @seed) }

fn Graph.input_for(edit self, picture: Picture) -> Node {
  @input(picture.width, picture.height, picture.channels)
}

fn streamed(graph: Graph, output: Node, inputs: [Picture], width: Side, height: Side) -> List<u8> {
  stages = order.stages_for(graph.stages, graph.index_of(output))
  only_pass = pass.passes_for(stages, List.filled(stages.size, false))[0]
  line = Pipeline.of(only_pass) else panic("a test's pass can be streamed")
  var scratch = Scratch(line, width, height)
  scratch.samples.fill(0xa5)
  scratch.line.fill(0x5a)
  scratch.sums.fill(0xdead_beef)
  samples = inputs.map(input => input.samples[..])
  stored = Map<Size, List<u8>>()
  shape = output.shape
  var out = List.filled(shape.sample_count(), u8(77))
  for y in 0..shape.height by height {
    for x in 0..shape.width by width {
      tile = Region {
        columns: Span { start: x, end: min(x + width, shape.width) },
        rows: Span { start: y, end: min(y + height, shape.height) },
      }

      corner = y * shape.row_size() + x * shape.channels
      run_tile(line, tile, Pictures { inputs: samples, stored }, edit scratch, edit out[corner..])
    }
  }

  out
}

// Streams the picture as one tile, and then in tiles of some other size.
fn expect_matches(graph: Graph, output: Node, inputs: [Picture], expected: Picture, seed: u64) {
  (width, height) = (expected.width, expected.height)
  expect streamed(graph, output, inputs, width, height) == expected.samples
  var rng = random.new(seed)
  tile = (1 + width / 4 + rng.below(width), 1 + height / 4 + rng.below(height))
  expect streamed(graph, output, inputs, tile.0, tile.1) == expected.samples
}

test "streamed blends match the plain ones" (sample: Sample, percent: mixing.Percent) {
  first = sample.picture()
  second = Sample { ..sample, seed: sample.seed +% 1 }.picture()
  var graph = Graph.new()
  (first_node, second_node) = (graph.input_for(first), graph.input_for(second))
  output = graph.blend(graph.blend(first_node, second_node, percent), first_node, 30)
  expected = plain.blend(plain.blend(first, second, percent), first, 30)
  expect_matches(graph, output, [first, second], expected, sample.seed)
}

test "a streamed blur matches the plain one" (sample: Sample, size: u8) {
  source = sample.picture()
  for sigma in [F64(size % 13) / 10.0, F64(size) / 16.0] {
    var graph = Graph.new()
    output = graph.blur(graph.input_for(source), sigma)
    expected = plain.blur(source, plain.gaussian_weights(sigma))
    expect_matches(graph, output, [source], expected, sample.seed)
  }
}

test "a streamed sharpen matches the plain one" (sample: Sample, strength: mixing.Strength) {
  source = sample.picture()
  sigma = F64(sample.seed % 30) / 10.0
  for percent in [strength, strength % 300] {
    var graph = Graph.new()
    output = graph.sharpen(graph.input_for(source), sigma, percent)
    expected = plain.sharpen(source, plain.gaussian_weights(sigma), percent)
    expect_matches(graph, output, [source], expected, sample.seed)
  }
}

test "a streamed shrink matches the plain one" (sample: Sample, size: u8) {
  source = sample.picture()
  for factor in [2, 3, 4, 1 + size % 40] {
    var graph = Graph.new()
    output = graph.shrink(graph.input_for(source), factor)
    expect_matches(graph, output, [source], plain.shrink(source, factor), sample.seed)
  }
}

test "shrinks by different factors keep in step" (seed: u64) {
  (first, second) = (plain.noise(270, 60, 1, seed), plain.noise(404, 89, 1, seed))
  var graph = Graph.new()
  halved = graph.shrink(graph.blur(graph.input_for(first), 0.5), 2)
  output = graph.blur(graph.blend(halved, graph.shrink(graph.input_for(second), 3), 50), 0.5)
  weights = plain.gaussian_weights(0.5)
  mixed = plain.blend(plain.shrink(plain.blur(first, weights), 2), plain.shrink(second, 3), 50)
  expect_matches(graph, output, [first, second], plain.blur(mixed, weights), seed)
}
