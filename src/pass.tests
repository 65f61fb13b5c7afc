import ./graph { Graph }
import /testing/plans { passes_of }

fn halos(pass: Pass) -> List<Int> { pass.steps.map(step => Int(step.reach.halo)) }

test "halos grow backward through a chain, and start again at a stored stage" {
  var graph = Graph.new()
  small = graph.shrink(graph.box_blur(graph.input(500, 500, 1), 7), 4)
  output = graph.box_blur(graph.box_blur(small, 2), 3)
  expect passes_of(graph, output, _ => false).map(halos) == [[20, 5, 3, 0]]
  expect passes_of(graph, output, stage => stage == 2).map(halos) == [[0, 0], [3, 0]]
}

test "a stage with two readers is made once, with the wider halo" {
  var graph = Graph.new()
  shared = graph.blur(graph.input(500, 500, 1), 1.0)
  output = graph.blend(graph.box_blur(shared, 9), graph.box_blur(shared, 4), 50)
  expect passes_of(graph, output, _ => false).map(halos) == [[9, 0, 0, 0]]
}

test "a long chain takes turns with two buffers" {
  var graph = Graph.new()
  var node = graph.input(500, 500, 1)
  for _ in 0..10 { node = graph.blur(node, 1.0) }
  expect passes_of(graph, node, _ => false).map(pass => pass.buffer_count) == [2]
}

test "fifty layers take three buffers, whichever side they're blended in from" {
  var graph = Graph.new()
  photo = graph.input(500, 500, 1)
  layers = List.filled_by(50, radius => graph.box_blur(photo, radius))
  is_left = each(true, false)
  var mixed = layers[0]
  for layer in layers[1..] {
    mixed = if is_left { graph.blend(layer, mixed, 50) } else { graph.blend(mixed, layer, 50) }
  }

  expect passes_of(graph, mixed, _ => false).map(pass => pass.buffer_count) == [3]
}

test "a stored stage is released by the last pass that reads it" {
  var graph = Graph.new()
  first = graph.blur(graph.input(50, 50, 1), 1.0)
  output = graph.blend(first, graph.blur(graph.blur(first, 1.0), 1.0), 50)
  expect passes_of(graph, output, stage => 1 <= stage <= 3).map(pass => pass.releases)
    == [[], [], [2], [1, 3]]
}

test "stages that the output doesn't need are left out" {
  var graph = Graph.new()
  photo = graph.input(50, 50, 1)
  _ = graph.box_blur(photo, 9)
  output = graph.box_blur(photo, 1)
  _ = graph.box_blur(output, 9)
  expect passes_of(graph, output, _ => false).map(halos) == [[0]]
  expect passes_of(graph, photo, _ => false).is_empty()
}
