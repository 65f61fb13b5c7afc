test "blurs, sharpens and blends keep the shape, and a shrink rounds it up" {
  var graph = Graph.new()
  photo = graph.input(10, 7, 3)
  mixed = graph.blend(graph.blur(photo, 1.0), graph.sharpen(graph.box_blur(photo, 2), 1.0, 80), 50)
  expect mixed.shape == photo.shape
  expect graph.shrink(mixed, 3).shape == Shape { width: 4, height: 3, channels: 3 }
}

test "the ends of each range are accepted" {
  var graph = Graph.new()
  for photo in [graph.input(1, 1, 1), graph.input(4_194_304, 4_194_304, 4)] {
    _ = [graph.blur(photo, 0.0), graph.blur(photo, 16.0)]
    _ = [graph.box_blur(photo, 0), graph.box_blur(photo, 1023)]
    _ = [graph.sharpen(photo, 0.0, 0), graph.sharpen(photo, 16.0, 25_500)]
    _ = [graph.shrink(photo, 1), graph.shrink(photo, 2048)]
    _ = [graph.blend(photo, photo, 0), graph.blend(photo, photo, 100)]
  }

  expect graph.stages.size == 22
}

test "a setting that's out of range is refused by name" {
  var graph = Graph.new()
  photo = graph.input(10, 7, 3)
  expect graph.input(0, 1, 1) fails :out_of_range(:width)
  expect graph.input(1, 4_194_305, 1) fails :out_of_range(:height)
  expect graph.input(1, 1, 5) fails :out_of_range(:channels)
  expect graph.blur(photo, 0.0 / 0.0) fails :out_of_range(:sigma)
  expect graph.box_blur(photo, 1024) fails :out_of_range(:radius)
  expect graph.sharpen(photo, -1.0, 100) fails :out_of_range(:sigma)
  expect graph.sharpen(photo, 1.0, -1) fails :out_of_range(:sharpen_percent)
  expect graph.shrink(photo, 0) fails :out_of_range(:factor)
  expect graph.blend(photo, photo, 101) fails :out_of_range(:blend_percent)
  expect graph.stages.size == 1 and graph.inputs.size == 1
  expect "{Problem.out_of_range(:factor)}" == "factor has to be from 1 to 2048"
}

test "pictures of different shapes can't be blended" {
  var graph = Graph.new()
  photo = graph.input(10, 7, 3)
  other = graph.input(each(10, 7), 7, 1)
  expect graph.blend(photo, other, 50) fails :shapes_differ(_, _)
}

test "a blend's refusal gives both shapes" {
  var graph = Graph.new()
  (rgb, rgba) = (graph.input(4, 3, 3), graph.input(4, 3, 4))
  text = ("{graph.blend(rgb, rgba, 50).shape}") catch refusal { "{refusal}" }
  expect text == "can't blend a 4x3x3 picture with a 4x3x4 one"
}

test "another graph's node is refused" {
  var graph = Graph.new(), other = Graph.new()
  _ = graph.input(10, 7, 3)
  stranger = other.input(5, 5, 3)
  expect graph.blur(stranger, 1.0) fails :unknown_node
  expect graph.blur(other.blur(stranger, 1.0), 1.0) fails :unknown_node
}

test "a node is refused even if this graph has one of its shape in its place" {
  var graph = Graph.new(), other = Graph.new()
  (photo, other_photo) = (graph.input(10, 7, 3), other.input(10, 7, 3))
  _ = graph.box_blur(graph.blur(photo, 1.0), 1)
  stranger = other.blur(other_photo, 2.0)
  expect graph.shrink(stranger, 2) fails :unknown_node
  expect graph.shrink(other.box_blur(stranger, 1), 2) fails :unknown_node
}

test "a copy of a graph takes the nodes that it was copied with" {
  var graph = Graph.new()
  soft = graph.blur(graph.input(10, 7, 3), 1.0)
  var variant = copy graph
  expect variant.shrink(soft, 2).shape.width == 5
}
