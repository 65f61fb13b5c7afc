import sim
import ./memory

// The runtime counts the bytes here, so this doesn't rest on the package's own arithmetic.
test "a run allocates what its plan says, however many tiles there are" {
  var graph = Graph.new()
  photo = graph.input(240, 160, 3)
  soft = graph.box_blur(graph.blur(photo, 1.0), 2)
  output = graph.sharpen(graph.shrink(graph.blend(photo, soft, 50), 3), 0.5, 100)
  plan = Plan(graph, output, each(20_000, 100_000, 1 << 40), each(1, 3), each(none, (8, 8)))
  samples = List.filled(photo.shape.sample_count(), u8(9))
  var result = List.filled(output.shape.sample_count(), u8(0))
  allocated = sim.bytes_allocated(() => plan.run_into([samples[..]], edit result))

  // That counts what was freed too, so it's the total over all the passes.
  :passes(schedule) = plan.work else panic("the output is filtered")
  passes = schedule.passes
  var planned = passes[..passes.size - 1].sum(pass => Int(pass.shape.sample_count()))
  for i, tiling in schedule.tilings {
    planned += tiling.threads * memory.thread_bytes(passes[i], tiling)
  }

  if passes.size == 1 { expect planned == plan.scratch_bytes }
  expect planned <= allocated <= planned + 1000  // The extra is for the lists' headers.
}

type Length = Int where 1 <= it <= 300

test "every pass gets the caller's tile, cut only to its picture and its band" (
  width: Length,
  height: Length,
  threads: Length,
) {
  var graph = Graph.new()
  output = graph.box_blur(graph.shrink(graph.box_blur(graph.input(200, 150, 1), 9), 2), 30)
  plan = Plan(graph, output, 1 << 40, threads, (width, height))
  :passes(schedule) = plan.work else panic("the output is filtered")
  for i, tiling in schedule.tilings {
    shape = schedule.passes[i].shape
    expect tiling.width == min(width, shape.width)
    expect tiling.height == min(height, shape.height.ceil_div(tiling.threads))
  }
}

test "a small region takes little memory, even on a plan that could hold a giant picture" {
  var graph = Graph.new()
  soft = graph.box_blur(graph.input(10_000, 10_000, 1), 1)
  output = graph.blend(graph.shrink(soft, 100), graph.shrink(soft, each(100, 101)), 50)
  plan = Plan(graph, output, 1 << 40, 1, each(none, (100, 100)))
  region = Rectangle(50, 50, 1, 1)
  need = try plan.needs(region)[0]
  samples = List.filled(need.width * need.height, u8(9))
  allocated = sim.bytes_allocated(() => {
    expect plan.run_region(region, [Part { rectangle: need, samples }]) == [9]
  })

  expect allocated < 4 * samples.size
}
