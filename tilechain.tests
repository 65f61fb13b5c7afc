import random
import ./testing/arbitrary { Small, any_of }
import ./testing/chains
import ./testing/giants { Effect, Giant }
import ./testing/plain
import ./testing/plans { least_limit, plenty }

test "a plan gives the plain pixels within its limit, however tight that is" (
  size: (Small, Small, Channels),
  seed: u64,
  spare: u16,
  threads: Small,
  tile: (Small, Small)?,
) {
  chain = chains.any_chain(plain.noise(size.0, size.1, size.2, seed), Int(seed % 12), seed)
  output = chain.output()
  fixed = tile.map(((width, height)) => (Int(width), Int(height)))
  limit = least_limit(chain.graph, output.node, fixed) + spare
  plan = Plan(chain.graph, output.node, limit, threads, fixed)
  expect plan.scratch_bytes <= limit
  expect plan.run(chain.input_samples()) == output.picture.samples
}

test "a chain that can't be fitted is refused when it's planned, without any pixels" {
  var graph = Graph.new()
  output = graph.box_blur(graph.blur(graph.input(4_194_304, 4_194_304, 4), 0.0), 20)

  // One pixel needs 41 by 41 of the first blur, and a line of sums for each filter.
  needed = 41 * 41 * 4 + 41 * 4 * 2 + 84 * 4 * 4
  expect least_limit(graph, output) == needed
  expect Plan(graph, output, needed - 1, 4) fails :does_not_fit(_)
  expect Plan(graph, output, needed, 4).scratch_bytes == needed
  expect Plan(graph, output, Int.max_value(), Int.max_value()) succeeds
}

test "streaming by channel fits a wide blur in less than its buffers would take" {
  var graph = Graph.new()
  output = graph.box_blur(graph.blur(graph.input(4_194_304, 4_194_304, 4), 0.0), 500)
  needed = least_limit(graph, output)
  expect 2 * 1001 * 1001 < needed < 4 * 1001 * 1001
  expect Plan(graph, output, needed - 1, 4) fails :does_not_fit(_)
  expect Plan(graph, output, needed, 4).scratch_bytes == needed
}

test "bad settings for a plan are refused, and huge ones aren't" {
  var graph = Graph.new()
  output = graph.blur(graph.input(3, 1, 1), 0.5)
  expect Plan(graph, output, plenty, 0) fails :no_threads
  expect Plan(graph, output, plenty, 1, each((0, 5), (5, -1))) fails :empty_tile
  expect Plan(Graph.new(), output, plenty, 1) fails :unknown_node
  huge = Int.max_value()
  expect Plan(graph, output, huge, huge, (huge, huge)).run([[0, 255, 0]]) == [27, 201, 27]
}

// Returns what the plan prints, or else what its refusal does.
fn printed(make_plan: fn() -> Plan fails Problem) -> Text {
  ("{make_plan()}") catch refusal { "{refusal}" }
}

test "a plan is refused for its threads, its tile, its largest region, its node and then its limit" {
  var graph = Graph.new(), other = Graph.new()
  (photo, stranger) = (graph.input(2, 1, 1), other.input(3, 1, 1))
  expect printed(() => Plan(graph, stranger, -1, 0, (0, 1), (0, 1)))
    == "a plan needs at least one thread"
  expect printed(() => Plan(graph, stranger, -1, 1, (0, 1), (0, 1)))
    == "a tile has to be at least one pixel wide and high"
  expect printed(() => Plan(graph, stranger, -1, 1, (1, 1), (0, 1)))
    == "a region has to be at least one pixel wide and high"
  expect printed(() => Plan(graph, stranger, -1, 1, (1, 1), (1, 1)))
    == "a node is from another graph"
  expect printed(() => Plan(graph, photo, -1, 1, (1, 1), (1, 1)))
    == "the chain needs 0 bytes of scratch, and the limit is -1; "
      + "a run with only what it needs can be very slow"
  expect printed(() => Plan(graph, photo, 0, 1, (1, 1), (1, 1))) == "0 bytes of scratch"
}

test "pictures of the wrong size are refused, and the output is left alone" {
  var graph = Graph.new()
  output = graph.blend(graph.input(2, 1, 1), graph.input(2, 1, 1), 50)
  plan = Plan(graph, output, 0, 1)
  var result: List<u8> = [7, 7]
  expect plan.run_into([[1, 2]], edit result) fails :wrong_input_count(WrongSize {
    expected: 2,
    given: 1,
  })

  expect plan.run_into([[1, 2], [3]], edit result) fails :wrong_input_size(1, WrongSize {
    expected: 2,
    given: 1,
  })

  expect plan.run_into([[1, 2], [3, 4]], edit result[..1]) fails :wrong_output_size(WrongSize {
    expected: 2,
    given: 1,
  })

  expect result == [7, 7]
  expect plan.run([[1, 2], [3, 4]]) == [2, 3] and plan.run([[9, 9], [1, 1]]) == [5, 5]
}

test "an input can be the output" {
  var graph = Graph.new()
  _ = graph.input(1, 1, 1)
  second = graph.input(2, 1, 1)
  expect Plan(graph, second, 0, 1).run([[1], [2, 3]]) == [2, 3]
}

test "an unused input and its filters take no scratch, but a whole run still checks that input" {
  var graph = Graph.new(), alone = Graph.new()
  photo = graph.input(2, 1, 1)
  _ = graph.box_blur(graph.input(3, 1, 1), 1023)
  (output, only_output) = (graph.shrink(photo, 2), alone.shrink(alone.input(2, 1, 1), 2))
  expect least_limit(graph, output) == 12 and least_limit(alone, only_output) == 12
  plan = Plan(graph, output, 12, 1)
  expect plan.run([[10, 21], [1, 2, 3]]) == [16]
  text = ("{plan.run([[10, 21], [1]]).size}") catch refusal { "{refusal}" }
  expect text == "input 1 has 1 samples, not 3"
}

test "another graph's node is accepted just as far as the two were built alike" {
  var graph = Graph.new(), other = Graph.new()
  _ = graph.box_blur(graph.input(4, 1, 1), 1)
  soft = other.box_blur(other.input(4, 1, 1), 1)
  cropped = other.crop(soft, Rectangle(0, 0, 2, 1))
  output = graph.shrink(soft, 2)
  expect Plan(graph, output, plenty, 1).run([[0, 90, 30, 240]]) == [35, 145]
  expect Plan(graph, cropped, plenty, 1) fails :unknown_node
}

test "a plan prints its passes and halos" {
  var graph = Graph.new()
  output = graph.box_blur(graph.shrink(graph.blur(graph.input(80, 60, 1), 1.0), 2), 3)
  expect "{Plan(graph, output, 1300, 1, (8, 8))}" == """
    1216 bytes of scratch
    output 40x30x1 in 8x8 tiles on 1 thread
      blur 80x60x1, halo 6
      shrink 40x30x1, halo 3
      box blur 40x30x1, halo 0
    """
}

test "a plan says if it's streamed by channel" {
  var graph = Graph.new()
  output = graph.box_blur(graph.blur(graph.input(8000, 6000, 4), 1.0), 500)
  expect "{Plan(graph, output, 4 << 20, 1, (1000, 6000))}" == """
    3091256 bytes of scratch
    output 8000x6000x4 in 1000x6000 tiles on 1 thread, streamed by channel
      blur 8000x6000x4, halo 500
      box blur 8000x6000x4, halo 0
    """
}

test "a refusal says what was needed and what was given" {
  shortage = Problem.does_not_fit(Shortage { needed: 9, allowed: 5 })
  expect "{shortage}"
    == "the chain needs 9 bytes of scratch, and the limit is 5; a run with only what it needs can be very slow"
  size = WrongSize { expected: 6, given: 4 }
  expect "{Problem.wrong_input_count(size)}" == "the plan takes 6 inputs, not 4"
  expect "{Problem.wrong_input_size(1, size)}" == "input 1 has 4 samples, not 6"
  expect "{Problem.wrong_output_size(size)}" == "the output has 4 samples, not 6"
}

test "a plan is found even where the widest strips would take more bytes than an Int holds" {
  var graph = Graph.new()
  var node = graph.input(4_194_304, 4_194_304, 4)
  for _ in 0..70 { node = graph.box_blur(node, 1023) }
  expect Plan(graph, node, Int.max_value(), Int.max_value()) succeeds
}

test "so it is where a fixed tile would, on every thread" {
  var graph = Graph.new()
  var node = graph.input(4_194_304, 4_194_304, 4)
  for _ in 0..70 { node = graph.box_blur(node, 1023) }
  expect Plan(graph, node, Int.max_value(), Int.max_value(), (4_194_304, 1)) succeeds
}

test "any chain on a giant picture is refused with a limit that gets it a plan" (seed: u64) {
  var rng = random.new(seed), graph = Graph.new()
  sides = [1, 2, 63, 4097, 4_194_303, 4_194_304]
  var node = graph.input(any_of(sides, edit rng), any_of(sides, edit rng), 1 + rng.below(4))
  for _ in 0..1 + rng.below(7) {
    node = match rng.below(4) {
      0 => graph.sharpen(node, F64(rng.below(17)), 25_500)
      1 => graph.box_blur(node, any_of([0, 3, 26, 1023], edit rng))
      2 => graph.shrink(node, any_of([1, 2, 3, 2047, 2048], edit rng))
      else => graph.blend(node, graph.box_blur(node, 1023), 50)
    }
  }

  tile = if rng.below(2) == 0 {
    some((any_of(sides, edit rng), any_of(sides, edit rng)))
  } else {
    none
  }

  threads = any_of(sides, edit rng)
  needed = least_limit(graph, node, tile)
  expect Plan(graph, node, needed - 1, threads, tile) fails :does_not_fit(_)
  for limit in [needed, 3 * needed, Int.max_value()] {
    expect Plan(graph, node, limit, threads, tile).scratch_bytes <= limit
  }
}

test "a chain of 14 filters isn't refused the bytes that its own plan takes" {
  effects: List<Effect> = [
    :box_blur(100),
    :box_blur(3),
    :box_blur(3),
    :shrink(4),
    :shrink(4),
    :box_blur(1),
    :box_blur(10),
    :box_blur(100),
    :box_blur(100),
    :shrink(3),
    :box_blur(3),
    :box_blur(100),
    :shrink(4),
    :box_blur(30),
  ]
  giant = Giant(4000, 4000, 1, effects)
  (graph, output) = (giant.graph, giant.output())
  plan = Plan(graph, output, least_limit(graph, output), 1)
  expect Plan(graph, output, plan.scratch_bytes, 1) succeeds
}

test "no chain without branches is refused the bytes that one of its plans takes" (seed: u64) {
  var rng = random.new(seed)
  effects: List<Effect> = [
    :box_blur(1),
    :box_blur(3),
    :box_blur(10),
    :box_blur(30),
    :box_blur(100),
    :box_blur(100),
    :shrink(2),
    :shrink(3),
    :shrink(4),
  ]
  giant = Giant(4000, 4000, 1, List.filled_by(14 + rng.below(12), _ => any_of(effects, edit rng)))
  (graph, output) = (giant.graph, giant.output())
  needed = least_limit(graph, output)
  for limit in [needed, 2 * needed] {
    expect Plan(graph, output, Plan(graph, output, limit, 1).scratch_bytes, 1) succeeds
  }
}
