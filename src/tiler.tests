import random
import ./geometry { Shape }
import ./graph { Graph, Node }
import /testing/giants
import /testing/plans { only_pass }

// One pass of this many box blurs, on a picture that's 8,000 pixels wide.
fn blurs(count: Int, radius: Int, height: Int = 6000) -> Pass {
  var graph = Graph.new()
  var node = graph.input(8000, height, 3)
  for _ in 0..count { node = graph.box_blur(node, radius) }
  only_pass(graph, node)
}

fn choice_for(pass: Pass, room: Int, threads: Side, fixed: TileSize?) -> Choice? {
  choose(pass, Patch.whole(pass.shape), room, threads, fixed)
}

test "with room to spare, tiles are wide and stay in the cache, and every thread is used" {
  choice = try choice_for(blurs(5, 2), 1 << 40, 4, none)
  expect choice.tiling.threads == 4 and choice.bytes <= 4 * 1024 * 1024
  expect choice.tiling.width >= 256 and choice.tiling.height >= 32
}

test "a wide halo gets a tile that's wider than it, though that leaves the cache" {
  tiling = (try choice_for(blurs(3, 300), 1 << 40, 4, none)).tiling
  expect tiling.width >= 1200 and tiling.height >= 1200
}

test "threads are given up before tiles become tiny" {
  pass = blurs(5, 10)
  tiling = (try choice_for(pass, 4 * least_bytes(pass, none), 4, none)).tiling
  expect tiling.threads < 4 and tiling.width * tiling.height >= 256
}

test "a fixed tile is kept, but cut to the picture, and no thread is left idle" {
  fixed = TileSize { width: 9000, height: 1 }
  choice = try choice_for(blurs(2, 1, height: 5), 1 << 40, 4, fixed)
  expect choice.tiling == Tiling { ..choice.tiling, width: 8000, height: 1, threads: 3 }
}

test "a tiling is found exactly when the least one fits" (
  spare: i16,
  threads: Side,
  fixed: TileSize?,
) {
  pass = blurs(3, 4)
  choice = choice_for(pass, least_bytes(pass, fixed) + spare, threads, fixed)
  expect (choice is not none) == (spare >= 0)
  if choice is some(found) { expect found.tiling.threads <= threads }
}

test "more threads never take less memory than one" (threads: Side, fixed: TileSize?, radius: u8) {
  pass = blurs(3, radius)
  for method in Method.all {
    expect rate(
      pass,
      Patch.whole(pass.shape),
      smallest(pass, threads, fixed, method),
      least_by(pass, fixed, method) - 1,
    ) is none
  }
}

// Each of `count` blurs is read twice: by the next one, which leads to a halo of up to four million
// rows, and by a blend that needs none. To stream that, each ring would hold all of those rows.
fn ladder(shape: Shape, count: Int, radius: Int) -> Pass {
  var graph = Graph.new()
  var rungs: List<Node> = [graph.input(shape.width, shape.height, shape.channels)]
  for i in 0..count { rungs.push(graph.box_blur(rungs[i], 1)) }
  var mixed = rungs[count]
  for i in reverse 0..count { mixed = graph.blend(mixed, rungs[i], 50) }
  haze = graph.box_blur(graph.box_blur(graph.shrink(rungs[count], 2048), radius), radius)
  output = graph.blend(haze, graph.shrink(mixed, 2048), 50)
  only_pass(graph, output)
}

test "a pass gets a tiling even if its rings would be longer than any list" {
  pass = ladder(Shape { width: 4_194_304, height: 4_194_304, channels: 4 }, 1200, 1000)
  expect pass.pipeline is none and pass.buffer_count > 1200
  expect choice_for(pass, Int.max_value(), 4, none) is not none
}

test "the same pass is streamed on a picture of a terabyte" {
  expect ladder(Shape { width: 1 << 19, height: 1 << 19, channels: 4 }, 1200, 1000).pipeline
    is not none
}

test "however many giant pictures a pass holds at once, it gets a tiling from its least bytes up" (
  seed: u64,
  threads: Side,
  fixed: TileSize?,
) {
  var rng = random.new(seed)
  sides = [4_194_304, 4_194_304, 4_194_303, 1 + rng.below(4_194_304)]
  shape = Shape {
    width: sides[rng.below(4)],
    height: sides[rng.below(4)],
    channels: 1 + rng.below(4),
  }

  pass = ladder(shape, 1 + rng.below(2500), 1023 - rng.below(400))
  least = least_bytes(pass, fixed)
  expect choice_for(pass, least - 1, threads, fixed) is none
  for room in [least, Int.max_value()] {
    expect (try choice_for(pass, room, threads, fixed)).bytes <= room
  }
}

test "more room never gets a pass a much slower tiling" (seed: u64) {
  var rng = random.new(seed)
  giant = giants.any_giant(12_000, 1 + rng.below(5), giants.Kind.all[rng.below(3)], edit rng)
  made = only_pass(giant.graph, giant.output())
  fixed = giant.tile.map(((width, height)) => TileSize { width, height })
  var room = least_bytes(made, fixed), best = F64.infinity()
  for _ in 0..60 {
    time = (try choice_for(made, room, 4, fixed)).time
    expect time <= 1.2 * best
    best = min(best, time)
    room += 1 + room / 8
  }
}
