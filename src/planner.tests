import random
import ./estimate
import ./graph { Graph }
import ./memory
import ./needs
import ./order
import ./scope { Scope }
import ./tiling
import /testing/chains
import /testing/giants { Giant }
import /testing/plain

const plenty = Budget { bytes: 1 << 40, threads: 4, tile: none }

fn schedule_of(stages: [Stage], budget: Budget) -> Schedule {
  var inputs = List<Shape>()
  for stage in stages {
    if stage.origin is :input(number) {
      inputs.grow_to(max(inputs.size, number + 1), stage.shape)
      inputs[number] = stage.shape
    }
  }

  schedule(inputs, stages, needs_of(stages), budget)
}

fn needs_of(stages: [Stage]) -> List<Patch> {
  needs.of_stages(stages, Patch.whole(stages[stages.size - 1].shape))
}

fn blurs(count: Int, radius: Int) -> List<Stage> {
  var graph = Graph.new()
  var node = graph.input(8000, 6000, 3)
  for _ in 0..count { node = graph.box_blur(node, radius) }
  graph.stages
}

test "ten light filters are recomputed in one pass" {
  found = schedule_of(blurs(10, 2), plenty)
  expect found.passes.size == 1 and found.bytes < 8_000_000
}

test "wide blurs are stored if there's room, and recomputed if there isn't" {
  expect schedule_of(blurs(4, 1000), plenty).passes.size > 1
  expect schedule_of(blurs(4, each(400, 1000)), Budget { ..plenty, bytes: 100_000_000 }).passes.size
    == 1
}

test "a chain fits by storing a small stage when recomputing it wouldn't" {
  var graph = Graph.new()
  _ = graph.box_blur(graph.shrink(graph.blur(graph.input(8000, 6000, 3), 2.0), 32), 100)
  expect peak_bytes(graph.stages, [false; 4], none) > 1_000_000
  found = schedule_of(graph.stages, Budget { ..plenty, bytes: 1_000_000 })
  expect found.passes.map(pass => Int(pass.stage)) == [2, 3]
}

test "a chain fits when that takes two stored stages, and neither helps alone" {
  var graph = Graph.new()
  photo = graph.input(8000, 8000, 1)
  branches = [1.0, 2.0].map(sigma => graph.shrink(graph.blur(photo, sigma), 32))
  output = graph.box_blur(
    graph.blend(graph.box_blur(branches[0], 100), graph.box_blur(branches[1], 100), 50),
    1,
  )
  stages = order.stages_of(graph, output)
  expect schedule_of(stages, Budget { ..plenty, bytes: 300_000 }).passes.size >= 3
}

// A chain's pictures are small here, so that its halos can be as large as they are.
fn any_stages(filters: Int, seed: u64) -> List<Stage> {
  chain = chains.any_chain(plain.noise(24, 18, 1, seed), filters, seed)
  order.stages_of(chain.graph, chain.output().node)
}

test "a short chain is refused only if no choice of stored stages fits" (
  seed: u64,
  tile: tiling.TileSize?,
  flips: [Bool; 16],
) {
  stages = any_stages(7, seed)
  budget = Budget { ..plenty, tile }
  needed = least_limit(stages, budget.tile)
  expect schedule_of(stages, Budget { ..budget, bytes: needed }).bytes == needed
  tight = Budget { ..budget, bytes: needed - 1 }
  expect schedule_of(stages, tight) fails :does_not_fit(_)
  expect draft_for(stages, needs_of(stages), flips[..stages.size], tight) is none
}

test "any limit from the one in a refusal upward gets a plan" (seed: u64, spare: u16) {
  stages = any_stages(Int(seed % 30), seed)
  bytes = least_limit(stages, none) + spare
  expect schedule_of(stages, Budget { ..plenty, bytes }).bytes <= bytes
}

test "no limit below the one in a refusal gets a plan, even for a long chain" (seed: u64) {
  chain = chains.any_chain(plain.noise(9, 7, 1, seed), 40, seed, chains.every_path)
  stages = order.stages_of(chain.graph, chain.output().node)
  bytes = least_limit(stages, none)
  expect schedule_of(stages, Budget { ..plenty, bytes }).bytes <= bytes
  expect schedule_of(stages, Budget { ..plenty, bytes: bytes - 1 }) fails :does_not_fit(_)
}

test "a chain of 14 filters is asked for no more than a plan that's known to fit it" {
  effects: List<giants.Effect> = [
    :box_blur(30),
    :shrink(2),
    :box_blur(100),
    :box_blur(10),
    :box_blur(100),
    :shrink(2),
    :shrink(3),
    :box_blur(3),
    :box_blur(1),
    :box_blur(1),
    :box_blur(10),
    :box_blur(30),
    :box_blur(3),
    :box_blur(100),
  ]
  stages = Giant(4000, 4000, 1, effects).graph.stages
  bytes = least_limit(stages, none)
  expect bytes <= 1_123_180
  expect schedule_of(stages, Budget { ..plenty, bytes: bytes - 1 }) fails :does_not_fit(_)
}

fn scope_of(giant: Giant) -> Scope { Scope(giant.graph, giant.output(), giant.output().shape) }

fn budget_for(giant: Giant, bytes: Int) -> Budget {
  Budget {
    ..plenty,
    bytes,
    tile: giant.tile.map(((width, height)) => tiling.TileSize { width, height }),
  }
}

// Returns the planner's estimate for the plan that it makes, in milliseconds.
fn planned_ms(scope: Scope, budget: Budget) -> F64 {
  var is_stored = List.filled(scope.stages.size, false)
  for made in schedule_of(scope.stages, budget).passes { is_stored[made.stage] = true }
  estimated_ms(scope, is_stored, budget)
}

fn estimated_ms(scope: Scope, is_stored: [Bool], budget: Budget) -> F64 {
  draft = draft_for(scope.stages, scope.whole_needs, is_stored, budget) else return F64.infinity()
  var time = 0.0
  for i, made in draft.passes {
    band = estimate.Band.of(made, scope.whole_needs[made.stage], draft.tilings[i])
    time += band.time(memory.thread_bytes(made, draft.tilings[i]))
      + estimate.of_storing(made.largest, budget.threads)
  }

  time / 1e6
}

test "a limit with room for a poor stage to store gets no slower a plan" {
  trap = giants.traps()[each(0..10)]
  times = trap.limits_in_mib.map(mib => {
    planned_ms(scope_of(trap.giant), budget_for(trap.giant, mib << 20))
  })

  expect times[1] <= 1.2 * times[0] and times[2] <= 1.2 * min(times[0], times[1])
}

test "a giant picture's corners take no more time or scratch than a smaller one's" {
  budget = Budget { ..plenty, bytes: each(1, 64, 4096) << 20 }
  small = scope_of(giants.woven(6000, 4000).with_corners(256, 256))
  large = scope_of(giants.woven(24_000, 16_000).with_corners(256, 256))
  expect planned_ms(large, budget) <= 1.2 * planned_ms(small, budget)
  expect schedule_of(large.stages, budget).bytes < 4 << 20
}

fn any_giant(filters: Int, kind: giants.Kind, edit rng: random.Rng) -> Giant {
  giants.any_giant([1000, 4000, 12_000, 40_000][rng.below(4)], filters, kind, edit rng)
}

// Plans change most near the least limit, and where one more stage has only just room.
fn any_limits(stages: [Stage], budget: Budget, count: Int, edit rng: random.Rng) -> List<Int> {
  least = least_limit(stages, budget.tile)
  limits = List.filled_by(count, _ => {
    var bytes = rng.below(2 << rng.below(26))
    for _ in 0..rng.below(3) {
      bytes += stages[rng.below(stages.size)].largest.sample_count()
    }

    if bytes < least { least + bytes } else { bytes }
  })

  limits.sorted()
}

// A run may take twice as long as in a smaller limit. Most of that is left for the estimates'
// errors.
fn expect_no_slower_with_more(giant: Giant, limits: Int, edit rng: random.Rng) {
  var largest = giant.output().shape
  if rng.below(4) == 0 { largest.height = 1 + rng.below(largest.height) }
  scope = Scope(giant.graph, giant.output(), largest)
  budget = Budget { ..budget_for(giant, 0), threads: [1, 4, 4, 16][rng.below(4)] }
  var best = F64.infinity()
  for bytes in any_limits(scope.stages, budget, limits, edit rng) {
    time = planned_ms(scope, Budget { ..budget, bytes })
    expect time <= 1.2 * best
    best = min(best, time)
  }
}

test "no limit gets a graph of up to 16 filters a much slower plan than a smaller one" (seed: u64) {
  var rng = random.new(seed)
  giant = any_giant(1 + rng.below(16), giants.Kind.all[rng.below(3)], edit rng)
  expect_no_slower_with_more(giant, 16, edit rng)
}

test "nor does it for up to 40 filters without branches" (seed: u64) {
  var rng = random.new(seed)
  expect_no_slower_with_more(any_giant(17 + rng.below(24), :chain, edit rng), 5, edit rng)
}

test "no choice of stored stages is much quicker than the planner's" (seed: u64) {
  var rng = random.new(seed)
  giant = any_giant(7, giants.Kind.all[rng.below(3)], edit rng)
  scope = scope_of(giant)
  for bytes in any_limits(scope.stages, budget_for(giant, 0), 4, edit rng) {
    budget = budget_for(giant, bytes)
    planned = planned_ms(scope, budget)
    for bits in 0..1 << (scope.stages.size - 1) by 2 {
      is_stored = List.filled_by(scope.stages.size, index => (bits >> index) % 2 == 1)
      expect planned <= 1.2 * estimated_ms(scope, is_stored, budget)
    }
  }
}

// Blends crops of 100 by 100, some with filters of their own, from all over one filtered picture.
// The same seed gives the same filters on a picture of any size.
fn scattered_crops(side: Int, seed: u64) -> Scope {
  var rng = random.new(seed), places = random.new(seed), giant = Giant(side, side, 3, [:blur(1.0)])
  effects: List<giants.Effect> = [:blur(1.0), :sharpen(2.0), :box_blur(1), :box_blur(5)]
  for _ in 0..rng.below(30) {
    if rng.below(3) == 0 {
      giant.blend(giant.output(), giant.nodes[rng.below(giant.nodes.size)])
    } else {
      _ = giant.apply(giant.output(), [effects[rng.below(4)]])
    }
  }

  source = giant.apply(giant.output(), [:shrink(1 + rng.below(4))])
  for count in 0..2 + rng.below(5) {
    mixed = giant.output()
    cropped = giant.any_crop(source, 100, 100, edit places)
    layer = giant.apply(cropped, effects[..rng.below(3)])
    if count == 0 { giant.nodes.push(layer) } else { giant.blend(mixed, layer) }
  }

  scope_of(giant)
}

test "small crops take as long on any large picture, in any limit with room for them" (seed: u64) {
  budget = Budget { ..plenty, bytes: 1 << (20 + seed % 20) }
  expect planned_ms(scattered_crops(100_000, seed), budget)
    <= 2.0 * planned_ms(scattered_crops(10_000, seed), budget)
}
