import random
import ./graph { Graph }
import ./order
import /testing/chains
import /testing/plain

// Tries storing each stage from `index` on, and not storing it.
fn least_of_all(stages: [Stage], edit is_stored: [Bool], index: Size) -> Int {
  if index == stages.size - 1 { return peak_bytes(stages, is_stored, none) }
  var least = Int.max_value()
  for choice in [false, true] {
    is_stored[index] = choice
    least = min(least, least_of_all(stages, edit is_stored, index + 1))
  }

  least
}

// With wide halos and steep shrinks, any of the stages can be worth storing.
test "a short chain needs no more than its leanest choice of stored stages" (seed: u64) {
  var rng = random.new(seed), graph = Graph.new()
  var node = graph.input(4000, 4000, 1)
  for _ in 0..1 + rng.below(8) {
    node = if rng.below(3) == 0 {
      graph.shrink(node, 2 + rng.below(12))
    } else {
      graph.box_blur(node, [1, 10, 100][rng.below(3)])
    }
  }

  stages = graph.stages
  var is_stored = List.filled(stages.size, false)
  least = least_of_all(stages, edit is_stored, 1)
  expect least_limit(stages, none) == least
  expect_sweep_finds(stages, least)
}

// Each layer is a blur, a shrink and another blur of one photo, and is blended into those before
// it.
fn layers(count: Int, edit rng: random.Rng) -> List<Stage> {
  var graph = Graph.new()
  photo = graph.input(8000, 6000, 3)
  factor = 4 << rng.below(4)
  made = List.filled_by(count, _ => {
    small = graph.shrink(graph.box_blur(photo, [1, 10, 40, 100][rng.below(4)]), factor)
    graph.box_blur(small, [1, 10, 40, 100][rng.below(4)])
  })

  var mixed = made[0]
  for layer in made[1..] { mixed = graph.blend(mixed, layer, 50) }
  order.stages_of(graph, mixed)
}

// `leanest` tries other searches first, which would hide most of the sweep's mistakes.
fn expect_sweep_finds(stages: [Stage], least: Int) {
  for to_beat in [Int.max_value(), least + 1] {
    found = sweep_for_bytes(stages, none, to_beat)
    expect found.map(is_stored => peak_bytes(stages, is_stored, none)) == least
  }

  expect sweep_for_bytes(stages, none, least) is none
}

test "the lean search finds the leanest choice in a graph with branches" (seed: u64) {
  var rng = random.new(seed)
  chain = chains.any_chain(plain.noise(9, 7, 1, seed), 8, seed, chains.every_path)
  cropping = chains.cropping_chain(plain.noise(24, 18, 1, seed), 2, seed)
  for stages in [
    layers(2, edit rng),
    order.stages_of(chain.graph, chain.output().node),
    order.stages_of(cropping.graph, cropping.output().node),
  ] {
    var is_stored = List.filled(stages.size, false)
    expect_sweep_finds(stages, least_of_all(stages, edit is_stored, 1))
  }
}

test "the lean search still finds a choice where it has to drop some" {
  var rng = random.new(1)
  stages = layers(25, edit rng)
  to_beat = peak_bytes(stages, List.filled(stages.size, true), none)
  expect peak_bytes(stages, try sweep_for_bytes(stages, none, to_beat), none) < to_beat
}

// Tries each choice for the stages from `index` on. One that's larger than the limit can't be
// stored.
fn any_choice_fits(stages: [Stage], edit is_stored: [Bool], index: Size, limit: Int) -> Bool {
  if index == stages.size - 1 { return peak_bytes(stages, is_stored, none) <= limit }
  for choice in [false, true] {
    if choice and stages[index].shape.sample_count() > limit { continue }
    is_stored[index] = choice
    if any_choice_fits(stages, edit is_stored, index + 1, limit) { return true }
  }

  false
}

test "15 filters with branches are refused only if no choice of stored stages fits" (seed: u64) {
  var rng = random.new(seed)
  stages = layers(4, edit rng)
  var is_stored = List.filled(stages.size, false)
  expect not any_choice_fits(stages, edit is_stored, 1, least_limit(stages, none) - 1)
}
