import random
import ./rectangle { Rectangle }
import /testing/chains
import /testing/plain
import /testing/regions

// Tries the region in every place, and returns the widest and the tallest need of each stage.
fn worst_needs(stages: [Stage], largest: Shape) -> List<(Int, Int)> {
  output = stages[stages.size - 1].shape
  var worst = List.filled(stages.size, (0, 0))
  for top in 0..=output.height - largest.height {
    for left in 0..=output.width - largest.width {
      region = Rectangle(left, top, largest.width, largest.height).patch()
      for i, need in needs.of_stages(stages, region) {
        worst[i] = (max(worst[i].0, need.columns.size()), max(worst[i].1, need.rows.size()))
      }
    }
  }

  worst
}

test "each stage has room for the worst place, and for less than two output pixels more" (
  seed: u64,
) {
  var rng = random.new(seed)
  for chain in [
    chains.two_scale_chain(seed),
    chains.any_chain(plain.noise(30, 19, 1, seed), 6, seed),
  ] {
    output = chain.output().node.shape
    (width, height) = regions.any_size(chain.output().picture, edit rng)
    largest = Shape { ..output, width, height }
    narrowed = Scope(chain.graph, chain.output().node, largest)
    (worst, spreads) = (worst_needs(narrowed.stages, largest), narrowed.spreads)
    for i, stage in narrowed.stages {
      expect 0 <= stage.largest.width - worst[i].0 < 2 * spreads[i].most_scale
      expect 0 <= stage.largest.height - worst[i].1 < 2 * spreads[i].most_scale
    }
  }
}
