// Runs a chain as no planner would, with any stored stages, tiles, threads and methods.
import random
import ./chains { Chain }
import ./regions
import /src/by_hand { Handmade }
import /src/geometry { Shape }
import /src/plan { Plan }
import /src/rectangle { Rectangle }
import /src/tiling { Method, Tiling }

// A tile is at least an eighth of its picture each way, since a wide halo makes tiny ones slow.
pub fn any_plan(chain: Chain, edit rng: random.Rng, largest: Shape? = none) -> Handmade {
  stored_in_four = rng.below(4)
  var storing = random.new(u64(rng.below(1 << 32)))
  Handmade(
    chain.graph,
    chain.output().node,
    largest else chain.output().node.shape,
    _ => storing.below(4) < stored_in_four,
    shape => Tiling {
      width: 1 + shape.width / 8 + rng.below(shape.width),
      height: 1 + shape.height / 8 + rng.below(shape.height),
      threads: 1 + rng.below(5),
      method: Method.all[rng.below(3)],
    },
  )
}

pub fn gives_plain_pixels(chain: Chain, plan: Plan) -> Bool {
  expected = chain.output().picture.samples
  var output = List.filled(expected.size, u8(77))
  plan.run_into(chain.input_samples(), edit output)
  output == expected
}

// Returns a plan for regions up to some size, and one such region.
pub fn any_region_plan(chain: Chain, edit rng: random.Rng) -> (Handmade, Rectangle) {
  output = chain.output()
  (width, height) = regions.any_size(output.picture, edit rng)
  largest = if rng.below(4) == 0 {
    none
  } else {
    some(Shape { ..output.node.shape, width, height })
  }

  made = any_plan(chain, edit rng, largest)
  (made, regions.any_rectangle(output.picture, (width, height), edit rng))
}

pub fn gives_any_regions(chain: Chain, edit rng: random.Rng) -> Bool {
  for _ in 0..4 {
    (made, region) = any_region_plan(chain, edit rng)
    if not gives_region(chain, made.plan, region, edit rng) { return false }
  }

  true
}

fn gives_region(chain: Chain, plan: Plan, region: Rectangle, edit rng: random.Rng) -> Bool {
  cuttings = regions.any_cuttings(chain, region, edit rng)
  expected = regions.cut(chain.output().picture, region).samples
  var output = List.filled(expected.size, u8(77))
  plan.run_region_into(region, regions.parts(cuttings), edit output)
  output == expected
}
