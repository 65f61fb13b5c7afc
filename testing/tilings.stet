// Runs a chain as no planner would, with any stored stages, tiles, threads and methods.
import random
import /src/by_hand
import /src/geometry { Shape }
import /src/memory { Method, Tiling }
import /src/rectangle { Rectangle }
import /src/runner { Schedule }
import ./chains { Chain }
import ./regions

// A tile is at least an eighth of its picture each way, since a wide halo makes tiny ones slow.
pub fn any_schedule(chain: Chain, edit rng: random.Rng, largest: Shape? = none) -> Schedule {
  stored_in_four = rng.below(4)
  var storing = random.new(u64(rng.below(1 << 32)))
  by_hand.schedule(
    chain.graph,
    chain.output().node,
    largest else chain.output().node.shape,
    _ => storing.below(4) < stored_in_four,
    shape => Tiling {
      width: 1 + shape.width / 8 + rng.below(shape.width),
      height: 1 + shape.height / 8 + rng.below(shape.height),
      threads: 1 + rng.below(5),
      method: Method.all[rng.below(3)],
    },
  )
}

pub fn gives_plain_pixels(chain: Chain, schedule: Schedule) -> Bool {
  expected = chain.output().picture.samples
  var output = List.filled(expected.size, u8(77))
  schedule.run(:whole(chain.input_samples()), edit output)
  output == expected
}

// Returns a schedule for regions up to some size, and one such region.
pub fn any_region_schedule(chain: Chain, edit rng: random.Rng) -> (Schedule, Rectangle) {
  output = chain.output()
  (width, height) = regions.any_size(output.picture, edit rng)
  largest = if rng.below(4) == 0 {
    none
  } else {
    some(Shape { ..output.node.shape, width, height })
  }

  schedule = any_schedule(chain, edit rng, largest)
  (schedule, regions.any_rectangle(output.picture, (width, height), edit rng))
}

pub fn gives_any_regions(chain: Chain, edit rng: random.Rng) -> Bool {
  for _ in 0..4 {
    (schedule, region) = any_region_schedule(chain, edit rng)
    if not gives_region(chain, schedule, region, edit rng) { return false }
  }

  true
}

fn gives_region(chain: Chain, schedule: Schedule, region: Rectangle, edit rng: random.Rng) -> Bool {
  cuttings = regions.any_cuttings(chain, region, edit rng)
  expected = regions.cut(chain.output().picture, region).samples
  var output = List.filled(expected.size, u8(77))
  needs = by_hand.needs_of(chain.graph, chain.output().node, region)
  schedule.run(:region(regions.parts(cuttings), needs), edit output)
  output == expected
}
