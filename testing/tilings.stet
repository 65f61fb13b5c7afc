// Runs a chain as no planner would, with any stored stages, tiles, threads and methods.
import random
import /src/by_hand
import /src/memory { Method, Tiling }
import /src/rectangle { Rectangle }
import /src/runner { Schedule }
import ./chains { Chain }
import ./regions

// A tile is at least an eighth of its picture each way, since a wide halo makes tiny ones slow.
pub fn any_schedule(chain: Chain, edit rng: random.Rng) -> Schedule {
  stored_in_four = rng.below(4)
  var storing = random.new(u64(rng.below(1 << 32)))
  by_hand.schedule(
    chain.graph,
    chain.output().node,
    _ => storing.below(4) < stored_in_four,
    shape => Tiling {
      width: 1 + shape.width / 8 + rng.below(shape.width),
      height: 1 + shape.height / 8 + rng.below(shape.height),
      threads: 1 + rng.below(5),
      method: Method.all[rng.below(3)],
    },
  )
}

pub fn gives_plain_pixels(chain: Chain, schedule: Schedule) -> Bool {
  expected = chain.output().picture.samples
  var output = List.filled(expected.size, u8(77))
  schedule.run(:whole(chain.input_samples()), edit output)
  output == expected
}

pub fn gives_any_region(chain: Chain, schedule: Schedule, edit rng: random.Rng) -> Bool {
  whole = chain.output().picture
  region = regions.any_rectangle(whole, regions.any_size(whole, edit rng), edit rng)
  cuttings = regions.any_cuttings(chain, region, edit rng)
  expected = regions.cut(whole, region).samples
  var output = List.filled(expected.size, u8(77))
  needs = by_hand.needs_of(chain.graph, chain.output().node, region)
  schedule.run(:region(regions.parts(cuttings), needs), edit output)
  output == expected
}
