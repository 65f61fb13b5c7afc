// Runs a chain as no planner would, with any stored stages, tiles, threads and methods.
import random
import /src/memory { Method, Tiling }
import /src/order
import /src/pass
import /src/runner { Schedule }
import ./chains { Chain }

// A tile is at least an eighth of its picture each way, since a wide halo makes tiny ones slow.
pub fn any_schedule(chain: Chain, edit rng: random.Rng) -> Schedule {
  stages = order.stages_of(chain.graph, chain.output().node)
  stored_in_four = rng.below(4)
  is_stored = List.filled_by(stages.size, _ => rng.below(4) < stored_in_four)
  passes = pass.passes_for(stages, is_stored)
  tilings = passes.map(pass => Tiling {
    width: 1 + pass.shape.width / 8 + rng.below(pass.shape.width),
    height: 1 + pass.shape.height / 8 + rng.below(pass.shape.height),
    threads: 1 + rng.below(5),
    method: Method.all[rng.below(3)],
  })

  Schedule(passes, tilings)
}

pub fn gives_plain_pixels(chain: Chain, schedule: Schedule) -> Bool {
  expected = chain.output().picture.samples
  var output = List.filled(expected.size, u8(77))
  schedule.run(chain.input_samples(), edit output)
  output == expected
}
