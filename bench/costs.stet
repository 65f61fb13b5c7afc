// Times each filter by itself on one thread, by every method and in several sizes of tile. It
// prints each time beside the planner's estimate, for fitting the numbers in src/costs.stet.
import /src/by_hand { Handmade }
import /src/estimate { Band }
import /src/geometry { Patch }
import /src/memory
import /src/tiling { Method, Tiling }
import /testing/giants { Effect, Giant }

// Between them, these take each of a blur's, a box blur's and a shrink's formulas.
const effects: List<Effect> = [
  :blur(1.0),
  :blur(8.0),
  :sharpen(1.0),
  :box_blur(5),
  :box_blur(100),
  :shrink(2),
  :shrink(10),
]

fn compare(effect: Effect, tiling: Tiling) {
  giant = Giant(4000, 3000, 3, [effect])
  shape = giant.output().shape
  cut = tiling.cut_to(shape)
  made = Handmade(giant.graph, giant.output(), shape, _ => false, _ => cut)
  samples = List.filled(giant.nodes[0].shape.sample_count(), u8(40))
  var pixels = List.filled(shape.sample_count(), u8(77)), measured_ms = F64.infinity()
  for _ in 0..3 {
    start = Clock.monotonic()
    made.plan.run_into([samples[..]], edit pixels)
    measured_ms = min(measured_ms, 1000.0 * (Clock.monotonic() - start).float_seconds())
  }

  pass = made.schedule.passes[0]
  estimated_ms = Band.of(pass, Patch.whole(shape), cut).time(memory.thread_bytes(pass, cut)) / 1e6
  Console.print(
    "{effect} {cut.method.name} in {cut.width}x{cut.height} tiles: "
      + "{measured_ms.to_fixed(1)} ms, estimated at {estimated_ms.to_fixed(1)}"
  )
}

fn main() {
  for effect in effects {
    for method in Method.all {
      for (width, height) in [(4000, 3000), (16, 3000), (4000, 4)] {
        compare(effect, Tiling { width, height, threads: 1, method })
      }
    }
  }
}
