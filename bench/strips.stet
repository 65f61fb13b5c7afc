// strips [ROUNDS]
//
// Times each of the batch's jobs as one whole run, and in full-width strips that are each made from
// just the rows that they need. It exits with 1 if the two give different pixels.
import tilechain { Part, Plan, Rectangle }
import ./jobs { Chain, Scene, draw, limits_in_mib, plan_for }

const strip_height = 1024

fn run_in_strips(plan: Plan, samples: [u8], edit output: [u8]) {
  shape = plan.shape
  for top in 0..shape.height by strip_height {
    strip = Rectangle(0, top, shape.width, min(strip_height, shape.height - top))
    need = plan.needs(strip)[0] else panic("the output depends on the photo")
    row_size = need.width * shape.channels
    rows = samples[need.top * row_size..][..need.height * row_size]
    edit pixels = output[top * shape.row_size()..][..strip.height * shape.row_size()]
    plan.run_region_into(strip, [Part { rectangle: need, samples: rows }], edit pixels)
  }
}

fn best_ms(rounds: Int, work: fn() fails tilechain.Problem) -> F64 {
  var best = F64.infinity()
  for _ in 0..rounds {
    start = Clock.monotonic()
    work()
    best = min(best, F64((Clock.monotonic() - start).micros()) / 1000.0)
  }

  best
}

fn main() -> u8 {
  rounds = Env.args().first()?.to_int() else 3
  for scene in Scene.all {
    samples = draw(scene)
    for chain in Chain.all {
      for mib in limits_in_mib {
        name = "{scene.name} {chain.name} in {mib} MiB"
        whole = plan_for(scene, chain, mib << 20)
        strips = plan_for(scene, chain, mib << 20, (scene.width, strip_height))
        var expected = List.filled(whole.shape.sample_count(), u8(77)), joined = copy expected
        whole_ms = best_ms(rounds, () => whole.run_into([samples[..]], edit expected))
        strips_ms = best_ms(rounds, () => run_in_strips(strips, samples, edit joined))
        Console.print("{name}: {whole_ms} ms whole, and {strips_ms} ms in strips")
        if joined != expected {
          Log.line("the pixels differ")
          return 1
        }
      }
    }
  }

  0
}
