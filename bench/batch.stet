// batch [ROUNDS] [WORD]
//
// Times a batch of giant, grainy pictures, each through three chains in two limits on scratch. With
// a WORD, it runs just the jobs that have it in their names. The checksums go to standard output
// and the times to standard error, so that two builds can be compared.
import ./jobs { Chain, Scene, draw, limits_in_mib, plan_for }

fn checksum(pixels: [u8]) -> u64 {
  var sum: u64 = 0
  for at in 0..pixels.size by 8 { sum = sum.rotate_left(7) +% pixels[at..].load_le64_padded() }
  sum
}

fn main() {
  rounds = Env.args().first()?.to_int() else 3
  word = Env.args().get(1)?.utf8() else ""
  var total = 0s
  for scene in Scene.all {
    samples = draw(scene)
    for chain in Chain.all {
      for mib in limits_in_mib {
        name = "{scene.name} {chain.name} in {mib} MiB"
        if not name.contains(word) { continue }
        var times = List<Duration>()
        for round in 0..rounds {
          start = Clock.monotonic()
          plan = plan_for(scene, chain, mib << 20)
          pixels = plan.run([samples[..]])
          times.push(Clock.monotonic() - start)
          if round == 0 { Console.print("{name}: {checksum(pixels).hex(16)}") }
        }

        for time in times { total += time }
        best = times.min() else 0s
        scratch = plan_for(scene, chain, mib << 20).scratch_bytes
        Log.line("{name}: {F64(best.micros()) / 1000.0} ms at best, in {scratch} bytes")
      }
    }
  }

  Log.line("{total.ms()} ms for {rounds} rounds")
}
