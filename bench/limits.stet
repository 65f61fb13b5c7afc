// limits [GRAPHS]
//
// Times graphs in falling limits on scratch: those in testing/giants.stet, or else this many random
// ones. It exits with 1 if a run takes over twice as long as in a smaller limit, plus 20 ms, or
// gives other pixels.
import random
import tilechain { Plan }
import /testing/giants { Giant, Kind }
import /testing/plans { least_limit }

data Run { limit: Int, plan: Plan, time: Duration }

fn plan_for(giant: Giant, limit: Int) -> Plan {
  Plan(giant.graph, giant.output(), limit, threads: 4, tile: giant.tile)
}

fn time_of(plan: Plan, samples: [u8], edit pixels: [u8]) -> Duration {
  start = Clock.monotonic()
  plan.run_into([samples], edit pixels)
  Clock.monotonic() - start
}

// The limits have to be in rising order. A run in one of the least could take hours, so this starts
// from the largest, and stops once two runs have taken longer than `patience`.
fn keeps_pace(
  name: Str,
  giant: Giant,
  limits: [Int],
  patience: Duration,
  sample: u8? = none,
) -> Bool {
  var samples = List.filled(giant.nodes[0].shape.sample_count(), u8(40))
  samples[samples.size / 2..].fill(201)
  var pixels = List.filled(giant.output().shape.sample_count(), u8(77)), expected = List<u8>()
  var runs = List<Run>()
  for _, limit in reverse limits {
    if runs.count(run => run.time > patience) == 2 { break }
    plan = plan_for(giant, limit)
    if runs.any(run => "{run.plan}" == "{plan}") { continue }
    time = time_of(plan, samples, edit pixels)
    Console.print("{name} in {limit} bytes: {time.ms()} ms")
    if runs.is_empty() { expected = copy pixels }
    if pixels != expected or (sample is some(only) and pixels.any(own => own != only)) {
      Console.print("{name} has the wrong pixels, here or in a larger limit")
      return false
    }

    // One slow run may be the machine's fault.
    allowed = time * 2 + 20ms
    for edit larger in runs {
      for _ in 0..3 {
        if larger.time > allowed { larger.time = time_of(larger.plan, samples, edit pixels) }
      }

      if larger.time > allowed {
        Console.print("{name} is too slow in {larger.limit} bytes")
        return false
      }
    }

    runs.push(Run { limit, plan, time })
  }

  true
}

fn rising_limits(giant: Giant) -> List<Int> {
  var limits: List<Int> = [least_limit(giant.graph, giant.output(), giant.tile) * 5 / 4]
  while limits.last() is some(limit) and limit < 1 << 30 { limits.push(limit * 5 / 4 + 100) }
  limits
}

fn main() -> u8 {
  var faults = 0
  if Env.args().first()?.to_int() is some(count) {
    for seed in 0..count {
      var rng = random.new(u64(seed))
      giant = giants.any_giant(4000, 1 + rng.below(8), Kind.all[seed % 3], edit rng)
      if not keeps_pace("seed {seed}", giant, rising_limits(giant), 1s) { faults += 1 }
    }
  } else {
    for number, trap in giants.traps() {
      limits = trap.limits_in_mib.map(mib => mib << 20)
      if not keeps_pace("trap {number}", trap.giant, limits, 24h, trap.sample) { faults += 1 }
    }
  }

  Console.print("{faults.with_noun("graph", "graphs")} at fault")
  if faults == 0 { 0 } else { 1 }
}
