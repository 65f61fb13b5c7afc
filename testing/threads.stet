// Compares the package with the plain filters. test/built.sh runs this as an optimized build, since
// other tests get neither real threads nor vector instructions.
import tilechain { Plan }
import ./chains
import ./plain

fn main() -> u8 {
  for seed in 0..48 {
    photo = plain.noise(301 + 7 * seed, 257 - 3 * seed, 1 + seed % 4, u64(seed))
    chain = chains.any_chain(photo, 10, u64(seed))
    for (threads, tile) in [(1, none), (4, none), (3, some((61, 17))), (16, some((130, 5)))] {
      plan = Plan(chain.graph, chain.output().node, 1 << 20, threads, tile)
      if plan.run(chain.input_samples()) != chain.output().picture.samples {
        Log.line("chain {seed} has wrong pixels on {threads} threads")
        return 1
      }
    }
  }

  0
}
