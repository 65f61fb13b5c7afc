// Why each pass finds the pictures that it reads.
part of storage

pub proof fn passes_are_fed(passes: [Pass], stages: [Stage], is_stored: [Bool], inputs: [Shape]) {
  require are_passes_for(passes, stages, is_stored, stages.size),
    release_safely(passes),
    takes_inputs(stages, inputs)
  claim are_fed(passes, inputs)
  claim if stages.last()?.origin is some(:filtered(_)) {
    passes.size > 0
      and passes[passes.size - 1].shape == stages[stages.size - 1].shape
      and passes[passes.size - 1].stage == stages.size - 1
  }

  prove every i, pass in passes {
    every step in pass.steps {
      every source in step.sources { is_at_hand(passes, i, inputs, source) }
    }
  } by {
    prove is_among(source, stages, is_stored, pass.stage)
    if source.place is :stored(stage) {
      if passes.find_where(maker => maker.stage == stage) is some(made) {
        stays_stored(passes, made, i, i)
      }
    }
  }
}

proof fn stays_stored(passes: [Pass], made: Int, reader: Int, count: Int) {
  require 0 <= made < count <= reader < passes.size,
    release_safely(passes),
    passes[reader].reads(passes[made].stage)
  require every j in 0..passes.size {
    every i in 0..j { passes[i].stage < passes[j].stage }
  }

  claim is_kept(passes, count, passes[made].stage, passes[made].shape)

  if count > made + 1 { stays_stored(passes, made, reader, count - 1) }
}
