// Finds the steps of a pass, and the halo of each.
part of pass

fn is_recomputed(stages: [Stage], is_stored: [Bool], index: Size) -> Bool {
  require index < stages.size, index < is_stored.size

  not is_stored[index] and stages[index].origin is :filtered(_)
}

// Each source that's recomputed has a reach that includes all that this stage needs of it.
spec fn has_halos(
  stages: [Stage],
  is_stored: [Bool],
  reaches: Map<Size, Reach>,
  index: Size,
) -> Bool {
  require is_well_formed(stages), is_stored.size == stages.size, index < stages.size

  :filtered(filter) = stages[index].origin else return false
  reach = reaches.get(index) else return false
  every source in stages[index].sources {
    if is_recomputed(stages, is_stored, source) {
      reaches.get(source) is some(made) and made.includes(reach.through(filter.footprint()))
    }
  }
}

// Each reach but the target's is whole, or has just the halo that a reader from `first` on needs.
spec fn are_tight(
  stages: [Stage],
  is_stored: [Bool],
  reaches: Map<Size, Reach>,
  first: Int,
  target: Size,
) -> Bool {
  require is_stored.size == stages.size, first >= 0

  every index, reach in reaches {
    index == target
      or reach.is_whole()
      or (index < stages.size
        and is_recomputed(stages, is_stored, index)
        and any reader in first..stages.size {
          sets_reach_of(stages, reaches, reader, index, reach)
        })
  }
}

spec fn sets_reach_of(
  stages: [Stage],
  reaches: Map<Size, Reach>,
  reader: Size,
  index: Size,
  reach: Reach,
) -> Bool {
  reader < stages.size
    and stages[reader].reads(index)
    and stages[reader].origin is :filtered(filter)
    and reaches.get(reader) is some(own)
    and reach.has_halo_of(own.through(filter.footprint()))
}

// Works backward from the target to find the reach of each stage that its pass makes. A stage's
// readers all come after it, so its reach is final by the time that it's visited. Also returns the
// earliest of those stages.
fn reaches_for(stages: [Stage], is_stored: [Bool], target: Size) -> (Map<Size, Reach>, Size) {
  proved require is_well_formed(stages), is_stored.size == stages.size
  proved require target < stages.size and stages[target].origin is :filtered(_)
  claim result.0.get(target) == geometry.same_pixels
  claim every index, reach in result.0 {
    result.1 <= index <= target
      and has_halos(stages, is_stored, result.0, index)
      and reach.connects(stages[target].shape, stages[index].shape)
  }

  claim are_tight(stages, is_stored, result.0, 0, target)

  spec shape = stages[target].shape
  var reaches = Map.of_pairs([(target, geometry.same_pixels)]), earliest = target
  for index in reverse 0..target + 1 {
    invariant reaches.get(target) == geometry.same_pixels
    invariant every other, reach in reaches {
      earliest <= other <= target
        and stages[other].origin is :filtered(_)
        and reach.connects(shape, stages[other].shape)
    }

    invariant every other, _ in reaches {
      if other >= index { has_halos(stages, is_stored, reaches, other) }
    }

    invariant are_tight(stages, is_stored, reaches, index, target)

    if index < earliest { break }
    reach = reaches.get(index) else continue
    :filtered(filter) = stages[index].origin else continue
    needed = reach.through(filter.footprint())
    for done, source in stages[index].sources {
      invariant reaches.get(target) == geometry.same_pixels and reaches.get(index) == reach
      invariant every other, made in reaches {
        earliest <= other <= target
          and stages[other].origin is :filtered(_)
          and made.connects(shape, stages[other].shape)
      }

      invariant every other, _ in reaches {
        if other > index { has_halos(stages, is_stored, reaches, other) }
      }

      invariant every other in stages[index].sources[..done] {
        if is_recomputed(stages, is_stored, other) {
          reaches.get(other) is some(made) and made.includes(needed)
        }
      }

      invariant are_tight(stages, is_stored, reaches, index, target)

      if not is_recomputed(stages, is_stored, source) { continue }
      proof geometry.connections_chain(
        reach,
        filter.footprint(),
        shape,
        stages[index].shape,
        stages[source].shape,
      )
      reaches[source] = (reaches.get(source) else needed).merged(needed)
      earliest = min(earliest, source)
    }
  }

  (reaches, earliest)
}

fn steps_for(stages: [Stage], is_stored: [Bool], target: Size) -> List<Step> {
  proved require is_well_formed(stages), is_stored.size == stages.size
  proved require target < stages.size and stages[target].origin is :filtered(_)
  claim can_make(result, stages[target].shape) and have_sources(result, stages, is_stored, target)
  claim are_from(result, stages) and result[result.size - 1].stage == target
  claim have_tight_halos(result)

  (reaches, earliest) = reaches_for(stages, is_stored, target)
  var steps = List<Step>(), step_numbers = Map<Size, Size>()
  steps.reserve(reaches.size)
  step_numbers.reserve(reaches.size)
  for index in earliest..target + 1 {
    invariant every at, step in steps {
      step.is_served_by(steps, at) and step.reach.connects(stages[target].shape, step.shape)
    }

    invariant every other, reach in reaches {
      if other < index {
        step_numbers.get(other) is some(at)
          and at < steps.size
          and steps[at].stage == other
          and steps[at].reach == reach
          and steps[at].shape == stages[other].shape
      }
    }

    invariant every at, step in steps {
      step.stage < index
        and reaches.get(step.stage) == step.reach
        and step_numbers.get(step.stage) == at
    }

    invariant every step in steps { reads_its_steps(step, stages, is_stored, step_numbers) }
    invariant have_sources(steps, stages, is_stored, target) and are_from(steps, stages)
    invariant if index > target { step_numbers.get(target) == steps.size - 1 }

    reach = reaches.get(index) else continue
    :filtered(filter) = stages[index].origin else continue
    sources = stages[index].sources.map(source => {
      place = match stages[source].origin {
        :input(number) => Place.input(number)
        :filtered(_) if is_stored[source] => :stored(source)
        :filtered(_) => :step(step_numbers.get(source) else panic("a source is made first"))
      }

      Source { stage: source, shape: stages[source].shape, place }
    })

    step_numbers[index] = steps.size
    (shape, largest) = (stages[index].shape, stages[index].largest)
    steps.push(Step { stage: index, filter, shape, largest, reach, sources })
  }

  proof steps_are_tight(steps, stages, is_stored, reaches, step_numbers, target)
  steps
}

spec fn reads_its_steps(
  step: Step,
  stages: [Stage],
  is_stored: [Bool],
  numbers: Map<Size, Size>,
) -> Bool {
  require is_stored.size == stages.size

  step.stage < stages.size and every source in stages[step.stage].sources {
    if source < stages.size and is_recomputed(stages, is_stored, source) {
      numbers.get(source) is some(at) and step.reads(at)
    }
  }
}
