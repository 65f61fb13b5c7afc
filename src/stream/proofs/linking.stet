// Why a step's sources can be linked to its station.
part of pipeline

// A station that makes a source, or fetches all that's needed of it, can feed the step.
proof fn sources_fit(steps: [Step], at: Size, source: Source) {
  require at < steps.size, can_make(steps, steps[steps.size - 1].shape), steps.all(can_stream)
  require steps[at].sources.has(source)

  spec step = steps[at]
  claim step.source_reach().connects(steps[steps.size - 1].shape, source.shape)
  claim if source.place is :step(writer) {
    every station: Station {
      if station.makes(steps[writer]) { station.feeds(step) }
    }
  }

  geometry.connections_chain(
    step.reach,
    step.filter.footprint(),
    steps[steps.size - 1].shape,
    step.shape,
    source.shape,
  )
}

// A sharpen also mixes with its source's own pixels, which are inside its footprint.
proof fn step_passes_needs(steps: [Step], at: Size, source: Source) {
  require at < steps.size, steps[at].sources.has(source)

  spec step = steps[at]
  claim passes_needs(steps, step.stage, step.filter.footprint(), source.stage, source.shape)
  claim if step.filter is :sharpen(_, _) {
    passes_needs(steps, step.stage, geometry.same_pixels, source.stage, source.shape)
  }
}

// A blend is needed no further than its source, so a station that absorbs it can keep its links.
proof fn blend_passes_needs(
  steps: [Step],
  blend: Size,
  station: Station,
  footprint: Reach,
  maker: Station,
) {
  require passes_needs(steps, blend, geometry.same_pixels, station.stage, station.shape)
  require passes_needs(steps, station.stage, footprint, maker.stage, maker.shape)
  require any step in steps { step.stage == blend and step.shape == station.shape }
  claim passes_needs(steps, blend, footprint, maker.stage, maker.shape)
}
