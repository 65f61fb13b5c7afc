// Turns a pass's steps into stations, and links each to its sources.
part of pipeline

// Returns none if a stage is needed whole, or at two scales, since then it can't keep in step with
// its readers. So it does if the rings could be too long for a list, which takes petabytes.
pub fn Pipeline.of(steps: [Step]) -> Pipeline? {
  proved require steps.size > 0 and can_make(steps, steps[steps.size - 1].shape)
  claim if result is not none { steps.all(can_stream) }
  claim if result is some(pipeline) {
    pipeline.shape() == steps[steps.size - 1].shape and pipeline.is_for(steps)
  }

  if not steps.all(can_stream) { return none }
  var stations = stations_for(steps)
  spec linked = stations
  keep_rows(edit stations)
  shares = share_prefetching(edit stations)
  if most_ring_bytes(stations) > max_ring_bytes { return none }
  prove have_same_links(stations, linked)
  Pipeline { stations, shares }
}

fn can_stream(step: Step) -> Bool {
  max(step.source_reach().scale, step.source_reach().halo) < geometry.max_side
}

fn stations_for(steps: [Step]) -> List<Station> {
  spec shape = steps[steps.size - 1].shape
  proved require steps.size > 0
    and can_make(steps, steps[steps.size - 1].shape)
    and steps.all(can_stream)
  claim result.size > 0
    and are_linked(result, shape)
    and result[result.size - 1].makes(steps[steps.size - 1])
  claim work_for(result, steps) and follow_needs(result, steps)
  claim result[result.size - 1].stage == steps[steps.size - 1].stage

  last_reader = last_readers(steps)
  var stations = List<Station>(), writers = List<Size>()
  stations.reserve(steps.size + 1)
  writers.reserve(steps.size)
  for at, step in steps {
    invariant are_linked(stations, shape) and writers.size == at
    invariant work_for(stations, steps) and follow_needs(stations, steps)
    invariant every made, index in writers {
      index < stations.size and stations[index].makes(steps[made])
    }

    invariant if at > 0 {
      writers[at - 1] == stations.size - 1
        and stations[stations.size - 1].stage == steps[at - 1].stage
    }

    // A station takes a blend's stage only if nothing else reads its own.
    invariant every made, index in writers {
      last_reader[made] < at
        or (stations[index].stage == steps[made].stage
          and (made == at - 1 or index < stations.size - 1))
    }

    proof sources_fit(steps, at, step.sources[0])
    proof sources_fit(steps, at, step.sources[step.sources.size - 1])
    proof step_passes_needs(steps, at, step.sources[0])
    proof step_passes_needs(steps, at, step.sources[step.sources.size - 1])

    // For a filter with one source, these are the same.
    first = source_for(step, step.sources[0], writers, proof_only(shape), edit stations)
    prove work_for(stations, steps)
    prove follow_needs(stations, steps)
    last = source_for(
      step,
      step.sources[step.sources.size - 1],
      writers,
      proof_only(shape),
      edit stations,
    )
    prove work_for(stations, steps)
    prove follow_needs(stations, steps)
    is_absorbed = step.filter is :blend(percent)
      and at > 0
      and last_reader[at - 1] == at
      and absorb_blend(steps, at, percent, first, last, proof_only(shape), edit stations)
    if not is_absorbed { stations.push(station_for(step, first, last)) }
    writers.push(stations.size - 1)
  }

  stations
}

spec fn Station.makes(self, step: Step) -> Bool {
  @reach == step.reach and @shape == step.shape and not @work is :fetch(_)
}

spec fn Station.feeds(self, step: Step) -> Bool {
  @serves(step.reach, step.shape, step.filter.footprint())
}

// It has one of the step's sources, as far as the step needs that for any tile of any job.
spec fn Station.supplies(self, steps: [Step], at: Size) -> Bool {
  require at < steps.size

  step = steps[at]
  @feeds(step)
    and step.filter.makes(step.shape, @shape)
    and passes_needs(steps, step.stage, step.filter.footprint(), @stage, @shape)
}

// Returns the station that a step gets this source from. A picture is fetched once for all of
// the steps that need it at one scale and shift.
fn source_for(
  step: Step,
  source: Source,
  writers: [Size],
  shape: ProofOnly<Shape>,
  edit stations: List<Station>,
) -> Size {
  proved require are_linked(stations, shape) and can_stream(step)
  proved require step.filter.makes(step.shape, source.shape)
    and step.source_reach().connects(shape, source.shape)
  proved require if source.place is :step(at) {
    at < writers.size
      and writers[at] < stations.size
      and stations[writers[at]].feeds(step)
      and stations[writers[at]].source(source.place) == source
  }

  claim are_linked(stations, shape) and result < stations.size and stations[result].feeds(step)
  claim only_fetches_grow(old stations, stations)
    and stations[result].source(source.place) == source
  claim every index, station in stations {
    (index < (old stations).size and station.reach == (old stations)[index].reach)
      or (station.work == :fetch(source.place)
        and station.source(source.place) == source
        and station.reach == step.source_reach()
        and not source.place is :step(_))
  }

  claim every index, station in stations {
    if index < (old stations).size {
      station.stage == (old stations)[index].stage and station.links == (old stations)[index].links
    } else {
      station.links.size == 0
    }
  }

  if source.place is :step(at) { return writers[at] }
  needed = step.source_reach()
  found = stations.find_where(station => {
    station.work is :fetch(place)
      and station.source(place) == source
      and station.reach.scale == needed.scale
      and station.reach.shift == needed.shift
  })

  if found is some(index) {
    stations[index].reach.halo = max(stations[index].reach.halo, needed.halo)
    return index
  }

  stations.push(Station {
    work: :fetch(source.place),
    stage: source.stage,
    shape: source.shape,
    reach: needed,
  })

  stations.size - 1
}

spec fn only_fetches_grow(before: [Station], after: [Station]) -> Bool {
  before.size <= after.size and every index, station in before {
    grown = after[index]
    grown.work == station.work
      and grown.shape == station.shape
      and grown.reach.scale == station.reach.scale
      and grown.reach.shift == station.reach.shift
      and grown.reach.halo >= station.reach.halo
      and (station.work is :fetch(_) or grown.reach == station.reach)
  }
}

fn station_for(step: Step, first: Size, last: Size) -> Station {
  claim result.makes(step) and result.has_its_links()
  claim result.links[0].index == first and result.links[0].footprint == step.filter.footprint()
  claim if result.links.size > 1 {
    result.links[1].index == last and step.filter is (:sharpen(_, _) | :blend(_))
  }

  (work, mix) = match step.filter {
    :blur(kernel) => (Work.blur(Taps.of(kernel)), mix_rows.no_mix)
    :sharpen(kernel, strength) => (Work.blur(Taps.of(kernel)), Mix.sharpen(strength))
    :box_blur(0) | :shrink(1) => (Work.unchanged, mix_rows.no_mix)
    :box_blur(radius) => (Work.box_blur(radius), mix_rows.no_mix)
    :shrink(factor) => (Work.shrink(factor), mix_rows.no_mix)
    :blend(percent) => (Work.unchanged, Mix.blend(100 - percent))
    :crop(area) => (Work.crop(area), mix_rows.no_mix)
  }

  var links: List<Link> = [
    Link { index: first, footprint: work.footprint(), oldest: work.oldest_row() },
  ]
  if mix.is_needed() { links.push(Link { index: last }) }
  Station { work, mix, stage: step.stage, shape: step.shape, reach: step.reach, links }
}

// Has the latest station do a blend of its own result, if it can. Returns whether it does.
fn absorb_blend(
  steps: [Step],
  at: Size,
  percent: Percent,
  first: Size,
  second: Size,
  shape: ProofOnly<Shape>,
  edit stations: [Station],
) -> Bool {
  proved require at < steps.size and steps[at].filter is :blend(_) and are_linked(stations, shape)
  proved require first < stations.size and stations[first].supplies(steps, at)
  proved require second < stations.size and stations[second].supplies(steps, at)
  proved require work_for(stations, steps) and follow_needs(stations, steps)
  claim work_for(stations, steps) and follow_needs(stations, steps)
  claim are_linked(stations, shape) and only_fetches_grow(old stations, stations)
  claim stations.size == (old stations).size
    and every index, station in stations { station.reach == (old stations)[index].reach }
  claim if result { stations[stations.size - 1].makes(steps[at]) }
  claim every index, station in stations {
    station.stage
      == if result and index == stations.size - 1 {
        steps[at].stage
      } else {
        (old stations)[index].stage
      }
  }

  spec before = stations
  (step, latest) = (steps[at], stations.size - 1)
  edit station = stations[latest]
  is_second = second == latest
  if not station.has_fast_loops()
      or station.mix.is_needed()
      or station.reach != step.reach
      or (first == latest) == is_second {
    return false
  }

  spec link = station.links[0]
  proof blend_passes_needs(steps, step.stage, station, link.footprint, before[link.index])
  station.stage = step.stage
  station.mix = Mix.blend(if is_second { percent } else { 100 - percent })
  station.links.push(Link { index: if is_second { first } else { second } })
  true
}

spec fn have_same_links(after: [Station], before: [Station]) -> Bool {
  after.size == before.size and every index, station in after {
    other = before[index]
    station.work == other.work
      and station.mix == other.mix
      and station.stage == other.stage
      and station.shape == other.shape
      and station.reach == other.reach
      and station.links == other.links
  }
}

// Each station runs ahead of the pass's picture by its lead. So a source has to keep the rows from
// the first that a reader's batch needs up to its own newest.
fn keep_rows(edit stations: [Station]) {
  claim have_same_links(stations, old stations) and keep_enough(stations, stations.size)

  for index in 0..stations.size {
    batch_start = stations[index].reach.lead() - batch_rows
    for done, link in copy stations[index].links {
      invariant have_same_links(stations, old stations) and keep_enough(stations, index)
      invariant every other in stations[index].links[..done] {
        other.index < stations.size
          and stations[other.index].keeps_for(stations[index].reach, other)
      }

      edit source = stations[link.index]
      oldest = batch_start * link.footprint.scale + link.oldest
      source.kept_rows = max(source.kept_rows, source.reach.lead() - oldest)
      source.margin = max(source.margin, link.footprint.halo)
    }
  }
}

// The blurs and box blurs that run as often as the first fetch does share the job of prefetching
// for it. Returns how many do.
fn share_prefetching(edit stations: [Station]) -> Size {
  claim every index, station in stations {
    station == Station { ..(old stations)[index], share: station.share }
  }

  claim every station in stations {
    if station.share is some(share) { share < result }
  }

  scale = stations.first()?.reach.scale
  var shares: Size = 0
  for edit station in stations {
    station.share = none
    if station.has_fast_loops() and station.reach.scale == scale {
      station.share = shares
      shares += 1
    }
  }

  shares
}
