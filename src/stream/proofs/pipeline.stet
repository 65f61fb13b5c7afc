// Why the stations' parts of a tile still fit together, once each is cut to what its job needs.
part of pipeline

pub spec fn Station.has_part(self, tile: Region, job: Job) -> Bool {
  job.has_need(@stage, @shape) and @region(tile, job).is_part_of(@shape)
}

// Each station makes something, its sources make all that it reads, and the last makes the tile.
pub spec fn Pipeline.has_parts(self, tile: Region, job: Job) -> Bool {
  opaque

  (every station in @stations { station.has_part(tile, job) })
    and @stations[@stations.size - 1].region(tile, job) == tile
    and every station in @stations {
      every link in station.links { @stations[link.index].covers(station, link, tile, job) }
    }
}

pub spec fn Station.covers(self, reader: Station, link: Link, tile: Region, job: Job) -> Bool {
  @has_part(tile, job)
    and reader.has_part(tile, job)
    and @region(tile, job).covers(link.footprint.region(reader.region(tile, job), @shape))
}

spec fn follow_needs(stations: [Station], steps: [Step]) -> Bool {
  every station in stations {
    every link in station.links {
      link.index < stations.size
        and passes_needs(
          steps,
          station.stage,
          link.footprint,
          stations[link.index].stage,
          stations[link.index].shape,
        )
    }
  }
}

// Whatever a job needs of the reader, it needs this footprint of that of the source.
spec fn passes_needs(
  steps: [Step],
  reader: Size,
  footprint: Reach,
  source: Size,
  shape: Shape,
) -> Bool {
  opaque

  every job: Job {
    if can_do(steps, job) {
      reader < job.needs.size
        and job.needs_all_of(source, shape, footprint.region(job.needs[reader], shape))
    }
  }
}

// A sharpen also mixes with its source's own pixels, which are inside its footprint.
proof fn step_passes_needs(steps: [Step], at: Size, source: Source) {
  require at < steps.size, steps[at].sources.has(source)

  spec step = steps[at]
  claim passes_needs(steps, step.stage, step.filter.footprint(), source.stage, source.shape)
  claim if step.filter is :sharpen(_, _) {
    passes_needs(steps, step.stage, geometry.same_pixels, source.stage, source.shape)
  }
}

// A blend is needed no further than its source, so a station that absorbs it can keep its links.
proof fn blend_passes_needs(
  steps: [Step],
  blend: Size,
  station: Station,
  footprint: Reach,
  maker: Station,
) {
  require passes_needs(steps, blend, geometry.same_pixels, station.stage, station.shape)
  require passes_needs(steps, station.stage, footprint, maker.stage, maker.shape)
  require any step in steps { step.stage == blend and step.shape == station.shape }
  claim passes_needs(steps, blend, footprint, maker.stage, maker.shape)
}

// No seams: all that a station reads for a tile is inside the part that its source makes.
pub proof fn parts_cover_every_link(pipeline: Pipeline, steps: [Step], tile: Region, job: Job) {
  require pipeline.is_for(steps), can_do(steps, job), tile.is_part_of(pipeline.shape())
  require every station in pipeline.stations { station.has_part(tile, job) }
  claim every index, station in pipeline.stations {
    every link in station.links {
      pipeline.stations[link.index].covers(station, link, tile, job)
    }
  } by {
    part_covers_its_link(pipeline, index, link, tile, job)
  }
}

proof fn part_covers_its_link(pipeline: Pipeline, index: Size, link: Link, tile: Region, job: Job) {
  require index < pipeline.stations.size, pipeline.stations[index].links.has(link)

  spec reader = pipeline.stations[index]
  spec maker = pipeline.stations[link.index]

  require tile.is_part_of(pipeline.shape()), reader.has_part(tile, job)
  require job.needs_all_of(
    maker.stage,
    maker.shape,
    link.footprint.region(job.needs[reader.stage], maker.shape),
  )

  claim maker.covers(reader, link, tile, job)

  halos_cover_every_link(pipeline, tile, index, link)
  geometry.cutting_keeps_the_cover(
    link.footprint,
    reader.reach.region(tile, reader.shape),
    job.needs[reader.stage],
    maker.reach.region(tile, maker.shape),
    job.needs[maker.stage],
    reader.shape,
    maker.shape,
  )
}
