// Why the stations' parts of a tile still fit together, once each is cut to what its job needs.
part of pipeline

// No seams: all that a station reads for a tile is inside the part that its source makes.
pub proof fn parts_cover_every_link(pipeline: Pipeline, steps: [Step], tile: Patch, job: Job) {
  require pipeline.is_for(steps), can_do(steps, job), tile.is_part_of(pipeline.shape())
  require every station in pipeline.stations { station.has_part(tile, job) }
  claim every index, station in pipeline.stations {
    every link in station.links {
      pipeline.stations[link.index].covers(station, link, tile, job)
    }
  } by {
    part_covers_its_link(pipeline, index, link, tile, job)
  }
}

proof fn part_covers_its_link(pipeline: Pipeline, index: Size, link: Link, tile: Patch, job: Job) {
  require index < pipeline.stations.size, pipeline.stations[index].links.has(link)

  spec reader = pipeline.stations[index]
  spec maker = pipeline.stations[link.index]

  require tile.is_part_of(pipeline.shape()), reader.has_part(tile, job)
  require job.needs_all_of(
    maker.stage,
    maker.shape,
    link.footprint.patch(job.needs[reader.stage], maker.shape),
  )

  claim maker.covers(reader, link, tile, job)

  halos_cover_every_link(pipeline, tile, index, link)
  geometry.cutting_keeps_the_cover(
    link.footprint,
    reader.reach.patch(tile, reader.shape),
    job.needs[reader.stage],
    maker.reach.patch(tile, maker.shape),
    job.needs[maker.stage],
    reader.shape,
    maker.shape,
  )
}

// Before they're cut to a job, a source's part of a tile holds all that its reader's part needs.
pub proof fn halos_cover_every_link(pipeline: Pipeline, tile: Patch, index: Size, link: Link) {
  require index < pipeline.stations.size, pipeline.stations[index].links.has(link)
  require tile.is_part_of(pipeline.shape())

  spec (reader, maker) = (pipeline.stations[index], pipeline.stations[link.index])
  spec (patch, made) =
    (reader.reach.patch(tile, reader.shape), maker.reach.patch(tile, maker.shape))
  claim made.covers(link.footprint.patch(patch, maker.shape))
  claim patch.is_part_of(reader.shape) and made.is_part_of(maker.shape)

  geometry.tile_needs_a_part(reader.reach, tile, pipeline.shape(), reader.shape)
  geometry.halo_covers_the_patch(
    reader.reach,
    link.footprint,
    maker.reach,
    tile,
    pipeline.shape(),
    reader.shape,
    maker.shape,
  )
}
