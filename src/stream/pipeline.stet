// Lays a pass out for streaming. All of its steps go down a tile together, a batch of rows at a
// time, so a tile can be as high as a thread's whole band and still stay in the cache.
part layout, linking, proofs/layout, proofs/linking, proofs/pipeline

import ../box { Radius }
import ../crop { Crop }
import ../geometry { Channels, Patch, Position, Reach, Shape, Side }
import ../job { Job }
import ../mixing { Percent }
import ../shrink { Factor }
import ../step { Place, Source, Step, can_do, can_make, last_readers }
import ./blocks { block_size }
import ./blur_rows { Taps }
import ./box_rows
import ./mix_rows { Mix }
import ./ring { batch_rows, overread }
import ./shrink_rows

pub type Work =
  | fetch(Place)
  | blur(Taps)
  | box_blur(Radius)
  | shrink(Factor)
  | crop(Crop)
  | unchanged

// How a station reads an earlier one. A batch from row y needs the rows from `y * scale + oldest`.
pub data Link { index: Size, footprint: Reach = geometry.same_pixels, oldest: Int = 0 }

// Where the reader's column x is in the source.
pub fn Link.column(self, x: Position) -> Int { x * @footprint.scale + @footprint.shift.across.most }

pub type RowCount = Size where it >= batch_rows

// One or two steps of the pass, or the copying in of a picture that it reads.
pub data Station {
  work: Work,
  mix: Mix = mix_rows.no_mix,
  // The stage that it makes or fetches.
  stage: Size,
  shape: Shape,
  reach: Reach,
  // The work's source, and then the picture that its result is mixed with.
  links: List<Link> = [],
  // How many rows its readers need at once, and how far beyond the picture's sides they read.
  kept_rows: RowCount = batch_rows,
  margin: Position = 0,
  // Which share of the first station's next rows it prefetches, if any.
  share: Size? = none,
}

// Returns what the station makes for a tile, as Step.patch does.
pub fn Station.patch(self, tile: Patch, job: Job) -> Patch {
  proved require job.has_need(@stage, @shape)

  @reach.patch(tile, @shape).cut_to(job.need(@stage, @shape))
}

pub fn Station.source(self, place: Place) -> Source {
  Source { stage: @stage, shape: @shape, place }
}

// The last station makes the pass's picture.
pub type Pipeline { pub readonly stations: List<Station>, pub readonly shares: Size }
  claim @stations.size > 0 and are_linked(@stations, @stations[@stations.size - 1].shape)
  claim @stations[@stations.size - 1].reach == geometry.same_pixels
  claim keep_enough(@stations, @stations.size)
  claim most_ring_bytes(@stations) <= max_ring_bytes
  claim every station in @stations {
    if station.share is some(share) { share < @shares }
  }

pub spec fn Pipeline.shape(self) -> Shape { @stations[@stations.size - 1].shape }

pub spec fn Pipeline.is_for(self, steps: [Step]) -> Bool {
  work_for(@stations, steps)
    and follow_needs(@stations, steps)
    and @stations.last()?.stage == steps.last()?.stage
}

spec fn work_for(stations: [Station], steps: [Step]) -> Bool {
  every station in stations {
    any step in steps { station.works_for(step) }
  }
}

// It makes the step's result, or fetches a picture that the step reads, and only as far as that
// does.
pub spec fn Station.works_for(self, step: Step) -> Bool {
  :fetch(place) = @work else return @makes(step) and @stage == step.stage
  not place is :step(_)
    and not @reach.is_whole()
    and step.sources.has(@source(place))
    and step.source_reach() == @reach
}

spec fn follow_needs(stations: [Station], steps: [Step]) -> Bool {
  every station in stations {
    every link in station.links {
      link.index < stations.size
        and passes_needs(
          steps,
          station.stage,
          link.footprint,
          stations[link.index].stage,
          stations[link.index].shape,
        )
    }
  }
}

// Whatever a job needs of the reader, it needs this footprint of that of the source.
spec fn passes_needs(
  steps: [Step],
  reader: Size,
  footprint: Reach,
  source: Size,
  shape: Shape,
) -> Bool {
  opaque

  every job: Job {
    if can_do(steps, job) {
      reader < job.needs.size
        and job.needs_all_of(source, shape, footprint.patch(job.needs[reader], shape))
    }
  }
}

// Each station makes something, its sources make all that it reads, and the last makes the tile.
pub spec fn Pipeline.has_parts(self, tile: Patch, job: Job) -> Bool {
  opaque

  (every station in @stations { station.has_part(tile, job) })
    and @stations[@stations.size - 1].patch(tile, job) == tile
    and every station in @stations {
      every link in station.links { @stations[link.index].covers(station, link, tile, job) }
    }
}

pub spec fn Station.has_part(self, tile: Patch, job: Job) -> Bool {
  job.has_need(@stage, @shape) and @patch(tile, job).is_part_of(@shape)
}

pub spec fn Station.covers(self, reader: Station, link: Link, tile: Patch, job: Job) -> Bool {
  @has_part(tile, job)
    and reader.has_part(tile, job)
    and @patch(tile, job).covers(link.footprint.patch(reader.patch(tile, job), @shape))
}

// The stations can make any tile of a picture that has this shape.
pub spec fn are_linked(stations: [Station], shape: Shape) -> Bool {
  every index, station in stations {
    station.has_its_links()
      and station.reach.connects(shape, station.shape)
      and every link in station.links {
        link.index < index
          and stations[link.index].serves(station.reach, station.shape, link.footprint)
      }
  }
}

pub spec fn Station.has_its_links(self) -> Bool {
  if @work is :fetch(_) { return @links.size == 0 }
  @links.size == (if @mix.is_needed() { 2 } else { 1 })
    and @links[0].footprint == @work.footprint()
    and @links[0].oldest == @work.oldest_row()
    and (@links.size == 1
      or (@links[1].footprint == geometry.same_pixels and @links[1].oldest == 0))
    and not @work is :box_blur(0)
}

// The station keeps in step with a reader of this reach and shape, and has enough of a halo.
pub spec fn Station.serves(self, reach: Reach, shape: Shape, footprint: Reach) -> Bool {
  @reach.scale == reach.scale * footprint.scale
    and @reach.halo >= reach.halo * footprint.scale + footprint.halo
    and @reach.shift.includes(footprint.source_shift(reach.shift))
    and footprint.connects(shape, @shape)
}

// The stations keep all the rows and the margins that the first `count` of them read.
pub spec fn keep_enough(stations: [Station], count: Int) -> Bool {
  every index, station in stations {
    index >= count or every link in station.links {
      link.index < stations.size and stations[link.index].keeps_for(station.reach, link)
    }
  }
}

pub spec fn Station.keeps_for(self, reach: Reach, link: Link) -> Bool {
  @kept_rows >= @reach.lead() - (reach.lead() - batch_rows) * link.footprint.scale - link.oldest
    and @margin >= link.footprint.halo
}

pub fn Work.footprint(self) -> Reach {
  match self {
    :blur(taps) => Reach { scale: 1, halo: taps.radius }
    :box_blur(radius) => box.footprint(radius)
    :shrink(factor) => shrink.footprint(factor)
    :crop(area) => area.footprint()
    :fetch(_) | :unchanged => geometry.same_pixels
  }
}

// A wide blur reads only the newest rows, and a box blur also one that has just left its square.
pub fn Work.oldest_row(self) -> Int {
  halo = @footprint().halo
  match self {
    :blur(taps) if taps.is_wide() => halo
    :box_blur(_) => -halo - 1
    :crop(area) => area.top
    else => -halo
  }
}

// Says whether the work is done in loops over blocks that can also mix and prefetch.
fn Station.has_fast_loops(self) -> Bool {
  match @work {
    :blur(_) => true
    :box_blur(radius) => radius <= box_rows.max_narrow_radius
    :fetch(_) | :shrink(_) | :crop(_) | :unchanged => false
  }
}

// Returns the row to start from, for a tile that needs this station's rows from `top`.
pub fn Station.first_row(self, top: Position) -> Int {
  if @work is :blur(taps) and taps.is_wide() {
    max(top - taps.radius, 0) - taps.radius
  } else {
    top
  }
}
