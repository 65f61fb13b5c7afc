// Why the stations stay in step.
part of progress

pub proof fn waiting_keeps_time(timing: Timing, own: Progress, station: Station, tick: Int) {
  require timing.has_reached(own, station, tick - 1),
    own.is_done() or own.due > tick * station.reach.scale
  claim timing.has_reached(own, station, tick)
}

pub proof fn ends_in_time(line: Pipeline, timing: Timing, last: Progress, tick: Int) {
  require timing.has_reached(last, line.stations[line.stations.size - 1], tick - 1),
    not last.is_done()
  claim tick <= timing.last_tick()
}

// When a station's batch is due, each of its sources has just made the last rows that it reads, and
// its ring still has the first.
pub proof fn sources_are_ready(
  line: Pipeline,
  timing: Timing,
  capacity: Capacity,
  index: Size,
  link: Link,
  own: Progress,
  source: Progress,
  tick: Int,
) {
  require index < line.stations.size, line.stations[index].links.has(link)
  require capacity.takes(timing.tile, line.shape())
  require line.stations[link.index].reach.scale <= timing.ticks_per_batch
  require timing.has_reached(own, line.stations[index], tick - 1)
  require own.due <= tick * line.stations[index].reach.scale, not own.is_done()
  require timing.has_reached(source, line.stations[link.index], tick)
  require source.ring.suits(line.stations[link.index], capacity)
  claim source.is_ready_for(own, link)

  spec (reader, maker) = (line.stations[index], line.stations[link.index])
  spec (scale, halo) = (link.footprint.scale, link.footprint.halo)
  spec made = source.region.rows
  pipeline.halos_cover_every_link(line, timing.tile, index, link)
  prove maker.keeps_for(reader.reach, link)
    and maker.serves(reader.reach, reader.shape, link.footprint)
  prove link.oldest <= halo
  prove source.ring.slots >= min(maker.kept_rows, made.size() + batch_rows)
  if own.is_wanted() or halo > 0 {
    prove own.y + batch_rows + halo > max(own.region.rows.start - halo, 0)
      and (scale == 1 or own.is_wanted())
    prove (own.y + batch_rows) * scale + halo > made.start

    // This is where the source is, unless it has finished.
    spec level = (own.y + batch_rows - reader.reach.halo) * scale + maker.reach.halo
    spec batches = (own.y - timing.origin(reader)) / batch_rows
    spec source_batches = (source.y - timing.origin(maker)) / batch_rows
    prove level == timing.origin(maker) + batch_rows * (batches + 1) * scale
    batches_keep_step(
      batches, source_batches, timing.ticks_per_batch, tick, reader.reach.scale, scale,
    )
    prove source.is_done() or source.y >= level
    prove source.y <= made.start or source.y <= level
    prove level >= (own.y + batch_rows) * scale + halo
    prove level - maker.kept_rows <= own.y * scale + link.oldest
  }
}

// A source that runs `factor` times as often has made that many batches for each of its reader's.
proof fn batches_keep_step(
  batches: Int,
  source_batches: Int,
  period: Int,
  tick: Int,
  scale: Int,
  factor: Int,
) {
  require scale >= 1, factor >= 1, scale * factor <= period
  require (tick - 1) * scale < (batches + 1) * period <= tick * scale
  claim if (source_batches + 1) * period > tick * scale * factor {
    source_batches >= (batches + 1) * factor
  }

  claim if source_batches * period <= tick * scale * factor {
    source_batches <= (batches + 1) * factor
  }

  prove (batches + 1) * factor * period
    <= tick * scale * factor
    < ((batches + 1) * factor + 1) * period
}
