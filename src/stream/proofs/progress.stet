// Why the stations stay in step.
part of progress

pub proof fn waiting_keeps_time(timing: Timing, own: Progress, station: Station, tick: Int) {
  require timing.has_reached(own, station, tick - 1),
    own.is_done() or own.due > tick * station.reach.scale
  claim timing.has_reached(own, station, tick)
}

pub proof fn ends_in_time(line: Pipeline, timing: Timing, last: Progress, tick: Int) {
  require timing.has_reached(last, line.stations[line.stations.size - 1], tick - 1),
    not last.is_done()
  claim tick <= timing.last_tick()
}

// When a station's batch is due, each of its sources has just made the last rows that it reads, and
// its ring still has the first.
proof fn rows_are_ready(
  line: Pipeline,
  timing: Timing,
  capacity: Capacity,
  index: Size,
  link: Link,
  own: Progress,
  source: Progress,
  tick: Int,
) {
  require index < line.stations.size, line.stations[index].links.has(link)
  require capacity.takes(timing.tile, line.shape()), line.has_parts(timing.tile, timing.job)
  require line.stations[link.index].reach.scale <= timing.ticks_per_batch
  require timing.has_reached(own, line.stations[index], tick - 1)
  require own.due <= tick * line.stations[index].reach.scale, not own.is_done()
  require timing.has_reached(source, line.stations[link.index], tick)
  require source.ring.suits(line.stations[link.index], capacity)
  claim source.is_ready_for(own, link)

  spec (reader, maker) = (line.stations[index], line.stations[link.index])
  spec (scale, halo, lead) = (link.footprint.scale, link.footprint.halo, link.footprint.lead())
  spec made = source.patch.rows
  prove maker.covers(reader, link, timing.tile, timing.job)
  prove maker.keeps_for(reader.reach, link)
    and maker.serves(reader.reach, reader.shape, link.footprint)
  prove link.oldest <= lead
  prove maker.reach.lead() >= reader.reach.lead() * scale + lead
  prove source.ring.slots >= min(maker.kept_rows, made.size() + batch_rows)
  if own.is_wanted() or halo > 0 {
    prove own.y + batch_rows + halo > max(own.patch.rows.start - halo, 0)
      and (scale == 1 or own.is_wanted())
    prove (own.y + batch_rows) * scale + lead > made.start

    // This is where the source is, unless it has finished.
    spec level = (own.y + batch_rows - reader.reach.lead()) * scale + maker.reach.lead()
    spec batches = (own.y - timing.origin(reader)) / batch_rows
    spec source_batches = (source.y - timing.origin(maker)) / batch_rows
    prove level == timing.origin(maker) + batch_rows * (batches + 1) * scale
    batches_keep_step(
      batches, source_batches, timing.ticks_per_batch, tick, reader.reach.scale, scale,
    )
    prove source.is_done() or source.y >= level
    prove source.y <= made.start or source.y <= level
    prove level >= (own.y + batch_rows) * scale + lead
    prove level - maker.kept_rows <= own.y * scale + link.oldest
  }
}

// A source that runs `factor` times as often has made that many batches for each of its reader's.
proof fn batches_keep_step(
  batches: Int,
  source_batches: Int,
  period: Int,
  tick: Int,
  scale: Int,
  factor: Int,
) {
  require scale >= 1, factor >= 1, scale * factor <= period
  require (tick - 1) * scale < (batches + 1) * period <= tick * scale
  claim if (source_batches + 1) * period > tick * scale * factor {
    source_batches >= (batches + 1) * factor
  }

  claim if source_batches * period <= tick * scale * factor {
    source_batches <= (batches + 1) * factor
  }
}

pub proof fn due_batch_is_ready(
  line: Pipeline,
  timing: Timing,
  capacity: Capacity,
  all: [Progress],
  index: Size,
  tick: Int,
) {
  require index < all.size, timing.have_reached(all, line.stations, tick, index)
  require capacity.takes(timing.tile, line.shape()), line.has_parts(timing.tile, timing.job)
  require every station in line.stations { station.reach.scale <= timing.ticks_per_batch }
  require every i, own in all { own.ring.suits(line.stations[i], capacity) }
  require all[index].due <= tick * line.stations[index].reach.scale, not all[index].is_done()
  claim can_make_batch(all, line.stations, capacity, index)
  claim timing.tile.rows.start * line.stations[index].reach.scale <= geometry.max_side
  claim if index == all.size - 1 { all[index].patch == timing.tile }

  prove every i, own in all {
    own.is_placed(line.stations[i], capacity)
      and own.patch == line.stations[i].patch(timing.tile, timing.job)
  } by {
    part_is_placed(
      timing,
      capacity,
      line.shape(),
      own,
      line.stations[i],
      if i < index { tick } else { tick - 1 },
    )
  }

  prove every link in line.stations[index].links {
    link.index < index
      and all[link.index].is_ready_for(all[index], link)
      and all[link.index].has_columns_for(all[index], link)
  } by {
    rows_are_ready(line, timing, capacity, index, link, all[index], all[link.index], tick)
    prove line.stations[link.index].covers(line.stations[index], link, timing.tile, timing.job)
    columns_are_ready(
      line.stations[index],
      line.stations[link.index],
      link,
      capacity,
      all[index],
      all[link.index],
    )
  }
}

proof fn part_is_placed(
  timing: Timing,
  capacity: Capacity,
  shape: Shape,
  own: Progress,
  station: Station,
  tick: Int,
) {
  require timing.has_reached(own, station, tick), own.ring.suits(station, capacity)
  require capacity.takes(timing.tile, shape), station.has_part(timing.tile, timing.job)
  claim own.is_placed(station, capacity) and own.patch == station.patch(timing.tile, timing.job)
}

proof fn columns_are_ready(
  reader: Station,
  maker: Station,
  link: Link,
  capacity: Capacity,
  own: Progress,
  source: Progress,
) {
  require own.is_placed(reader, capacity), source.is_placed(maker, capacity)
  require maker.serves(reader.reach, reader.shape, link.footprint),
    maker.keeps_for(reader.reach, link)
  require source.patch.covers(link.footprint.patch(own.patch, maker.shape))
  claim source.has_columns_for(own, link)
}

// Room for the widest tile is room for any.
pub proof fn needs_grow_with_width(station: Station, width: Position, widest: Position) {
  require width <= widest
  claim station.state_size(width) <= station.state_size(widest)
  claim station.line_size(width) <= station.line_size(widest)
  claim if station.work is :box_blur(radius) {
    box_rows.sums_size(radius, width) <= box_rows.sums_size(radius, widest)
  }
}
