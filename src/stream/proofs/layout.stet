// Why a smaller tile's rings and lines take no more room than a larger one's.
part of pipeline

pub proof fn rings_fit(pipeline: Pipeline, capacity: Capacity) {
  claim pipeline.stations.sum(station => Int(station.ring(capacity).end)) <= max_ring_bytes

  rings_grow(pipeline, capacity, largest_capacity)
}

pub proof fn rings_grow(pipeline: Pipeline, capacity: Capacity, larger: Capacity) {
  require larger.includes(capacity)
  claim every station in pipeline.stations {
    station.ring(capacity).end <= station.ring(larger).end
  } by {
    ring_grows(station, capacity, larger)
  }
}

// No part of a ring is smaller for a larger tile.
proof fn ring_grows(station: Station, capacity: Capacity, larger: Capacity) {
  require larger.includes(capacity)
  claim station.ring(capacity).end <= station.ring(larger).end

  spec (small, large) = (station.ring(capacity), station.ring(larger))
  prove station.widest(capacity) <= station.widest(larger)
  prove small.state_size <= large.state_size
  prove small.slots <= large.slots
  prove small.pitch <= large.pitch
  prove small.slots * small.pitch <= large.slots * large.pitch
  prove capacity.planes * small.state_size <= larger.planes * large.state_size
  prove capacity.planes * (small.slots * small.pitch) <= larger.planes * (large.slots * large.pitch)
}

pub proof fn lines_grow(pipeline: Pipeline, capacity: Capacity, larger: Capacity) {
  require larger.includes(capacity)
  claim pipeline.line_sizes(capacity).bytes <= pipeline.line_sizes(larger).bytes
  claim pipeline.line_sizes(capacity).sums <= pipeline.line_sizes(larger).sums

  prove every station in pipeline.stations {
    station.line_size(station.widest(capacity)) <= station.line_size(station.widest(larger))
      and station.sums_size(station.widest(capacity), pipeline.stations)
        <= station.sums_size(station.widest(larger), pipeline.stations)
  }
}
