// Chooses a pass's tile size, thread count and method.
import ./estimate { Band }
import ./geometry { Patch, Side }
import ./memory
import ./pass { Pass }
import ./stream/ring { batch_rows }
import ./tiling { Method, TileSize, Tiling, band_height }

// Smaller tiles aren't tried unless they could be at least this much quicker.
const least_gain = 1.02

const buffered_only: [Method] = [:buffered]
const methods_for_gray: [Method] = [:streamed, :buffered]
const methods_for_color: [Method] = [:streamed, :by_channel, :buffered]

// `bytes` is the scratch of all the threads together.
pub data Choice { tiling: Tiling, bytes: Int, time: F64 }

pub spec fn Choice.is_counted(self, pass: Pass) -> Bool {
  memory.thread_bytes(pass, @tiling) returns _
    and @bytes == @tiling.threads * memory.thread_bytes(pass, @tiling)
}

// Returns the fewest bytes that the pass can run in, which takes one thread and the smallest tile.
pub fn least_bytes(pass: Pass, fixed: TileSize?) -> Int {
  claim every method in methods_for(pass) { result <= least_by(pass, fixed, method) }
  claim any method in methods_for(pass) { result == least_by(pass, fixed, method) }

  methods = methods_for(pass)
  var least = least_by(pass, fixed, methods[0])
  for method in methods[1..] { least = min(least, least_by(pass, fixed, method)) }
  least
}

fn least_by(pass: Pass, fixed: TileSize?, method: Method) -> Int {
  memory.thread_bytes(pass, smallest(pass, 1, fixed, method))
}

// The one that's usually quickest comes first.
fn methods_for(pass: Pass) -> [Method] {
  if pass.pipeline is none { return buffered_only }
  if pass.shape.channels == 1 { methods_for_gray } else { methods_for_color }
}

// Returns about the quickest tiling within `room` bytes, or none if none can fit. The sizes that it
// picks from don't depend on the room, so more room can't get a much slower one. It doesn't look
// for any that would take longer than `to_beat`, so if they all would, it returns any that fits.
pub fn choose(
  pass: Pass,
  need: Patch,
  room: Int,
  max_threads: Side,
  fixed: TileSize?,
  to_beat: F64 = F64.infinity(),
) -> Choice? {
  claim if result is some(choice) { choice.bytes <= room and choice.is_counted(pass) }
  claim if result is some(choice) { choice.tiling.threads <= max_threads }
  claim if least_bytes(pass, fixed) returns least { (result is not none) == (least <= room) }
  claim terminates

  fitting = try methods_for(pass).first_where(method => least_by(pass, fixed, method) <= room)
  var best = try rate(pass, need, smallest(pass, 1, fixed, fitting), room)
  most = fixed else TileSize { width: pass.largest.width, height: pass.largest.height }
  for method in methods_for(pass) {
    var threads: Int = min(max_threads, pass.largest.height)

    // Where memory is short, a few threads with large tiles can beat many with small ones.
    while threads > 0 {
      decreases threads

      time_to_beat = min(to_beat, best.time)
      largest = fitted(pass, most.width, most.height, threads, method)
      threads = threads * 3 / 4

      // No tile takes less work than the largest, and fewer threads would each have more.
      if not could_beat(Band.of(pass, need, largest), 0, time_to_beat) { break }
      found = if fixed is none {
        quickest_tiles(pass, need, room, largest, time_to_beat)
      } else {
        rate(pass, need, largest, room)
      }

      if found is some(choice) and choice.time < best.time { best = choice }
    }
  }

  best
}

// Says whether the band's tiles or smaller ones are worth trying, if they take at least `bytes`.
fn could_beat(band: Band, bytes: Int, time: F64) -> Bool {
  least_gain * band.least_time(bytes) < time
}

// Cuts a whole band into tiles that fit, and returns the quickest if they beat `to_beat`.
fn quickest_tiles(pass: Pass, need: Patch, room: Int, whole: Tiling, to_beat: F64) -> Choice? {
  claim if result is some(choice) { choice.bytes <= room and choice.is_counted(pass) }
  claim if result is some(choice) { choice.tiling.threads == whole.threads }

  share = room.floor_div(whole.threads)
  least = memory.thread_bytes(pass, Tiling { ..whole, width: 1, height: 1 })
  if least > share { return none }
  var best: Choice? = none, best_time = to_beat, widths = widths_for(whole)
  for height in heights_for(whole) {
    widest = Tiling { ..whole, width: widths.first() else break, height }
    if not could_beat(Band.of(pass, need, widest), least, best_time) { break }
    var at = too_wide(pass, widest, widths, share)
    while at < widths.size {
      tiling = Tiling { ..widest, width: widths[at] }
      band = Band.of(pass, need, tiling)
      if not could_beat(band, least, best_time) { break }
      bytes = memory.thread_bytes(pass, tiling)
      time = band.time(bytes)

      // Far from the best, it's enough to try each halving of the width.
      at += if time > least_gain * best_time { 3 } else { 1 }
      if time < best_time and bytes <= share {
        (best, best_time) = (Choice { tiling, bytes: tiling.threads * bytes, time }, time)
      }
    }

    // Those that were too narrow would be no better in a lower tile.
    widths.truncate(at)
  }

  best
}

// Returns how many of the widths take more than a thread's share of the room.
fn too_wide(pass: Pass, widest: Tiling, widths: [Side], share: Int) -> Size {
  if memory.thread_bytes(pass, widest) <= share { return 0 }
  widths.partition_point(width => memory.thread_bytes(pass, Tiling { ..widest, width }) > share)
}

// These cut the band into more and more strips.
fn widths_for(whole: Tiling) -> List<Side> {
  var widths: List<Side> = [whole.width], count = 1
  while count < whole.width {
    decreases whole.width - count

    count += 1 + count / 4
    widths.push(whole.width.ceil_div(count))
  }

  widths.dedup()
  widths
}

// A streamed tile's height costs no memory beyond its first batch of rows.
fn heights_for(whole: Tiling) -> List<Side> {
  var heights: List<Side> = [whole.height], height = whole.height
  while height > 1 {
    height = height.ceil_div(2)
    if whole.method is :buffered or height < batch_rows { heights.push(height) }
  }

  heights
}

fn smallest(pass: Pass, threads: Side, fixed: TileSize?, method: Method) -> Tiling {
  claim result.threads <= threads

  tile = fixed else TileSize { width: 1, height: 1 }
  fitted(pass, tile.width, tile.height, threads, method)
}

// Leaves out any threads that would get no rows, and any part of the tile that's outside a band.
fn fitted(pass: Pass, width: Int, height: Int, threads: Side, method: Method) -> Tiling {
  require width > 0, height > 0
  claim result.threads <= threads

  band = band_height(pass.largest.height, threads)
  Tiling {
    width: min(width, pass.largest.width),
    height: min(height, band),
    threads: pass.largest.height.ceil_div(band),
    method,
  }
}

// Returns none if the tiling doesn't fit.
fn rate(pass: Pass, need: Patch, tiling: Tiling, room: Int) -> Choice? {
  claim (result is not none) == (tiling.threads * memory.thread_bytes(pass, tiling) <= room)
  claim if result is some(choice) {
    choice.is_counted(pass) and choice.tiling == tiling and choice.bytes <= room
  }

  // This divides, since the total for large tiles on very many threads may not fit in an Int.
  thread_bytes = memory.thread_bytes(pass, tiling)
  if thread_bytes > room.floor_div(tiling.threads) { return none }
  Choice {
    tiling,
    bytes: tiling.threads * thread_bytes,
    time: Band.of(pass, need, tiling).time(thread_bytes),
  }
}
