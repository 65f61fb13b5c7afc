// Chooses a pass's tile size, thread count and method.
import ./estimate { Band }
import ./geometry { Region, Side }
import ./memory { Method, Tiling }
import ./pass { Pass }

const buffered_only: [Method] = [:buffered]
const methods_for_gray: [Method] = [:streamed, :buffered]
const methods_for_color: [Method] = [:streamed, :by_channel, :buffered]

pub data TileSize { width: Side, height: Side }

// `bytes` is the scratch of all the threads together.
pub data Choice { tiling: Tiling, bytes: Int, time: F64 }

pub spec fn Choice.is_counted(self, pass: Pass) -> Bool {
  memory.thread_bytes(pass, @tiling) returns _
    and @bytes == @tiling.threads * memory.thread_bytes(pass, @tiling)
}

// Returns the fewest bytes that the pass can run in, which takes one thread and the smallest tile.
pub fn least_bytes(pass: Pass, fixed: TileSize?) -> Int {
  claim every method in methods_for(pass) { result <= least_by(pass, fixed, method) }
  claim any method in methods_for(pass) { result == least_by(pass, fixed, method) }

  methods = methods_for(pass)
  var least = least_by(pass, fixed, methods[0])
  for method in methods[1..] { least = min(least, least_by(pass, fixed, method)) }
  least
}

fn least_by(pass: Pass, fixed: TileSize?, method: Method) -> Int {
  memory.thread_bytes(pass, smallest(pass, 1, fixed, method))
}

// The one that's usually quickest comes first.
fn methods_for(pass: Pass) -> [Method] {
  if pass.pipeline is none { return buffered_only }
  if pass.shape.channels == 1 { methods_for_gray } else { methods_for_color }
}

// Returns the quickest tiling that's found within `room` bytes, or none if none can fit. Where
// memory is short, a few threads with large tiles can beat many with small ones.
pub fn choose(pass: Pass, need: Region, room: Int, max_threads: Side, fixed: TileSize?) -> Choice? {
  claim if result is some(choice) { choice.bytes <= room and choice.is_counted(pass) }
  claim if result is some(choice) { choice.tiling.threads <= max_threads }
  claim if least_bytes(pass, fixed) returns least { (result is not none) == (least <= room) }
  claim terminates

  var best: Choice? = none
  for done, method in methods_for(pass) {
    invariant (best is not none)
      == any tried in methods_for(pass)[..done] { least_by(pass, fixed, tried) <= room }

    if least_by(pass, fixed, method) > room { continue }
    var threads: Int = min(max_threads, pass.largest.height)
    while threads > 0 {
      decreases threads
      invariant threads > 0 or best is not none

      // No tile takes less work than a whole band in one, and fewer threads would each have more.
      time_to_beat = best?.time else F64.infinity()
      whole = fitted(pass, pass.largest.width, pass.largest.height, threads, method)
      if best is not none and Band.of(pass, need, whole).least_time(0) >= time_to_beat { break }
      if choose_tile(pass, need, room, threads, fixed, method) is some(choice) {
        if best is none or choice.time < time_to_beat { best = choice }

        // If the tile had room to double again, fewer threads would gain nothing.
        if choice.bytes <= room / 2 { break }
      }

      threads = threads * 3 / 4
    }
  }

  best
}

fn choose_tile(
  pass: Pass,
  need: Region,
  room: Int,
  threads: Side,
  fixed: TileSize?,
  method: Method,
) -> Choice? {
  claim if result is some(choice) { choice.bytes <= room and choice.is_counted(pass) }
  claim if result is some(choice) { choice.tiling.threads <= threads }
  claim if threads == 1 and least_by(pass, fixed, method) <= room { result is not none }

  start = try rate(pass, need, smallest(pass, threads, fixed, method), room)
  if fixed is not none { return start }
  if method is :buffered { return grow(pass, need, start, room) }
  best_strips(pass, need, room, threads, method) else grow(pass, need, start, room)
}

// A streamed tile's height costs next to no memory. So this cuts each band into more and more
// strips of its full height, until they fit and have stopped getting quicker.
fn best_strips(pass: Pass, need: Region, room: Int, threads: Side, method: Method) -> Choice? {
  claim if result is some(choice) { choice.bytes <= room and choice.is_counted(pass) }
  claim if result is some(choice) { choice.tiling.threads <= threads }

  var best: Choice? = none, count = 1
  while count <= pass.largest.width {
    decreases pass.largest.width - count

    tiling = fitted(pass, pass.largest.width.ceil_div(count), pass.largest.height, threads, method)
    count += 1 + count / 4
    choice = rate(pass, need, tiling, room) else continue
    time_to_beat = best?.time else F64.infinity()
    if choice.time > 1.02 * time_to_beat { break }
    if choice.time < time_to_beat { best = choice }
  }

  best
}

fn smallest(pass: Pass, threads: Side, fixed: TileSize?, method: Method) -> Tiling {
  claim result.threads <= threads and is_fitted(pass, result)

  tile = fixed else TileSize { width: 1, height: 1 }
  fitted(pass, tile.width, tile.height, threads, method)
}

// Doubles the tile's width or its height, whichever saves more, for as long as that fits and helps.
fn grow(pass: Pass, need: Region, start: Choice, room: Int) -> Choice {
  proved require start.bytes <= room and start.is_counted(pass) and is_fitted(pass, start.tiling)
  claim result.bytes <= room and result.is_counted(pass)
  claim result.tiling.threads <= start.tiling.threads

  var best = start
  loop {
    decreases (best.tiling.threads, 2 * geometry.max_side - best.tiling.width - best.tiling.height)
    invariant is_fitted(pass, best.tiling)

    now = best.tiling
    for (width, height) in [(2 * now.width, Int(now.height)), (Int(now.width), 2 * now.height)] {
      choice =
        rate(pass, need, fitted(pass, width, height, now.threads, now.method), room) else continue
      if choice.time < best.time { best = choice }
    }

    if best.tiling == now { return best }
  }
}

spec fn is_fitted(pass: Pass, tiling: Tiling) -> Bool {
  tiling.width <= pass.largest.width
    and tiling.height <= memory.band_height(pass.largest.height, tiling.threads)
}

// Leaves out any threads that would get no rows, and any part of the tile that's outside a band.
fn fitted(pass: Pass, width: Int, height: Int, threads: Side, method: Method) -> Tiling {
  require width > 0, height > 0
  claim result.threads <= threads and is_fitted(pass, result)

  band = memory.band_height(pass.largest.height, threads)
  Tiling {
    width: min(width, pass.largest.width),
    height: min(height, band),
    threads: pass.largest.height.ceil_div(band),
    method,
  }
}

// Returns none if the tiling doesn't fit.
fn rate(pass: Pass, need: Region, tiling: Tiling, room: Int) -> Choice? {
  claim (result is not none) == (tiling.threads * memory.thread_bytes(pass, tiling) <= room)
  claim if result is some(choice) {
    choice.is_counted(pass) and choice.tiling == tiling and choice.bytes <= room
  }

  // This divides, since the total for large tiles on very many threads may not fit in an Int.
  thread_bytes = memory.thread_bytes(pass, tiling)
  if thread_bytes > room.floor_div(tiling.threads) { return none }
  Choice {
    tiling,
    bytes: tiling.threads * thread_bytes,
    time: Band.of(pass, need, tiling).time(thread_bytes),
  }
}
