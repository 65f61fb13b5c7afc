// Searches for the stored stages that take the least time within a limit.
//
// A full sweep misses no choice that fits, and a larger limit can only add to those. Changing one
// stage at a time wouldn't do, since that gets stuck on a stage which only just fits.
import ./budget { Budget }
import ./estimate
import ./geometry { Patch }
import ./graph { Stage, filter_count, is_well_formed, storable }
import ./pass { Pass }
import ./storage
import ./sweep { Candidate, Sweep }
import ./tiler

// A larger graph can have too many candidates, and the less promising ones are then dropped.
const max_unthinned_filters = 16

// How many times `flip_for_time` goes through the stages, at most.
const max_rounds = 8

// Returns how many candidates the sweep keeps track of. A graph without branches has no more of
// them than filters, so this leaves out none for 40 of those.
fn most_candidates(filters: Int) -> Int {
  if filters <= max_unthinned_filters { return 1 << filters }
  max((1 << 22) / filters / filters / filters, 4)
}

// A pass's time is found by the stages that it makes, and its room.
type KnownTimes = Map<(List<Size>, Int), F64>

data Search { stages: [Stage], needs: [Patch], budget: Budget }

// Returns the stages to store for the least time, given a choice of them that fits.
pub fn stored_stages(
  stages: [Stage],
  needs: [Patch],
  budget: Budget,
  fitting: [Bool],
) -> List<Bool> {
  proved require is_well_formed(stages)

  search = Search { stages, needs, budget }
  filters = filter_count(stages)
  var known = KnownTimes(), best = copy fitting

  // Where it takes stored stages to fit at all, thinning may drop every choice that does.
  if filters > max_unthinned_filters and best.has(true) {
    search.flip_for_time(edit best, edit known)
  }

  var best_time = search.total_time(best, F64.infinity(), edit known)

  // Storing all the stages up to some size is often good, as where small crops are far apart. It
  // leaves the sweep far less to try.
  magnitudes = stages.map(stage => stage.largest.sample_count().bit_width())
  for most in Set.of(magnitudes) {
    small = magnitudes.map(magnitude => magnitude <= most)
    time = search.total_time(small, best_time, edit known)
    if time < best_time { (best, best_time) = (small, time) }
  }

  if search.sweep_for_time(most_candidates(filters), best_time) is some(found) { best = found }
  if filters > max_unthinned_filters { search.flip_for_time(edit best, edit known) }
  best
}

// Returns the quickest choice that it finds, unless none beats `to_beat`. A candidate's cost is the
// time that its passes take.
fn Search.sweep_for_time(self, limit: Int, to_beat: F64) -> List<Bool>? {
  require @stages.size > 0
  proved require is_well_formed(@stages)

  var sweep = Sweep<F64>.new(@stages, max_stored_bytes: @budget.bytes, zero: 0.0, to_beat: to_beat)
  var branch_ends = List<Size>(), thinned = 0
  for index, stage in @stages {
    if stage.origin is :input(_) { continue }
    storing = estimate.of_storing(stage.largest, @budget.threads)

    // The newest have the shortest passes, and leave the others a time to beat.
    for candidate in reverse sweep.candidates() {
      sweep.extend(candidate, index, (stored_bytes, rival_time) => {
        start = candidate.cost + storing
        allowed = rival_time - start
        if allowed <= 0.0 { return none }
        time = @time_of(candidate.pass_for(@stages, index), @budget.bytes - stored_bytes, allowed)
        if time < allowed { start + time } else { none }
      })
    }

    branch_ends.retain(earlier => not stage.sources.has(earlier))
    branch_ends.push(index)
    if index < @stages.size - 1 and sweep.size() > max(limit, 2 * thinned) {
      @thin(edit sweep, branch_ends, limit / 2)
      thinned = sweep.size()
    }
  }

  sweep.winner()
}

// It's infinite if the pass doesn't fit. Here and below, a time that doesn't beat `to_beat` may be
// too high.
fn Search.time_of(self, made: Pass, room: Int, to_beat: F64) -> F64 {
  chosen = tiler.choose(made, @needs[made.stage], room, @budget.threads, @budget.tile, to_beat)
  chosen?.time else F64.infinity()
}

fn Search.total_time(self, is_stored: [Bool], to_beat: F64, edit known: KnownTimes) -> F64 {
  proved require is_well_formed(@stages)

  passes = pass.passes_for(@stages, is_stored)
  rooms = storage.stored_bytes(passes).map(stored => @budget.bytes - stored)
  if rooms.any(room => room < 0) { return F64.infinity() }
  var total = passes.sum(made => estimate.of_storing(made.largest, @budget.threads))
  for i, made in passes {
    key = (made.steps.map(step => step.stage), rooms[i])
    time = known.get(key) else @time_of(made, rooms[i], to_beat - total)
    total += time
    if total >= to_beat { return F64.infinity() }
    known[key] = time
  }

  total
}

// How a candidate stands partway through. `time` includes making each branch as far as the sweep
// has come, and `backlog` is the logarithm of how many steps that takes.
data Outlook { held: List<Size>, room: Int, backlog: Int, time: F64 }

fn Search.outlook(self, candidate: Candidate<F64>, branch_ends: [Size]) -> Outlook {
  proved require is_well_formed(@stages)

  room = @budget.bytes - candidate.held_bytes(@stages)
  var time = candidate.cost, steps = 0
  for end in branch_ends {
    if candidate.held.has(end) { continue }
    made = candidate.pass_for(@stages, end)
    time += @time_of(made, room, F64.infinity())
    steps += made.steps.size
  }

  Outlook { held: candidate.held, room, backlog: steps.bit_width(), time }
}

// One candidate beats another if it's no worse in time, room or backlog. This keeps the `count`
// that are beaten least often, and any others that aren't beaten at all.
fn Search.thin(self, edit sweep: Sweep<F64>, branch_ends: [Size], count: Int) {
  proved require is_well_formed(@stages)

  var ranked = sweep.candidates().map(candidate => @outlook(candidate, branch_ends))
  ranked.sort_by(own => (own.time, -own.room, own.backlog))
  defeats = List.filled_by(ranked.size, at => {
    own = ranked[at]
    (ranked[..at].count(other => other.room >= own.room and other.backlog <= own.backlog), at)
  })

  var kept = Set<List<Size>>()
  for place, (beaten, at) in defeats.sorted() {
    if place < count or beaten == 0 { kept.add(ranked[at].held) }
  }

  sweep.retain(held => kept.has(held))
}

// Changes its mind about one stage at a time, which wins back much of what thinning loses.
fn Search.flip_for_time(self, edit is_stored: [Bool], edit known: KnownTimes) {
  proved require is_well_formed(@stages)

  var best = @total_time(is_stored, F64.infinity(), edit known)
  for _ in 0..max_rounds {
    before = best
    for index in storable(@stages) {
      if @stages[index].largest.sample_count() > @budget.bytes { continue }
      is_stored[index] = not is_stored[index]
      time = @total_time(is_stored, best, edit known)
      if time < best { best = time } else { is_stored[index] = not is_stored[index] }
    }

    // Another round is worth its time only after a large gain.
    if best > 0.8 * before { return }
  }
}
