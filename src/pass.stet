// Divides a graph into passes. A pass makes one whole picture, a tile at a time, and recomputes for
// each tile all the stages that lie between that picture and the inputs or the stored stages.
import ./filter { Filter }
import ./geometry { Reach, Shape }
import ./graph { Stage }
import ./stream/pipeline { Pipeline }

// Where a step finds a source: among the inputs, among the stored stages, or in a tile buffer that
// holds this reach of it.
pub type Place = input(Size) | stored(Size) | buffer(Size, Reach)
pub data Source { shape: Shape, place: Place }

// The whole pictures that a pass can read. Stored ones are found by their stage's number.
pub data Pictures { inputs: [[u8]], stored: read Map<Size, List<u8>> }

pub fn Pictures.at(self, place: Place) -> [u8] {
  match place {
    :input(number) => @inputs[number]
    :stored(stage) => @stored.get(stage) else panic("a stage is kept until its last reader")
    :buffer(_, _) => panic("a buffer doesn't hold a whole picture")
  }
}

// One filter's work for a tile. The last step of a pass has no buffer, and writes to the picture.
pub data Step { filter: Filter, shape: Shape, reach: Reach, sources: List<Source>, buffer: Size? }

pub data Pass {
  stage: Size,
  shape: Shape,
  steps: List<Step>,
  buffer_count: Size,
  // The same steps, laid out for streaming, if they can be.
  pipeline: Pipeline?,
  // The stored stages that no later pass reads.
  releases: List<Size> = [],
}

// Returns a pass for each stage that's stored, and then one for the last stage, which is the
// output. There's none for an input.
pub fn passes_for(stages: [Stage], is_stored: [Bool]) -> List<Pass> {
  require is_stored.size == stages.size

  var passes = List<Pass>(), is_read_later = List.filled(stages.size, false)
  for index, stage in reverse stages {
    if stage.origin is :input(_) or not (is_stored[index] or index == stages.size - 1) { continue }
    var pass = pass_for(stages, is_stored, index)
    for source in pass.steps.flat_map(step => step.sources) {
      if source.place is :stored(stored) and not is_read_later[stored] {
        is_read_later[stored] = true
        pass.releases.push(stored)
      }
    }

    passes.push(pass)
  }

  passes.reverse()
  passes
}

// A stage that a pass makes for each tile.
data Member { index: Size, filter: Filter, reach: Reach }

// Works backward from the target to find each stage's halo. A stage's readers all come after it,
// so its reach is final by the time that it's visited.
fn members_of(stages: [Stage], is_stored: [Bool], target: Size) -> List<Member> {
  var members = List<Member>(), wanted = Map.of_pairs([(target, geometry.same_pixels)])
  for index in reverse 0..target + 1 {
    if wanted.is_empty() { break }
    reach = wanted.swap_remove(index) else continue
    :filtered(filter) = stages[index].origin else continue
    members.push(Member { index, filter, reach })
    needed = reach.through(filter.footprint())
    for source in stages[index].sources {
      if not is_stored[source] and stages[source].origin is :filtered(_) {
        wanted[source] = (wanted.get(source) else needed).merged(needed)
      }
    }
  }

  members.reverse()
  members
}

// Gives each step a buffer, and frees that for another as soon as its last reader has run.
fn pass_for(stages: [Stage], is_stored: [Bool], target: Size) -> Pass {
  members = members_of(stages, is_stored, target)
  var last_reader = Map<Size, Size>()
  for member in members {
    for source in stages[member.index].sources { last_reader[source] = member.index }
  }

  var steps = List<Step>(), held = Map<Size, Place>(), free = List<Size>(), buffer_count: Size = 0
  for member in members {
    stage = stages[member.index]
    sources = stage.sources.map(source => {
      place = match stages[source].origin {
        :input(number) => Place.input(number)
        :filtered(_) if is_stored[source] => :stored(source)
        :filtered(_) => held.get(source) else panic("a source is held until its last reader")
      }

      Source { shape: stages[source].shape, place }
    })

    var buffer: Size? = none
    if member.index != target {
      number = free.pop() else buffer_count
      buffer_count = max(buffer_count, number + 1)
      held[member.index] = :buffer(number, member.reach)
      buffer = number
    }

    // This comes after the step has its own buffer, since no filter can work in place.
    for source in stage.sources {
      if last_reader.get(source) != member.index { continue }
      if held.swap_remove(source) is some(:buffer(number, _)) { free.push(number) }
    }

    steps.push(Step {
      filter: member.filter,
      shape: stage.shape,
      reach: member.reach,
      sources,
      buffer,
    })
  }

  Pass {
    stage: target,
    shape: stages[target].shape,
    pipeline: Pipeline.of(steps),
    steps,
    buffer_count,
  }
}
