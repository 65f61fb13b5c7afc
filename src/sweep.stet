// The sweep that lean.stet and quick.stet both use to choose the stored stages. Its cost is bytes
// for one, and time for the other.
//
// It decides the stages in order. All that the later passes care about is which of the stored ones
// they still read, so of the candidates that leave the same ones, only the cheapest has to be kept.
// A chain without branches then has no more candidates than stages.
import ./graph { Stage, is_well_formed }
import ./pass { Pass }

// The stages that are stored so far, those of them that are still to be read, and the cost of their
// passes.
pub data Candidate<Cost: Plain> { stored: List<Size>, held: List<Size>, cost: Cost }

pub type Sweep<Cost: Plain> {
  stages: [Stage],
  max_stored_bytes: Int,
  to_beat: Cost,
  // Each candidate's stored stages and cost, by the stages that it holds.
  cheapest: Map<List<Size>, (List<Size>, Cost)>,
}

// Starts with one candidate, which stores nothing and costs `zero`.
pub fn Sweep.new(stages: [Stage], max_stored_bytes: Int, zero: Cost, to_beat: Cost) -> Sweep<Cost> {
  cheapest = Map.of_pairs([(List<Size>(), (List<Size>(), zero))])
  Sweep { stages, max_stored_bytes, to_beat, cheapest }
}

pub fn Sweep.size(self) -> Size { @cheapest.size }

// The oldest come first, and leave the most to be recomputed.
pub fn Sweep.candidates(self) -> List<Candidate<Cost>> {
  @cheapest.map((held, (stored, cost)) => Candidate { stored, held, cost })
}

// Keeps the candidates whose held stages pass the test. It's asked about the oldest first.
pub fn Sweep.retain(edit self, is_kept: fn(List<Size>) -> Bool) {
  @cheapest.retain((held, _) => is_kept(held))
}

// Adds a candidate that also has a pass for stage `index`. `cheaper_cost` gets the bytes that are
// stored during that pass and the cost to beat, and returns the new candidate's cost if it's lower.
pub fn Sweep.extend(
  edit self,
  candidate: Candidate<Cost>,
  index: Size,
  cheaper_cost: fn(Int, Cost) -> Cost?,
) {
  size = if index == @stages.size - 1 { 0 } else { @stages[index].largest.sample_count() }
  stored_bytes = size + candidate.held_bytes(@stages)
  if stored_bytes > @max_stored_bytes { return }
  held = still_read(@stages, candidate.held + [index])
  rival_cost = if @cheapest.get(held) is some((_, cost)) { cost } else { @to_beat }
  if cheaper_cost(stored_bytes, rival_cost) is some(cost) {
    @cheapest[held] = (candidate.stored + [index], cost)
  }
}

// Returns the cheapest way that was found to make the output, after which nothing else is read.
pub fn Sweep.winner(self) -> List<Bool>? {
  (stored, _) = try @cheapest.get([Size(@stages.size - 1)])
  marked(@stages, stored)
}

pub fn Candidate.held_bytes(self, stages: [Stage]) -> Int {
  @held.sum(index => Int(stages[index].largest.sample_count()))
}

pub fn Candidate.pass_for(self, stages: [Stage], target: Size) -> Pass {
  require target < stages.size, stages[target].origin is :filtered(_)
  proved require is_well_formed(stages)

  pass.pass_for(stages, marked(stages, @held), target)
}

fn marked(stages: [Stage], indexes: [Size]) -> List<Bool> {
  var is_marked = List.filled(stages.size, false)
  for index in indexes { is_marked[index] = true }
  is_marked
}

// Returns those of the stored stages that the output needs, other than through another of them.
fn still_read(stages: [Stage], stored: [Size]) -> List<Size> {
  is_stored = marked(stages, stored)
  var is_read = marked(stages, [stages.size - 1])
  for index, stage in reverse stages {
    if not is_read[index] or is_stored[index] { continue }
    for source in stage.sources { is_read[source] = true }
  }

  stored.filter(index => is_read[index])
}
