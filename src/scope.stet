// Bounds how much of each stage a region can need, wherever in the output it is.
part proofs/scope

import ./geometry { Axis, Patch, Reach, Shape, Side, Span, max_side }
import ./graph { Graph, Node, Stage, are_all_read, is_well_formed, takes_inputs }
import ./needs { are_enough, are_least, edge_of, read_by }
import ./order
import ./problem { Problem }

// A reach from the output, over paths whose scales can differ. `reach` has the least of those, and
// a region's far end is multiplied by up to `most_scale`.
data Spread { reach: Reach = geometry.same_pixels, most_scale: Side = 1 }
  where reach.scale <= most_scale

fn Spread.through(self, footprint: Reach) -> Spread {
  Spread {
    reach: @reach.through(footprint),
    most_scale: min(@most_scale * footprint.scale, max_side),
  }
}

fn Spread.widened(self, other: Spread) -> Spread {
  Spread { reach: @reach.widened(other.reach), most_scale: max(@most_scale, other.most_scale) }
}

// Returns the most that a region of this size can need of a stage, of which the whole output needs
// `shape`. Two scales drift apart, so the worst place is at the output's far corner.
fn Spread.largest(self, region: Shape, output: Shape, shape: Shape) -> Shape {
  drift = @most_scale - @reach.scale
  width = @reach.extent(:across, region.width, shape.width) + drift * output.width
  height = @reach.extent(:down, region.height, shape.height) + drift * output.height
  Shape { ..shape, width: min(width, shape.width), height: min(height, shape.height) }
}

spec fn Spread.includes(self, other: Spread) -> Bool {
  @reach.scale <= other.reach.scale
    and @most_scale >= other.most_scale
    and @reach.halo >= other.reach.halo
    and @reach.shift.includes(other.reach.shift)
}

// Each stage's spread includes what comes to it through each of its readers.
spec fn are_spreads(spreads: [Spread], stages: [Stage]) -> Bool {
  spreads.size == stages.size and spreads.last() == Spread {} and every index, stage in stages {
    if stage.origin is :filtered(filter) {
      every source in stage.sources {
        source < index and spreads[source].includes(spreads[index].through(filter.footprint()))
      }
    }
  }
}

// The same, for the first `count` sources of one stage.
spec fn is_passed_on(spreads: [Spread?], stage: Stage, index: Int, count: Int) -> Bool {
  require 0 <= index < spreads.size

  own = spreads[index] else return false
  :filtered(filter) = stage.origin else return true
  every i, source in stage.sources {
    i >= count
      or (source < index
        and spreads[source] is some(spread)
        and spread.includes(own.through(filter.footprint())))
  }
}

// The stages that an output depends on, each narrowed for regions up to the size of `largest`.
pub type Scope {
  pub readonly stages: List<Stage>,
  pub readonly largest: Shape,
  // What the whole output needs of each stage. No region needs more.
  pub readonly whole_needs: List<Patch>,
  spreads: List<Spread>,
}
  claim is_well_formed(@stages) and are_all_read(@stages) and are_spreads(@spreads, @stages)
  claim are_enough(@whole_needs, @stages)
  claim if @largest == @stages[@stages.size - 1].shape {
    every index, stage in @stages { @whole_needs[index].fits_in(stage.largest) }
  }
  claim @whole_needs[@stages.size - 1] == Patch.whole(@stages[@stages.size - 1].shape)
  claim every index, stage in @stages {
    most = stage.shape.cropped(@whole_needs[index])
    stage.largest == @spreads[index].largest(@largest, @stages[@stages.size - 1].shape, most)
  }

pub spec fn Scope.output(self) -> Stage { @stages[@stages.size - 1] }

pub fn Scope.new(graph: Graph, output: Node, largest: Shape) -> Scope fails Problem {
  claim if graph.knows(output) { succeeds } else { fails :unknown_node }
  claim if succeeds {
    result.largest == largest
      and takes_inputs(result.stages, graph.inputs)
      and result.output().is_like(graph.stages[graph.index_of(output)])
  }

  claim terminates

  var stages = order.stages_of(graph, output)
  spec whole = stages
  spreads = spreads_of(stages)
  whole_needs = needs.of_stages(stages, Patch.whole(output.shape))
  for index, spread in spreads {
    most = stages[index].shape.cropped(whole_needs[index])
    stages[index].largest = spread.largest(largest, output.shape, most)
  }

  proof needs_are_bounded(whole, spreads, whole_needs, 0)
  prove every index, stage in stages {
    if largest == output.shape { whole_needs[index].fits_in(stage.largest) }
  }

  proof narrowing_keeps_the_graph(stages, whole, spreads, graph.inputs)
  Scope { stages, largest, whole_needs, spreads }
}

// Returns what a region needs of each stage.
pub fn Scope.needs(self, region: Patch) -> List<Patch> {
  proved require region.is_part_of(@output().shape), region.fits_in(@largest)
  claim are_enough(result, @stages)
    and are_least(result, @stages)
    and result[result.size - 1] == region
  claim every index, stage in @stages { result[index].fits_in(stage.largest) }
  claim never panics

  needed = needs.of_stages(@stages, region)
  proof needs_are_bounded(@stages, @spreads, needed, 0)
  proof needs_are_nested(@stages, @whole_needs, needed, 0)
  prove every index, stage in @stages { needed[index].fits_in(stage.largest) } by {
    bounded_need_fits(
      @spreads[index],
      region,
      needed[index],
      @largest,
      @output().shape,
      stage.shape.cropped(@whole_needs[index]),
    )
  }

  needed
}

fn spreads_of(stages: [Stage]) -> List<Spread> {
  proved require is_well_formed(stages) and are_all_read(stages)
  claim are_spreads(result, stages)

  var spreads = List<Spread?>.filled(stages.size, none)
  spreads[stages.size - 1] = Spread {}
  for index, stage in reverse stages {
    spread = spreads[index] else panic("a stage's readers come after it")
    :filtered(filter) = stage.origin else continue
    needed = spread.through(filter.footprint())
    for done, source in stage.sources {
      invariant spreads.size == stages.size and spreads[stages.size - 1] == Spread {}
      invariant every i in index + 1..stages.size {
        is_passed_on(spreads, stages[i], i, stages[i].sources.size)
      }

      invariant spreads[index] == spread and is_passed_on(spreads, stage, index, done)

      spreads[source] = (spreads[source] else needed).widened(needed)
    }
  }

  spreads.map(spread => spread else panic("each stage has been visited"))
}
