// A plan ties a graph's schedule to the pictures that it takes and makes.
import ./budget { Budget }
import ./geometry { Patch, Shape }
import ./graph { Graph, Node, takes_inputs }
import ./job { Job }
import ./needs
import ./pass
import ./planner
import ./problem { Problem, WrongSize }
import ./rectangle { Part, Rectangle }
import ./runner { Schedule }
import ./scope { Scope }
import ./step
import ./tiling { TileSize }

// If the output is itself an input, there's nothing to do but copy it.
type Work = passes(Schedule) | copy_input(Size)

// A plan holds no pixels, and can be run any number of times.
pub type Plan {
  inputs: List<Shape>,
  scope: Scope,
  work: Work,
  pub readonly shape: Shape,
  // No region can be wider or taller than this.
  pub readonly largest_region: Shape,
  // The most scratch that a run holds at once, over all of its threads.
  pub readonly scratch_bytes: Int,
}
  claim match @work {
    :passes(schedule) => schedule.bytes == @scratch_bytes
      and schedule.inputs == @inputs
      and schedule.passes.last()?.shape == @shape
      and @scope.output().origin is :filtered(_)
      and schedule.is_for(@scope.stages)
    :copy_input(number) =>
      @inputs.get(number) == @shape and @scope.output().origin == :input(number)
  }
  claim takes_inputs(@scope.stages, @inputs)
  claim @scope.output().shape == @shape and @scope.largest == @largest_region

// Plans how to make `output` within scratch_limit bytes, on at most this many threads. The planner
// chooses the tile's width and height, unless `tile` gives them. Given the width and height of
// the `largest_region`, the plan makes just regions up to that size, and may need less scratch.
pub fn Plan.new(
  graph: Graph,
  output: Node,
  scratch_limit: Int,
  threads: Int,
  tile: (Int, Int)? = none,
  largest_region: (Int, Int)? = none,
) -> Plan fails Problem {
  claim if succeeds {
    result.scratch_bytes <= scratch_limit and result.shape == output.shape
  }

  claim if succeeds { result.inputs == graph.inputs and result.keeps_to(threads) }

  claim if succeeds {
    (width, height) = largest_region else (output.shape.width, output.shape.height)
    result.largest_region.width == min(width, output.shape.width)
      and result.largest_region.height == min(height, output.shape.height)
      and result.largest_region.channels == output.shape.channels
  }

  // A call with nothing wrong in it can be refused only for its limit.
  spec is_tile_empty = tile is some((width, height)) and min(width, height) < 1
  spec is_region_empty = largest_region is some((width, height)) and min(width, height) < 1
  claim if threads < 1 or is_tile_empty or is_region_empty or not graph.knows(output) {
    fails
  } else {
    succeeds or (fails :does_not_fit(shortage) and shortage.allowed == scratch_limit)
  }

  claim terminates

  if threads < 1 { fail :no_threads }
  if tile is some((width, height)) and (width < 1 or height < 1) { fail :empty_tile }
  largest = cut_to(output.shape, largest_region)

  // No picture has room for a larger tile, or rows for more threads.
  budget = Budget {
    bytes: scratch_limit,
    threads: min(threads, geometry.max_side),
    tile: tile.map(((width, height)) => {
      TileSize { width: min(width, geometry.max_side), height: min(height, geometry.max_side) }
    }),
  }

  scope = Scope(graph, output, largest)
  schedule = planner.schedule(graph.inputs, scope.stages, scope.whole_needs, budget)
  Plan.of(scope, schedule)
}

internal fn Plan.of(take scope: Scope, take schedule: Schedule) -> Plan {
  proved require takes_inputs(scope.stages, schedule.inputs) and schedule.is_for(scope.stages)

  (inputs, scratch_bytes) = (schedule.inputs, schedule.bytes)
  output = scope.stages[scope.stages.size - 1]
  (shape, largest_region) = (output.shape, scope.largest)
  work = match output.origin {
    :input(number) => Work.copy_input(number)
    :filtered(_) => :passes(schedule)
  }

  Plan { inputs, scope, work, shape, largest_region, scratch_bytes }
}

fn cut_to(output: Shape, size: (Int, Int)?) -> Shape fails Problem {
  (width, height) = size else return output
  if width < 1 or height < 1 { fail :empty_region }
  Shape { ..output, width: min(width, output.width), height: min(height, output.height) }
}

spec fn Plan.keeps_to(self, threads: Int) -> Bool {
  :passes(schedule) = @work else return true
  every chosen in schedule.tilings { chosen.threads <= threads }
}

// Once a chain has been refused, it gets a plan exactly when it's allowed what the refusal asked
// for.
pub proof fn needed_is_the_least_limit(
  graph: Graph,
  output: Node,
  tile: (Int, Int)?,
  largest: (Int, Int)?,
  limit: Int,
  threads: Int,
  new_limit: Int,
  new_threads: Int,
) {
  require new_threads >= 1
  claim if Plan.new(graph, output, limit, threads, tile, largest) fails :does_not_fit(shortage) {
    shortage.needed > limit
  }

  claim if Plan.new(graph, output, limit, threads, tile, largest) fails :does_not_fit(shortage) {
    if Plan.new(graph, output, new_limit, new_threads, tile, largest) returns _ {
      new_limit >= shortage.needed
    }
  }

  claim if Plan.new(graph, output, limit, threads, tile, largest) fails :does_not_fit(shortage) {
    if Plan.new(graph, output, new_limit, new_threads, tile, largest) fails _ {
      new_limit < shortage.needed
    }
  }
}

// Returns the output's samples. It takes those of each of the graph's inputs, in order.
pub fn Plan.run(self, inputs: [[u8]]) -> List<u8> fails Problem {
  claim succeeds == @accepts(inputs)
  claim if succeeds { result.size == @shape.sample_count() }
  claim never panics
  claim terminates

  @check(inputs)
  var output = List.filled(@shape.sample_count(), u8(0))
  @run_into(inputs, edit output)
  output
}

// The same, but it overwrites a picture that the caller already has.
pub fn Plan.run_into(self, inputs: [[u8]], edit output: [u8]) fails Problem {
  claim succeeds == (@accepts(inputs) and output.size == @shape.sample_count())
  claim if fails { output == old output }
  claim never panics
  claim terminates

  @check(inputs)
  if output.size != @shape.sample_count() {
    fail :wrong_output_size(WrongSize { expected: @shape.sample_count(), given: output.size })
  }

  @make(Patch.whole(@shape), Job { inputs: :whole(inputs), needs: @scope.whole_needs }, edit output)
}

spec fn Plan.accepts(self, inputs: [[u8]]) -> Bool {
  @largest_region == @shape and inputs.size == @inputs.size and every i, shape in @inputs {
    inputs[i].size == shape.width * shape.height * shape.channels
  }
}

fn Plan.check(self, inputs: [[u8]]) fails Problem {
  claim succeeds == @accepts(inputs)

  if @largest_region != @shape { fail :region_too_large(@largest_region) }
  if inputs.size != @inputs.size {
    fail :wrong_input_count(WrongSize { expected: @inputs.size, given: inputs.size })
  }

  for i, shape in @inputs {
    invariant every done in 0..i { inputs[done].size == @inputs[done].sample_count() }

    if inputs[i].size != shape.sample_count() {
      fail :wrong_input_size(i, WrongSize { expected: shape.sample_count(), given: inputs[i].size })
    }
  }
}

// Returns the rectangle of each input that a region of the output needs, or none for an input that
// the output doesn't depend on.
pub fn Plan.needs(self, region: Rectangle) -> List<Rectangle?> fails Problem {
  claim succeeds == @can_make(region)
  claim if succeeds { result.size == @inputs.size }
  claim never panics
  claim terminates

  needed = @stage_needs(region)
  needs.of_inputs(@scope.stages, needed, @inputs.size).map(need => need.map(Rectangle.of))
}

// Returns the samples of a region of the output. It takes a part of each of the graph's inputs, in
// order, which has to cover what `needs` gives. The part of an input that needs none is ignored.
pub fn Plan.run_region(self, region: Rectangle, parts: [Part]) -> List<u8> fails Problem {
  claim succeeds == @accepts_parts(region, parts)
  claim if @needs(region) returns asked { succeeds == cover(parts, @inputs, asked) }
  claim if succeeds {
    result.size == region.width * region.height * @shape.channels
  }

  claim never panics
  claim terminates

  needed = @stage_needs(region)
  @check_parts(parts, needed)
  var output = List.filled(region.sample_count(@shape), u8(0))
  @make(region.patch(), Job { inputs: :parts(parts), needs: needed }, edit output)
  output
}

// The same, but it overwrites a picture of the region's size that the caller already has.
pub fn Plan.run_region_into(self, region: Rectangle, parts: [Part], edit output: [u8])
    fails Problem {
  claim succeeds
    == (@accepts_parts(region, parts)
      and output.size == region.width * region.height * @shape.channels)
  claim if fails { output == old output }
  claim never panics
  claim terminates

  needed = @stage_needs(region)
  @check_parts(parts, needed)
  expected = region.sample_count(@shape)
  if output.size != expected {
    fail :wrong_output_size(WrongSize { expected, given: output.size })
  }

  @make(region.patch(), Job { inputs: :parts(parts), needs: needed }, edit output)
}

fn Plan.make(self, region: Patch, job: Job, edit output: [u8]) {
  proved require job.suits(@scope.stages) and job.need(@scope.stages.size - 1, @shape) == region
  proved require output.size == @shape.cropped(region).sample_count()
  claim never panics
  claim terminates

  match @work {
    :passes(schedule) => {
      prove every made in schedule.passes { step.can_do(made.steps, job) } by {
        pass.suitable_job_can_be_done(made.steps, @scope.stages, job)
      }

      prove schedule.passes[schedule.passes.size - 1].need(job) == region
      schedule.run(job, edit output)
    }
    :copy_input(number) =>
      job.input(number, @shape, proof_only(region)).copy_to(region, edit output)
  }
}

spec fn Plan.can_make(self, region: Rectangle) -> Bool {
  1 <= region.width <= @largest_region.width
    and 1 <= region.height <= @largest_region.height
    and 0 <= region.left <= @shape.width - region.width
    and 0 <= region.top <= @shape.height - region.height
}

spec fn Plan.accepts_parts(self, region: Rectangle, parts: [Part]) -> Bool {
  @can_make(region) and @are_served(parts, @scope.needs(region.patch()))
}

// The same, by the rectangles that a caller is told.
spec fn cover(parts: [Part], inputs: [Shape], asked: [Rectangle?]) -> Bool {
  parts.size == inputs.size and every i, input in inputs {
    if asked.get(i) is some(some(need)) {
      need.is_inside(input) and parts[i].serves(input, need.patch())
    }
  }
}

spec fn Plan.are_served(self, parts: [Part], needed: [Patch]) -> Bool {
  require needed.size == @scope.stages.size

  parts.size == @inputs.size
    and every i, need in needs.of_inputs(@scope.stages, needed, @inputs.size) {
      if need is some(region) { parts[i].serves(@inputs[i], region) }
    }
}

fn Plan.stage_needs(self, region: Rectangle) -> List<Patch> fails Problem {
  claim succeeds == @can_make(region)

  if region.width < 1 or region.height < 1 { fail :empty_region }
  if not region.is_inside(@shape) { fail :region_outside(@shape) }
  if region.width > @largest_region.width or region.height > @largest_region.height {
    fail :region_too_large(@largest_region)
  }

  @scope.needs(region.patch())
}

fn Plan.check_parts(self, parts: [Part], needed: [Patch]) fails Problem {
  proved require needed.size == @scope.stages.size
  claim succeeds == @are_served(parts, needed)

  if parts.size != @inputs.size {
    fail :wrong_input_count(WrongSize { expected: @inputs.size, given: parts.size })
  }

  for i, need in needs.of_inputs(@scope.stages, needed, @inputs.size) {
    if need is some(region) { check_part(parts[i], i, @inputs[i], region) }
  }
}

fn check_part(part: Part, number: Size, input: Shape, need: Patch) fails Problem {
  claim succeeds == part.serves(input, need)

  if not part.rectangle.is_inside(input) { fail :part_outside(number, input) }
  if not part.rectangle.patch().covers(need) { fail :part_too_small(number, Rectangle.of(need)) }
  expected = part.rectangle.sample_count(input)
  if part.samples.size != expected {
    fail :wrong_input_size(number, WrongSize { expected, given: part.samples.size })
  }
}

// Prints each pass, and under it each filter with the halo that's made around a tile.
Plan is Shown {
  fn text(self) -> Text {
    var text = "{@scratch_bytes} bytes of scratch"
    :passes(schedule) = @work else return text
    for i, pass in schedule.passes {
      tiling = schedule.tilings[i]
      text.add("\n{if i == schedule.passes.size - 1 { "output" } else { "store" }} {pass.shape}")
      if pass.largest != pass.shape {
        text.add(", up to {pass.largest.width}x{pass.largest.height},")
      }

      text.add(
        " in {tiling.width}x{tiling.height} tiles on {tiling.threads.with_noun("thread", "threads")}"
      )
      text.add(match tiling.method {
        :buffered => ""
        :streamed => ", streamed"
        :by_channel => ", streamed by channel"
      })

      for step in pass.steps {
        halo = min(step.reach.halo, max(step.shape.width, step.shape.height))
        text.add("\n  {step.filter.title()} {step.shape}, halo {halo}")
      }
    }

    text
  }
}
