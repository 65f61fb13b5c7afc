// Bounds how much of each stage a region can need, wherever in the output it is.
import ./geometry { Position, Reach, Shape, Side, max_side }
import ./graph { Stage }

// It's like a Reach from the output, but the paths to a stage can have different scales. A region's
// start is multiplied by the least of them, and its end by the most.
data Spread { least_scale: Side, most_scale: Side, halo: Position } where least_scale <= most_scale

const same_pixels = Spread { least_scale: 1, most_scale: 1, halo: 0 }

fn Spread.through(self, footprint: Reach) -> Spread {
  Spread {
    least_scale: min(@least_scale * footprint.scale, max_side),
    most_scale: min(@most_scale * footprint.scale, max_side),
    halo: min(@halo * footprint.scale + footprint.halo, max_side),
  }
}

fn Spread.merged(self, other: Spread) -> Spread {
  Spread {
    least_scale: min(@least_scale, other.least_scale),
    most_scale: max(@most_scale, other.most_scale),
    halo: max(@halo, other.halo),
  }
}

// Returns the longest span that a region of this length can need. Two scales drift apart, so the
// worst place is at the output's far end.
fn Spread.extent(self, length: Side, output_side: Side, side: Side) -> Side {
  drift = output_side * (@most_scale - @least_scale)
  min(length * @least_scale + drift + 2 * @halo, side)
}

// Sets each stage's `largest`, for regions of the output up to this size.
pub fn narrowed(take stages: List<Stage>, largest: Shape) -> List<Stage> {
  output = stages[stages.size - 1].shape
  if largest == output { return stages }
  for index, spread in spreads_of(stages) {
    shape = stages[index].shape
    stages[index].largest = Shape {
      ..shape,
      width: spread.extent(largest.width, output.width, shape.width),
      height: spread.extent(largest.height, output.height, shape.height),
    }
  }

  stages
}

fn spreads_of(stages: [Stage]) -> List<Spread> {
  var spreads = List<Spread?>.filled(stages.size, none)
  spreads[stages.size - 1] = same_pixels
  for index, stage in reverse stages {
    spread = spreads[index] else panic("a stage's readers come after it")
    :filtered(filter) = stage.origin else continue
    needed = spread.through(filter.footprint())
    for source in stage.sources {
      spreads[source] = (spreads[source] else needed).merged(needed)
    }
  }

  spreads.map(spread => spread else panic("each stage has been visited"))
}
