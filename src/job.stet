// What one run is given, and how much of each stage it makes.
import ./geometry { Patch, Shape }
import ./graph { Stage }
import ./rectangle { Part }
import ./view { View }

// A run has either all of each input, or a part of each.
pub type Inputs = whole([[u8]]) | parts([Part])

// `needs` is what the run's region needs of each stage.
pub data Job { inputs: Inputs, needs: [Patch] }

pub spec fn Job.has_need(self, stage: Size, shape: Shape) -> Bool {
  stage < @needs.size and @needs[stage].is_part_of(shape)
}

pub fn Job.need(self, stage: Size, shape: Shape) -> Patch {
  proved require @has_need(stage, shape)
  claim result.is_part_of(shape)
  claim never panics

  @needs[stage]
}

pub spec fn Job.needs_all_of(self, stage: Size, shape: Shape, part: Patch) -> Bool {
  @has_need(stage, shape) and @need(stage, shape).covers(part)
}

pub spec fn Job.is_size_of(self, stage: Size, shape: Shape, size: Int) -> Bool {
  opaque

  @has_need(stage, shape) and size == shape.cropped(@need(stage, shape)).sample_count()
}

// The job was given at least this part of an input.
pub spec fn Job.has_input(self, number: Size, shape: Shape, part: Patch) -> Bool {
  match @inputs {
    :whole(inputs) => number < inputs.size
      and inputs[number].size == shape.sample_count()
      and Patch.whole(shape).covers(part)
    :parts(parts) => number < parts.size and parts[number].serves(shape, part)
  }
}

pub fn Job.input(self, number: Size, shape: Shape, part: ProofOnly<Patch>) -> View {
  proved require @has_input(number, shape, part)
  claim result.shape == shape and result.patch.covers(part) and result.is_sound()
  claim never panics

  match @inputs {
    :whole(inputs) => View.whole(inputs[number], shape)
    :parts(parts) => {
      View { samples: parts[number].samples, shape, patch: parts[number].rectangle.patch() }
    }
  }
}

// The job needs no more of any stage than was planned, and has or needs all that goes into that.
pub spec fn Job.suits(self, stages: [Stage]) -> Bool {
  every index, stage in stages {
    @has_need(index, stage.shape)
      and @need(index, stage.shape).fits_in(stage.largest)
      and match stage.origin {
        :input(number) => @has_input(number, stage.shape, @need(index, stage.shape))
        :filtered(filter) => every source in stage.sources {
          source < index
            and @needs_all_of(
              source,
              stages[source].shape,
              filter.footprint().patch(@need(index, stage.shape), stages[source].shape),
            )
        }
      }
  }
}
