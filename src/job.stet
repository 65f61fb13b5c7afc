// What one run is given, and how much of each stage it makes.
import ./geometry { Region, Shape }
import ./rectangle { Part }
import ./view { View }

// A run has either all of each input, or a part of each and what its region needs of each stage.
pub type Job = whole([[u8]]) | region([Part], [Region])

pub spec fn Job.has_need(self, stage: Size, shape: Shape) -> Bool {
  :region(_, needs) = self else return true
  stage < needs.size and needs[stage].is_part_of(shape)
}

pub fn Job.need(self, stage: Size, shape: Shape) -> Region {
  match self {
    :whole(_) => Region.whole(shape)
    :region(_, needs) => needs[stage]
  }
}

pub spec fn Job.has_input(self, number: Size, shape: Shape) -> Bool {
  match self {
    :whole(inputs) => number < inputs.size and inputs[number].size == shape.sample_count()
    :region(parts, _) => number < parts.size and parts[number].is_part_of(shape)
  }
}

pub fn Job.input(self, number: Size, shape: Shape) -> View {
  match self {
    :whole(inputs) => View.whole(inputs[number], shape)
    :region(parts, _) => {
      View { samples: parts[number].samples, shape, region: parts[number].rectangle.region() }
    }
  }
}
