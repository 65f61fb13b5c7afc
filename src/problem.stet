// The reasons that a call can be refused.
import ./box
import ./gaussian
import ./geometry { Shape }
import ./mixing
import ./rectangle { Rectangle }
import ./shrink

pub table Setting | least: Int | most: Int {
  width           | 1          | geometry.max_side
  height          | 1          | geometry.max_side
  channels        | 1          | geometry.max_channels
  sigma           | 0          | gaussian.max_sigma
  radius          | 0          | box.max_radius
  sharpen_percent | 0          | mixing.max_strength
  factor          | 1          | shrink.max_factor
  blend_percent   | 0          | 100
}

// `needed` is the least limit for which the planner finds a plan.
pub data Shortage { needed: Int, allowed: Int }

pub data WrongSize { expected: Int, given: Int }

pub type Problem =
  | out_of_range(Setting)
  | unknown_node
  | shapes_differ(Shape, Shape)
  | empty_crop
  | crop_outside(Shape)
  | no_threads
  | empty_tile
  | does_not_fit(Shortage)
  | wrong_input_count(WrongSize)
  | wrong_input_size(Int, WrongSize)
  | wrong_output_size(WrongSize)
  | empty_region
  | region_outside(Shape)
  | region_too_large(Shape)
  | part_outside(Int, Shape)
  | part_too_small(Int, Rectangle)

Problem is Shown {
  fn text(self) -> Text {
    match self {
      :out_of_range(setting) => "{setting.name} has to be from {setting.least} to {setting.most}"
      :unknown_node => "a node is from another graph"
      :shapes_differ(first, second) => "can't blend a {first} picture with a {second} one"
      :empty_crop => "a crop has to be at least one pixel wide and high"
      :crop_outside(source) => "the crop isn't inside its {source} picture"
      :no_threads => "a plan needs at least one thread"
      :empty_tile => "a tile has to be at least one pixel wide and high"
      :does_not_fit(shortage) => {
        "the chain needs {shortage.needed} bytes of scratch, and the limit is {shortage.allowed}; "
          + "a run with only what it needs can be very slow"
      }
      :wrong_input_count(count) => "the plan takes {count.expected} inputs, not {count.given}"
      :wrong_input_size(i, size) => "input {i} has {size.given} samples, not {size.expected}"
      :wrong_output_size(size) => "the output has {size.given} samples, not {size.expected}"
      :empty_region => "a region has to be at least one pixel wide and high"
      :region_outside(output) => "the region isn't inside the {output} output"
      :region_too_large(largest) =>
        "the plan is for regions of up to {largest.width}x{largest.height}"
      :part_outside(i, input) => "the part of input {i} isn't inside its {input} picture"
      :part_too_small(i, needed) => "the part of input {i} doesn't cover {needed}, which is needed"
    }
  }
}
