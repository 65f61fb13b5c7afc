// Builds a graph and, beside it, the picture that the plain filters give for each of its nodes.
import random
import /src/graph { Graph, Node }
import /src/rectangle { Rectangle }
import ./plain { Picture }

// A pixel is made from a block of each source that's `factor` wide, and `halo` more around that. A
// crop moves the block by `left` and `top`.
pub data Made {
  node: Node,
  picture: Picture,
  sources: List<Node> = [],
  factor: Int = 1,
  halo: Int = 0,
  left: Int = 0,
  top: Int = 0,
}

// The output is the last picture that was made.
pub data Chain { graph: Graph = Graph.new(), inputs: List<List<u8>> = [], made: List<Made> = [] }

pub fn Chain.output(self) -> read Made { @made[@made.size - 1] }

pub fn Chain.input_samples(self) -> List<[u8]> { @inputs.map(samples => samples[..]) }

pub fn Chain.add_input(edit self, take picture: Picture) {
  @inputs.push(picture.samples)
  @made.push(Made { node: @graph.input(picture.width, picture.height, picture.channels), picture })
}

// A setting is drawn up to one of its ceilings.
pub data Ceilings { sigma_tenths: [Int], radius: [Int], strength: [Int], factor: [Int] }

pub const light = Ceilings { sigma_tenths: [24], radius: [3], strength: [599], factor: [3] }

// The streamed filters take other paths between one of these and the next. The last is the limit.
pub const every_path = Ceilings {
  sigma_tenths: [4, 13, 40, 160],
  radius: [3, 8, 26, 30, 100, 1023],
  strength: [599, 12_699, 25_500],
  factor: [4, 4, 4, 7, 7, 40, 2048],
}

fn up_to(ceilings: [Int], edit rng: random.Rng, least: Int = 0) -> Int {
  ceiling = ceilings[rng.below(ceilings.size)]
  least + rng.below(ceiling + 1 - least)
}

// Returns a graph of this many filters, with branches, dead ends and sometimes more inputs.
pub fn any_chain(
  take first: Picture,
  filters: Int,
  seed: u64,
  ceilings: Ceilings = light,
) -> Chain {
  var rng = random.new(seed), chain = Chain {}
  chain.add_input(first)
  for _ in 0..filters {
    back = if rng.below(4) == 0 { rng.below(chain.made.size) } else { 0 }
    chain.add_any_filter(chain.made[chain.made.size - 1 - back], ceilings, edit rng)
  }

  chain
}

// Returns a graph that blends two shrinks of one stage, by factors that happen to give one size.
pub fn two_scale_chain(seed: u64) -> Chain {
  var rng = random.new(seed), chain = Chain {}
  factor = 4 + rng.below(5)
  sides = List.filled_by(2, _ => factor * (2 + rng.below(factor - 2)) - rng.below(2))
  chain.add_input(plain.noise(sides[0], sides[1], 1 + rng.below(2), seed))
  chain.add_unshrinking(1 + rng.below(2), edit rng)
  source = copy chain.output()
  branches = [factor, factor + 1].map(own => {
    node = chain.graph.shrink(source.node, own)
    picture = plain.shrink(source.picture, own)
    chain.made.push(Made { node, picture, sources: [source.node], factor: own })
    chain.add_unshrinking(rng.below(2), edit rng)
    copy chain.output()
  })

  chain.add_blend(branches[0], branches[1])
  chain.add_unshrinking(rng.below(2), edit rng)
  chain
}

// Returns a graph with crops among its filters. It also cuts any two of its pictures to one size
// and blends them, so a stage can be read at several places and scales.
pub fn cropping_chain(
  take first: Picture,
  steps: Int,
  seed: u64,
  ceilings: Ceilings = light,
) -> Chain {
  var rng = random.new(seed), chain = Chain {}
  chain.add_input(first)
  for _ in 0..steps {
    latest = copy chain.output()
    match rng.below(6) {
      0 => chain.add_crop(latest, most_of([latest.picture], edit rng), edit rng)
      1 | 2 => chain.add_blend_of_crops(latest, chain.made[rng.below(chain.made.size)], edit rng)
      else => chain.add_any_filter(latest, ceilings, edit rng)
    }
  }

  chain
}

// Returns a size that's at least half of the largest that fits in all of the pictures.
fn most_of(pictures: [Picture], edit rng: random.Rng) -> (Int, Int) {
  var width = pictures[0].width, height = pictures[0].height
  for picture in pictures {
    (width, height) = (min(width, picture.width), min(height, picture.height))
  }

  width -= rng.below(width / 2 + 1)
  (width, height - rng.below(height / 2 + 1))
}

fn Chain.add_crop(edit self, source: Made, size: (Int, Int), edit rng: random.Rng) {
  (width, height) = size
  left = rng.below(source.picture.width - width + 1)
  top = rng.below(source.picture.height - height + 1)
  node = @graph.crop(source.node, Rectangle(left, top, width, height))
  picture = plain.crop(source.picture, left, top, width, height)
  @made.push(Made { node, picture, sources: [source.node], left, top })
}

fn Chain.add_blend_of_crops(edit self, first: Made, second: Made, edit rng: random.Rng) {
  size = most_of([first.picture, second.picture], edit rng)
  branches = [first, second].map(source => {
    @add_crop(source, size, edit rng)
    @add_unshrinking(rng.below(2), edit rng)
    copy @output()
  })

  @add_blend(branches[0], branches[1])
}

fn Chain.add_blend(edit self, first: Made, second: Made) {
  @made.push(Made {
    node: @graph.blend(first.node, second.node, 40),
    picture: plain.blend(first.picture, second.picture, 40),
    sources: [first.node, second.node],
  })
}

fn Chain.add_unshrinking(edit self, filters: Int, edit rng: random.Rng) {
  ceilings = Ceilings { sigma_tenths: [6], radius: [1], strength: [599], factor: [1] }
  for _ in 0..filters { @add_any_filter(@output(), ceilings, edit rng) }
}

fn Chain.add_any_filter(edit self, source: Made, ceilings: Ceilings, edit rng: random.Rng) {
  (node, picture) = (source.node, source.picture)
  sigma = F64(up_to(ceilings.sigma_tenths, edit rng)) / 10.0
  weights = plain.gaussian_weights(sigma)
  var sources: List<Node> = [node], factor = 1, halo = 0
  (result, expected) = match rng.below(8) {
    0 | 1 => {
      halo = farthest(weights)
      (@graph.blur(node, sigma), plain.blur(picture, weights))
    }
    2 => {
      halo = up_to(ceilings.radius, edit rng)
      (@graph.box_blur(node, halo), plain.box_blur(picture, halo))
    }
    3 => {
      halo = farthest(weights)
      percent = up_to(ceilings.strength, edit rng)
      (@graph.sharpen(node, sigma, percent), plain.sharpen(picture, weights, percent))
    }
    4 => {
      factor = up_to(ceilings.factor, edit rng, least: 1)
      (@graph.shrink(node, factor), plain.shrink(picture, factor))
    }
    else => {
      if rng.below(5) == 0 {
        @add_input(
          plain.noise(picture.width, picture.height, picture.channels, u64(rng.below(999)))
        )
      }

      partners = @made.filter(made => made.node.shape == node.shape)
      other = partners[rng.below(partners.size)]
      sources.push(other.node)
      percent = rng.below(101)
      (@graph.blend(node, other.node, percent), plain.blend(picture, other.picture, percent))
    }
  }

  @made.push(Made { node: result, picture: expected, sources, factor, halo })
}

fn farthest(weights: [u16]) -> Int {
  weights.find_last_where(weight => weight > 0) else panic("the weights add up to 256")
}
