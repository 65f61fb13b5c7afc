// Builds a graph and, beside it, the picture that the plain filters give for each of its nodes.
import random
import /src/graph { Graph, Node }
import ./plain { Picture }

pub data Made { node: Node, picture: Picture }

// The output is the last picture that was made.
pub data Chain { graph: Graph = Graph.new(), inputs: List<List<u8>> = [], made: List<Made> = [] }

pub fn Chain.output(self) -> read Made { @made[@made.size - 1] }

pub fn Chain.input_samples(self) -> List<[u8]> { @inputs.map(samples => samples[..]) }

pub fn Chain.add_input(edit self, take picture: Picture) {
  @inputs.push(picture.samples)
  @made.push(Made { node: @graph.input(picture.width, picture.height, picture.channels), picture })
}

// Returns a graph of this many filters, with branches, dead ends and sometimes more inputs.
pub fn any_chain(take first: Picture, filters: Int, seed: u64) -> Chain {
  var rng = random.new(seed), chain = Chain {}
  chain.add_input(first)
  for _ in 0..filters {
    back = if rng.below(4) == 0 { rng.below(chain.made.size) } else { 0 }
    chain.add_any_filter(chain.made[chain.made.size - 1 - back], edit rng)
  }

  chain
}

fn Chain.add_any_filter(edit self, source: Made, edit rng: random.Rng) {
  (node, picture) = (source.node, source.picture)
  sigma = F64(rng.below(25)) / 10.0
  weights = plain.gaussian_weights(sigma)
  (result, expected) = match rng.below(8) {
    0 | 1 => (@graph.blur(node, sigma), plain.blur(picture, weights))
    2 => {
      radius = rng.below(4)
      (@graph.box_blur(node, radius), plain.box_blur(picture, radius))
    }
    3 => {
      percent = rng.below(600)
      (@graph.sharpen(node, sigma, percent), plain.sharpen(picture, weights, percent))
    }
    4 => {
      factor = 1 + rng.below(3)
      (@graph.shrink(node, factor), plain.shrink(picture, factor))
    }
    else => {
      if rng.below(5) == 0 {
        @add_input(
          plain.noise(picture.width, picture.height, picture.channels, u64(rng.below(999)))
        )
      }

      partners = @made.filter(made => made.node.shape == node.shape)
      other = partners[rng.below(partners.size)]
      percent = rng.below(101)
      (@graph.blend(node, other.node, percent), plain.blend(picture, other.picture, percent))
    }
  }

  @made.push(Made { node: result, picture: expected })
}
