// Compares every method with the plain filters, and streamed tiles with buffered ones on pictures
// too large for those. test/built.sh runs this as an optimized build, on real threads. Given two
// seeds, it tries the random graphs from one up to the other, and otherwise the extreme pictures.
import random
import ./chains
import ./plain { Picture }
import ./tilings
import /src/by_hand { Handmade }
import /src/geometry { Shape }
import /src/graph { Graph, Node }
import /src/rectangle { Rectangle }
import /src/tiling { Method, Tiling }

fn any_node(edit graph: Graph, nodes: [Node], edit rng: random.Rng) -> Node {
  back = if rng.below(4) == 0 { rng.below(nodes.size) } else { 0 }
  source = nodes[nodes.size - 1 - back]
  sigma = F64(rng.below([14, 40, 161][rng.below(3)])) / 10.0
  match rng.below(8) {
    0 | 1 => graph.blur(source, sigma)
    2 | 3 => graph.box_blur(source, rng.below([5, 30, 100][rng.below(3)]))
    4 => graph.sharpen(source, sigma, rng.below([300, 25_501][rng.below(2)]))
    5 => graph.shrink(source, 1 + rng.below(6))
    else => {
      percent = rng.below(101)
      partners = nodes.filter(node => node.shape == source.shape)
      var pair: List<Node> = [source]
      pair.insert(rng.below(2), partners[rng.below(partners.size)])
      graph.blend(pair[0], pair[1], percent)
    }
  }
}

fn output_of(graph: Graph, output: Node, tiling: Tiling, samples: [u8]) -> List<u8> {
  var pixels = List.filled(output.shape.sample_count(), u8(77))
  made = Handmade(graph, output, output.shape, _ => false, _ => tiling)
  made.plan.run_into([samples], edit pixels)
  pixels
}

fn methods_agree(
  graph: Graph,
  output: Node,
  samples: [u8],
  tiling_for: fn(Shape) -> Tiling,
) -> Bool {
  shape = output.shape
  expected = output_of(
    graph,
    output,
    Tiling { width: shape.width, height: shape.height, threads: 1 },
    samples,
  )
  [Method.streamed, :by_channel].all(method => {
    output_of(graph, output, Tiling { ..tiling_for(shape), method }, samples) == expected
  })
}

fn any_graph_agrees(seed: u64) -> Bool {
  var rng = random.new(seed)
  photo = plain.noise(1 + rng.below(700), 1 + rng.below(400), 1 + rng.below(4), seed)
  var graph = Graph.new()
  var nodes: List<Node> = [graph.input(photo.width, photo.height, photo.channels)]
  for _ in 0..1 + rng.below(10) { nodes.push(any_node(edit graph, nodes, edit rng)) }
  methods_agree(graph, nodes[nodes.size - 1], photo.samples, shape => Tiling {
    width: 1 + shape.width / 8 + rng.below(shape.width),
    height: 1 + shape.height / 8 + rng.below(shape.height),
    threads: 1 + rng.below(5),
  })
}

fn any_chain_is_plain(seed: u64) -> Bool {
  var rng = random.new(seed)
  photo = plain.noise(1 + rng.below(330), 1 + rng.below(130), 1 + rng.below(4), seed)
  chain = chains.any_chain(photo, 1 + rng.below(8), seed, chains.every_path)
  for _ in 0..4 {
    if not tilings.gives_plain_pixels(chain, tilings.any_plan(chain, edit rng).plan) {
      return false
    }
  }

  tilings.gives_any_regions(chain, edit rng)
    and tilings.gives_any_regions(chains.two_scale_chain(seed), edit rng)
}

fn any_cropping_is_plain(seed: u64) -> Bool {
  var rng = random.new(seed)
  photo = plain.noise(1 + rng.below(260), 1 + rng.below(100), 1 + rng.below(4), seed)
  chain = chains.cropping_chain(photo, 1 + rng.below(6), seed, chains.every_path)
  tilings.gives_plain_pixels(chain, tilings.any_plan(chain, edit rng).plan)
    and tilings.gives_any_regions(chain, edit rng)
}

// Tries each filter at the ends of its range, with the whole picture as one tile.
fn extremes_agree(photo: Picture) -> Bool {
  var graph = Graph.new()
  source = graph.input(photo.width, photo.height, photo.channels)
  soft = graph.box_blur(source, 1)
  (width, height) = (photo.width.ceil_div(3), photo.height.ceil_div(3))
  near = graph.crop(soft, Rectangle(0, 0, width, height))
  far = graph.crop(soft, Rectangle(photo.width - width, photo.height - height, width, height))
  outputs = [
    graph.blend(near, far, 50),
    graph.blur(source, 0.5),
    graph.sharpen(source, 16.0, 25_500),
    graph.box_blur(source, 1),
    graph.box_blur(source, 26),
    graph.box_blur(source, 1023),
    graph.shrink(source, 2),
    graph.shrink(source, 3),
    graph.shrink(source, 2048),
  ]
  outputs.all(output => {
    methods_agree(graph, output, photo.samples, shape => Tiling {
      width: shape.width,
      height: shape.height,
      threads: 1,
    })
  })
}

fn main() -> u8 {
  seeds = Env.args().map(arg => arg.to_int() else panic("a seed is a number"))
  if seeds is [first, end] { try_graphs(first, end) } else { try_extremes() }
}

fn try_graphs(first: Int, end: Int) -> u8 {
  for seed in first..end {
    if not any_graph_agrees(u64(seed))
        or not any_chain_is_plain(u64(seed))
        or not any_cropping_is_plain(u64(seed)) {
      Log.line("graph {seed} has wrong pixels")
      return 1
    }
  }

  0
}

fn try_extremes() -> u8 {
  white = Picture {
    width: 2100,
    height: 2100,
    channels: 1,
    samples: List.filled(2100 * 2100, u8(255)),
  }

  for photo in [
    white,
    plain.noise(geometry.max_side, 1, 1, 1),
    plain.noise(1, geometry.max_side, 1, 1),
  ] {
    if not extremes_agree(photo) {
      Log.line("a picture of {photo.width}x{photo.height} has wrong pixels")
      return 1
    }
  }

  0
}
