import random
import sim
import ./geometry { Channels }
import ./graph { Graph, Node }
import ./memory
import ./scope { Scope }
import ./storage
import ./tiling { Method }
import /testing/arbitrary { Small }
import /testing/chains
import /testing/plain
import /testing/plans { only_pass, passes_of }
import /testing/regions
import /testing/tilings

fn whole_needs(graph: Graph, output: Node) -> List<Patch> {
  Scope(graph, output, output.shape).whole_needs
}

fn output_of(
  graph: Graph,
  node: Node,
  passes: List<Pass>,
  chosen: List<Tiling>,
  inputs: [[u8]],
) -> List<u8> {
  var output = List.filled(node.shape.sample_count(), u8(77))
  needs = whole_needs(graph, node)
  Schedule(graph.inputs, passes, chosen).run(Job { inputs: :whole(inputs), needs }, edit output)
  output
}

test "any graph gives the plain pixels, with any tiles, threads and stored stages" (
  width: Small,
  height: Small,
  channels: Channels,
  seed: u64,
) {
  var rng = random.new(seed)
  chain = chains.any_chain(plain.noise(width, height, channels, seed), 1 + rng.below(10), seed)
  for stored_in_four in [0, 1, 2, 4] {
    passes = passes_of(chain.graph, chain.output().node, _ => rng.below(4) < stored_in_four)
    any_tilings = passes.map(_ => Tiling {
      width: 1 + rng.below(24),
      height: 1 + rng.below(24),
      threads: 1 + rng.below(6),
      method: Method.all[rng.below(3)],
    })

    expect output_of(chain.graph, chain.output().node, passes, any_tilings, chain.input_samples())
      == chain.output().picture.samples
  }
}

test "so does a graph of filters from all over their ranges" (
  width: Small,
  height: Small,
  channels: Channels,
  seed: u64,
) {
  var rng = random.new(seed)
  photo = plain.noise(width, 1 + height / 2, channels, seed)
  chain = chains.any_chain(photo, 1 + rng.below(5), seed, chains.every_path)
  expect tilings.gives_plain_pixels(chain, tilings.any_plan(chain, edit rng).plan)
}

test "any region has the plain pixels, from any parts, with any tiles, threads and stored stages" (
  size: (Small, Small, Channels),
  seed: u64,
) {
  var rng = random.new(seed)
  ceilings = if seed % 4 == 0 { chains.every_path } else { chains.light }
  chain =
    chains.any_chain(plain.noise(size.0, size.1, size.2, seed), 1 + rng.below(6), seed, ceilings)
  expect tilings.gives_any_regions(chain, edit rng)
}

test "so it has where a stage is read at two scales" (seed: u64) {
  var rng = random.new(seed)
  chain = chains.two_scale_chain(seed)
  expect tilings.gives_any_regions(chain, edit rng)
}

test "a graph with crops gives the plain pixels, whole and in any region" (
  size: (Small, Small, Channels),
  seed: u64,
) {
  var rng = random.new(seed)
  ceilings = if seed % 4 == 0 { chains.every_path } else { chains.light }
  photo = plain.noise(2 * size.0, size.1, size.2, seed)
  chain = chains.cropping_chain(photo, 1 + rng.below(6), seed, ceilings)
  expect tilings.gives_plain_pixels(chain, tilings.any_plan(chain, edit rng).plan)
  expect tilings.gives_any_regions(chain, edit rng)
}

test "every tile size and thread count gives the plain pixels on a small picture" {
  photo = plain.noise(9, 7, 2, 1)
  weights = plain.gaussian_weights(0.5)
  soft = plain.blur(photo, weights)
  mixed = plain.blend(soft, plain.box_blur(soft, 1), 30)
  expected = plain.sharpen(plain.shrink(mixed, 2), weights, 200)

  var graph = Graph.new()
  soft_node = graph.blur(graph.input(9, 7, 2), 0.5)
  mixed_node = graph.blend(soft_node, graph.box_blur(soft_node, 1), 30)
  output = graph.sharpen(graph.shrink(mixed_node, 2), 0.5, 200)
  pass = only_pass(graph, output)
  tiling = Tiling {
    width: each(1..7),
    height: each(1..6),
    threads: each(1..6),
    method: each(Method.all),
  }

  expect output_of(graph, output, [pass], [tiling], [photo.samples[..]]) == expected.samples
}

test "one stage can be read at two scales" {
  photo = plain.noise(16, 16, 1, 1)
  soft = plain.box_blur(photo, 1)
  expected = plain.blend(plain.shrink(soft, 4), plain.shrink(soft, 5), 50)

  var graph = Graph.new()
  soft_node = graph.box_blur(graph.input(16, 16, 1), 1)
  output = graph.blend(graph.shrink(soft_node, 4), graph.shrink(soft_node, 5), 50)
  pass = only_pass(graph, output)
  tiling = Tiling { width: each(1..5), height: each(1..5), threads: 2 }
  expect output_of(graph, output, [pass], [tiling], [photo.samples[..]]) == expected.samples
}

fn any_chain(seed: u64) -> chains.Chain {
  photo = plain.noise(5 + Int(seed % 31), 5 + Int(seed % 13), 1 + Int(seed % 4), seed)
  chains.any_chain(
    photo,
    1 + Int(seed % 9),
    seed,
    if seed % 2 == 0 { chains.light } else { chains.every_path },
  )
}

// The runtime counts the bytes here, so this doesn't rest on the package's own arithmetic.
test "any schedule allocates just what's counted, beside its lists' headers" (seed: u64) {
  var rng = random.new(seed)
  chain = any_chain(seed)
  schedule = tilings.any_plan(chain, edit rng).schedule
  (passes, inputs) = (schedule.passes, chain.input_samples())
  var counted = passes[..passes.size - 1].sum(pass => Int(pass.shape.sample_count()))
  var lists = storage.stage_count(passes)
  for i, tiling in schedule.tilings {
    pass = passes[i]
    bands = pass.shape.height.ceil_div(pass.shape.height.ceil_div(tiling.threads))
    counted += bands * memory.thread_bytes(pass, tiling)
    if tiling.method is :buffered or pass.pipeline is none {
      lists += bands * 2 * pass.buffer_count
    }
  }

  var output = copy chain.output().picture.samples
  needs = whole_needs(chain.graph, chain.output().node)
  job = Job { inputs: :whole(inputs), needs }
  allocated = sim.bytes_allocated(() => schedule.run(job, edit output))
  expect counted <= allocated <= counted + 24 * lists
}

test "a region stores just what it needs, and its threads take no more than is counted" (
  seed: u64,
) {
  var rng = random.new(seed)
  cropping = chains.cropping_chain(plain.noise(40, 30, 2, seed), 4, seed)
  for chain in [any_chain(seed), chains.two_scale_chain(seed), cropping] {
    (made, region) = tilings.any_region_plan(chain, edit rng)
    (schedule, node) = (made.schedule, chain.output().node)
    (passes, needs) = (schedule.passes, Scope(chain.graph, node, node.shape).needs(region.patch()))
    sizes = passes.map(pass => Int(pass.shape.cropped(needs[pass.stage]).sample_count()))
    stored = sizes[..passes.size - 1].sum()
    var counted = stored, lists = storage.stage_count(passes)
    for i, tiling in schedule.tilings {
      counted += tiling.threads * memory.thread_bytes(passes[i], tiling)
      lists += tiling.threads * 2 * passes[i].buffer_count
    }

    cuttings = regions.any_cuttings(chain, region, edit rng)
    parts = regions.parts(cuttings)
    var output = List.filled(sizes[passes.size - 1], u8(0))
    job = Job { inputs: :parts(parts), needs }
    allocated = sim.bytes_allocated(() => schedule.run(job, edit output))
    expect stored <= allocated <= counted + 24 * lists
  }
}

test "a stored stage is counted from the pass that makes it to the last that reads it" (seed: u64) {
  var rng = random.new(seed)
  passes = tilings.any_plan(any_chain(seed), edit rng).schedule.passes
  expected = List.filled_by(passes.size, now => {
    var bytes = 0
    for maker in passes[..min(now + 1, passes.size - 1)] {
      is_read = passes[now..].any(pass => {
        pass.steps.any(step => step.sources.any(source => source.place == :stored(maker.stage)))
      })

      if is_read or maker.stage == passes[now].stage { bytes += maker.shape.sample_count() }
    }

    bytes
  })

  expect storage.stored_bytes(passes) == expected
}
