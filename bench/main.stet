// bench WIDTH HEIGHT
//
// Times ten filters on an RGB picture, as one chain and then one filter at a time over the whole
// picture. It exits with 1 if the two give different pixels.
import cores
import tilechain { Graph, Node, Plan, Shape }

const filter_count = 10
const scratch_limit = 8 << 20

// Adds the filter with this number. A blend mixes the latest picture with the one before it.
fn add_filter(edit graph: Graph, number: Int, latest: Node, earlier: Node) -> Node {
  match number {
    0 | 6 => graph.blur(latest, 1.0)
    1 | 9 => graph.sharpen(latest, 1.0, 120)
    2 => graph.box_blur(latest, 3)
    4 => graph.blur(latest, 2.0)
    8 => graph.shrink(latest, 2)
    else => graph.blend(latest, earlier, 40)
  }
}

fn as_one_chain(shape: Shape, samples: [u8], threads: Int) -> List<u8> {
  var graph = Graph.new()
  var latest = graph.input(shape.width, shape.height, shape.channels), earlier = latest
  for number in 0..filter_count {
    (latest, earlier) = (add_filter(edit graph, number, latest, earlier), latest)
  }

  plan = Plan(graph, latest, scratch_limit, threads)
  if threads == cores.count() { Console.print("{plan}") }
  plan.run([samples])
}

fn one_at_a_time(shape: Shape, samples: [u8], threads: Int) -> List<u8> {
  var latest = List<u8>(), earlier = List<u8>(), now = shape
  for number in 0..filter_count {
    var graph = Graph.new()
    first = graph.input(now.width, now.height, now.channels)
    second = graph.input(now.width, now.height, now.channels)
    output = add_filter(edit graph, number, first, second)
    plan = Plan(graph, output, scratch_limit, threads)
    source = if number == 0 { samples } else { latest[..] }
    result = plan.run([source, if earlier.size == source.size { earlier[..] } else { source }])
    earlier = replace(edit latest, result)
    now = plan.shape
  }

  latest
}

fn timed(label: Str, work: fn() -> List<u8> fails tilechain.Problem) -> List<u8> {
  start = Clock.monotonic()
  pixels = work()
  Console.print("{label}: {(Clock.monotonic() - start).ms()} ms")
  pixels
}

fn main() -> u8 {
  [width, height] = Env.args().filter_map(arg => tilechain.Side.of(try arg.to_int())) else {
    Log.line("usage: bench WIDTH HEIGHT")
    return 2
  }

  shape = Shape { width, height, channels: 3 }
  samples = List.filled_by(shape.sample_count(), i => u8.wrap((i *% i) >> 9))
  threads = cores.count()
  chained = timed("one chain", () => as_one_chain(shape, samples, threads))
  alone = timed("one chain on one thread", () => as_one_chain(shape, samples, 1))
  separate = timed("one filter at a time", () => one_at_a_time(shape, samples, threads))
  if chained != separate or alone != separate {
    Log.line("the pixels differ")
    return 1
  }

  0
}
