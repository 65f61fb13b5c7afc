// batch [ROUNDS] [WORD]
//
// Times a batch of giant, grainy pictures, each through three chains in two limits on scratch. With
// a WORD, it runs just the jobs that have it in their names. The checksums go to standard output
// and the times to standard error, so that two builds can be compared.
import tilechain { Graph, Node, Plan, Shape }

const threads = 4
const limits_in_mib = [64, 4]

table Scene | width: Int | height: Int | channels: Int {
  rgb       | 12_000     | 8400        | 3
  rgba      | 9000       | 6000        | 4
  gray      | 20_000     | 15_000      | 1
}

type Chain = cleanup | retouch | overview

fn clean_up(edit graph: Graph, photo: Node) -> Node {
  crisp = graph.sharpen(graph.blur(photo, 1.0), 1.0, 120)
  first = graph.blend(crisp, graph.box_blur(crisp, 3), 40)
  second = graph.blend(first, graph.blur(first, 2.0), 40)
  third = graph.blend(second, graph.blur(second, 1.0), 40)
  graph.sharpen(graph.shrink(third, 2), 1.0, 120)
}

fn retouch(edit graph: Graph, photo: Node) -> Node {
  crisp = graph.sharpen(graph.blur(photo, 0.8), 8.0, 30)
  haze = graph.box_blur(graph.box_blur(graph.box_blur(crisp, 20), 20), 20)
  glowing = graph.blend(crisp, haze, 25)
  soft = graph.blend(glowing, graph.blur(glowing, 3.0), 40)
  graph.sharpen(graph.shrink(soft, 3), 1.0, 80)
}

fn overview(edit graph: Graph, photo: Node) -> Node {
  var node = photo
  for _ in 0..5 { node = graph.shrink(graph.blur(node, 1.0), 2) }
  node
}

fn plan_for(scene: Scene, chain: Chain, scratch_limit: Int) -> Plan {
  var graph = Graph.new()
  photo = graph.input(scene.width, scene.height, scene.channels)
  output = match chain {
    :cleanup => clean_up(edit graph, photo)
    :retouch => retouch(edit graph, photo)
    :overview => overview(edit graph, photo)
  }

  Plan(graph, output, scratch_limit, threads)
}

// Slopes and hard edges under a heavy grain.
fn draw(scene: Scene) -> List<u8> {
  row_size = scene.width * scene.channels
  var samples = List.filled(row_size * scene.height, u8(0))
  samples.parallel_chunks(row_size, (start, edit row) => {
    y = start / row_size
    for i in 0..row.size {
      grain = (u64(start + i) *% 0x9e37_79b9_7f4a_7c15).swap_bytes() *% 0xd6e8_feb8_6659_fd93
      row[i] = u8((i / 37 + y / 11) % 192 + Int(grain >> 58))
    }
  })

  samples
}

fn checksum(pixels: [u8]) -> u64 {
  var sum: u64 = 0
  for at in 0..pixels.size by 8 { sum = sum.rotate_left(7) +% pixels[at..].load_le64_padded() }
  sum
}

fn main() {
  rounds = Env.args().first()?.to_int() else 3
  word = Env.args().get(1)?.utf8() else ""
  var total = 0s
  for scene in Scene.all {
    samples = draw(scene)
    for chain in Chain.all {
      for mib in limits_in_mib {
        name = "{scene.name} {chain.name} in {mib} MiB"
        if not name.contains(word) { continue }
        var times = List<Duration>()
        for round in 0..rounds {
          start = Clock.monotonic()
          plan = plan_for(scene, chain, mib << 20)
          pixels = plan.run([samples[..]])
          times.push(Clock.monotonic() - start)
          if round == 0 { Console.print("{name}: {checksum(pixels).hex(16)}") }
        }

        for time in times { total += time }
        best = times.min() else 0s
        scratch = plan_for(scene, chain, mib << 20).scratch_bytes
        Log.line("{name}: {F64(best.micros()) / 1000.0} ms at best, in {scratch} bytes")
      }
    }
  }

  Log.line("{total.ms()} ms for {rounds} rounds")
}
