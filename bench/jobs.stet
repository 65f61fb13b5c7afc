// The pictures, chains and limits that the benchmarks share.
import tilechain { Graph, Node, Plan }

const threads = 4
pub const limits_in_mib = [64, 4]

pub table Scene | width: Int | height: Int | channels: Int {
  rgb           | 12_000     | 8400        | 3
  rgba          | 9000       | 6000        | 4
  gray          | 20_000     | 15_000      | 1
}

pub type Chain = cleanup | retouch | overview

fn clean_up(edit graph: Graph, photo: Node) -> Node {
  crisp = graph.sharpen(graph.blur(photo, 1.0), 1.0, 120)
  first = graph.blend(crisp, graph.box_blur(crisp, 3), 40)
  second = graph.blend(first, graph.blur(first, 2.0), 40)
  third = graph.blend(second, graph.blur(second, 1.0), 40)
  graph.sharpen(graph.shrink(third, 2), 1.0, 120)
}

fn retouch(edit graph: Graph, photo: Node) -> Node {
  crisp = graph.sharpen(graph.blur(photo, 0.8), 8.0, 30)
  haze = graph.box_blur(graph.box_blur(graph.box_blur(crisp, 20), 20), 20)
  glowing = graph.blend(crisp, haze, 25)
  soft = graph.blend(glowing, graph.blur(glowing, 3.0), 40)
  graph.sharpen(graph.shrink(soft, 3), 1.0, 80)
}

fn overview(edit graph: Graph, photo: Node) -> Node {
  var node = photo
  for _ in 0..5 { node = graph.shrink(graph.blur(node, 1.0), 2) }
  node
}

pub fn plan_for(
  scene: Scene,
  chain: Chain,
  scratch_limit: Int,
  largest_region: (Int, Int)? = none,
) -> Plan {
  var graph = Graph.new()
  photo = graph.input(scene.width, scene.height, scene.channels)
  output = match chain {
    :cleanup => clean_up(edit graph, photo)
    :retouch => retouch(edit graph, photo)
    :overview => overview(edit graph, photo)
  }

  Plan(graph, output, scratch_limit, threads, none, largest_region)
}

// Slopes and hard edges under a heavy grain.
pub fn draw(scene: Scene) -> List<u8> {
  row_size = scene.width * scene.channels
  var samples = List.filled(row_size * scene.height, u8(0))
  samples.parallel_chunks(row_size, (start, edit row) => {
    y = start / row_size
    for i in 0..row.size {
      grain = (u64(start + i) *% 0x9e37_79b9_7f4a_7c15).swap_bytes() *% 0xd6e8_feb8_6659_fd93
      row[i] = u8((i / 37 + y / 11) % 192 + Int(grain >> 58))
    }
  })

  samples
}
