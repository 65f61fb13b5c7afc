// Softens and halves a picture of 4.4 GB, a strip at a time. README.md shows this program.
import tilechain { Graph, Part, Plan, Rectangle }

// This stands in for reading a rectangle of a file.
fn read_part(area: Rectangle, edit samples: List<u8>) {
  samples.clear()
  for y in area.top..area.top + area.height { samples.grow_by(area.width * 3, u8(y / 145)) }
}

fn main() {
  var graph = Graph.new()
  photo = graph.input(width: 40_000, height: 37_000, channels: 3)
  soft = graph.blend(photo, graph.blur(photo, sigma: 2.0), percent: 50)
  output = graph.shrink(soft, factor: 2)
  (width, height) = (output.shape.width, output.shape.height)
  plan = Plan(graph, output, scratch_limit: 4 << 20, threads: 4, largest_region: (width, 1024))

  var samples = List<u8>()
  for top in 0..height by 1024 {
    strip = Rectangle(0, top, width, min(1024, height - top))
    needed = plan.needs(strip)[0] else panic("the output depends on the photo")
    read_part(needed, edit samples)
    pixels = plan.run_region(strip, [Part { rectangle: needed, samples }])
    Console.print("{strip} needs {needed}, and starts with {pixels[0]}")
  }
}
