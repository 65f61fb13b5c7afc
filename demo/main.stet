// Draws a large picture, gives it a glow, shrinks and sharpens it, and saves that as demo.ppm.
import cores
import io
import tilechain { Graph, Plan, Shape }

fn main() {
  var graph = Graph.new()
  photo = graph.input(width: 6000, height: 4000, channels: 3)
  haze = graph.box_blur(graph.box_blur(photo, radius: 60), radius: 60)
  glowing = graph.blend(graph.blur(photo, sigma: 1.5), haze, percent: 45)
  output = graph.sharpen(graph.shrink(glowing, factor: 5), sigma: 1.0, percent: 120)

  // A chain that didn't fit would be refused here, before there's a pixel to work on.
  plan = Plan(graph, output, scratch_limit: 16 << 20, threads: cores.count())
  Console.print("{plan}")

  samples = draw_rings(photo.shape)
  start = Clock.monotonic()
  pixels = plan.run([samples[..]])
  Console.print("filtered {photo.shape} in {(Clock.monotonic() - start).ms()} ms")

  io.save("demo.ppm", concat(["P6 {plan.shape.width} {plan.shape.height} 255\n", pixels]))
  Console.print("saved demo.ppm")
}

// Overlapping rings of red, green and blue light, on a night sky.
fn draw_rings(shape: Shape) -> List<u8> {
  centers = [(2200, 1500), (3800, 1500), (3000, 2600)]
  var samples = List.filled(shape.sample_count(), u8(0))
  samples.parallel_chunks(shape.row_size(), (start, edit row) => {
    y = start / shape.row_size()
    for x in 0..shape.width {
      for channel, (center_x, center_y) in centers {
        distance = ((x - center_x).pow(2) + (y - center_y).pow(2)).isqrt()
        is_lit = distance < 1300 and distance % 250 < 50
        row[3 * x + channel] = if is_lit { 255 } else { u8(10 + 12 * channel) }
      }
    }
  })

  samples
}
