import random
import tilechain { Graph, Node, Part, Plan, Problem, Rectangle, Shape, WrongSize }
import /testing/chains
import /testing/plain
import /testing/plans { least_limit, plenty }
import /testing/regions

const gray: [u8] = [10, 20, 30, 40, 50, 60, 70, 80, 90, 100, 110, 120]
const row: [u8] = [0, 90, 30, 60, 240, 0, 120, 255]

fn plan_of_crop(edit graph: Graph, source: Node, area: Rectangle) -> Plan {
  output = graph.crop(source, area)
  Plan(graph, output, plenty, 1)
}

// The region needs exactly these parts, and has these samples.
fn expect_region(plan: Plan, region: Rectangle, parts: [Part], samples: [u8]) {
  expect plan.needs(region) == parts.map(part => some(part.rectangle))
  expect plan.run_region(region, parts) == samples
}

fn expect_crops_of_gray(edit graph: Graph, photo: Node) {
  middle = plan_of_crop(edit graph, photo, Rectangle(1, 1, 2, 2))
  expect middle.shape == Shape { width: 2, height: 2, channels: 1 }
  expect middle.run([gray]) == [60, 70, 100, 110]
  expect plan_of_crop(edit graph, photo, Rectangle(3, 2, 1, 1)).run([gray]) == [120]
  expect plan_of_crop(edit graph, photo, Rectangle(0, 0, 4, 3)).run([gray]) == gray
}

test "a crop gives its rectangle of the source, with every channel" {
  var graph = Graph.new(), color = Graph.new()
  (photo, rgb) = (graph.input(4, 3, 1), color.input(3, 1, 3))
  expect_crops_of_gray(edit graph, photo)
  plan = plan_of_crop(edit color, rgb, Rectangle(1, 0, 2, 1))
  expect plan.run([[1, 2, 3, 4, 5, 6, 7, 8, 9]]) == [4, 5, 6, 7, 8, 9]
}

test "a crop can be cropped again" {
  var graph = Graph.new()
  middle = graph.crop(graph.input(4, 3, 1), Rectangle(1, 1, 2, 2))
  plan = plan_of_crop(edit graph, middle, Rectangle(1, 0, 1, 2))
  expect plan.run([gray]) == [70, 110]
  part = Part { rectangle: Rectangle(2, 2, 1, 1), samples: gray[10..11] }
  expect_region(plan, Rectangle(0, 1, 1, 1), [part], [110])
}

test "a blur before a crop reads beyond it, and a whole run takes the whole input" {
  var graph = Graph.new()
  soft = graph.box_blur(graph.input(8, 1, 1), 1)
  plan = plan_of_crop(edit graph, soft, Rectangle(3, 0, 4, 1))
  expect plan.run([row]) == [110, 100, 120, 125]
  part = Part { rectangle: Rectangle(3, 0, 4, 1), samples: row[3..7] }
  expect_region(plan, Rectangle(1, 0, 2, 1), [part], [100, 120])
  expect plan.needs(Rectangle(3, 0, 2, 1)) fails :region_outside(Shape { width: 4, .. })
  expect plan.run([row[..6]]) fails :wrong_input_size(0, WrongSize { expected: 8, given: 6 })
}

test "a blur after a crop repeats the crop's edges, and needs nothing beyond them" {
  var graph = Graph.new()
  output = graph.box_blur(graph.crop(graph.input(8, 1, 1), Rectangle(3, 0, 4, 1)), 1)
  plan = Plan(graph, output, plenty, 1)
  expect plan.run([row]) == [120, 100, 120, 80]
  part = Part { rectangle: Rectangle(3, 0, 2, 1), samples: row[3..5] }
  expect_region(plan, Rectangle(0, 0, 1, 1), [part], [120])
}

test "a shrink before a crop keeps its blocks where they were" {
  var graph = Graph.new()
  small = graph.shrink(graph.box_blur(graph.input(8, 1, 1), 1), 3)
  plan = plan_of_crop(edit graph, small, Rectangle(1, 0, 2, 1))
  expect plan.run([row]) == [110, 168]
  part = Part { rectangle: Rectangle(5, 0, 3, 1), samples: row[5..] }
  expect_region(plan, Rectangle(1, 0, 1, 1), [part], [168])
}

test "pictures of different sizes can be blended once they're cropped" {
  var graph = Graph.new()
  first = graph.crop(graph.input(4, 3, 1), Rectangle(1, 1, 2, 2))
  second = graph.crop(graph.input(3, 2, 1), Rectangle(1, 0, 2, 2))
  output = graph.blend(first, second, 50)
  plan = Plan(graph, output, plenty, 1)
  expect plan.run([gray, [0, 1, 2, 200, 201, 255]]) == [31, 36, 151, 183]
  parts = [
    Part { rectangle: Rectangle(2, 1, 1, 2), samples: [70, 110] },
    Part { rectangle: Rectangle(2, 0, 1, 2), samples: [2, 255] },
  ]
  expect_region(plan, Rectangle(1, 0, 1, 2), parts, [36, 183])
}

test "a cropped chain gives that rectangle of the chain" {
  (photo, threads) = (plain.noise(1001, 777, 3, 1), each(1, 4))
  var graph = Graph.new()
  crisp = graph.sharpen(graph.shrink(graph.blur(graph.input(1001, 777, 3), 2.0), 2), 1.0, 80)
  area = Rectangle(37, 21, 400, 300)
  output = graph.crop(crisp, area)
  samples = Plan(graph, crisp, plenty, threads).run([photo.samples])
  whole = plain.Picture { width: 501, height: 389, channels: 3, samples }
  expect Plan(graph, output, plenty, threads).run([photo.samples])
    == regions.cut(whole, area).samples
  expect_region(
    Plan(graph, output, plenty, threads, largest_region: (400, 100)),
    Rectangle(0, 100, 400, 100),
    regions.parts([regions.cut(photo, Rectangle(62, 230, 824, 224))]),
    regions.cut(whole, Rectangle(37, 121, 400, 100)).samples,
  )
}

test "a crop is refused for its source, then for being empty and then for being outside" {
  var graph = Graph.new(), other = Graph.new()
  (photo, stranger) = (graph.input(4, 3, 1), other.input(8, 1, 1))
  (least, most) = (Int.min_value(), Int.max_value())
  for area in [Rectangle(1, 1, 0, 2), Rectangle(1, 1, 2, -1), Rectangle(9, 9, 0, 0)] {
    expect graph.crop(photo, area) fails :empty_crop
  }

  for area in [
    Rectangle(3, 0, 2, 1),
    Rectangle(0, 3, 1, 1),
    Rectangle(-1, 0, 2, 2),
    Rectangle(1, 0, most, 1),
    Rectangle(most, most, most, most),
    Rectangle(0, least, 1, most),
  ] {
    expect graph.crop(photo, area) fails :crop_outside(Shape { width: 4, height: 3, channels: 1 })
  }

  for area in [Rectangle(0, 0, 0, 0), Rectangle(9, 0, 1, 1), Rectangle(0, 0, 1, 1)] {
    expect graph.crop(stranger, area) fails :unknown_node
  }

  expect_crops_of_gray(edit graph, photo)
}

test "a crop's refusal says that it's the crop that's wrong" {
  expect "{Problem.empty_crop}" == "a crop has to be at least one pixel wide and high"
  outside = Problem.crop_outside(Shape { width: 4, height: 3, channels: 1 })
  expect "{outside}" == "the crop isn't inside its 4x3x1 picture"
}

test "another graph's crop is refused, even if only its place differs" {
  var graph = Graph.new(), other = Graph.new()
  _ = graph.crop(graph.input(4, 3, 1), Rectangle(0, 1, 2, 2))
  stranger = other.crop(other.input(4, 3, 1), Rectangle(1, 0, 2, 2))
  expect graph.blur(stranger, 1.0) fails :unknown_node
}

test "a plan prints a crop, and one of an input needs no scratch" {
  var graph = Graph.new()
  output = graph.crop(graph.input(4, 3, 1), Rectangle(1, 1, 2, 2))
  expect "{Plan(graph, output, 0, 1)}" == """
    0 bytes of scratch
    output 2x2x1 in 2x2 tiles on 1 thread
      crop 2x2x1, halo 0
    """
}

test "any region of any graph with crops needs what working backward gives" (seed: u64) {
  var rng = random.new(seed)
  chain = chains.cropping_chain(plain.noise(50, 40, 1, seed), 1 + rng.below(6), seed)
  plan = Plan(chain.graph, chain.output().node, plenty, 3)
  expect plan.run(chain.input_samples()) == chain.output().picture.samples
  for _ in 0..10 {
    region = regions.any_rectangle(chain.output().picture, (6, 6), edit rng)
    expect plan.needs(region) == regions.plain_needs(chain, region)
  }
}

const giant = 4_194_304

test "giant crops are streamed through a small limit, and nothing is stored for them" {
  var graph = Graph.new()
  scan = graph.input(giant, giant, 3)
  soft = graph.blur(scan, 2.0)
  other_scan = graph.blur(graph.input(giant - 9, giant - 7, 3), 1.0)

  // Two scans, far corners of one scan, and nearby rectangles of one blur.
  (first, second, distance) =
    [(soft, other_scan, 2_000_000), (scan, scan, 2_000_000), (soft, soft, 9)][each(0..3)]
  near = graph.crop(first, Rectangle(3, 1, 2_000_000, 2_000_000))
  far = graph.crop(second, Rectangle(distance, distance, 2_000_000, 2_000_000))
  output = graph.sharpen(graph.blend(near, far, 50), 1.0, 80)
  printed = "{Plan(graph, output, 1 << 20, 4)}"
  expect printed.contains("on 4 threads, streamed") and not printed.contains("store")
}

test "a whole run stores a stage only as far as its crop needs it" {
  var graph = Graph.new()
  small = graph.shrink(graph.box_blur(graph.input(64_000, 64_000, 1), 1), 32)
  output = graph.crop(graph.box_blur(small, 20), Rectangle(700, 900, 10, 5))
  expect "{Plan(graph, output, 5000, 1)}".contains("store 2000x2000x1, up to 50x45, in ")
}

test "the far corner of the largest picture is cropped from a small part" {
  var graph = Graph.new()
  soft = graph.box_blur(graph.input(giant, giant, 3), 5)
  corner = graph.crop(soft, Rectangle(giant - 201, giant - 99, 201, 99))
  output = graph.box_blur(graph.shrink(corner, 2), 9)
  photo = plain.noise(206, 104, 3, 1)
  cropped = plain.crop(plain.box_blur(photo, 5), 5, 5, 201, 99)
  expect_region(
    Plan(graph, output, 1 << 20, 4),
    Rectangle(0, 0, 101, 50),
    [Part { rectangle: Rectangle(giant - 206, giant - 104, 206, 104), samples: photo.samples }],
    plain.box_blur(plain.shrink(cropped, 2), 9).samples,
  )
}

test "a refusal gives the least limit, and warns that it can be slow" {
  var graph = Graph.new()
  soft = graph.blur(graph.input(4000, 3000, 3), 2.0)
  crops = [0, 50].map(place => graph.crop(soft, Rectangle(place, place, 3950, 2950)))
  output = graph.blend(crops[0], crops[1], 50)
  text = ("{Plan(graph, output, 4096, 4)}") catch problem { "{problem}" }
  expect text
    == "the chain needs 8187 bytes of scratch, and the limit is 4096; "
      + "a run with only what it needs can be very slow"
  expect Plan(graph, output, 8186, 4) fails :does_not_fit(_)
  expect Plan(graph, output, 8187, 4) succeeds
}

test "opposite quarters of one blur need what README.md says, and a blur for each needs little" {
  var graph = Graph.new()
  photo = graph.input(40_000, 37_000, 3)
  (soft, own) = (graph.blur(photo, 2.0), graph.blur(photo, 2.0))
  near = graph.crop(soft, Rectangle(0, 0, 20_000, 18_500))
  outputs = [soft, own].map(source => {
    graph.blend(near, graph.crop(source, Rectangle(20_000, 18_500, 20_000, 18_500)), 50)
  })

  expect Plan(graph, outputs[0], 361_000_000, 4) fails :does_not_fit(_)
  expect least_limit(graph, outputs[0]) == 371_077_512
  expect Plan(graph, outputs[1], 4 << 20, 4) succeeds
}

fn plan_of_quarters(edit graph: Graph, first: Node, second: Node) -> Plan {
  near = graph.crop(first, Rectangle(0, 0, 20_000, 18_500))
  far = graph.crop(second, Rectangle(20_000, 18_500, 20_000, 18_500))
  output = graph.blend(near, far, 50)
  Plan(graph, output, plenty, 1)
}

test "distant crops of an input need all that's between them, unless it's declared for each" {
  var once = Graph.new(), twice = Graph.new()
  (photo, region) = (once.input(40_000, 37_000, 3), Rectangle(5, 7, 1, 1))
  expect plan_of_quarters(edit once, photo, photo).needs(region)
    == [Rectangle(5, 7, 20_001, 18_501)]

  photos = List.filled_by(2, _ => twice.input(40_000, 37_000, 3))
  parts = [
    Part { rectangle: Rectangle(5, 7, 1, 1), samples: [10, 20, 30] },
    Part { rectangle: Rectangle(20_005, 18_507, 1, 1), samples: [11, 200, 255] },
  ]
  expect_region(plan_of_quarters(edit twice, photos[0], photos[1]), region, parts, [11, 110, 143])
}

test "corners of a blur that's blended with its own shrink need much, and with two blurs little" {
  var graph = Graph.new()
  photo = graph.input(24_000, 16_000, 3)
  (soft, own) = (graph.blur(photo, 2.0), graph.blur(photo, 2.0))
  middle = graph.crop(soft, Rectangle(6000, 4000, 12_000, 8000))
  outputs = [soft, own].map(source => {
    mixed = graph.blend(middle, graph.shrink(source, 2), 50)
    near = graph.crop(mixed, Rectangle(0, 0, 256, 256))
    graph.blend(near, graph.crop(mixed, Rectangle(11_744, 7744, 256, 256)), 50)
  })

  expect least_limit(graph, outputs[0]) == 288_196_692
  expect least_limit(graph, outputs[1]) == 196_746
}

// Returns one of the source's corners, of this size.
fn any_corner(edit graph: Graph, source: Node, size: Shape, edit rng: random.Rng) -> Node {
  left = rng.below(2) * (source.shape.width - size.width)
  top = rng.below(2) * (source.shape.height - size.height)
  graph.crop(source, Rectangle(left, top, size.width, size.height))
}

test "blends of a giant picture's corners are refused with a limit that gets them a plan" (
  seed: u64,
) {
  var rng = random.new(seed), graph = Graph.new()
  var node = graph.input(giant, giant, 4)
  for _ in 0..1 + rng.below(3) {
    soft = graph.box_blur(node, [0, 3, 1023][rng.below(3)])
    small = graph.shrink(soft, [1, 1, 2, 2048][rng.below(4)])
    width = small.shape.width.ceil_div([1, 2, giant][rng.below(3)])
    size = Shape { ..small.shape, width, height: 1 + rng.below(small.shape.height) }
    corners = [soft, small].map(source => any_corner(edit graph, source, size, edit rng))
    node = graph.blend(corners[0], corners[1], 50)
  }

  needed = least_limit(graph, node)
  expect Plan(graph, node, needed - 1, 4) fails :does_not_fit(_)
  for limit in [needed, Int.max_value()] {
    expect Plan(graph, node, limit, 4).scratch_bytes <= limit
  }
}
