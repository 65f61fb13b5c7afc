import random
import ./geometry { Patch, Span }
import /testing/arbitrary { Sample }
import /testing/plain { Picture }

fn shape_of(picture: Picture) -> Shape {
  Shape { width: picture.width, height: picture.height, channels: picture.channels }
}

fn cropped(picture: Picture, patch: Patch) -> List<u8> {
  var samples = List<u8>()
  for y in patch.rows.start..patch.rows.end {
    for x in patch.columns.start..patch.columns.end {
      for channel in 0..picture.channels { samples.push(u8(picture.at(x, y, channel))) }
    }
  }

  samples
}

// Makes a patch from nothing but its footprint, with lines that are left over from other work.
fn apply_to(filter: Filter, sources: [Picture], patch: Patch) -> List<u8> {
  shape = shape_of(sources[0])
  needed = filter.footprint().patch(patch, shape)
  parts = sources.map(source => cropped(source, needed))
  views = parts.map(samples => View { samples, shape, patch: needed })
  row_size = patch.columns.size() * shape.channels
  var out = List.filled(row_size * patch.rows.size(), u8(77))
  var lines = Lines(filter.line_sizes(patch.columns.size(), shape))
  lines.narrow.fill(0xbeef)
  lines.wide.fill(0xdead_beef)
  layout = Layout { patch, row_size, stride: row_size }
  filter.apply(views, layout, edit out, edit lines)
  out
}

fn any_span(edit rng: random.Rng, side: Int) -> Span {
  start = rng.below(side)
  Span { start, end: start + 1 + rng.below(side - start) }
}

fn expect_every_part_matches(filter: Filter, sources: [Picture], expected: Picture, seed: u64) {
  expect filter.result_shape(shape_of(sources[0])) == shape_of(expected)
  expect apply_to(filter, sources, Patch.whole(shape_of(expected))) == expected.samples
  var rng = random.new(seed)
  for _ in 0..4 {
    columns = any_span(edit rng, expected.width)
    patch = Patch { columns, rows: any_span(edit rng, expected.height) }
    expect apply_to(filter, sources, patch) == cropped(expected, patch)
  }
}

fn kernel_for(sigma: F64) -> Kernel { Kernel.of(sigma) else panic("a test's sigma is in range") }

fn gray(width: Int, take samples: List<u8>) -> Picture {
  Picture { width, height: samples.size / width, channels: 1, samples }
}

test "a blur spreads a line of light by its weights" {
  source = gray(7, [0, 0, 0, 255, 0, 0, 0])
  expected = gray(7, [1, 14, 62, 102, 62, 14, 1])
  expect_every_part_matches(:blur(kernel_for(1.0)), [source], expected, 1)
}

test "any part of a blur matches the plain one" (sample: Sample, sixteenths: u8) {
  source = sample.picture()
  kernel = kernel_for(F64(sixteenths) / 16.0)
  expected = plain.blur(source, kernel.weights)
  expect_every_part_matches(:blur(kernel), [source], expected, sample.seed)
}

test "a sharpen steepens an edge, and clips at white" {
  source = gray(6, [100, 100, 100, 250, 250, 250])
  expected = gray(6, [100, 100, 84, 255, 250, 250])
  expect_every_part_matches(:sharpen(kernel_for(0.5), 100), [source], expected, 1)
}

// The blur is 2 from each of the middle samples, and 25% of 2 is half a step.
test "a sharpen's half steps round away from the blur, in both directions" {
  source = gray(4, [100, 100, 119, 119])
  expect_every_part_matches(
    :sharpen(kernel_for(0.5), 25),
    [source],
    gray(4, [100, 99, 120, 119]),
    1,
  )
}

test "any part of a sharpen matches the plain one" (sample: Sample, strength: Strength) {
  source = sample.picture()
  kernel = kernel_for(F64(sample.seed % 30) / 10.0)
  expected = plain.sharpen(source, kernel.weights, strength)
  expect_every_part_matches(:sharpen(kernel, strength), [source], expected, sample.seed)
}

test "a blend's percent is the second picture's share" {
  sources = [gray(3, [0, 200, 255]), gray(3, [2, 100, 255])]
  expect_every_part_matches(:blend(25), sources, gray(3, [1, 175, 255]), 1)
}

test "any part of a blend matches the plain one" (sample: Sample, percent: Percent) {
  first = sample.picture()
  second = Sample { ..sample, seed: sample.seed +% 1 }.picture()
  expected = plain.blend(first, second, percent)
  expect_every_part_matches(:blend(percent), [first, second], expected, sample.seed)
}

test "a box blur is the mean of a square, with the edges repeated" {
  source = gray(3, [90, 0, 0, 0, 0, 0])
  expect_every_part_matches(:box_blur(1), [source], gray(3, [40, 20, 0, 20, 10, 0]), 1)
}

test "any part of a box blur matches the plain one" (sample: Sample, size: u8) {
  source = sample.picture()
  radius = size % 10
  expect_every_part_matches(
    :box_blur(radius),
    [source],
    plain.box_blur(source, radius),
    sample.seed,
  )
}

test "the widest box blur keeps white white, on a row so long that its totals wrap" {
  white = gray(9000, List.filled(9000, u8(255)))
  expect apply_to(:box_blur(box.max_radius), [white], Patch.whole(shape_of(white))) == white.samples
}

test "a shrink's last blocks are the means of the pixels that they have" {
  source = gray(3, [0, 10, 100, 20, 32, 201, 7, 8, 9])
  expect_every_part_matches(:shrink(2), [source], gray(2, [16, 151, 8, 9]), 1)
  expect_every_part_matches(:shrink(shrink.max_factor), [source], gray(1, [43]), 1)
}

test "any part of a shrink matches the plain one" (sample: Sample, size: u8) {
  source = sample.picture()
  for factor in [2, 3, 1 + size % 40] {
    expect_every_part_matches(:shrink(factor), [source], plain.shrink(source, factor), sample.seed)
  }
}

test "the largest shrink keeps white white" {
  white = gray(2048, List.filled(2048 * 2048, u8(255)))
  var out = [u8(0)], lines = Lines(Filter.shrink(2048).line_sizes(1, shape_of(white)))
  layout = Layout {
    patch: Patch.whole(Shape { width: 1, height: 1, channels: 1 }),
    row_size: 1,
    stride: 1,
  }

  Filter.shrink(2048)
    .apply([View.whole(white.samples, shape_of(white))], layout, edit out, edit lines)
  expect out == [255]
}

test "the widest box blur tells 1,023 white columns from 1,024" {
  expect_every_part_matches(:box_blur(box.max_radius), [gray(2, [0, 255])], gray(2, [127, 128]), 1)
}
