const blur_by_3 = Reach { scale: 1, halo: 3 }
const halve = Reach { scale: 2, halo: 0 }

test "a halo stops at the picture's edges" {
  expect blur_by_3.span(:across, Span { start: 10, end: 20 }, 100) == Span { start: 7, end: 23 }
  expect blur_by_3.span(:across, Span { start: 2, end: 98 }, 100) == Span { start: 0, end: 100 }
  expect halve.span(:across, Span { start: 2, end: 4 }, 7) == Span { start: 4, end: 7 }
}

test "halos add up, and a shrink multiplies those that come after it" {
  expect blur_by_3.through(blur_by_3) == Reach { scale: 1, halo: 6 }
  expect blur_by_3.through(halve) == Reach { scale: 2, halo: 6 }
  expect halve.through(blur_by_3) == Reach { scale: 2, halo: 3 }
}

test "two readers get the wider halo, or the whole picture if their scales differ" {
  tile = Span { start: 1, end: 2 }
  expect blur_by_3.merged(same_pixels) == blur_by_3
  expect blur_by_3.merged(halve).span(:across, tile, 50) == Span { start: 0, end: 50 }
}

test "any number of shrinks can follow each other" {
  var reach = blur_by_3
  for _ in 0..100 { reach = reach.through(halve) }
  expect reach.span(:across, Span { start: 0, end: 1 }, max_side).size() == max_side
}

test "a span that's cut to another keeps just what they share" {
  bounds = Span { start: 5, end: 9 }
  expect Span { start: 2, end: 7 }.cut_to(bounds) == Span { start: 5, end: 7 }
  expect Span { start: 6, end: 20 }.cut_to(bounds) == Span { start: 6, end: 9 }
  expect Span { start: 0, end: 3 }.cut_to(bounds).size() == 0
}

fn moved_by(left: Position, top: Position) -> Reach {
  Reach { ..same_pixels, shift: Shift(left, top) }
}

test "shifts add up on each axis, and a shrink multiplies those that come after it" {
  tile = Span { start: 1, end: 2 }
  reach = moved_by(10, 20).through(halve).through(moved_by(1, 2))
  expect reach.span(:across, tile, 99) == Span { start: 23, end: 25 }
  expect reach.span(:down, tile, 99) == Span { start: 44, end: 46 }
  expect reach.extent(each(Axis.all), 1, 99) == 2
}

test "two readers with different shifts get all that's between them, on just that axis" {
  tile = Span { start: 1, end: 2 }
  reach = moved_by(30, 5).merged(moved_by(10, 5))
  expect reach.span(:across, tile, 99) == Span { start: 11, end: 32 }
  expect reach.span(:down, tile, 99) == Span { start: 6, end: 7 }
}
