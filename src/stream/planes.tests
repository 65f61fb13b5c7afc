import /testing/plain

type Width = Int where 1 <= it <= 200

test "a row is split into its channels, and joined back" (
  width: Width,
  channels: Channels,
  seed: u64,
) {
  row = plain.noise(width, 1, channels, seed)
  spacing = width + 3
  var planes = List.filled(channels * spacing, u8(77))
  split(row.samples, channels, edit planes, spacing)
  expect planes == List.filled_by(planes.size, i => {
    if i % spacing < width { u8(row.at(i % spacing, 0, i / spacing)) } else { 77 }
  })

  var joined = List.filled(row.samples.size, u8(77))
  join(planes, spacing, channels, edit joined)
  expect joined == row.samples
}

test "channels are picked from a row one at a time, and placed in another" (
  width: Width,
  channels: Channels,
  seed: u64,
) {
  row = plain.noise(width, 1, channels, seed)
  var other = List.filled(row.samples.size, u8(77))
  for channel in 0..channels {
    var plane = List.filled(width, u8(77))
    pick(row.samples, channels, channel, edit plane)
    expect plane == List.filled_by(width, x => u8(row.at(x, 0, channel)))
    place(plane, channels, channel, edit other)
  }

  expect other == row.samples
}
