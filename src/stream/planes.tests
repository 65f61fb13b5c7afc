import /testing/plain

type Width = Int where 1 <= it <= 200

test "a row is split into its channels, and joined back" (
  width: Width,
  channels: Channels,
  seed: u64,
) {
  row = plain.noise(width, 1, channels, seed)
  spacing = width + 3
  var planes = List.filled(channels * spacing, u8(77))
  split(row.samples, channels, edit planes, spacing)
  expect planes == List.filled_by(planes.size, i => {
    if i % spacing < width { u8(row.at(i % spacing, 0, i / spacing)) } else { 77 }
  })

  var joined = List.filled(row.samples.size, u8(77))
  join(planes, spacing, channels, edit joined)
  expect joined == row.samples
}
