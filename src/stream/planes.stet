// Takes a row's channels apart and puts them back. With each channel in a plane of its own, a
// sample's neighbors are next to it, and the filters only have to handle gray pictures.
import ../geometry { Channels }
import ./blocks { Offset, block_size, load, store }

// Each channel's samples go `spacing` after those of the one before.
pub fn split(pixels: [u8], channels: Channels, edit planes: [u8], spacing: Offset) {
  match channels {
    1 => split_pixels<1>(pixels, edit planes, spacing)
    2 => split_pixels<2>(pixels, edit planes, spacing)
    3 => split_pixels<3>(pixels, edit planes, spacing)
    else => split_pixels<4>(pixels, edit planes, spacing)
  }
}

pub fn join(planes: [u8], spacing: Offset, channels: Channels, edit pixels: [u8]) {
  match channels {
    1 => join_pixels<1>(planes, spacing, edit pixels)
    2 => join_pixels<2>(planes, spacing, edit pixels)
    3 => join_pixels<3>(planes, spacing, edit pixels)
    else => join_pixels<4>(planes, spacing, edit pixels)
  }
}

// Here and below, if a row isn't a whole number of blocks, its last one overlaps the one before.
simd fn split_pixels<channels>(pixels: [u8], edit planes: [u8], spacing: Offset) {
  width = pixels.size / channels
  if width < block_size {
    for c in 0..channels {
      for x in 0..width { planes[c * spacing + x] = pixels[x * channels + c] }
    }

    return
  }

  for start in 0..width by block_size {
    x = min(start, width - block_size)
    var mixed = [[u8(0); 64]; channels]
    for i in 0..channels { mixed[i] = load(pixels, x * channels + i * 64) }
    for c in 0..channels {
      var plane = [u8(0); 64]
      for k in 0..64 {
        plane[k] = mixed[(k * channels + c) / 64][(k * channels + c) % 64]
      }

      store(edit planes, c * spacing + x, plane)
    }
  }
}

simd fn join_pixels<channels>(planes: [u8], spacing: Offset, edit pixels: [u8]) {
  width = pixels.size / channels
  if width < block_size {
    for c in 0..channels {
      for x in 0..width { pixels[x * channels + c] = planes[c * spacing + x] }
    }

    return
  }

  for start in 0..width by block_size {
    x = min(start, width - block_size)
    var apart = [[u8(0); 64]; channels]
    for c in 0..channels { apart[c] = load(planes, c * spacing + x) }
    for i in 0..channels {
      var mixed = [u8(0); 64]
      for k in 0..64 {
        mixed[k] = apart[(i * 64 + k) % channels][(i * 64 + k) / channels]
      }

      store(edit pixels, x * channels + i * 64, mixed)
    }
  }
}
