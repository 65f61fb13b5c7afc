// Takes a row's channels apart and puts them back. With each channel in a plane of its own, a
// sample's neighbors are next to it, and the filters only have to handle gray pictures.
import ../geometry { Channels }
import ./blocks { Offset, block_size, load, store }

// Each channel's samples go `spacing` after those of the one before.
pub fn split(pixels: [u8], channels: Channels, edit planes: [u8], spacing: Offset) {
  proved require pixels.size % channels == 0
    and planes.size >= (channels - 1) * spacing + pixels.size / channels
  claim never panics

  match channels {
    1 => split_pixels<1>(pixels, edit planes, spacing)
    2 => split_pixels<2>(pixels, edit planes, spacing)
    3 => split_pixels<3>(pixels, edit planes, spacing)
    else => split_pixels<4>(pixels, edit planes, spacing)
  }
}

pub fn join(planes: [u8], spacing: Offset, channels: Channels, edit pixels: [u8]) {
  proved require pixels.size % channels == 0
    and planes.size >= (channels - 1) * spacing + pixels.size / channels
  claim never panics

  match channels {
    1 => join_pixels<1>(planes, spacing, edit pixels)
    2 => join_pixels<2>(planes, spacing, edit pixels)
    3 => join_pixels<3>(planes, spacing, edit pixels)
    else => join_pixels<4>(planes, spacing, edit pixels)
  }
}

// Here and below, if a row isn't a whole number of blocks, its last one overlaps the one before.
simd fn split_pixels<channels>(pixels: [u8], edit planes: [u8], spacing: Offset) {
  proved require pixels.size % channels == 0
    and planes.size >= (channels - 1) * spacing + pixels.size / channels
  claim never panics

  width = pixels.size / channels
  if width < block_size {
    for c in 0..channels {
      for x in 0..width { planes[c * spacing + x] = pixels[x * channels + c] }
    }

    return
  }

  for start in 0..width by block_size {
    x = min(start, width - block_size)
    var mixed = [[u8(0); 64]; channels]
    for i in 0..channels { mixed[i] = load(pixels, x * channels + i * 64) }
    for c in 0..channels {
      var plane = [u8(0); 64]
      for k in 0..64 {
        plane[k] = mixed[(k * channels + c) / 64][(k * channels + c) % 64]
      }

      store(edit planes, c * spacing + x, plane)
    }
  }
}

simd fn join_pixels<channels>(planes: [u8], spacing: Offset, edit pixels: [u8]) {
  proved require pixels.size % channels == 0
    and planes.size >= (channels - 1) * spacing + pixels.size / channels
  claim never panics

  width = pixels.size / channels
  if width < block_size {
    for c in 0..channels {
      for x in 0..width { pixels[x * channels + c] = planes[c * spacing + x] }
    }

    return
  }

  for start in 0..width by block_size {
    x = min(start, width - block_size)
    var apart = [[u8(0); 64]; channels]
    for c in 0..channels { apart[c] = load(planes, c * spacing + x) }
    for i in 0..channels {
      var mixed = [u8(0); 64]
      for k in 0..64 {
        mixed[k] = apart[(i * 64 + k) % channels][(i * 64 + k) / channels]
      }

      store(edit pixels, x * channels + i * 64, mixed)
    }
  }
}

// Copies out just one channel.
pub fn pick(pixels: [u8], channels: Channels, channel: Size, edit plane: [u8]) {
  proved require channel < channels <= pixels.size
    and pixels.size % channels == 0
    and plane.size >= pixels.size / channels
  claim never panics

  match channels {
    1 => pick_every<1>(pixels[channel..], edit plane)
    2 => pick_every<2>(pixels[channel..], edit plane)
    3 => pick_every<3>(pixels[channel..], edit plane)
    else => pick_every<4>(pixels[channel..], edit plane)
  }
}

// Writes just one channel. They have to come in order, since the first one clears the others. That
// spares it a read of fresh memory, which would cost each page a second fault.
pub fn place(plane: [u8], channels: Channels, channel: Size, edit pixels: [u8]) {
  proved require channel < channels <= pixels.size
    and pixels.size % channels == 0
    and plane.size >= pixels.size / channels
  claim never panics

  match channels {
    1 => place_every<1>(plane, channel == 0, edit pixels[channel..])
    2 => place_every<2>(plane, channel == 0, edit pixels[channel..])
    3 => place_every<3>(plane, channel == 0, edit pixels[channel..])
    else => place_every<4>(plane, channel == 0, edit pixels[channel..])
  }
}

// The samples may end partway through their last step, so that one is never part of a block.
simd fn pick_every<step>(samples: [u8], edit plane: [u8]) {
  proved require plane.size >= samples.size.ceil_div(step)
  claim never panics

  whole = if samples.size / step < block_size { 0 } else { samples.size / step }
  for start in 0..whole by block_size {
    x = min(start, whole - block_size)
    var mixed = [[u8(0); 64]; step], picked = [u8(0); 64]
    for i in 0..step { mixed[i] = load(samples, x * step + i * 64) }
    for k in 0..64 { picked[k] = mixed[k * step / 64][k * step % 64] }
    store(edit plane, x, picked)
  }

  for x in whole..samples.size.ceil_div(step) { plane[x] = samples[x * step] }
}

simd fn place_every<step>(plane: [u8], is_first: Bool, edit samples: [u8]) {
  proved require plane.size >= samples.size.ceil_div(step)
  claim never panics

  whole = if samples.size / step < block_size { 0 } else { samples.size / step }
  for start in 0..whole by block_size {
    x = min(start, whole - block_size)
    placed = load(plane, x)
    for i in 0..step {
      var mixed = if is_first { [u8(0); 64] } else { load(samples, x * step + i * 64) }
      for k in 0..64 {
        mixed[k] = if (i * 64 + k) % step == 0 { placed[(i * 64 + k) / step] } else { mixed[k] }
      }

      store(edit samples, x * step + i * 64, mixed)
    }
  }

  for x in whole..samples.size.ceil_div(step) { samples[x * step] = plane[x] }
}
