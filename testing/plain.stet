// The filters as README.md defines them, over whole pictures and a sample at a time. Tests compare
// the package with this, so it mustn't call any of the package's code.
import random

pub data Picture { width: Int, height: Int, channels: Int, samples: List<u8> }

fn Picture.of(width: Int, height: Int, channels: Int, sample: fn(Int, Int, Int) -> Int) -> Picture {
  var samples = List<u8>()
  for y in 0..height {
    for x in 0..width {
      for channel in 0..channels { samples.push(u8(sample(x, y, channel))) }
    }
  }

  Picture { width, height, channels, samples }
}

// Beyond its edges, a picture repeats the nearest pixel.
pub fn Picture.at(self, x: Int, y: Int, channel: Int) -> Int {
  @samples[(y.clamp(0, @height - 1) * @width + x.clamp(0, @width - 1)) * @channels + channel]
}

// Noise on a coarse pattern, so that there's detail left after a blur, and black and white to clip.
pub fn noise(width: Int, height: Int, channels: Int, seed: u64) -> Picture {
  var rng = random.new(seed)
  Picture.of(width, height, channels, (x, y, channel) => {
    (rng.below(256) + 100 * ((x / 5 + y / 3 + channel) % 3 - 1)).clamp(0, 255)
  })
}

// Rounds to the nearest whole number, and a half upward.
fn rounded(total: Int, divisor: Int) -> Int { (2 * total + divisor) / (2 * divisor) }

// Returns the weights in 256ths, from the center outward.
pub fn gaussian_weights(sigma: F64) -> List<u16> {
  bell =
    List.filled_by(200, d => if d == 0 { 1.0 } else { (-F64(d * d) / (2.0 * sigma * sigma)).exp() })
  area = 2.0 * bell.sum() - 1.0
  tails =
    List.filled_by(60, d => (256.0 * bell[d..].sum() / area).round().to_int() else panic("finite"))
  var weights: List<u16> = [u16(256 - 2 * tails[1])]
  while tails[weights.size] > 0 {
    weights.push(u16(tails[weights.size] - tails[weights.size + 1]))
  }

  weights
}

pub fn blur(picture: Picture, weights: [u16]) -> Picture {
  blur_along(blur_along(picture, weights, 0, 1), weights, 1, 0)
}

fn blur_along(picture: Picture, weights: [u16], step_x: Int, step_y: Int) -> Picture {
  Picture.of(picture.width, picture.height, picture.channels, (x, y, channel) => {
    var total = 0
    for d in 1 - weights.size..weights.size {
      total += weights[d.abs()] * picture.at(x + d * step_x, y + d * step_y, channel)
    }

    rounded(total, 256)
  })
}

// A square's total is that of its columns' totals, which is quick enough for any radius.
pub fn box_blur(picture: Picture, radius: Int) -> Picture {
  (width, channels) = (picture.width, picture.channels)
  columns = List.filled_by(picture.samples.size, i => {
    (x, y, channel) = (i / channels % width, i / channels / width, i % channels)
    var total = 0
    for dy in -radius..=radius { total += picture.at(x, y + dy, channel) }
    total
  })

  Picture.of(width, picture.height, channels, (x, y, channel) => {
    var total = 0
    for dx in -radius..=radius {
      total += columns[(y * width + (x + dx).clamp(0, width - 1)) * channels + channel]
    }

    rounded(total, (2 * radius + 1).pow(2))
  })
}

pub fn sharpen(picture: Picture, weights: [u16], percent: Int) -> Picture {
  blurred = blur(picture, weights)
  Picture.of(picture.width, picture.height, picture.channels, (x, y, channel) => {
    original = picture.at(x, y, channel)
    difference = original - blurred.at(x, y, channel)
    (original + difference.sign() * rounded(difference.abs() * percent, 100)).clamp(0, 255)
  })
}

pub fn shrink(picture: Picture, factor: Int) -> Picture {
  (width, height) = (picture.width.ceil_div(factor), picture.height.ceil_div(factor))
  Picture.of(width, height, picture.channels, (x, y, channel) => {
    var total = 0, count = 0
    for source_y in y * factor..min((y + 1) * factor, picture.height) {
      for source_x in x * factor..min((x + 1) * factor, picture.width) {
        total += picture.at(source_x, source_y, channel)
        count += 1
      }
    }

    rounded(total, count)
  })
}

pub fn blend(first: Picture, second: Picture, percent: Int) -> Picture {
  Picture.of(first.width, first.height, first.channels, (x, y, channel) => {
    rounded(first.at(x, y, channel) * (100 - percent) + second.at(x, y, channel) * percent, 100)
  })
}

pub fn crop(picture: Picture, left: Int, top: Int, width: Int, height: Int) -> Picture {
  Picture.of(width, height, picture.channels, (x, y, channel) => {
    picture.at(left + x, top + y, channel)
  })
}
