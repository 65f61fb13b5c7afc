import ../geometry { Span }
import /testing/plain { Picture }

// Between them, the two pictures have every gap in each direction, from black and from white.
const ramp = Picture {
  width: 256,
  height: 4,
  channels: 1,
  samples: List.filled_by(1024, i => u8(i % 256)),
}

const levels = Picture {
  ..ramp,
  samples: List.filled_by(1024, i => [u8(0), 100, 155, 255][i / 256]),
}

fn window_of(picture: Picture) -> Window {
  Window {
    samples: picture.samples,
    left: 0,
    pitch: 256,
    slots: 4,
    rows: Span { start: 0, end: 4 },
    origin: 0,
    made: proof_only(Span { start: 0, end: 4 }),
  }
}

fn mixed(mix: Mix, other: Picture, made: Picture) -> List<u8> {
  var out = List.filled(1024, u8(77))
  batch = Batch { y: 0, width: 256, pitch: 256, is_first: true }
  mix_source(window_of(made), Mixer(mix, window_of(other), 0), batch, edit out)
  out
}

test "every blend rounds as the plain one does" {
  for percent in 0..=100 {
    expect mixed(Mix.blend(percent), levels, ramp) == plain.blend(levels, ramp, percent).samples
  }
}

fn expect_plain_sharpen(strength: Strength) {
  expected = List.filled_by(1024, i => {
    gap = Int(levels.samples[i]) - Int(ramp.samples[i])
    u8((levels.samples[i] + gap.sign() * ((gap.abs() * strength + 50) / 100)).clamp(0, 255))
  })

  expect mixed(Mix.sharpen(strength), levels, ramp) == expected
}

test "a sharpen rounds and clips as the plain one does, at every hundredth and at its limits" {
  for strength in 0..=200 { expect_plain_sharpen(strength) }
  for strength in [12_600, 12_699, 12_700, 25_499, 25_500] { expect_plain_sharpen(strength) }
}

test "so does a sharpen of any strength" (strength: Strength) { expect_plain_sharpen(strength) }
