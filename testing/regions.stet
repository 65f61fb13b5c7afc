// What a region needs, in README.md's words, and parts to make it from. Tests compare the package
// with this, so it mustn't call the package's geometry.
import random
import /src/rectangle { Part, Rectangle }
import ./chains { Chain }
import ./plain { Picture }

pub fn plain_needs(chain: Chain, region: Rectangle) -> List<Rectangle?> {
  var needs = List<Rectangle?>.filled(chain.made.size, none), inputs = List<Rectangle?>()
  needs[needs.size - 1] = region
  for index, made in reverse chain.made {
    if made.sources.is_empty() { inputs.insert(0, needs[index]) }
    need = needs[index] else continue
    factor = made.factor
    scaled = Rectangle(
      need.left * factor + made.left,
      need.top * factor + made.top,
      need.width * factor,
      need.height * factor,
    )
    for node in made.sources {
      source = chain.made.find_where(other => other.node == node) else panic("it's in the chain")
      wanted = grown(scaled, made.halo, chain.made[source].picture)
      needs[source] = around(needs[source] else wanted, wanted)
    }
  }

  inputs
}

// Grows it on every side, and cuts it to the picture.
fn grown(inner: Rectangle, distance: Int, picture: Picture) -> Rectangle {
  (left, top) = (max(inner.left - distance, 0), max(inner.top - distance, 0))
  right = min(inner.left + inner.width + distance, picture.width)
  bottom = min(inner.top + inner.height + distance, picture.height)
  Rectangle(left, top, right - left, bottom - top)
}

fn around(first: Rectangle, second: Rectangle) -> Rectangle {
  (left, top) = (min(first.left, second.left), min(first.top, second.top))
  right = max(first.left + first.width, second.left + second.width)
  bottom = max(first.top + first.height, second.top + second.height)
  Rectangle(left, top, right - left, bottom - top)
}

// Returns a rectangle of the picture, of up to this size.
pub fn any_rectangle(picture: Picture, largest: (Int, Int), edit rng: random.Rng) -> Rectangle {
  width = min(1 + rng.below(2 * largest.0), min(largest.0, picture.width))
  height = min(1 + rng.below(2 * largest.1), min(largest.1, picture.height))
  left = rng.below(picture.width - width + 1)
  Rectangle(left, rng.below(picture.height - height + 1), width, height)
}

pub fn any_size(picture: Picture, edit rng: random.Rng) -> (Int, Int) {
  width = 1 + rng.below(picture.width)
  (width, 1 + rng.below(picture.height))
}

// A part that owns its samples.
pub data Cutting { rectangle: Rectangle, samples: List<u8> }

pub fn parts(cuttings: [Cutting]) -> List<Part> {
  cuttings.map(cutting => Part { rectangle: cutting.rectangle, samples: cutting.samples })
}

pub fn cut(picture: Picture, area: Rectangle) -> Cutting { spoiled(picture, area, area) }

// Each sample outside `kept` is made as wrong as it can be, to show if it's read.
fn spoiled(picture: Picture, area: Rectangle, kept: Rectangle) -> Cutting {
  var samples = List<u8>()
  for y in area.top..area.top + area.height {
    for x in area.left..area.left + area.width {
      is_kept = 0 <= x - kept.left < kept.width and 0 <= y - kept.top < kept.height
      for channel in 0..picture.channels {
        sample = u8(picture.at(x, y, channel))
        samples.push(if is_kept { sample } else if sample < 128 { 255 } else { 0 })
      }
    }
  }

  Cutting { rectangle: area, samples }
}

// Half of them are just what's needed. An input that isn't needed gets nonsense.
pub fn any_cuttings(chain: Chain, region: Rectangle, edit rng: random.Rng) -> List<Cutting> {
  inputs = chain.made.filter(made => made.sources.is_empty())
  needs = plain_needs(chain, region)
  List.filled_by(inputs.size, i => {
    need = needs[i] else return Cutting { rectangle: Rectangle(-5, 1 << 50, 9, -9), samples: [1] }
    picture = inputs[i].picture
    more = if rng.below(2) == 0 { need } else { any_rectangle(picture, (40, 40), edit rng) }
    spoiled(picture, around(need, more), need)
  })
}
