// The random sizes, pictures and picks that tests share.
import random
import /src/geometry { Channels }
import ./plain { Picture }

pub type Small = Int where 1 <= it <= 40

// Widths reach past 128 samples, so that every size of block is used, and heights past several
// turns of a ring.
pub type Width = Int where 1 <= it <= 150
pub type Height = Int where 1 <= it <= 24
pub data Sample { width: Width, height: Height, channels: Channels, seed: u64 }

pub fn Sample.picture(self) -> Picture { plain.noise(@width, @height, @channels, @seed) }

pub fn any_of<T: Plain>(choices: [T], edit rng: random.Rng) -> T {
  choices[rng.below(choices.size)]
}
