// The box blur of a batch of rows. As a square moves down, one row enters it and one leaves, so
// each column keeps a running state, and the time doesn't depend on the radius.
import ../box { Radius }
import ../divisor { Divisor, exact_mean }
import ../geometry { Position }
import ./blocks {
  Block, Offset, Words, add, add_bytes, alternating, back, block_size, bytes_of, load, store,
  subtract, weigh_pairs, words_of,
}
import ./mix_rows { Mixer }
import ./ring { Batch, Lookahead, Window, batch_rows, overread }

// Up to this radius, a square is summed in registers, and its whole sum fits in 15 bits.
pub const max_small_radius = 3

// Up to this radius, twice what a square's sum can gain in a row fits in an i16 beside a remainder.
pub const max_narrow_radius = 26

// Returns how much of a row is read, in whole blocks. That's at least its footprint and one column.
fn padded(radius: Radius, width: Position) -> Offset {
  if radius <= max_small_radius { return width.round_up(block_size) + block_size }
  (width + 2 * radius + 1).round_up(block_size)
}

// A plane's state is a row of zeros, and then up to four bytes for each column.
pub fn state_size(radius: Radius, width: Position) -> Size {
  padded(radius, width) * if radius <= max_narrow_radius { 4 } else { 5 }
}

pub fn line_size(radius: Radius, width: Position) -> Size {
  if max_small_radius < radius <= max_narrow_radius {
    2 * batch_rows * padded(radius, width) + block_size
  } else {
    0
  }
}

pub fn sums_size(radius: Radius, width: Position) -> Size {
  if radius <= max_narrow_radius { 0 } else { padded(radius, width) + block_size }
}

// The rows that enter and leave the square, for each of a batch's rows.
data Slides { entering: [[u8]; 4], leaving: [[u8]; 4] }

spec fn Slides.have_room(self, size: Int) -> Bool {
  every i in 0..batch_rows { @entering[i].size >= size and @leaving[i].size >= size }
}

pub fn blur(
  radius: Radius,
  source: Window,
  mixer: Mixer,
  batch: Batch,
  edit state: [u8],
  edit line: [u8],
  edit sums: [u32],
  edit out: [u8],
) {
  require radius > 0
  proved require source.has_rows(batch.y - radius - 1, batch.y + batch_rows + radius)
  proved require batch.fits(out.size) and mixer.has_room(batch.width)
  proved require source.room() >= batch.width + 2 * radius + overread
  proved require state.size >= state_size(radius, batch.width)
  proved require line.size >= line_size(radius, batch.width)
    and sums.size >= sums_size(radius, batch.width)
  claim never panics

  size = padded(radius, batch.width)
  state[..state_size(radius, batch.width)].edit_split(size, (edit zeros, edit columns) => {
    if batch.is_first {
      // A tile starts as if all above it were black, and the first square's rows then enter.
      zeros.fill(0)
      columns.fill(0)
      if max_small_radius < radius <= max_narrow_radius { start_remainders(radius, edit columns) }
      (top, bottom) = (batch.y - radius - 1, batch.y + radius)
      if radius > max_narrow_radius {
        for y in top..bottom { add_to_columns(source.row(y)[..size], edit columns) }
      } else {
        for y in top..bottom by batch_rows {
          var slides = Slides { entering: [zeros; 4], leaving: [zeros; 4] }
          for i in 0..min(batch_rows, bottom - y) { slides.entering[i] = source.row(y + i) }
          slide(radius, slides, mixer, batch, edit columns, edit line, edit sums, edit out)
        }
      }
    }

    var slides = Slides { entering: [zeros; 4], leaving: [zeros; 4] }
    for i in 0..batch_rows {
      slides.entering[i] = source.row(batch.y + i + radius)
      slides.leaving[i] = source.row(batch.y + i - radius - 1)
    }

    slide(radius, slides, mixer, batch, edit columns, edit line, edit sums, edit out)
  })
}

fn slide(
  radius: Radius,
  slides: Slides,
  mixer: Mixer,
  batch: Batch,
  edit columns: [u8],
  edit line: [u8],
  edit sums: [u32],
  edit out: [u8],
) {
  proved require batch.fits(out.size) and mixer.has_room(batch.width)
  proved require radius > 0 and slides.have_room(padded(radius, batch.width))
  proved require columns.size == state_size(radius, batch.width) - padded(radius, batch.width)
  proved require line.size >= line_size(radius, batch.width)
    and sums.size >= sums_size(radius, batch.width)
  claim never panics

  size = padded(radius, batch.width)
  match radius {
    1 => slide_small<1>(slides, mixer, batch, edit columns, edit out)
    2 => slide_small<2>(slides, mixer, batch, edit columns, edit out)
    3 => slide_small<3>(slides, mixer, batch, edit columns, edit out)
    _ if radius <= max_narrow_radius => {
      for i in 0..batch_rows {
        (entering, leaving) = (slides.entering[i][..size], slides.leaving[i][..size])
        total_changes(entering, leaving, batch.ahead, i, edit line[2 * i * size..][..2 * size])
      }

      update_means(radius, line, mixer, batch, edit columns, edit out)
    }
    else => {
      for i in 0..batch_rows {
        (entering, leaving) = (slides.entering[i][..size], slides.leaving[i][..size])
        total_columns(entering, leaving, edit columns, edit sums[..size])
        write_wide_means(radius, sums, batch.width, edit out[i * batch.pitch..])
      }
    }
  }
}

// Returns what each pair of columns gains, and each even column, times `weight`.
inline fn column_gains(entering: Block, leaving: Block, weight: i8) -> (Words, Words) {
  (both, first) = (alternating(weight, weight), alternating(weight, 0))
  (
    subtract(weigh_pairs(entering, both), weigh_pairs(leaving, both)),
    subtract(weigh_pairs(entering, first), weigh_pairs(leaving, first)),
  )
}

// A small square is `radius` pairs of columns and one more, which is the last for an even square
// and the first for an odd one. A block's last squares reach into the next, so the columns' sums
// are moved down a block ahead.
simd fn slide_small<radius>(
  slides: Slides,
  mixer: Mixer,
  batch: Batch,
  edit columns: [u8],
  edit out: [u8],
) {
  proved require batch.fits(out.size) and mixer.has_room(batch.width)
  proved require slides.have_room(batch.width.round_up(block_size) + block_size)
  proved require columns.size >= 2 * (batch.width.round_up(block_size) + block_size)
  claim never panics

  count = (2 * radius + 1) * (2 * radius + 1)
  var sums = move_down(slides, 0, edit columns)
  mixer.fill(batch, edit out, x => {
    next = move_down(slides, x + block_size, edit columns)
    var results = [[u8(0); 64]; 4]
    for i in 0..batch_rows {
      batch.ahead.prefetch(i, x)
      (pairs, evens) = (sums[i][0], sums[i][1])
      var shared = add(pairs, [i16(count / 2); 32])
      for distance in 1..radius { shared = add(shared, ahead_by(distance, pairs, next[i][0])) }
      even = add(shared, ahead_by(radius, evens, next[i][1]))
      odd = add(subtract(shared, evens), ahead_by(radius, pairs, next[i][0]))
      results[i] = interleaved(small_means<radius>(even), small_means<radius>(odd))
    }

    sums = next
    results
  })
}

// Each lane has a square's sum, and half of its count to round it.
inline fn small_means<radius>(sums: Words) -> Words {
  spec samples = (2 * radius + 1) * (2 * radius + 1)
  claim every k in 0..32 {
    spec sum = sums[k] - samples / 2
    if 0 <= sum <= 255 * samples { result[k] == exact_mean(sum, samples) }
  }

  count = (2 * radius + 1) * (2 * radius + 1)
  shift = count.bit_width() - 1
  multiplier = u16((1 << (16 + shift)).ceil_div(count))
  var means = [i16(0); 32]
  for k in 0..32 {
    high = u16((u32(u16.wrap(sums[k])) * u32(multiplier)) >> 16)
    means[k] = i16.wrap(high >> shift)
  }

  means
}

// A block's state is the sums of its pairs of columns, and then of just the even ones. This moves
// them down, and returns them for each row.
inline fn move_down(slides: Slides, x: Offset, edit columns: [u8]) -> [[Words; 2]; 4] {
  edit state = columns[2 * x..2 * x + 2 * block_size]
  var pairs = words_of(load(state, 0)), evens = words_of(load(state, 64))
  var sums = [[[i16(0); 32]; 2]; 4]
  for i in 0..batch_rows {
    gains = column_gains(load(slides.entering[i], x), load(slides.leaving[i], x), 1)
    (pairs, evens) = (add(pairs, gains.0), add(evens, gains.1))
    sums[i] = [pairs, evens]
  }

  store(edit state, 0, bytes_of(pairs))
  store(edit state, 64, bytes_of(evens))
  sums
}

inline fn ahead_by(distance: Int, words: Words, next: Words) -> Words {
  var lanes = [i16(0); 32]
  for k in 0..32 {
    lanes[k] = if k + distance < 32 { words[k + distance] } else { next[k + distance - 32] }
  }

  lanes
}

// A narrow square's sum is too large for 16 bits, so a column keeps its mean and the remainder of
// that division. Sums are doubled and the remainder is odd, so that no quotient is ever close to a
// whole number. It starts at half of the divisor, which rounds the mean.
//
// For each block, the state has the even columns' remainders, the odd columns' and then the means.
fn start_remainders(radius: Radius, edit columns: [u8]) {
  proved require radius <= max_narrow_radius and columns.size % (3 * block_size) == 0
  claim never panics

  start = bytes_of([i16((2 * radius + 1).pow(2)); 32])
  for at in 0..columns.size by 3 * block_size {
    store(edit columns, at, start)
    store(edit columns, at + block_size, start)
  }
}

// Writes running totals along the row of how much each column gains, doubled. The first half of
// `totals` has the total before each even column, and the second half before each odd one. They
// wrap, but the difference of two that are a square apart is exact.
simd fn total_changes(
  entering: [u8],
  leaving: [u8],
  ahead: Lookahead,
  row: Offset,
  edit totals: [u8],
) {
  require leaving.size == entering.size, totals.size == 2 * entering.size
  proved require row < batch_rows
    and entering.size % block_size == 0
    and entering.size <= 2 * geometry.max_side
  claim never panics

  var earlier = [[i16(0); 32]; 6]
  for x in 0..entering.size by block_size {
    ahead.prefetch(row, x)
    (pairs, evens) = column_gains(load(entering, x), load(leaving, x), 2)

    // Each step doubles how many pairs a lane has the sum of.
    twos = add(pairs, back<1>(earlier[0], pairs))
    fours = add(twos, back<2>(earlier[1], twos))
    eights = add(fours, back<4>(earlier[2], fours))
    sixteens = add(eights, back<8>(earlier[3], eights))
    all = add(earlier[5], add(sixteens, back<16>(earlier[4], sixteens)))
    earlier = [pairs, twos, fours, eights, sixteens, all]
    before_even = subtract(all, pairs)
    store(edit totals, x, bytes_of(before_even))
    store(edit totals, entering.size + x, bytes_of(add(before_even, evens)))
  }
}

// Divides by twice the count of a narrow square, in 16 bits.
pub type NarrowDivisor { side: Int, value: i16, multiplier: i16, shift: Int } where 0 <= shift <= 11
  claim 9 <= @side <= 53 and @side % 2 == 1 and @value == 2 * @side * @side
  claim @shift == @value.bit_width() - 2
  claim @multiplier == ((1 << (16 + @shift)) + @value / 2) / @value

inline fn NarrowDivisor.new(radius: Radius) -> NarrowDivisor {
  require max_small_radius < radius <= max_narrow_radius
  claim result.side == 2 * radius + 1

  side = 2 * radius + 1
  value = i16(2 * side * side)
  shift = value.bit_width() - 2
  multiplier = i16(((1 << (16 + shift)) + Int(value) / 2) / Int(value))
  NarrowDivisor { side, value, multiplier, shift }
}

// Says that a mean and a remainder stand for this sum of a square.
pub spec fn NarrowDivisor.splits(self, sum: Int, mean: Int, remainder: Int) -> Bool {
  0 <= remainder < @value and mean * @value + remainder == 2 * sum + @side * @side
}

// Adds twice what a square has gained to its remainder. Returns what its mean gains, and the new
// remainder.
inline fn NarrowDivisor.carry(self, remainder: i16, gain: i16) -> (i16, i16) {
  claim if 0 <= remainder < @value
      and remainder % 2 == 1
      and gain % 2 == 0
      and Int(gain).abs() <= 2 * 255 * @side {
    0 <= result.1 < @value and Int(result.0) * @value + result.1 == Int(remainder) + gain
  }

  sum = remainder +% gain
  step = i16.wrap((i32(sum) * i32(@multiplier)) >> 16) >> @shift
  (step, sum -% step *% @value)
}

// However far a square slides, a mean that's kept by `carry` is the exact one.
pub proof fn carried_mean_is_exact(
  divisor: NarrowDivisor,
  sum: Int,
  gain: Int,
  mean: Int,
  remainder: i16,
) {
  require divisor.splits(sum, mean, remainder), sum + gain >= 0, gain.abs() <= 255 * divisor.side

  spec next = divisor.carry(remainder, i16(2 * gain))
  claim divisor.splits(sum + gain, mean + next.0, next.1)
  claim mean + next.0 == exact_mean(sum + gain, divisor.side * divisor.side)
}

simd fn update_means(
  radius: Radius,
  totals: [u8],
  mixer: Mixer,
  batch: Batch,
  edit columns: [u8],
  edit out: [u8],
) {
  proved require batch.fits(out.size) and mixer.has_room(batch.width)
  proved require max_small_radius < radius <= max_narrow_radius
  proved require totals.size >= line_size(radius, batch.width)
    and columns.size >= 3 * padded(radius, batch.width)
  claim never panics

  size = padded(radius, batch.width)
  divisor = NarrowDivisor(radius)
  mixer.fill(batch, edit out, x => {
    var results = [[u8(0); 64]; 4]
    edit state = columns[3 * x..3 * x + 3 * block_size]
    var remainders = [words_of(load(state, 0)), words_of(load(state, 64))], means = load(state, 128)
    for i in 0..batch_rows {
      (even, odd) = (2 * i * size + x, (2 * i + 1) * size + x)
      gains = [
        subtract(words_of(load(totals, odd + 2 * radius)), words_of(load(totals, even))),
        subtract(words_of(load(totals, even + 2 * radius + 2)), words_of(load(totals, odd))),
      ]

      var steps = [[i16(0); 32]; 2]
      for parity in 0..2 {
        for k in 0..32 {
          (step, remainder) = divisor.carry(remainders[parity][k], gains[parity][k])
          steps[parity][k] = step
          remainders[parity][k] = remainder
        }
      }

      means = add_bytes(means, interleaved(steps[0], steps[1]))
      results[i] = means
    }

    store(edit state, 0, bytes_of(remainders[0]))
    store(edit state, 64, bytes_of(remainders[1]))
    store(edit state, 128, means)
    results
  })
}

// Takes the low bytes of the even columns' words and of the odd columns' in turn.
inline fn interleaved(even: Words, odd: Words) -> Block {
  (first, second) = (bytes_of(even), bytes_of(odd))
  var block = [u8(0); 64]
  for k in 0..64 {
    block[k] = if k % 2 == 0 { first[k] } else { second[k - 1] }
  }

  block
}

// For a wide square, each column keeps its sum. This updates those, and writes the total before
// each column. The totals wrap, but a square's sum fits in a u32.
simd fn total_columns(entering: [u8], leaving: [u8], edit columns: [u8], edit totals: [u32]) {
  require leaving.size == entering.size, totals.size == entering.size
  require columns.size == 4 * entering.size
  proved require entering.size % 16 == 0
  claim never panics

  var earlier = [[u32(0); 16]; 5]
  for x in 0..entering.size by 16 {
    (new, gone) = (entering[x..x + 16], leaving[x..x + 16])
    edit sums = columns[4 * x..4 * x + 64]
    var steps = [[u32(0); 16]; 5]
    for k in 0..16 {
      steps[0][k] = sums.load_le32(4 * k) +% u32(new[k]) -% u32(gone[k])
    }

    for k in 0..16 { sums.store_le32(4 * k, steps[0][k]) }
    for level in 0..4 {
      distance = 1 << level
      for k in 0..16 {
        before = if k >= distance {
          steps[level][k - distance]
        } else {
          earlier[level][16 + k - distance]
        }

        steps[level + 1][k] = steps[level][k] +% before
      }
    }

    for k in 0..16 { steps[4][k] = steps[4][k] +% earlier[4][k] }
    edit part = totals[x..x + 16]
    for k in 0..16 { part[k] = steps[4][k] -% steps[0][k] }
    earlier = steps
  }
}

simd fn add_to_columns(row: [u8], edit columns: [u8]) {
  require columns.size == 4 * row.size

  for x in 0..row.size {
    columns.store_le32(4 * x, columns.load_le32(4 * x) +% u32(row[x]))
  }
}

simd fn write_wide_means(radius: Radius, totals: [u32], width: Position, edit row: [u8]) {
  proved require totals.size >= width + 2 * radius + block_size
    and row.size >= width.round_up(block_size)
  claim never panics

  side = 2 * radius + 1
  divisor = Divisor(side * side)
  for x in 0..width by block_size {
    (before, after) = (totals[x..x + block_size], totals[x + side..x + side + block_size])
    var means = [u8(0); 64]
    for k in 0..64 { means[k] = divisor.mean(after[k] -% before[k]) }
    store(edit row, x, means)
  }
}
