// The Gaussian blur of a batch of rows, down the columns into a line and then along that line.
//
// One instruction weighs four neighboring samples in each of 16 lanes. So the taps are taken in
// groups of four, and the four results that start within a group share its samples, each with the
// weights moved along by one more place.
import ../gaussian { Kernel }
import ../geometry { Position }
import ./blocks {
  Block, Offset, Sums, Weights, add_bytes, add_quads, block_size, bytes_of_sums, load, load_rows,
  repeated, store, zip,
}
import ./mix_rows { Mixer }
import ./ring { Batch, Window, batch_rows, overread }

// Up to this radius, a result's taps fit in two groups with a place to spare.
const max_narrow_radius = 3
const group_size = 4 * block_size
const half: Sums = [128; 16]

// groups[g][place] has the weights of group g's four samples, for the result at that place.
//
// `turns` has all but the last group twice over, so that it can be read from any of them.
//
// A weight has to fit in an i8. Only a narrow kernel's center can be too large. It's then lowered
// by 256, which lowers a result by just the center sample, and that's added back.
pub type Taps {
  pub readonly radius: KernelRadius,
  groups: List<[u32; 4]>,
  is_center_lowered: Bool,
  turns: List<[u32; 4]>,
}
  claim @groups.size == max((2 * @radius + 7) / 4, 2) and @turns.size == 2 * (@groups.size - 1)

pub type KernelRadius = Int where 0 <= it < 128

pub fn Taps.of(kernel: Kernel) -> Taps {
  claim result.radius == kernel.radius()

  radius = kernel.radius()
  is_center_lowered = kernel.weights[0] > 127 and radius <= max_narrow_radius
  count = max((2 * radius + 4).ceil_div(4), 2)

  // The taps in order, after three zeros for the places that start later.
  var taps = List.filled(4 * count + 3, u8(0))
  for distance, weight in kernel.weights {
    lowering = if distance == 0 and is_center_lowered { 256 } else { 0 }
    tap = u8.wrap(i8(Int(weight) - lowering))
    (taps[3 + radius - distance], taps[3 + radius + distance]) = (tap, tap)
  }

  groups = List.filled_by(count, g => {
    [
      taps.load_le32(4 * g + 3),
      taps.load_le32(4 * g + 2),
      taps.load_le32(4 * g + 1),
      taps.load_le32(4 * g),
    ]
  })

  Taps { radius, groups, is_center_lowered, turns: groups[..groups.size - 1].repeat(2) }
}

pub fn Taps.is_wide(self) -> Bool { @radius > max_narrow_radius }

// A wide blur takes each of its source's rows just once, and keeps them in its state, zipped into
// groups. For each block of columns, that has a slot for every group but the last.
pub fn Taps.state_size(self, width: Position) -> Size {
  if @is_wide() {
    ((width + 2 * @radius).round_up(block_size) + block_size) * 4 * (@groups.size - 1)
  } else {
    0
  }
}

// Each of the line's rows has room for the footprint, from the start of the block that it begins
// in.
pub fn Taps.line_size(self, width: Position) -> Size { batch_rows * @line_pitch(width) }

fn Taps.line_pitch(self, width: Position) -> Offset {
  claim result >= width + 4 * @groups.size + 2 * block_size

  (((width + 4 * @groups.size).ceil_div(block_size) + 2) | 1) * block_size
}

pub fn blur(
  taps: Taps,
  source: Window,
  mixer: Mixer,
  batch: Batch,
  edit state: [u8],
  edit line: [u8],
  edit out: [u8],
) {
  proved require source.has_rows(
    if taps.is_wide() { batch.y + taps.radius } else { batch.y - taps.radius },
    batch.y + batch_rows + taps.radius,
  )
  proved require batch.fits(out.size) and mixer.has_room(batch.width)
  proved require source.room() >= batch.width + 2 * taps.radius + overread
  proved require state.size >= taps.state_size(batch.width)
    and line.size >= taps.line_size(batch.width)
  claim never panics

  // Going down starts at a whole block, since loads that cross one take twice as long.
  skipped = source.left % block_size
  aligned = Window { ..source, left: source.left - skipped }
  columns = Batch {
    ..batch,
    y: batch.y - taps.radius,
    width: skipped + batch.width + 2 * taps.radius,
    pitch: taps.line_pitch(batch.width),
  }

  if taps.is_wide() {
    newest = Batch { ..columns, y: batch.y + taps.radius }
    if not batch.is_wanted { return take_in(taps, aligned, newest, edit state) }
    wide_down(taps, aligned, newest, edit state, edit line)
    wide_across(taps, line[skipped..], columns.pitch, mixer, batch, edit out)
  } else if taps.is_center_lowered {
    narrow_down<1>(taps, aligned, columns, edit line)
    narrow_across<1>(taps, line[skipped..], columns.pitch, mixer, batch, edit out)
  } else {
    narrow_down<0>(taps, aligned, columns, edit line)
    narrow_across<0>(taps, line[skipped..], columns.pitch, mixer, batch, edit out)
  }
}

// The narrow versions use only the first two places, and take the groups again two samples later.
inline fn Taps.narrow_weights(self) -> [[Weights; 2]; 2] {
  [
    [repeated(@groups[0][0]), repeated(@groups[0][1])],
    [repeated(@groups[1][0]), repeated(@groups[1][1])],
  ]
}

// Going down, batch.y is the first row of the first result's footprint.
simd fn narrow_down<lowered>(taps: Taps, source: Window, batch: Batch, edit line: [u8]) {
  proved require source.has_rows(batch.y, batch.y + batch_rows + 2 * taps.radius)
  proved require not taps.is_wide()
  proved require batch.y.abs() <= 3 * geometry.max_side
    and source.room() >= batch.width + block_size
  proved require batch.width + block_size <= batch.pitch and line.size >= batch_rows * batch.pitch
  claim never panics

  // Any rows beyond the footprint have weights of 0.
  weights = taps.narrow_weights()
  rows = source.offsets<10>(batch.y, spare: 2 * (max_narrow_radius - taps.radius))
  centers = [rows[taps.radius], rows[taps.radius + 1], rows[taps.radius + 2], rows[taps.radius + 3]]
  for x in 0..batch.width by block_size {
    for row in 0..2 { batch.ahead.prefetch(row, x) }
    column = source.samples[x..]
    var pairs = [[[u8(0); 64]; 2]; 5]
    for i in 0..5 {
      pairs[i] = zip_rows(load(column, rows[2 * i]), load(column, rows[2 * i + 1]))
    }

    for start in 0..2 {
      var sums = [[half; 4]; 2]
      for group in 0..2 {
        quads = zip_pairs(pairs[start + 2 * group], pairs[start + 2 * group + 1])
        for place in 0..2 {
          for j in 0..4 {
            sums[place][j] = add_quads(sums[place][j], quads[j], weights[group][place])
          }
        }
      }

      for place in 0..2 {
        i = 2 * start + place
        var result = unzip_sums(sums[place])
        if lowered == 1 { result = add_bytes(result, load(column, centers[i])) }
        store(edit line, i * batch.pitch + x, result)
      }
    }
  }
}

simd fn narrow_across<lowered>(
  taps: Taps,
  line: [u8],
  pitch: Offset,
  mixer: Mixer,
  batch: Batch,
  edit out: [u8],
) {
  proved require batch.fits(out.size) and mixer.has_room(batch.width)
  proved require not taps.is_wide()
  proved require line.size >= 3 * pitch + batch.width + 4 * taps.groups.size + block_size
  claim never panics

  weights = taps.narrow_weights()
  mixer.fill(batch, edit out, x => {
    for row in 2..4 { batch.ahead.prefetch(row, x) }
    var results = [[u8(0); 64]; 4]
    for i in 0..batch_rows {
      near = line[i * pitch + x..][..72]
      var sums = [half; 4]
      for group in 0..2 {
        for start in 0..2 {
          quads = load(near, 4 * group + 2 * start)
          for place in 0..2 {
            sums[2 * start + place] =
              add_quads(sums[2 * start + place], quads, weights[group][place])
          }
        }
      }

      results[i] = merge_places(sums)
      if lowered == 1 { results[i] = add_bytes(results[i], load(near, taps.radius)) }
    }

    results
  })
}

// The newest group of rows goes in this slot, and those after it hold older and older ones.
fn Taps.newest_slot(self, y: Int) -> Size { (-y).floor_div(batch_rows).floor_mod(@groups.size - 1) }

// A group's rows are zipped from the lowest up, which the kernel's symmetry allows.
inline fn zip_upward(rows: [Block; 4]) -> [Block; 4] {
  zip_pairs(zip_rows(rows[3], rows[2]), zip_rows(rows[1], rows[0]))
}

// Adds the rows from batch.y to the state, without making anything. A tile's first batch is one of
// these, and fills the other slots with its top row, which is what's above the top of the picture.
simd fn take_in(taps: Taps, source: Window, batch: Batch, edit state: [u8]) {
  proved require source.has_rows(batch.y, batch.y + batch_rows)
  proved require batch.y.abs() <= 3 * geometry.max_side
    and source.room() >= batch.width + block_size
  proved require taps.is_wide()
    and state.size >= batch.width.round_up(block_size) * 4 * (taps.groups.size - 1)
  claim never panics

  (slots, newest) = (taps.groups.size - 1, taps.newest_slot(batch.y))
  rows = source.offsets<4>(batch.y)
  for x in 0..batch.width by block_size {
    prove (x + block_size) * slots <= batch.width.round_up(block_size) * slots
    edit groups = state[4 * slots * x..][..slots * group_size]
    fresh = load_rows(source.samples, rows, x)
    if batch.is_first {
      top = zip_upward([fresh[0]; 4])
      for slot in 0..slots { store_group(edit groups, slot, top) }
    }

    store_group(edit groups, newest, zip_upward(fresh))
  }
}

simd fn wide_down(taps: Taps, source: Window, batch: Batch, edit state: [u8], edit line: [u8]) {
  proved require source.has_rows(batch.y, batch.y + batch_rows)
  proved require batch.y.abs() <= 3 * geometry.max_side
    and source.room() >= batch.width + block_size
  proved require taps.is_wide()
    and state.size >= batch.width.round_up(block_size) * 4 * (taps.groups.size - 1)
  proved require batch.width + block_size <= batch.pitch and line.size >= batch_rows * batch.pitch
  claim never panics

  (slots, newest) = (taps.groups.size - 1, taps.newest_slot(batch.y))
  turn = taps.turns[slots - newest..][..slots]
  last = taps.groups[slots]
  rows = source.offsets<4>(batch.y)
  for x in 0..batch.width by block_size {
    prove (x + block_size) * slots <= batch.width.round_up(block_size) * slots
    edit groups = state[4 * slots * x..][..slots * group_size]
    for row in 0..2 { batch.ahead.prefetch(row, x) }
    var sums = [[half; 4]; 4]
    add_group(edit sums, load_group(groups, newest), last, taps.radius % 2 == 1)
    store_group(edit groups, newest, zip_upward(load_rows(source.samples, rows, x)))
    for slot in 0..slots {
      add_group(edit sums, load_group(groups, slot), turn[slot], false)
    }

    for i in 0..4 {
      store(edit line, i * batch.pitch + x, unzip_sums(sums[3 - i]))
    }
  }
}

inline fn load_group(groups: [u8], slot: Size) -> [Block; 4] {
  load_rows(groups.chunk(slot, group_size), [0, 64, 128, 192], 0)
}

inline fn store_group(edit groups: [u8], slot: Size, quads: [Block; 4]) {
  edit group = groups.chunk(slot, group_size)
  for j in 0..4 { store(edit group, j * block_size, quads[j]) }
}

// With an odd radius, the last group has no taps for the first two places.
inline fn add_group(
  edit sums: [[Sums; 4]; 4],
  quads: [Block; 4],
  places: [u32; 4],
  is_short: Bool,
) {
  for place in 2..4 {
    weights = repeated(places[place])
    for j in 0..4 {
      sums[place][j] = add_quads(sums[place][j], quads[j], weights)
    }
  }

  if is_short { return }
  for place in 0..2 {
    weights = repeated(places[place])
    for j in 0..4 {
      sums[place][j] = add_quads(sums[place][j], quads[j], weights)
    }
  }
}

simd fn wide_across(
  taps: Taps,
  line: [u8],
  pitch: Offset,
  mixer: Mixer,
  batch: Batch,
  edit out: [u8],
) {
  proved require batch.fits(out.size) and mixer.has_room(batch.width)
  proved require line.size >= 3 * pitch + batch.width + 4 * taps.groups.size + block_size
  claim never panics

  (groups, last) = (taps.groups[..taps.groups.size - 1], taps.groups[taps.groups.size - 1])
  rows: [Offset; 4] = [0, pitch, 2 * pitch, 3 * pitch]
  mixer.fill(batch, edit out, x => {
    for row in 2..4 { batch.ahead.prefetch(row, x) }
    var sums = [[half; 4]; 4], results = [[u8(0); 64]; 4]
    add_group(edit sums, load_rows(line, rows, x + 4 * groups.size), last, taps.radius % 2 == 1)
    for g, places in groups {
      add_group(edit sums, load_rows(line, rows, x + 4 * g), places, false)
    }

    for i in 0..4 {
      results[i] = merge_places([sums[0][i], sums[1][i], sums[2][i], sums[3][i]])
    }

    results
  })
}

// Together, these two put each column's samples from four rows side by side.
inline fn zip_rows(upper: Block, lower: Block) -> [Block; 2] {
  [zip<1, 0>(upper, lower), zip<1, 1>(upper, lower)]
}

inline fn zip_pairs(upper: [Block; 2], lower: [Block; 2]) -> [Block; 4] {
  [
    zip<2, 0>(upper[0], lower[0]),
    zip<2, 1>(upper[0], lower[0]),
    zip<2, 0>(upper[1], lower[1]),
    zip<2, 1>(upper[1], lower[1]),
  ]
}

// Puts the columns back in order. The sums are in 256ths, so a result is its sum's second byte.
inline fn unzip_sums(sums: [Sums; 4]) -> Block {
  var halves = [[u8(0); 64]; 2], result = [u8(0); 64]
  for h in 0..2 {
    (first, second) = (bytes_of_sums(sums[2 * h]), bytes_of_sums(sums[2 * h + 1]))
    for k in 0..64 {
      from = k / 16 * 16 + k % 4 * 4 + 1
      halves[h][k] = if k % 8 < 4 { first[from] } else { second[from] }
    }
  }

  for k in 0..64 {
    result[k] = if k % 16 < 8 { halves[0][k] } else { halves[1][k] }
  }

  result
}

// The same for the sums along a row, where sums[place] has every fourth column.
inline fn merge_places(sums: [Sums; 4]) -> Block {
  var halves = [[u8(0); 64]; 2], result = [u8(0); 64]
  for h in 0..2 {
    (first, second) = (bytes_of_sums(sums[2 * h]), bytes_of_sums(sums[2 * h + 1]))
    for k in 0..64 {
      from = k / 4 * 4 + 1
      halves[h][k] = if k % 2 == 0 { first[from] } else { second[from] }
    }
  }

  for k in 0..64 {
    result[k] = if k % 4 < 2 { halves[0][k] } else { halves[1][k] }
  }

  result
}
