// Blocks of 64 samples, which the streamed filters work on. Each function here is written in the
// form that the compiler turns into one or two vector instructions.

pub const block_size = 64
pub type Block = [u8; 64]

// A place in a buffer or a picture. The range spares the loops their checks for overflow.
pub type Offset = Int where 0 <= it <= 1 << 56

pub inline fn load(samples: [u8], at: Int) -> Block {
  part = samples[at..at + 64]
  var block = [u8(0); 64]
  for k in 0..64 { block[k] = part[k] }
  block
}

pub inline fn store(edit samples: [u8], at: Int, block: Block) {
  edit part = samples[at..at + 64]
  for k in 0..64 { part[k] = block[k] }
}
