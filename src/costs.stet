// The measured numbers behind estimate.stet. Each is in nanoseconds on one core, for one of the
// things that its name ends with, unless its comment gives another unit.
//
// They were fitted to timed runs on the machine that README.md names. To fit a filter's again after
// changing it:
// 1. Build and run bench/costs.stet before and after the change. Another machine may be slower all
//    round, which doesn't matter, since the planner only compares its estimates with each other.
// 2. Adjust the filter's numbers until its estimates have changed as its times did. One large tile
//    shows the cost of a sample, narrow tiles that of a row, and low tiles that of starting one.
// 3. Run slow/limits.sh, which checks the plans that they lead to by the clock.

// A byte of an input, a stored stage or the output.
pub const read_byte = 0.03
pub const written_byte = 0.09

// A byte of fresh memory. These are a little high, so that memory isn't spent on a gain that nobody
// would feel. If they were much higher, a slow plan could beat a quick one that stores.
pub const scratch_byte = 1.0
pub const stored_byte = 0.5

// Scratch slows down as it outgrows a core's cache, and again beyond the one that the cores share.
// These are their sizes in bytes, and what a sample costs beyond each.
pub const own_cache_size = 768.0 * 1024.0
pub const shared_cache_size = 16e6
pub const buffered_cache_misses = (0.03, 0.02)
pub const streamed_cache_misses = (0.005, 0.045)

// The processor fetches ahead for only this many of a large picture's rows. In a taller tile, each
// row waits for its first bytes, up to this many.
pub const max_prefetched_rows = 32.0
pub const max_awaited_bytes = 512.0
pub const awaited_byte = 0.04

// Any buffered step, once for each tile, and for each row and sample that it makes.
pub const step_tile = 19.0
pub const step_row = 9.0
pub const step_sample = 0.015

// A buffered Gaussian blur or sharpen. A tap is one weight on one sample, and costs less in a row
// that's long enough for wider blocks.
pub const gaussian_row = 22.0
pub const wide_block_tap = 0.0186
pub const narrow_block_tap = 0.04
pub const single_tap = 0.54
pub const sharpened_sample = 0.145

// A buffered box blur. It starts a tile by adding up a whole square's rows. It then pads each row
// to its full halo, and repeats the picture's edge for any of that which is beyond it.
pub const box_starting_sample = 0.047
pub const box_result_sample = 0.19
pub const box_padded_sample = 0.28
pub const box_repeated_sample = 0.5

// A buffered shrink by 2, for what it makes, and one by any other factor, for what it reads.
pub const halved_sample = 0.1
pub const shrink_source_row = 5.3
pub const shrink_source_sample = 0.068
pub const shrink_column_sum = 0.38

// Streaming works in whole blocks and whole batches of rows, as if a part had this many more
// columns and rows.
pub const extra_columns = 48.0
pub const extra_rows = 3.0

// Any station, for each row of each channel, and for each row whatever channels go through at once.
pub const station_plane_row = 9.0
pub const station_row = 8.0

// A station that crops or only copies, and one that also blends or sharpens what it has made.
pub const copied_sample = 0.01
pub const mixed_sample = 0.02

// A streamed Gaussian blur. A wide one first takes in the rows of its halo.
pub const narrow_blur_sample = 0.043
pub const wide_blur_tap = 0.0096
pub const wide_blur_halo_row = 15.0

// A streamed box blur, which does so at any radius.
pub const narrow_box_sample = 0.044
pub const narrow_box_halo_row = 18.0
pub const wide_box_sample = 0.165
pub const wide_box_halo_sample = 0.094

// A streamed shrink, for what it reads. A small factor has loops of its own.
pub const small_shrink_sample = 0.033
pub const steep_shrink_row = 3.6
pub const steep_shrink_square_row = 0.42
pub const steep_shrink_sample = 0.065
