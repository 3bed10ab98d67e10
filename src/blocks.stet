// Divides the rows among threads. The division depends only on the number of rows, so sums of
// floats come out the same on any number of threads.

pub const max_blocks = 256

// A smaller block takes less time to compute than to hand to another thread.
const min_block_size = 2048

// Block `k` starts at row `k * size`. The last may be short.
pub data Blocks { count: Size, size: Size }

pub fn Blocks.of(rows: Size) -> Blocks {
  claim result.count <= max_blocks and result.size > 0
  claim (result.count - 1) * result.size < rows <= result.count * result.size

  size = max(rows.ceil_div(max_blocks), min_block_size)
  Blocks { count: rows.ceil_div(size), size }
}

test "the blocks cover the rows, and none is empty" (rows: u32) {
  blocks = Blocks.of(rows)
  expect blocks.count <= max_blocks
  expect (blocks.count - 1) * blocks.size < rows <= blocks.count * blocks.size
}
