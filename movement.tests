import random

const block_size = max_rows * row_size

// The plain version, which says what the right answer is.
fn plain_changed_pixels(before: [u8], after: [u8], noise: u8) -> Int {
  require before.size == after.size

  var changed = 0
  for i in 0..before.size {
    if (Int(before[i]) - Int(after[i])).abs() > noise { changed += 1 }
  }

  changed
}

test "a pixel counts once it's brighter or darker by more than the noise" {
  expect changed_pixels([100, 100, 100], [110, 90, 100], 10) == 0
  expect changed_pixels([100, 100, 100], [111, 89, 100], 10) == 2
  expect changed_pixels([0, 255], [255, 0], 254) == 2
  expect changed_pixels([], [], 0) == 0
}

test "it agrees with the plain version" (seed: u32, size: u8, noise: u8) {
  var rng = random.new(seed)
  before = rng.bytes(size)
  after = rng.bytes(size)
  expect changed_pixels(before, after, noise) == plain_changed_pixels(before, after, noise)
}

// When every pixel changes, a column's count is as near to wrapping as it can get.
test "every pixel is counted, at the edges of a row and of a block" {
  size = each(row_size, block_size, block_size + row_size, 2 * block_size) + each(-1, 0, 1)
  expect changed_pixels(List.filled(size, u8(0)), List.filled(size, u8(255)), 0) == size
}

test "it agrees with the plain version on a frame of several blocks" {
  var rng = random.new(1)
  before = rng.bytes(321 * 239)
  after = rng.bytes(321 * 239)
  expect changed_pixels(before, after, 70) == plain_changed_pixels(before, after, 70)
}
