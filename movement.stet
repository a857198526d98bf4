// Measures the movement between two frames. It's the only code here that reads pixels, and it
// takes nearly all of the time.

must only panic explicitly

// A row is compared in one go, with a byte for each column's count.
const row_size = 64
const block_size = 255 * row_size

// Counts the pixels whose brightness changed by more than `noise`. Unlike a sum of the differences,
// this doesn't let faint grain over the whole picture outweigh one moving finger.
pub simd fn changed_pixels(before: [u8], after: [u8], noise: u8) -> Int {
  require before.size == after.size

  tested claim same as plain_changed_pixels

  rows_end = before.size.round_down(row_size)
  var changed = 0
  for start in 0..rows_end by block_size {
    end = min(start + block_size, rows_end)
    changed += changed_in_block(before[start..end], after[start..end], noise)
  }

  for i in rows_end..before.size { changed += change(before[i], after[i], noise) }
  changed
}

// Takes whole rows, and no more of them than a byte can count.
inline fn changed_in_block(before: [u8], after: [u8], noise: u8) -> u16 {
  require before.size == after.size, before.size <= block_size

  // A block is too short for these sums to wrap, and a guard would keep them out of vectors.
  var columns = [u8(0); row_size], at: Size = 0
  while at + row_size <= before.size {
    for k in 0..row_size {
      columns[k] = columns[k] +% change(before[at + k], after[at + k], noise)
    }

    at += row_size
  }

  var changed: u16 = 0
  for count in columns { changed = changed +% u16(count) }
  changed
}

inline fn change(before: u8, after: u8, noise: u8) -> u8 {
  if max(before, after) - min(before, after) > noise { 1 } else { 0 }
}

// The plain version, which says what the right answer is.
pub fn plain_changed_pixels(before: [u8], after: [u8], noise: u8) -> Int {
  require before.size == after.size

  var changed = 0
  for i in 0..before.size {
    if (Int(before[i]) - Int(after[i])).abs() > noise { changed += 1 }
  }

  changed
}
