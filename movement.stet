// Measures the movement between two frames. It's the only code here that reads pixels, and it
// takes nearly all of the time.

must only panic explicitly

pub const max_sway = 8

// How far the picture may drift without changing, in columns and in rows.
pub type Sway = Int where 0 <= it <= max_sway

// The shape of two pictures, and how much they may differ without a pixel counting as changed.
pub data Gauge { width: Size, height: Size, noise: u8, sway: Sway }

// A row is compared in one go, with a byte for each column's count.
const row_size = 64
const max_rows = 255

// Counts the pixels whose brightness changed by more than `noise`. Unlike a sum of the differences,
// this doesn't let faint grain over the whole picture outweigh one moving finger.
pub simd fn changed_pixels(before: [u8], after: [u8], noise: u8) -> Int {
  require before.size == after.size

  claim result == changes(before, after, noise, before.size)

  var changed = 0, at: Size = 0
  while at + row_size <= before.size {
    rows = min((before.size - at) / row_size, max_rows)
    changed += changed_in_rows(before, after, noise, at, rows)
    at += rows * row_size
  }

  for i in at..before.size {
    invariant changed == changes(before, after, noise, i)

    changed += change(before[i], after[i], noise)
  }

  changed
}

inline fn changed_in_rows(before: [u8], after: [u8], noise: u8, start: Size, rows: Size) -> u16 {
  require before.size == after.size, rows <= max_rows, start + rows * row_size <= before.size

  claim result
    == changes(before, after, noise, start + rows * row_size) - changes(before, after, noise, start)

  // There are too few rows for these sums to wrap, and a guard would keep them out of vectors.
  var columns = [u8(0); row_size]
  for row in 0..rows {
    invariant every count in columns { count <= row }
    invariant columns.sum()
      == changes(before, after, noise, start + row * row_size)
        - changes(before, after, noise, start)

    at = start + row * row_size
    for k in 0..row_size {
      invariant columns.sum()
        == changes(before, after, noise, at + k) - changes(before, after, noise, start)

      columns[k] = columns[k] +% change(before[at + k], after[at + k], noise)
    }
  }

  var changed: u16 = 0
  for k in 0..row_size {
    invariant changed == columns[..k].sum() and changed <= k * max_rows

    changed = changed +% u16(columns[k])
  }

  changed
}

inline fn change(before: u8, after: u8, noise: u8) -> u8 {
  if max(before, after) - min(before, after) > noise { 1 } else { 0 }
}

// Counts the pixels that changed by more than a sway explains.
pub simd fn Gauge.strayed_pixels(self, before: [u8], after: [u8]) -> Int {
  require before.size == @width * @height, after.size == before.size

  if @sway == 0 { return changed_pixels(before, after, @noise) }
  var strayed = 0
  for y in 0..@height {
    var x: Size = 0
    while x < @width {
      size = min(@width - x, row_size)
      strayed += @strayed_in_run(before, after, x, y, size)
      x += size
    }
  }

  strayed
}

// The same for a run of pixels along row y. It finds the range of shades down each column that's in
// reach, and then across those columns.
inline fn Gauge.strayed_in_run(
  self,
  before: [u8],
  after: [u8],
  x: Size,
  y: Size,
  size: Size,
) -> u8 {
  require before.size == @width * @height, after.size == before.size
  require size <= row_size, x + size <= @width, y < @height

  start = y * @width + x
  (was, now) = (before[start..start + size], after[start..start + size])
  var any_changed: u8 = 0
  for k in 0..size { any_changed |= change(was[k], now[k], @noise) }
  if any_changed == 0 { return 0 }

  var column_low = [u8(255); row_size + 2 * max_sway]
  var column_high = [u8(0); row_size + 2 * max_sway]
  (left, right) = (max(x - @sway, 0), min(x + size + @sway, @width))
  skip = left - (x - @sway)
  for row in max(y - @sway, 0)..min(y + @sway + 1, @height) {
    shades = before[row * @width + left..row * @width + right]
    for k in 0..shades.size {
      column_low[skip + k] = min(column_low[skip + k], shades[k])
      column_high[skip + k] = max(column_high[skip + k], shades[k])
    }
  }

  var low = [u8(255); row_size], high = [u8(0); row_size]
  for offset in 0..2 * @sway + 1 {
    for k in 0..row_size {
      low[k] = min(low[k], column_low[offset + k])
      high[k] = max(high[k], column_high[offset + k])
    }
  }

  var strayed: u8 = 0
  for k in 0..size {
    strayed = strayed +% change(min(max(now[k], low[k]), high[k]), now[k], @noise)
  }

  strayed
}

// How many of the first `size` pixels changed by more than the noise.
pub spec fn changes(before: [u8], after: [u8], noise: u8, size: Int) -> Int {
  claim 0 <= result <= max(size, 0)

  if size <= 0 or size > min(before.size, after.size) { return 0 }
  changes(before, after, noise, size - 1)
    + Int((Int(before[size - 1]) - Int(after[size - 1])).abs() > noise)
}

// How many pixels strayed, in the first `rows` rows.
pub spec fn Gauge.strays(self, before: [u8], after: [u8], rows: Int) -> Int {
  if rows <= 0 { return 0 }
  @strays(before, after, rows - 1) + @strays_in_row(before, after, rows - 1, @width)
}

spec fn Gauge.strays_in_row(self, before: [u8], after: [u8], y: Int, columns: Int) -> Int {
  if columns <= 0 { return 0 }
  @strays_in_row(before, after, y, columns - 1) + Int(@has_strayed(before, after, columns - 1, y))
}

// A pixel has strayed if it's more than the noise brighter than all that were within the sway of
// it, or more than the noise darker than them all.
spec fn Gauge.has_strayed(self, before: [u8], after: [u8], x: Int, y: Int) -> Bool {
  now = @shade(after, x, y)
  (left, right) = (max(x - @sway, 0), min(x + @sway + 1, @width))
  (top, bottom) = (max(y - @sway, 0), min(y + @sway + 1, @height))
  (every column in left..right {
    every row in top..bottom { now > @shade(before, column, row) + @noise }
  })
    or every column in left..right {
      every row in top..bottom { now < @shade(before, column, row) - @noise }
    }
}

spec fn Gauge.shade(self, picture: [u8], x: Int, y: Int) -> u8 {
  picture.get(y * @width + x) else 0
}
