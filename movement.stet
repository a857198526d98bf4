// Measures the movement between two frames. It takes nearly all of recording's time. The only other
// code that reads pixels is the checksum of a stored sign, in stored.stet.

must only panic explicitly

pub const max_sway = 8

// How far the picture may drift without changing, in columns and in rows.
pub type Sway = Int where 0 <= it <= max_sway

// The shape of two pictures, and how much they may differ without a pixel counting as changed.
pub data Gauge { width: Size, height: Size, noise: u8, sway: Sway }

// A row is compared in one go, with a byte for each column's count.
const row_size = 64
const max_rows = 255

// How many columns can be within the sway of a row of that size.
const reach = row_size + 2 * max_sway

// Counts the pixels whose brightness changed by more than `noise`. Unlike a sum of the differences,
// this doesn't let faint grain over the whole picture outweigh one moving finger.
pub simd fn changed_pixels(before: [u8], after: [u8], noise: u8) -> Int {
  require before.size == after.size

  claim result == changes(before, after, noise, before.size)

  var changed = 0, at: Size = 0
  while at + row_size <= before.size {
    rows = min((before.size - at) / row_size, max_rows)
    changed += changed_in_rows(before, after, noise, at, rows)
    at += rows * row_size
  }

  for i in at..before.size {
    invariant changed == changes(before, after, noise, i)

    changed += change(before[i], after[i], noise)
  }

  changed
}

inline fn changed_in_rows(before: [u8], after: [u8], noise: u8, start: Size, rows: Size) -> u16 {
  require before.size == after.size, rows <= max_rows, start + rows * row_size <= before.size

  claim result
    == changes(before, after, noise, start + rows * row_size) - changes(before, after, noise, start)

  // There are too few rows for these sums to wrap, and a guard would keep them out of vectors.
  var columns = [u8(0); row_size]
  for row in 0..rows {
    invariant every count in columns { count <= row }
    invariant columns.sum()
      == changes(before, after, noise, start + row * row_size)
        - changes(before, after, noise, start)

    at = start + row * row_size
    for k in 0..row_size {
      invariant columns.sum()
        == changes(before, after, noise, at + k) - changes(before, after, noise, start)

      columns[k] = columns[k] +% change(before[at + k], after[at + k], noise)
    }
  }

  var changed: u16 = 0
  for k in 0..row_size {
    invariant changed == columns[..k].sum() and changed <= k * max_rows

    changed = changed +% u16(columns[k])
  }

  changed
}

inline fn change(before: u8, after: u8, noise: u8) -> u8 {
  if max(before, after) - min(before, after) > noise { 1 } else { 0 }
}

// Counts the pixels that changed by more than a sway explains.
pub simd fn Gauge.strayed_pixels(self, before: [u8], after: [u8]) -> Int {
  require before.size == @width * @height, after.size == before.size

  claim result == @strays(before, after, @height)

  if @sway == 0 {
    proof strays_are_changes(self, before, after, @height)
    return changed_pixels(before, after, @noise)
  }

  var strayed = 0
  for y in 0..@height {
    invariant strayed == @strays(before, after, y) and strayed <= y * @width

    var x: Size = 0
    while x < @width {
      invariant x <= @width and strayed <= y * @width + x
      invariant strayed == @strays(before, after, y) + @strays_in_row(before, after, y, x)

      size = min(@width - x, row_size)
      strayed += @strayed_in_run(before, after, x, y, size)
      x += size
    }
  }

  strayed
}

// The same for a run of pixels along row y.
inline fn Gauge.strayed_in_run(
  self,
  before: [u8],
  after: [u8],
  x: Size,
  y: Size,
  size: Size,
) -> u8 {
  proved require before.size == @width * @height, after.size == before.size
  proved require size <= row_size, x + size <= @width, y < @height

  claim result <= size
  claim result == @strays_in_row(before, after, y, x + size) - @strays_in_row(before, after, y, x)

  (was, now) = (@run(before, x, y, size), @run(after, x, y, size))

  // Most of a picture is as it was, and a pixel can't stray without changing.
  var any_changed: u8 = 0
  for k in 0..size {
    invariant if any_changed == 0 {
      @strays_in_row(before, after, y, x + k) == @strays_in_row(before, after, y, x)
    }

    any_changed = max(any_changed, change(was[k], now[k], @noise))
  }

  if any_changed == 0 { return 0 }

  near = @ranges_near(before, x, y, size)
  var strayed: u8 = 0
  for k in 0..size {
    invariant strayed <= k
    invariant strayed
      == @strays_in_row(before, after, y, x + k) - @strays_in_row(before, after, y, x)

    nearest = min(max(now[k], near.darkest[k]), near.brightest[k])
    strayed = strayed +% change(nearest, now[k], @noise)
  }

  strayed
}

// A range of shades for each of n places. Each one is empty to begin with.
data Ranges<n> { darkest: [u8; n] = [255; n], brightest: [u8; n] = [0; n] }

// The range of shades within the sway of each pixel of a run.
inline fn Gauge.ranges_near(self, picture: [u8], x: Size, y: Size, size: Size) -> Ranges<row_size> {
  proved require picture.size == @width * @height, size <= row_size, x + size <= @width, y < @height

  claim every j in 0..size {
    @has_range(picture, @around(x + j, y), result.darkest[j], result.brightest[j])
  }

  columns = @by_column(picture, x, y, size)
  var near = Ranges<row_size> {}
  for offset in 0..2 * @sway + 1 {
    invariant every j in 0..size {
      done = Area { ..@around(x + j, y), right: x + j - @sway + offset }
      @has_range(picture, done, near.darkest[j], near.brightest[j])
    }

    for k in 0..row_size {
      near.darkest[k] = min(near.darkest[k], columns.darkest[offset + k])
      near.brightest[k] = max(near.brightest[k], columns.brightest[offset + k])
    }
  }

  near
}

// The range of shades within the sway of row y, for each column that's in a run's reach, starting
// at x - sway. It's left empty for a column that's outside the picture.
inline fn Gauge.by_column(self, picture: [u8], x: Size, y: Size, size: Size) -> Ranges<reach> {
  proved require picture.size == @width * @height, size <= row_size, x + size <= @width, y < @height

  claim every j in 0..size + 2 * @sway {
    @has_range(picture, @column(x - @sway + j, y), result.darkest[j], result.brightest[j])
  }

  (left, right) = (max(x - @sway, 0), min(x + size + @sway, @width))
  skip = left - (x - @sway)
  var columns = Ranges<reach> {}
  for row in max(y - @sway, 0)..min(y + @sway + 1, @height) {
    invariant every j in 0..size + 2 * @sway {
      done = Area { ..@column(x - @sway + j, y), bottom: row }
      @has_range(picture, done, columns.darkest[j], columns.brightest[j])
    }

    shades = @run(picture, left, row, right - left)
    for k in 0..shades.size {
      columns.darkest[skip + k] = min(columns.darkest[skip + k], shades[k])
      columns.brightest[skip + k] = max(columns.brightest[skip + k], shades[k])
    }
  }

  columns
}

inline fn Gauge.run(self, picture: [u8], x: Size, y: Size, size: Size) -> [u8] {
  proved require picture.size == @width * @height, x + size <= @width, y < @height

  claim result.size == size and every k in 0..size { result[k] == @shade(picture, x + k, y) }

  picture[y * @width + x..y * @width + x + size]
}

// How many of the first `size` pixels changed by more than the noise.
pub spec fn changes(before: [u8], after: [u8], noise: u8, size: Int) -> Int {
  claim 0 <= result <= max(size, 0)

  if size <= 0 or size > min(before.size, after.size) { return 0 }
  changes(before, after, noise, size - 1)
    + Int((Int(before[size - 1]) - Int(after[size - 1])).abs() > noise)
}

// How many pixels strayed, in the first `rows` rows.
pub spec fn Gauge.strays(self, before: [u8], after: [u8], rows: Int) -> Int {
  if rows <= 0 { return 0 }
  @strays(before, after, rows - 1) + @strays_in_row(before, after, rows - 1, @width)
}

spec fn Gauge.strays_in_row(self, before: [u8], after: [u8], y: Int, columns: Int) -> Int {
  if columns <= 0 { return 0 }
  @strays_in_row(before, after, y, columns - 1) + Int(@has_strayed(before, after, columns - 1, y))
}

// A pixel has strayed if it's more than the noise brighter than all that were within the sway of
// it, or more than the noise darker than them all.
spec fn Gauge.has_strayed(self, before: [u8], after: [u8], x: Int, y: Int) -> Bool {
  now = @shade(after, x, y)
  (left, right) = (max(x - @sway, 0), min(x + @sway + 1, @width))
  (top, bottom) = (max(y - @sway, 0), min(y + @sway + 1, @height))
  (every column in left..right {
    every row in top..bottom { now > @shade(before, column, row) + @noise }
  })
    or every column in left..right {
      every row in top..bottom { now < @shade(before, column, row) - @noise }
    }
}

spec fn Gauge.shade(self, picture: [u8], x: Int, y: Int) -> u8 {
  picture.get(y * @width + x) else 0
}

// The rest of this file is for the proofs.

// The columns from `left` up to `right`, in the rows from `top` up to `bottom`. Its sides may be
// outside the picture.
spec data Area { left: Int, right: Int, top: Int, bottom: Int }

spec fn Gauge.column(self, x: Int, y: Int) -> Area {
  Area { left: x, right: x + 1, top: max(y - @sway, 0), bottom: min(y + @sway + 1, @height) }
}

spec fn Gauge.around(self, x: Int, y: Int) -> Area {
  Area { ..@column(x, y), left: x - @sway, right: x + @sway + 1 }
}

// Whether these are the darkest and the brightest shades in an area. If it's empty, they're 255
// and 0.
spec fn Gauge.has_range(self, picture: [u8], area: Area, darkest: u8, brightest: u8) -> Bool {
  (every x in max(area.left, 0)..min(area.right, @width) {
    every y in area.top..area.bottom { darkest <= @shade(picture, x, y) <= brightest }
  })
    and (darkest == 255 or @has_shade(picture, area, darkest))
    and (brightest == 0 or @has_shade(picture, area, brightest))
}

spec fn Gauge.has_shade(self, picture: [u8], area: Area, shade: u8) -> Bool {
  any x in max(area.left, 0)..min(area.right, @width) {
    any y in area.top..area.bottom { @shade(picture, x, y) == shade }
  }
}

// However each part of a picture is shifted within the sway, and whatever grain is added, none of
// it counts.
pub proof fn a_sway_is_not_counted(gauge: Gauge, before: [u8], after: [u8]) {
  require before.size == gauge.width * gauge.height, after.size == before.size
  require every y in 0..gauge.height {
    every x in 0..gauge.width {
      any from_x in 0..gauge.width {
        any from_y in 0..gauge.height {
          grain = Int(gauge.shade(after, x, y)) - gauge.shade(before, from_x, from_y)
          max((x - from_x).abs(), (y - from_y).abs()) <= gauge.sway and grain.abs() <= gauge.noise
        }
      }
    }
  }

  claim gauge.strays(before, after, gauge.height) == 0

  prove every y in 0..gauge.height {
    every x in 0..gauge.width + 1 { gauge.strays_in_row(before, after, y, x) == 0 }
  }
}

// Every pixel that strayed has changed. With no sway, the reverse is true too.
pub proof fn strays_are_changes(gauge: Gauge, before: [u8], after: [u8], rows: Int) {
  require before.size == gauge.width * gauge.height, after.size == before.size
  require 0 <= rows <= gauge.height

  spec changed = changes(before, after, gauge.noise, rows * gauge.width)

  claim gauge.strays(before, after, rows) <= changed
  claim if gauge.sway == 0 { gauge.strays(before, after, rows) == changed }

  if rows > 0 {
    strays_are_changes(gauge, before, after, rows - 1)
    start = (rows - 1) * gauge.width
    prove every x in 0..gauge.width + 1 {
      strayed = gauge.strays_in_row(before, after, rows - 1, x)
      in_row =
        changes(before, after, gauge.noise, start + x) - changes(before, after, gauge.noise, start)
      strayed <= in_row and if gauge.sway == 0 { strayed == in_row }
    }
  }
}
