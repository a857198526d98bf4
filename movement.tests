import random

const block_size = max_rows * row_size

// The plain version, which says what the right answer is.
fn plain_changed_pixels(before: [u8], after: [u8], noise: u8) -> Int {
  require before.size == after.size

  var changed = 0
  for i in 0..before.size {
    if (Int(before[i]) - Int(after[i])).abs() > noise { changed += 1 }
  }

  changed
}

test "a pixel counts once it's brighter or darker by more than the noise" {
  expect changed_pixels([100, 100, 100], [110, 90, 100], 10) == 0
  expect changed_pixels([100, 100, 100], [111, 89, 100], 10) == 2
  expect changed_pixels([0, 255], [255, 0], 254) == 2
  expect changed_pixels([], [], 0) == 0
}

test "it agrees with the plain version" (seed: u32, size: u8, noise: u8) {
  var rng = random.new(seed)
  before = rng.bytes(size)
  after = rng.bytes(size)
  expect changed_pixels(before, after, noise) == plain_changed_pixels(before, after, noise)
}

// When every pixel changes, a column's count is as near to wrapping as it can get.
test "every pixel is counted, at the edges of a row and of a block" {
  size = each(row_size, block_size, block_size + row_size, 2 * block_size) + each(-1, 0, 1)
  expect changed_pixels(List.filled(size, u8(0)), List.filled(size, u8(255)), 0) == size
}

test "it agrees with the plain version on a frame of several blocks" {
  var rng = random.new(1)
  before = rng.bytes(321 * 239)
  after = rng.bytes(321 * 239)
  expect changed_pixels(before, after, 70) == plain_changed_pixels(before, after, 70)
}

// The plain version of `strayed_pixels`.
fn plain_strayed_pixels(gauge: Gauge, before: [u8], after: [u8]) -> Int {
  var strayed = 0
  for i, now in after {
    (x, y) = (i % gauge.width, i / gauge.width)
    var darkest = 255, brightest = 0
    for row in y - gauge.sway..=y + gauge.sway {
      for column in x - gauge.sway..=x + gauge.sway {
        if not (0 <= row < gauge.height and 0 <= column < gauge.width) { continue }
        shade = Int(before[row * gauge.width + column])
        (darkest, brightest) = (min(darkest, shade), max(brightest, shade))
      }
    }

    if now > brightest + gauge.noise or now < darkest - gauge.noise { strayed += 1 }
  }

  strayed
}

test "a pixel strays once it's more than the noise outside the shades that were near it" {
  gauge = Gauge { width: 3, height: 1, noise: 10, sway: 1 }
  strayed =
    [u8(39), 40, 75, 160, 161].map(now => { gauge.strayed_pixels([50, 100, 150], [50, now, 150]) })

  expect strayed == [1, 0, 0, 0, 1]
}

// The earlier picture is gray with a few specks, so that it matters which pixels are in reach.
test "strays agree with the plain version, at the edges of the picture and of a run" {
  sway: Sway = each(0..=8)
  (width, height) = each((1, 1), (1, 20), (20, 1), (63, 3), (64, 2), (65, 19), (137, 4))
  var rng = random.new(sway)
  before = List.filled_by(width * height, _ => {
    if rng.below(2 + 2 * sway * sway) == 0 { u8(rng.below(256)) } else { 128 }
  })

  gauge = Gauge { width, height, noise: 16, sway }
  for one_in in [1, 50] {
    after = before.map(shade => if rng.below(one_in) == 0 { u8(rng.below(256)) } else { shade })
    expect gauge.strayed_pixels(before, after) == plain_strayed_pixels(gauge, before, after)
  }
}
