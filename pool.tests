import ./tests/helpers/filming { Unplugged }

// Records frames of one pixel, which holds the frame's number.
fn Pool.film(edit self, count: Int) {
  for _ in 0..count {
    shade = u8.wrap(@recorded)
    @record((edit pixels) => pixels.fill(shade))
  }
}

// Writes the next frames to be imported, in the same way.
fn Pool.write_spare(edit self, count: Size) -> Span {
  span = @make_spare(count)
  for i in 0..count {
    @fill_spare(span, i, (edit pixels) => pixels.fill(u8.wrap(span.start + i)))
  }

  span
}

// The frames that can be found. Each has to show what was recorded.
fn Pool.frames(self) -> List<Int> {
  var found = List<Int>()
  for number in @lowest - 9..=@recorded {
    pixels = @pixels(number) else continue
    expect pixels == [u8.wrap(number)]
    found.push(number)
  }

  found
}

test "the ring has the newest frames, and one slot to spare" {
  var pool = Pool.new(4, 1)
  expect pool.frames().is_empty()
  pool.film(10)
  expect pool.frames() == [7, 8, 9]
}

test "kept frames stay while the ring goes round, wherever in it they were" {
  var pool = Pool.new(6, 1)
  end = each(4..16)
  pool.film(end)
  pool.keep(Span { start: end - 4, end: end - 1 })
  expect pool.frames() == [end - 4, end - 3, end - 2, end - 1]
  pool.film(20)
  expect pool.frames() == [end - 4, end - 3, end - 2, end + 18, end + 19]
}

test "released slots are reused before any frame in the ring is lost" {
  var pool = Pool.new(7, 1)
  pool.film(4)
  pool.keep(Span { start: 0, end: 2 })
  pool.keep(Span { start: 2, end: 4 })
  pool.film(4)
  pool.release(Span { start: 0, end: 2 })
  expect pool.frames() == [2, 3, 6, 7]
  pool.film(2)
  expect pool.frames() == [2, 3, 6, 7, 8, 9]
}

test "a camera that fails halfway spoils nothing" {
  var pool = Pool.new(3, 1)
  pool.film(5)
  expect pool.record((edit pixels) => {
    pixels.fill(99)
    fail Unplugged {}
  }) fails Unplugged {}

  expect pool.frames() == [3, 4] and pool.recorded == 5
}

test "imported frames take the place of the ring's oldest, wherever its head is" {
  var pool = Pool.new(7, 1)
  pool.film(1)
  pool.keep(Span { start: 0, end: 1 })
  end = each(6..13)
  pool.film(end - 1)
  span = pool.write_spare(3)
  expect span == Span { start: -3, end: 0 } and pool.frames() == [0, end - 2, end - 1]
  pool.keep_spare(span)
  expect pool.frames() == [-3, -2, -1, 0, end - 2, end - 1]
  pool.film(20)
  expect pool.frames() == [-3, -2, -1, 0, end + 18, end + 19]
}

test "an imported frame's number isn't used again" {
  var pool = Pool.new(4, 1)
  first = pool.write_spare(2)
  pool.keep_spare(first)
  pool.release(first)
  second = pool.write_spare(2)
  pool.keep_spare(second)
  expect pool.frames() == [-4, -3]
}

type Step = film(u8) | keep(u8, u8) | release(u8) | bring_in(u8, Bool)

test "it agrees with plain lists of frame numbers" (steps: List<Step>) {
  capacity = 12
  var pool = Pool.new(capacity, 1), ring = List<Int>(), spans = List<List<Int>>()
  for step in steps {
    match step {
      :film(count) => for _ in 0..count % 8 {
        ring.push(pool.recorded)
        pool.film(1)
        if ring.size + spans.sum(span => span.size) == capacity { _ = ring.remove(0) }
      }
      :keep(skip, size) => if not ring.is_empty() {
        start = Int(skip) % ring.size
        end = start + 1 + Int(size) % (ring.size - start)
        pool.keep(Span { start: ring[start], end: ring[end - 1] + 1 })
        spans.push(ring[start..end])
        ring.remove_range(0, end)
      }
      :release(pick) => if not spans.is_empty() {
        span = spans.remove(Int(pick) % spans.size)
        pool.release(Span { start: span[0], end: span[0] + span.size })
      }
      :bring_in(size, is_kept) => {
        room = capacity - spans.sum(span => span.size) - 1
        if room == 0 { continue }
        count = 1 + Int(size) % room
        span = pool.write_spare(count)
        ring = ring.last_items(room - count)
        if is_kept {
          pool.keep_spare(span)
          spans.insert(0, List.filled_by(count, i => span.start + i))
        }
      }
    }

    expect pool.frames() == spans.flat_map(span => span) + ring
  }
}
