// Each x is a frame that moved, and a digit from 1 to 9 is a new hold. Returns the start and the
// end of each movement that ended.
fn movements(frames: Str, hold: Size) -> List<(Int, Int)> {
  var detector = Detector.new(), current_hold = hold, found = List<(Int, Int)>()
  for frame in frames.bytes {
    if frame.to_digit(10) is some(new_hold) and new_hold >= 1 {
      current_hold = new_hold
    } else if detector.observe(frame == 'x', current_hold) is some(span) {
      found.push((span.start, span.end))
    }
  }

  found
}

test "a pause one frame short of the hold doesn't split a movement" {
  expect movements(".xx..x..xx...", hold: 3) == [(1, 10)]
}

test "a pause as long as the hold does" {
  expect movements(".xx...x...", hold: 3) == [(1, 3), (6, 7)]
  expect movements("x.x.", hold: 1) == [(0, 1), (2, 3)]
}

test "nothing finishes without both a movement and a pause" {
  expect movements(each("", "......", "xxxxxx", "...x.."), hold: 3).is_empty()
}

test "the movements are what's left when the frames are split at the long pauses" {
  hold = each(1..=4)
  for pattern in 0..256 {
    frames = pattern.to_radix(2, 8).replace("0", ".").replace("1", "x") + ".".repeat(hold)
    expected = frames.split_text(".".repeat(hold)).map(part => part.trim_chars("."))
    found = movements(frames, hold).map(((start, end)) => frames[start..end])
    expect found == expected.filter(part => not part.is_empty())
  }
}

test "a longer hold applies to a pause that has begun, but not to a movement that has ended" {
  expect movements(".x.4..x....", hold: 2) == [(1, 6)]
  expect movements(".x..4x....", hold: 2) == [(1, 2), (4, 5)]
}

test "a pause that has outlasted a shorter hold only ends with another still frame" {
  expect movements(".x...2", hold: 5).is_empty()
  expect movements(".x...2.", hold: 5) == [(1, 2)]
  expect movements(".x...2x..", hold: 5) == [(1, 6)]
}

test "a longer hold keeps to the frame that was to be compared with, until it's a hold ago" {
  var detector = Detector.new(), compared = List<Int>()
  for _ in 0..10 { _ = detector.observe(false, hold: 2) }
  for _ in 0..5 {
    compared.push(detector.still_since(hold: 4))
    _ = detector.observe(false, hold: 4)
  }

  expect compared == [8, 8, 8, 9, 10]
}
