// Each x is a frame that moved. Returns the start and the end of each attempt that finished.
fn attempts(frames: Str, hold: Size) -> List<(Int, Int)> {
  var detector = Detector.new(hold), found = List<(Int, Int)>()
  for frame in frames.bytes {
    if detector.observe(frame == 'x') is some(span) { found.push((span.start, span.end)) }
  }

  found
}

test "a pause one frame short of the hold doesn't split an attempt" {
  expect attempts(".xx..x..xx...", hold: 3) == [(1, 10)]
}

test "a pause as long as the hold does" {
  expect attempts(".xx...x...", hold: 3) == [(1, 3), (6, 7)]
  expect attempts("x.x.", hold: 1) == [(0, 1), (2, 3)]
}

test "nothing finishes without both a movement and a pause" {
  expect attempts(each("", "......", "xxxxxx", "...x.."), hold: 3).is_empty()
}

test "the attempts are what's left when the frames are split at the long pauses" {
  hold = each(1..=4)
  for pattern in 0..256 {
    frames = pattern.to_radix(2, 8).replace("0", ".").replace("1", "x") + ".".repeat(hold)
    expected = frames.split_text(".".repeat(hold)).map(part => part.trim_chars("."))
    found = attempts(frames, hold).map(((start, end)) => frames[start..end])
    expect found == expected.filter(part => not part.is_empty())
  }
}
