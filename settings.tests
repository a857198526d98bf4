import ./tests/helpers/filming { usual }

test "times become frames, and are rounded up" {
  plan = usual.plan()
  expect (plan.hold, plan.lead_in, plan.longest_attempt) == (24, 15, 240)
  expect Settings { ..usual, hold: 801ms }.plan().hold == 25
  expect Settings { ..usual, hold: 1us }.plan().hold == 1
  expect Settings { ..usual, lead_in: 0s }.plan().lead_in == 0
}

test "a pool that's too small for live recording is refused, with the size that would do" {
  expect Settings { ..usual, pool_frames: each(-1, 0, 789) }.plan() fails :pool_too_small(790)
  expect Settings { ..usual, pool_frames: 790 }.plan().pool_frames == 790
}

test "a setting that's out of range is named" {
  expect Settings { ..usual, width: 0 }.plan() fails :out_of_range("width")
  expect Settings { ..usual, height: -1 }.plan() fails :out_of_range("height")
  expect Settings { ..usual, frames_per_second: 0 }.plan() fails :out_of_range("frames_per_second")
  expect Settings { ..usual, hold: 0s }.plan() fails :out_of_range("hold")
  expect Settings { ..usual, lead_in: -1us }.plan() fails :out_of_range("lead_in")
  expect Settings { ..usual, longest_attempt: 0s }.plan() fails :out_of_range("longest_attempt")
  expect Settings { ..usual, noise: 255 }.plan() fails :out_of_range("noise")
  expect Settings { ..usual, min_movement: each(0, 19_201) }.plan() fails :out_of_range(
    "min_movement"
  )
}

test "the shortest attempt is rounded up too, and is from 0 to the longest" {
  expect usual.plan().shortest_attempt == 6
  (shortest_attempt, frames) = each((0s, 0), (201ms, 7), (8s, 240))
  expect Settings { ..usual, shortest_attempt }.plan().shortest_attempt == frames
}

test "a shortest attempt that's negative, or longer than the longest, is named" {
  // In the last of these, the two come to the same number of frames.
  (shortest_attempt, longest_attempt) = each((-1ms, 8s), (8001ms, 8s), (8s, 7999ms))
  settings = Settings { ..usual, shortest_attempt, longest_attempt }
  expect settings.plan() fails :out_of_range("shortest_attempt")
}

test "the default shortest attempt doesn't give way to a shorter longest one" {
  brief = Settings { ..usual, longest_attempt: 199ms }
  expect brief.plan() fails refusal
    and "{refusal}" == "the setting shortest_attempt is out of range"
  expect Settings { ..brief, shortest_attempt: 199ms }.plan() succeeds
  expect Settings { ..usual, longest_attempt: 200ms }.plan() succeeds
}

test "a sway is from 0 to 8" {
  expect Settings { ..usual, sway: each(-1, 9) }.plan() fails :out_of_range("sway")
  sway = each(0, 8)
  expect Settings { ..usual, sway }.plan().gauge.sway == sway
}

test "unless a sway is chosen, it goes by the width" {
  expect [159, 160, 320, 2000].map(width => Settings { ..usual, width }.plan().gauge.sway)
    == [0, 1, 2, 8]
}

test "huge settings are refused, and don't overflow" {
  most = Int.max_value()
  expect Settings { ..usual, width: most, height: most }.plan() fails :pool_too_large
  expect Settings { ..usual, pool_frames: most }.plan() fails :pool_too_large
  expect Settings {
    ..usual,
    frames_per_second: most,
    hold: Duration.from_ms(most),
  }.plan() fails :pool_too_small(_)
}
