// What a caller chooses, and what that comes to in frames.

must only panic explicitly

import ./movement { Gauge, Sway, max_sway }

pub data Settings {
  // A frame has one byte of brightness for each pixel, row by row.
  width: Int,
  height: Int,

  // The camera's rate. The mirror tells the time by counting frames.
  frames_per_second: Int = 30,

  // The size of the pool. What live recording doesn't need is for favorites.
  pool_frames: Int = 1800,

  // A pause this long ends an attempt.
  hold: Duration = 800ms,

  // How much is replayed from before the first movement.
  lead_in: Duration = 500ms,

  // There's always room for an attempt this long, from its first movement to its last.
  longest_attempt: Duration = 8s,

  // A movement that's shorter than this, measured in the same way, isn't an attempt.
  shortest_attempt: Duration = 200ms,

  // A frame moves if at least `min_movement` of its pixels changed by more than `noise`.
  noise: u8 = 16,
  min_movement: Int = 8,

  // How many pixels the picture may drift during a pause, from 0 to 8. Unless it's chosen, it's one
  // for each 160 of the width.
  sway: Int? = none,
}

pub type BadSettings =
  | out_of_range(Text)
  // Live recording needs a pool of this many frames, even with no favorites.
  | pool_too_small(i128)
  | pool_too_large
  // A running mirror's new hold would fit if its favorites had this many fewer frames.
  | favorites_in_the_way(Int)

BadSettings is Shown {
  fn text(self) -> Text {
    match self {
      :out_of_range(name) => "the setting {name} is out of range"
      :pool_too_small(needed) => "live recording needs pool_frames to be at least {needed}"
      :pool_too_large => "the pool has more bytes than can be addressed"
      :favorites_in_the_way(frames) =>
        "that hold needs {frames.with_noun("frame", "frames")} that favorites are using"
    }
  }
}

// Settings that have been checked. Each length of time is a count of frames.
internal data Plan {
  frame_size: Size,
  frames_per_second: Int,
  pool_frames: Size,
  hold: Size,
  lead_in: Size,
  longest_attempt: Size,
  shortest_attempt: Size,
  gauge: Gauge,
  min_movement: Size,
}
  where frame_size == gauge.width * gauge.height
    and frames_per_second >= 1
    and hold >= 1
    and longest_attempt >= 1
    and shortest_attempt <= longest_attempt
    and 3 * (lead_in + longest_attempt) + hold + 1 <= pool_frames

internal fn Settings.plan(self) -> Plan fails BadSettings {
  claim succeeds == @are_usable()
  claim if succeeds { result.follows(self) }

  if @width < 1 { fail :out_of_range("width") }
  if @height < 1 { fail :out_of_range("height") }
  if @frames_per_second < 1 { fail :out_of_range("frames_per_second") }
  hold = hold_frames(@hold, @frames_per_second)
  if @lead_in < 0s { fail :out_of_range("lead_in") }
  if @longest_attempt <= 0s { fail :out_of_range("longest_attempt") }
  if not 0s <= @shortest_attempt <= @longest_attempt { fail :out_of_range("shortest_attempt") }
  frame_size = Size.of(i128(@width) * @height) else fail :pool_too_large

  // With these, either every frame would move or none could.
  if @noise == 255 { fail :out_of_range("noise") }
  if not 1 <= @min_movement <= frame_size { fail :out_of_range("min_movement") }

  sway = Sway.of(@sway else min(@width / 160, max_sway)) else fail :out_of_range("sway")
  lead_in = to_frames(@lead_in, @frames_per_second)
  longest_attempt = to_frames(@longest_attempt, @frames_per_second)
  check_pool(@pool_frames, lead_in + longest_attempt, hold)
  if Size.of(i128(frame_size) * @pool_frames) is none { fail :pool_too_large }

  Plan {
    frame_size,
    frames_per_second: @frames_per_second,
    pool_frames: @pool_frames,
    hold: Size(hold),
    lead_in: Size(lead_in),
    longest_attempt: Size(longest_attempt),
    shortest_attempt: Size(to_frames(@shortest_attempt, @frames_per_second)),
    gauge: Gauge { width: @width, height: @height, noise: @noise, sway },
    min_movement: @min_movement,
  }
}

// The same plan with another hold, which is checked as it is for a new mirror.
internal fn Plan.with_hold(self, time: Duration) -> Plan fails BadSettings {
  hold = hold_frames(time, @frames_per_second)
  check_pool(@pool_frames, @clip_size(), hold)
  Plan { ..self, hold: Size(hold) }
}

// The most frames that an attempt can have, with its lead-in.
internal fn Plan.clip_size(self) -> Size { @lead_in + @longest_attempt }

// How many more frames the favorites can have. It's negative if they already have too many.
internal fn Plan.room_to_save(self, pause_so_far: Size, saved_frames: Size) -> Int {
  // Only a still frame ends a pause, even one that has outlasted a hold that was just shortened.
  closing_pause = max(@hold, pause_so_far + 1)
  Int(@pool_frames - live_frames(@clip_size(), closing_pause)) - saved_frames
}

inline fn hold_frames(hold: Duration, frames_per_second: Int) -> i128 fails BadSettings {
  if hold <= 0s { fail :out_of_range("hold") }
  to_frames(hold, frames_per_second)
}

// Refuses a pool that's too small for live recording, even with no favorites.
inline fn check_pool(pool_frames: Int, clip_size: i128, hold: i128) fails BadSettings {
  needed = live_frames(clip_size, hold)
  if pool_frames < needed { fail :pool_too_small(needed) }
}

// Live recording needs room for three clips: the one that's being signed, the latest one, and an
// earlier one that's still being replayed. It also needs the pause that ends the first of those,
// and the slot that the camera is writing to.
inline fn live_frames(clip_size: i128, pause: i128) -> i128 { 3 * clip_size + pause + 1 }

inline fn to_frames(time: Duration, frames_per_second: Int) -> i128 {
  (i128(time.micros()) * frames_per_second + 999_999).floor_div(1_000_000)
}

// The settings that have to be accepted, and the only ones that are.
internal spec fn Settings.are_usable(self) -> Bool {
  pixels = @width * @height
  rate = @frames_per_second
  clip_size = whole_frames(@lead_in, rate) + whole_frames(@longest_attempt, rate)
  @width >= 1
    and @height >= 1
    and rate >= 1
    and @hold > 0s
    and @lead_in >= 0s
    and @longest_attempt > 0s
    and 0s <= @shortest_attempt <= @longest_attempt
    and @noise < 255
    and 1 <= @min_movement <= pixels
    and (if @sway is some(chosen) { 0 <= chosen <= 8 })
    and @pool_frames >= 3 * clip_size + whole_frames(@hold, rate) + 1
    and pixels * @pool_frames <= 1 << 56
}

internal spec fn whole_frames(time: Duration, frames_per_second: Int) -> Int {
  (time.micros() * frames_per_second).ceil_div(1_000_000)
}

// Times are rounded up, so a pause of `hold` frames is never shorter than the hold that was chosen.
internal spec fn Plan.follows(self, settings: Settings) -> Bool {
  rate = settings.frames_per_second
  is_rounded_up(@hold, settings.hold, rate)
    and is_rounded_up(@lead_in, settings.lead_in, rate)
    and is_rounded_up(@longest_attempt, settings.longest_attempt, rate)
    and is_rounded_up(@shortest_attempt, settings.shortest_attempt, rate)
    and @frame_size == settings.width * settings.height
    and @frames_per_second == rate
    and @pool_frames == settings.pool_frames
    and @gauge.width == settings.width
    and @gauge.height == settings.height
    and @gauge.noise == settings.noise
    and @gauge.sway == (settings.sway else min(settings.width / 160, 8))
    and @min_movement == settings.min_movement
}

spec fn is_rounded_up(frames: Int, time: Duration, frames_per_second: Int) -> Bool {
  (frames - 1) * 1_000_000 < time.micros() * frames_per_second <= frames * 1_000_000
}
