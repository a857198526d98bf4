// Finds where movements start and stop, from whether each frame moved. Frames are numbered from 0.
// It's for the mirror to say which movements are long enough to be attempts. The mirror also keeps
// the hold, which is how many still frames in a row end a movement, and may change it at any time.

must only panic explicitly

// The frames from `start` up to, but not including, `end`. They're all the camera's, or all
// imported ones, whose numbers are negative.
pub data Span { start: Int, end: Int } where 0 <= start < end or Int.min_value() < start < end <= 0

pub fn Span.size(self) -> Int { @end - @start }

pub type Detector {
  pub readonly seen: Int = 0,

  // The movement that's under way, from its first moving frame to its latest.
  pub readonly ongoing: Span? = none,

  // The earliest frame that a later one may be compared with between movements. It follows a hold
  // behind the frames, but never goes back, so a longer hold can't bring up an old picture.
  pub readonly horizon: Int = 0,

  // Whether each frame so far moved, and whether a movement was under way after it.
  pub readonly moved: ProofOnly<List<Bool>> = proof_only([]),
  pub readonly under_way: ProofOnly<List<Bool>> = proof_only([]),
} where seen >= 0 and horizon >= 0
  claim @moved.size == @seen and @under_way.size == @seen
  claim @horizon <= max(@seen - 1, 0)
  claim if @ongoing is some(span) {
    span.start >= 0
      and span.end <= @seen
      and @moved[span.start]
      and is_idle(@under_way, span.start)
      and @moved[span.end - 1]
      and is_still(@moved, span.end, @seen)
  } else {
    is_idle(@under_way, @seen)
  }

  // No pause within it reached the hold that applied at the time.
  claim if @ongoing is some(span) {
    every number in span.start..@seen { @under_way[number] }
  }

  // A movement that has ended is never seen again, whatever the hold is now.
  claim if @ongoing is none { is_still(@moved, @horizon, @seen) }

pub fn Detector.new() -> Detector {
  claim result.seen == 0 and result.ongoing is none and result.horizon == 0

  Detector {}
}

// No frame before `oldest` is compared with any more, however long the hold becomes.
pub fn Detector.raise_horizon(edit self, oldest: Int) {
  proved require oldest <= max(@seen - 1, 0)

  @horizon = max(@horizon, oldest)
}

// The frame that the next one has to look like, for the pause to go on. During a movement it's the
// last that moved, which can be more than a hold ago if the hold has just been shortened. Between
// movements it's at most a hold ago, so that daylight fading over minutes isn't taken for one.
pub fn Detector.still_since(self, hold: Size) -> Int {
  if @ongoing is some(span) { span.end - 1 } else { max(@seen - hold, @horizon) }
}

// How many frames the movement that's under way has paused for, or 0 if there's none.
pub fn Detector.pause(self) -> Int {
  if @ongoing is some(span) { @seen - span.end } else { 0 }
}

// Takes the next frame, and returns the movement that it ends, if there is one.
pub fn Detector.observe(edit self, is_moving: Bool, hold: Size) -> Span? {
  proved require hold >= 1

  claim @moved == old @moved + [is_moving]
  claim @under_way == old @under_way + [@ongoing is not none]

  // A movement is under way from a frame that moves until it ends.
  claim (@ongoing is not none) == (is_moving or (old @ongoing is not none and result is none))

  // It ends exactly when the pause after a movement reaches the hold, or is beyond it.
  claim (result is not none) == (old @ongoing is not none and is_still(@moved, @seen - hold, @seen))

  // It ends with that movement, and none was under way before its start.
  claim if result is some(span) {
    span.end <= @seen - hold
      and is_still(@moved, span.end, @seen)
      and @moved[span.start]
      and is_idle(@under_way, span.start)
  }

  // It's a twitch exactly if it's short, and what was a twitch before still is.
  claim if result is some(span) {
    every shortest: Size {
      every number in span.start..span.end {
        @is_in_twitch(number, shortest) == (span.size() < shortest)
      }
    }
  }

  claim every shortest: Size {
    every number in 0..old @seen {
      if (old self).is_in_twitch(number, shortest) { @is_in_twitch(number, shortest) }
    }
  }

  number = @seen
  @seen += 1
  @horizon = max(@horizon, @seen - hold)
  @moved = proof_only(@moved + [is_moving])
  if is_moving {
    @ongoing = Span { start: @ongoing?.start else number, end: @seen }
  }

  ended = if @ongoing is some(span) and @seen - span.end >= hold { @ongoing.take() } else { none }

  @under_way = proof_only(@under_way + [@ongoing is not none])
  ended
}

// Whether nothing moved from `start` up to `end`. Nothing moved before the first frame.
pub spec fn is_still(moved: [Bool], start: Int, end: Int) -> Bool {
  every i in max(start, 0)..min(end, moved.size) { not moved[i] }
}

// Whether the last frames are a movement and then exactly `hold` still ones.
pub spec fn ends_with_hold(moved: [Bool], hold: Size) -> Bool {
  pause_start = moved.size - hold
  pause_start > 0 and moved[pause_start - 1] and is_still(moved, pause_start, moved.size)
}

// Whether no movement was under way when this frame came.
pub spec fn is_idle(under_way: [Bool], number: Int) -> Bool {
  not (under_way.get(number - 1) else false)
}

// Whether no earlier hold has left it a longer pause or a nearer horizon than this one would.
pub spec fn Detector.is_steady(self, hold: Size) -> Bool {
  @horizon == max(@seen - hold, 0) and if @ongoing is some(span) { @seen < span.end + hold }
}

// Whether a frame that moved is part of a movement that's over, and had fewer frames than
// `shortest`.
pub spec fn Detector.is_in_twitch(self, number: Int, shortest: Size) -> Bool {
  opaque

  any start in 0..number + 1 {
    any stop in number + 1..@seen + 1 {
      is_idle(@under_way, start)
        and is_idle(@under_way, stop)
        and is_still(@moved, start + shortest - 1, stop)
    }
  }
}

// Whether twitches are all that moved from `start` up to `end`.
pub spec fn Detector.has_only_twitches(self, start: Int, end: Int, shortest: Size) -> Bool {
  every number in max(start, 0)..min(end, @moved.size) {
    if @moved[number] { @is_in_twitch(number, shortest) }
  }
}
