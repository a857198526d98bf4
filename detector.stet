// Finds where attempts start and stop, from whether each frame moved. Frames are numbered from 0.

must only panic explicitly

// The frames from `start` up to, but not including, `end`. They're all the camera's, or all
// imported ones, whose numbers are negative.
pub data Span { start: Int, end: Int } where 0 <= start < end or Int.min_value() < start < end <= 0

pub fn Span.size(self) -> Int { @end - @start }

pub type Detector {
  // How many still frames in a row end an attempt.
  pub readonly hold: Size,
  pub readonly seen: Int = 0,

  // The attempt that's under way, from its first moving frame to its latest.
  pub readonly attempt: Span? = none,

  // The earliest frame that a later one may be compared with between attempts. It follows a hold
  // behind the frames, but never goes back, so a longer hold can't bring up an old picture.
  pub readonly horizon: Int = 0,

  // Whether each frame so far moved.
  pub readonly moved: ProofOnly<List<Bool>> = proof_only([]),
} where hold >= 1 and seen >= 0 and horizon >= 0
  claim @moved.size == @seen
  claim if @attempt is some(span) {
    span.start >= 0
      and span.end <= @seen < span.end + @hold
      and @moved[span.start]
      and is_still(@moved, span.start - @hold, span.start)
      and @moved[span.end - 1]
      and is_still(@moved, span.end, @seen)
  } else {
    is_still(@moved, @seen - @hold, @seen)
  }

  // No pause within it was as long as the hold.
  claim if @attempt is some(span) {
    every start in span.start..span.end { not is_still(@moved, start, start + @hold) }
  }

pub fn Detector.new(hold: Size) -> Detector {
  require hold >= 1

  claim result.hold == hold and result.seen == 0 and result.attempt is none

  Detector { hold }
}

// Has a new hold apply from the next frame. No frame before `oldest` can be compared with any more.
pub fn Detector.set_hold(edit self, hold: Size, oldest: Int) {
  require hold >= 1

  @hold = hold
  @horizon = max(@horizon, oldest)
}

// The frame that the next one has to look like, for the pause to go on. It's the last that moved,
// but never more than a hold ago, so that daylight fading over minutes isn't taken for an attempt.
pub fn Detector.still_since(self) -> Int {
  if @attempt is some(span) { span.end - 1 } else { max(@seen - @hold, @horizon) }
}

// How far beyond the hold the next still frame would take the pause. It's 0 unless the hold has
// just been shortened.
pub fn Detector.overrun(self) -> Int {
  if @attempt is some(span) { max(@seen - span.end - (@hold - 1), 0) } else { 0 }
}

// Takes the next frame, and returns the attempt that it finishes, if there is one.
pub fn Detector.observe(edit self, is_moving: Bool) -> Span? {
  claim @moved == old @moved + [is_moving] and @hold == old @hold

  // An attempt ends exactly when the pause after a movement reaches the hold.
  claim (result is not none) == ends_with_hold(@moved, @hold)

  // It ends with that movement, and no movement came within the hold before its start.
  claim if result is some(span) {
    span.end == @seen - @hold
      and span.start < @seen
      and @moved[span.start]
      and is_still(@moved, span.start - @hold, span.start)
  }

  // It's a twitch exactly if it's short, and what was a twitch before still is.
  claim if result is some(span) {
    every shortest: Size {
      every number in span.start..span.end {
        @is_in_twitch(number, shortest) == (span.size() < shortest)
      }
    }
  }

  claim every shortest: Size {
    every number in 0..old @seen {
      if (old self).is_in_twitch(number, shortest) { @is_in_twitch(number, shortest) }
    }
  }

  number = @seen
  @seen += 1
  @horizon = max(@horizon, @seen - @hold)
  @moved = proof_only(@moved + [is_moving])
  if is_moving {
    @attempt = Span { start: @attempt?.start else number, end: @seen }
    return none
  }

  span = try @attempt
  if @seen - span.end < @hold { return none }

  // It has no whole pause inside it, so no smaller part of it stands alone.
  prove every end in span.start..span.end { not is_still(@moved, end, end + @hold) }
  @attempt.take()
}

// Whether nothing moved from `start` up to `end`. Nothing moved before the first frame.
pub spec fn is_still(moved: [Bool], start: Int, end: Int) -> Bool {
  every i in max(start, 0)..min(end, moved.size) { not moved[i] }
}

// Whether the last frames are a movement and then exactly `hold` still ones.
pub spec fn ends_with_hold(moved: [Bool], hold: Size) -> Bool {
  pause_start = moved.size - hold
  pause_start > 0 and moved[pause_start - 1] and is_still(moved, pause_start, moved.size)
}

// Whether a frame is part of a movement that's over, and had fewer frames than `shortest`.
pub spec fn Detector.is_in_twitch(self, number: Int, shortest: Size) -> Bool {
  opaque

  any start in 0..number + 1 {
    any end in number + 1..start + shortest { stands_alone(@moved, start, end, @hold) }
  }
}

// Whether twitches are all that moved from `start` up to `end`.
pub spec fn Detector.has_only_twitches(self, start: Int, end: Int, shortest: Size) -> Bool {
  every number in max(start, 0)..min(end, @moved.size) {
    if @moved[number] { @is_in_twitch(number, shortest) }
  }
}

// Whether the frames from `start` up to `end` have a whole pause on each side.
spec fn stands_alone(moved: [Bool], start: Int, end: Int, hold: Size) -> Bool {
  end + hold <= moved.size
    and is_still(moved, start - hold, start)
    and is_still(moved, end, end + hold)
}
