// Takes each frame from the camera, and says what it showed.

part of mirror

// What the newest frame showed.
pub type Event =
  | waiting
  // A movement is under way, or has paused for less than the hold.
  | signing
  | finished(Attempt)
  // It finished, but outlasted `longest_attempt`, so its beginning may be missing.
  | too_long(Attempt)
  // The movement ended, but was shorter than `shortest_attempt`, so it isn't an attempt.
  | too_short

// Records one frame. `capture` is lent a buffer from the pool, and has to write all of it. If that
// fails, its failure is passed on and nothing is recorded.
pub fn Mirror.record<E>(edit self, capture: fn(edit [u8]) fails E) -> Event fails E {
  // No frame is copied. Pixels are only read by `newest_movement`, which has nowhere to keep them.
  claim never uses Slot.lend except [capture, newest_movement]

  // The replay stays where it was.
  claim identical(@playing, old @playing)

  // A frame that fails isn't recorded, and doesn't count toward a pause.
  claim @pool.recorded == old @pool.recorded + if succeeds { 1 } else { 0 }
  claim if fails {
    @latest == old @latest and @movement == old @movement and identical(@detector, old @detector)
  }

  // Any other follows the rules in measuring.stet, endings.stet and attempts.stet.
  claim if succeeds { @follows_measuring_rules(old self) }
  claim if succeeds { @follows_ending_rules(old self, result) }
  claim if succeeds { @follows_steady_hold_rules(old self, result) }
  claim if succeeds { @follows_twitch_rules(old self, result) }
  claim if succeeds { @follows_attempt_rules(old self, result) }
  claim if succeeds { @follows_too_long_rules(old self, result) }

  @pool.record(capture)
  @movement = newest_movement(@pool, @detector.still_since(@plan.hold), @plan.gauge)
  ended = @detector.observe(@movement >= @plan.min_movement, @plan.hold) else {
    return if @detector.ongoing is none { :waiting } else { :signing }
  }

  if ended.size() < @plan.shortest_attempt { return :too_short }
  attempt = keep_attempt(edit @pool, ended, end_of(@latest), @plan)
  if replace(edit @latest, attempt) is some(previous)
      and not is_held(previous, @latest, @playing, @favorites) {
    @pool.release(previous.span)
  }

  if ended.size() > @plan.longest_attempt { :too_long(attempt) } else { :finished(attempt) }
}

// The newest frame, for a live picture.
pub fn Mirror.live(self) -> Frame? {
  claim (result is none) == @pool.filmed.is_empty()
  claim if result is some(frame) {
    frame.number == @pool.filmed.size - 1
      and @pixels(frame) is some(pixels)
      and pixels == @pool.filmed[frame.number]
  }

  if @pool.recorded > 0 { Frame { number: @pool.recorded - 1 } } else { none }
}
