// Takes each frame from the camera, and says what it showed.

part of mirror

// What the newest frame showed.
pub type Event =
  | waiting
  // A movement is under way, or has paused for less than the hold.
  | signing
  | finished(Attempt)
  // It finished, but outlasted `longest_attempt`, so its beginning may be missing.
  | too_long(Attempt)
  // The movement ended, but was shorter than `shortest_attempt`, so it isn't an attempt.
  | too_short

// Records one frame. `capture` is lent a buffer from the pool, and has to write all of it. If that
// fails, its failure is passed on and nothing is recorded.
pub fn Mirror.record<E>(edit self, capture: fn(edit [u8]) fails E) -> Event fails E {
  spec clip_size = old @plan.lead_in + old @plan.longest_attempt
  spec was_signing = old @detector.ongoing is not none

  // The last frame that moved, or between attempts the one from a hold ago, if that's in view.
  spec since = if old @detector.ongoing is some(moving) {
    moving.end - 1
  } else {
    max(old @pool.recorded - old @plan.hold, old @detector.horizon)
  }

  // No frame is copied. Pixels are only read by `newest_movement`, which has nowhere to keep them.
  claim never uses Slot.lend except [capture, newest_movement]

  claim @favorites == old @favorites and identical(@playing, old @playing)
  claim @pool.recorded == old @pool.recorded + if succeeds { 1 } else { 0 }

  // A frame that failed doesn't count toward a pause.
  claim if fails {
    @latest == old @latest and @movement == old @movement and identical(@detector, old @detector)
  }

  // A frame moves if enough of its pixels differ from the frame before, or from the last one that
  // moved by more than a sway explains. Between attempts, the frame from a hold ago stands in for
  // that one.
  claim if succeeds {
    newest = old @pool.recorded
    @movement == max(@changes_between(newest - 1, newest), @strays_between(since, newest))
  }

  claim if succeeds {
    @detector.moved == old @detector.moved + [@movement >= @plan.min_movement]
      and @detector.under_way == old @detector.under_way + [result is :signing]
      and @detector.horizon == max(old @detector.horizon, @pool.recorded - @plan.hold)
  }

  // A movement ends exactly when the pause after it reaches the hold, or is beyond it.
  claim if succeeds {
    (result is :finished(_) | :too_long(_) | :too_short)
      == (was_signing and is_still(@detector.moved, @pool.recorded - @plan.hold, @pool.recorded))
  }

  // It's an attempt unless it's too short.
  claim if succeeds and result is :finished(_) | :too_long(_) | :too_short {
    (result is :too_short) == @is_in_twitch(since)
  }

  // Whatever the answer, a twitch never costs the learner an attempt that was kept.
  claim if (any attempt: Attempt { (old self).is_kept(attempt) and not @is_kept(attempt) }) {
    @latest is some(newer) and not @is_in_twitch(newer.span.end - 1)
  }

  // That pause is a real one, however slow the hand: all of it looks like the attempt's last frame.
  claim if succeeds and result is :finished(attempt) | :too_long(attempt) {
    @stays_put(attempt.span.end - 1)
  }

  claim if succeeds and result is :too_short { @stays_put(since) }

  // Nor is a slow hand missed: if it's waiting, the picture is as it was a hold ago.
  claim if succeeds and result is :waiting { @looks_like(since, old @pool.recorded) }

  // The learner is signing from a movement until it ends, and is then waiting until the next.
  claim if succeeds {
    (result is :waiting) == (not was_signing and @movement < @plan.min_movement)
  }

  // So while the hold stays as it is, the answer only depends on which of the last frames moved.
  claim if succeeds and (old @detector).is_steady(@plan.hold) {
    pause_start = @pool.recorded - @plan.hold
    @detector.is_steady(@plan.hold)
      and (result is :finished(_) | :too_long(_) | :too_short)
        == ends_with_hold(@detector.moved, @plan.hold)
      and (result is :signing) == (not is_still(@detector.moved, pause_start, @pool.recorded))
      and (result is :waiting) == is_still(@detector.moved, pause_start - 1, @pool.recorded)
  }

  claim if succeeds and result is :waiting | :signing | :too_short { @latest == old @latest }

  // An attempt has all of its movement, and all the lead-in that no earlier attempt has.
  claim if succeeds and result is :finished(attempt) {
    old @detector.ongoing is some(moving)
      and moving.end - moving.start <= @plan.longest_attempt
      and @latest == attempt
      and attempt.span.end == moving.end
      and attempt.span.start + attempt.lead_in == moving.start
      and attempt.lead_in == min(@plan.lead_in, moving.start - end_of(old @latest))
  }

  // One that's too long has as much of its end as fits in a clip, and none of the attempt before.
  claim if succeeds and result is :too_long(attempt) {
    old @detector.ongoing is some(moving)
      and moving.end - moving.start > @plan.longest_attempt
      and @latest == attempt
      and attempt.span.end == moving.end
      and attempt.span.start == max(moving.end - clip_size, end_of(old @latest))
      and attempt.lead_in == max(moving.start - attempt.span.start, 0)
  }

  // Either way, only twitches are left out since the attempt before, unless the clip is full.
  claim if succeeds and result is :finished(attempt) | :too_long(attempt) {
    is_still(@detector.moved, attempt.span.end, @pool.recorded)
      and (@has_only_twitches(end_of(old @latest), attempt.span.start + attempt.lead_in)
        or (result is :too_long(_) and attempt.span.end - attempt.span.start == clip_size))
  }

  // A movement that has gone on too long can only end as `too_long`, and none ends so unforeseen.
  claim if (old self).has_moved_too_long() {
    @has_moved_too_long() != (succeeds and result is :too_long(_))
  }

  claim if succeeds and @has_moved_too_long() { result is :signing }
  claim if succeeds and result is :too_long(_) { (old self).has_moved_too_long() }

  @pool.record(capture)
  @movement = newest_movement(@pool, @detector.still_since(@plan.hold), @plan.gauge)
  ended = @detector.observe(@movement >= @plan.min_movement, @plan.hold) else {
    return if @detector.ongoing is none { :waiting } else { :signing }
  }

  if ended.size() < @plan.shortest_attempt { return :too_short }
  attempt = keep_attempt(edit @pool, ended, end_of(@latest), @plan)
  if replace(edit @latest, attempt) is some(previous)
      and not is_held(previous, @latest, @playing, @favorites) {
    @pool.release(previous.span)
  }

  if ended.size() > @plan.longest_attempt { :too_long(attempt) } else { :finished(attempt) }
}

// The newest frame, for a live picture.
pub fn Mirror.live(self) -> Frame? {
  claim (result is none) == @pool.filmed.is_empty()
  claim if result is some(frame) {
    frame.number == @pool.filmed.size - 1
      and @pixels(frame) is some(pixels)
      and pixels == @pool.filmed[frame.number]
  }

  if @pool.recorded > 0 { Frame { number: @pool.recorded - 1 } } else { none }
}
