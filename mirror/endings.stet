// What `record` claims about when a movement begins and ends. detector.stet has the code.

part of mirror

spec fn Mirror.follows_ending_rules(self, before: Mirror, event: Event) -> Bool {
  was_signing = before.detector.ongoing is not none
  since = before.compared_frame()

  // A movement ends exactly when the pause after it reaches the hold, or is beyond it.
  ends_at_the_hold = is_ending(event)
    == (was_signing and is_still(@detector.moved, @pool.recorded - @plan.hold, @pool.recorded))

  // The learner is signing from a movement until it ends, and is then waiting until the next.
  waits_between = (event is :waiting) == (not was_signing and @movement < @plan.min_movement)
  remembers_signing = @detector.under_way == before.detector.under_way + [event is :signing]

  // The closing pause is a real one, however slow the hand: all of it looks like the last frame
  // that moved. Nor is a slow hand missed: if it's waiting, the picture is as it was a hold ago.
  pause_is_real = if is_ending(event) { @stays_put(since) }
  misses_nothing = if event is :waiting { @looks_like(since, before.pool.recorded) }

  ends_at_the_hold and waits_between and remembers_signing and pause_is_real and misses_nothing
}

// The rules above hold however the hold is changed, and so they rely on the detector's own word for
// whether a movement was under way, and for how far back it may look. This one does without that.
// While the hold stays as it is, the detector looks back a whole hold, and the answer follows from
// which of the last `hold` + 1 frames moved. A new mirror is steady, and each frame keeps it so.
spec fn Mirror.follows_steady_hold_rules(self, before: Mirror, event: Event) -> Bool {
  pause_start = @pool.recorded - @plan.hold
  if before.detector.is_steady(@plan.hold) {
    @detector.is_steady(@plan.hold)
      and is_ending(event) == ends_with_hold(@detector.moved, @plan.hold)
      and (event is :signing) == (not is_still(@detector.moved, pause_start, @pool.recorded))
      and (event is :waiting) == is_still(@detector.moved, pause_start - 1, @pool.recorded)
  }
}

spec fn is_ending(event: Event) -> Bool { event is :finished(_) | :too_long(_) | :too_short }
