// Measures how much each new frame moved. movement.stet counts the pixels.

part of mirror

// A slow hand changes too few pixels from one frame to the next, so the newest frame is compared
// with the one from the start of the pause as well. A sway adds up in the same way, so that
// comparison allows for one.
fn newest_movement(pool: Pool, still_since: Int, gauge: Gauge) -> Int {
  proved require pool.frame_size == gauge.width * gauge.height
  proved require pool.recorded < 2 or pool.oldest <= still_since <= pool.recorded - 2

  claim never panics
  claim never allocates
  claim result
    == if pool.recorded < 2 {
      0
    } else {
      newest = pool.filmed[pool.recorded - 1]
      max(
        changes(pool.filmed[pool.recorded - 2], newest, gauge.noise, newest.size),
        gauge.strays(pool.filmed[still_since], newest, gauge.height),
      )
    }

  if pool.recorded < 2 { return 0 }
  newest = pool.pixels(pool.recorded - 1) else panic("the ring has the last two frames")
  before = pool.pixels(pool.recorded - 2) else panic("the ring has the last two frames")
  sudden = changed_pixels(before, newest, gauge.noise)
  proof strays_are_changes(gauge, before, newest, gauge.height)
  if still_since == pool.recorded - 2 { return sudden }
  pose = pool.pixels(still_since) else panic("the ring has the whole pause")
  max(sudden, gauge.strayed_pixels(pose, newest))
}

// What `record` claims of the measure. A frame moves if enough of its pixels differ from the frame
// before, or from an earlier one by more than a sway explains.
spec fn Mirror.follows_measuring_rules(self, before: Mirror) -> Bool {
  newest = before.pool.recorded
  sudden = @changes_between(newest - 1, newest)
  gradual = @strays_between(before.compared_frame(), newest)
  @movement == max(sudden, gradual)
    and @detector.moved == before.detector.moved + [@movement >= @plan.min_movement]
    and @detector.horizon == max(before.detector.horizon, @pool.recorded - @plan.hold)
}

// That earlier one, for the next frame. It's the last that moved, or between movements the one from
// a hold ago, if that's in view.
spec fn Mirror.compared_frame(self) -> Int {
  if @detector.ongoing is some(moving) {
    moving.end - 1
  } else {
    max(@pool.recorded - @plan.hold, @detector.horizon)
  }
}

// How many pixels differ between two frames. The first frame has nothing to differ from.
spec fn Mirror.changes_between(self, earlier: Int, later: Int) -> Int {
  if not 0 <= earlier < later < @pool.filmed.size { return 0 }
  changes(@pool.filmed[earlier], @pool.filmed[later], @plan.gauge.noise, @pool.filmed[later].size)
}

// How many differ by more than a sway explains.
spec fn Mirror.strays_between(self, earlier: Int, later: Int) -> Int {
  if not 0 <= earlier < later < @pool.filmed.size { return 0 }
  @plan.gauge.strays(@pool.filmed[earlier], @pool.filmed[later], @plan.gauge.height)
}

// Whether two frames are too alike, but for a sway, to count as movement.
spec fn Mirror.looks_like(self, earlier: Int, later: Int) -> Bool {
  @strays_between(earlier, later) < @plan.min_movement
}

// Whether every frame after this one looks like it.
spec fn Mirror.stays_put(self, since: Int) -> Bool {
  every later in since + 1..@pool.recorded { @looks_like(since, later) }
}
