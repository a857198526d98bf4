// Changes the hold of a running mirror. It's the only setting that can change.

part of mirror

// Changes the hold from the next frame on, even for a pause that has begun. A longer one takes its
// room from the favorites', and is refused as `favorites_in_the_way` if they've used that.
pub fn Mirror.set_hold(edit self, hold: Duration) fails BadSettings {
  spec frames = setup.whole_frames(hold, old @plan.frames_per_second)
  spec live_frames = 3 * (old @plan.lead_in + old @plan.longest_attempt) + frames + 1
  spec pool_needed = live_frames + total_frames(old @favorites)

  claim if hold <= 0s {
    fails :out_of_range(name) and name == "hold"
  } else if live_frames > old @plan.pool_frames {
    fails :pool_too_small(needed) and needed == live_frames
  } else if pool_needed > old @plan.pool_frames {
    fails :favorites_in_the_way(short) and short == pool_needed - old @plan.pool_frames
  } else {
    succeeds and @plan.hold == frames
  }

  claim @plan == setup.Plan { ..old @plan, hold: @plan.hold }
  claim if fails or frames == old @plan.hold { identical(self, old self) }

  // It isn't time or movement, and ends nothing.
  claim @latest == old @latest and @movement == old @movement
  claim @detector.ongoing == old @detector.ongoing and @detector.moved == old @detector.moved
  claim @detector.under_way == old @detector.under_way
  claim identical(@pool, old @pool) and identical(@playing, old @playing)

  // It brings no older picture into view, and only gives up those that have left the pool.
  claim old @detector.horizon <= @detector.horizon <= max(old @detector.horizon, @pool.oldest)

  plan = @plan.with_hold(hold)
  room = plan.room_to_save(@detector.pause(), @saved_frames)
  if room < 0 { fail :favorites_in_the_way(-room) }
  if plan.hold == @plan.hold { return }
  @plan = plan

  // A longer hold could otherwise look back to frames that an import has taken from the pool.
  @detector.raise_horizon(@pool.oldest)
}
