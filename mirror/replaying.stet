// Starts, controls and stops a replay. replay.stet says which frames it shows.

part of mirror

// Starts to replay an attempt from its beginning, in place of any other replay. Its frames are kept
// until the replay is stopped or replaced, even once it's over, so it can still be watched again.
// A favorite can play beside it, with their first movements lined up.
pub fn Mirror.replay(edit self, attempt: Attempt, speed: Speed = 100, beside: Attempt? = none)
    fails Refusal {
  claim never allocates
  claim fails
    == (not (old self).is_kept(attempt)
      or (beside is some(favorite) and not (old @favorites).has(favorite)))
  claim if fails { identical(self, old self) }
  claim if succeeds {
    @playing is some(replay)
      and replay.attempt == attempt
      and replay.beside == beside
      and replay.speed == speed
      and replay.progress() == 0
  }

  if not @is_kept(attempt) { fail :not_kept }
  if beside is some(favorite) and not @favorites.has(favorite) { fail :not_a_favorite }
  @set_replay(Replay.new(attempt, beside, speed))
}

pub fn Mirror.replaying(self) -> Attempt? { @playing?.attempt }

// Returns what the replay shows next, or none if it's over or there isn't one. Call it once for
// each frame that the camera takes. To pause, don't call it.
pub fn Mirror.next_view(edit self) -> View? {
  claim never allocates
  claim (result is not none)
    == (old @playing is some(replay) and replay.step < replay_length(replay.attempt, replay.beside))
  claim if result is some(view) {
    @pixels(view.attempt) is not none
      and if view.favorite is some(frame) { @pixels(frame) is not none }
  }

  edit replay = try @playing
  replay.next()
}

// Changes the speed of the replay, if there is one, from where it has got to.
pub fn Mirror.set_speed(edit self, speed: Speed) {
  claim if old @playing is some(before) {
    @playing is some(replay) and replay.speed == speed and replay.progress() == before.progress()
  }

  if edit @playing is some(replay) { replay.speed = speed }
}

pub fn Mirror.stop_replay(edit self) {
  claim @playing is none

  @set_replay(none)
}

fn Mirror.set_replay(edit self, replay: Replay?) {
  proved require if replay is some(next) {
    @is_kept(next.attempt) and if next.beside is some(favorite) { @favorites.has(favorite) }
  }

  previous = @replaying()
  @playing = replay
  if previous is some(attempt) and not is_held(attempt, @latest, @playing, @favorites) {
    @pool.release(attempt.span)
  }
}
