// Saves and forgets favorites, within the room that live recording leaves them.

part of mirror

// Keeps an attempt until it's forgotten. Saving it a second time does nothing.
pub fn Mirror.save(edit self, attempt: Attempt) fails Refusal {
  spec is_new = not (old @favorites).has(attempt)
  spec frames_left = old @plan.pool_frames - total_frames(old @favorites) - attempt.size()
  spec frames_needed = (old self).frames_needed()

  claim fails == (not (old self).is_kept(attempt) or (is_new and frames_left < frames_needed))
  claim if fails :no_room(short) { short == frames_needed - frames_left }
  claim if succeeds and is_new {
    @favorites == old @favorites + [attempt]
  } else {
    identical(self, old self)
  }

  if not @is_kept(attempt) { fail :not_kept }
  if @favorites.has(attempt) { return }
  @check_room(attempt.size())
  @favorites.push(attempt)
  @saved_frames += attempt.size()
}

// Gives a favorite's room back, and frees its name. If it's the latest attempt, or is being
// replayed, it's still kept as that.
pub fn Mirror.forget(edit self, favorite: Attempt) fails Refusal {
  claim never allocates
  claim fails == (not (old @favorites).has(favorite) or old @playing?.beside == favorite)
  claim if fails { identical(self, old self) }
  claim if succeeds {
    every other: Attempt {
      @favorites.has(other) == ((old @favorites).has(other) and other != favorite)
        and @name_of(other) == if other == favorite { none } else { (old self).name_of(other) }
    }
  }

  at = @favorites.find(favorite) else fail :not_a_favorite
  if @playing is some(replay) and replay.beside == favorite { fail :beside_replay }
  _ = @favorites.remove(at)
  @saved_frames -= favorite.size()
  @names.remove(favorite)
  if not is_held(favorite, @latest, @playing, @favorites) { @pool.release(favorite.span) }
}

// How many more frames can be saved.
pub fn Mirror.room_to_save(self) -> Int {
  claim result >= 0 and result == @plan.pool_frames - total_frames(@favorites) - @frames_needed()

  @plan.room_to_save(@detector.pause(), @saved_frames)
}

// Refuses a new favorite that would take live recording's room.
fn Mirror.check_room(self, frames: Int) fails Refusal {
  room = @room_to_save()
  if frames > room { fail :no_room(frames - room) }
}

// Live recording's room, written apart from the code that works it out. The closing pause is as
// long as the hold, or as the pause so far and one more frame.
spec fn Mirror.frames_needed(self) -> Int {
  3 * (@plan.lead_in + @plan.longest_attempt) + max(@plan.hold, @pause() + 1) + 1
}

// How many frames the movement that's under way has paused for.
spec fn Mirror.pause(self) -> Int {
  if @detector.ongoing is some(moving) { @pool.recorded - moving.end } else { 0 }
}

internal spec fn total_frames(attempts: [Attempt]) -> Int {
  attempts.sum(attempt => attempt.span.end - attempt.span.start)
}
