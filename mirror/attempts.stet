// What becomes of a movement once it ends. It's a twitch, a whole attempt, or one that's too long.

part of mirror

fn keep_attempt(edit pool: Pool, moving: Span, earliest: Int, plan: setup.Plan) -> Attempt {
  proved require 0 <= earliest <= moving.start and moving.end <= pool.recorded
  proved require pool.oldest <= max(earliest, moving.end - plan.clip_size())

  attempt = Attempt.around(moving, earliest, plan)
  pool.keep(attempt.span)
  attempt
}

// The first frame that a later attempt could have.
fn end_of(latest: Attempt?) -> Int {
  claim result == if latest is some(attempt) { attempt.span.end } else { 0 }

  latest?.span.end else 0
}

// What `record` claims of twitches, which are movements shorter than `shortest_attempt`.
spec fn Mirror.follows_twitch_rules(self, before: Mirror, event: Event) -> Bool {
  // A movement that ends is an attempt unless it's a twitch.
  is_told_apart = if is_ending(event) {
    (event is :too_short) == @is_in_twitch(before.compared_frame())
  }

  // Whatever the answer, a twitch never costs the learner an attempt that was kept.
  costs_nothing = if (any kept: Attempt { before.is_kept(kept) and not @is_kept(kept) }) {
    @latest is some(newer) and not @is_in_twitch(newer.span.end - 1)
  }

  is_told_apart and costs_nothing
}

spec fn Mirror.is_in_twitch(self, number: Int) -> Bool {
  @detector.is_in_twitch(number, @plan.shortest_attempt)
}

spec fn Mirror.has_only_twitches(self, start: Int, end: Int) -> Bool {
  @detector.has_only_twitches(start, end, @plan.shortest_attempt)
}

// What `record` claims of the latest attempt, and of the frames that it has.
spec fn Mirror.follows_attempt_rules(self, before: Mirror, event: Event) -> Bool {
  (:finished(attempt) | :too_long(attempt)) = event else return @latest == before.latest
  moving = before.detector.ongoing else return false
  earliest = end_of(before.latest)

  // It becomes the latest, and ends with its last movement.
  is_latest = @latest == attempt
    and attempt.span.end == moving.end
    and is_still(@detector.moved, attempt.span.end, @pool.recorded)

  // Unless it's too long, it has all of its movement, and all the lead-in that no earlier attempt
  // has. Only twitches are left out since that one.
  is_whole = if event is :finished(_) {
    attempt.span.start + attempt.lead_in == moving.start
      and attempt.lead_in == min(@plan.lead_in, moving.start - earliest)
      and @has_only_twitches(earliest, attempt.span.start + attempt.lead_in)
  }

  is_latest and is_whole
}

// Whether the movement under way has already outlasted `longest_attempt`. The pause since its
// latest moving frame doesn't count.
pub fn Mirror.has_moved_too_long(self) -> Bool {
  // Two frames moved, too far apart for one attempt, and nothing has ended since the first.
  claim result == any first in 0..@pool.recorded {
    @detector.moved[first]
      and (every number in first..@pool.recorded { @detector.under_way[number] })
      and not is_still(@detector.moved, first + @plan.longest_attempt, @pool.recorded)
  }

  @detector.ongoing is some(moving) and moving.size() > @plan.longest_attempt
}

// What `record` claims of a movement that outlasts `longest_attempt`.
spec fn Mirror.follows_too_long_rules(self, before: Mirror, event: Event) -> Bool {
  // Once it has gone on too long, it stays so until it ends, and can only end as `too_long`. None
  // ends so unforeseen.
  is_foreseen = (if before.has_moved_too_long() {
    @has_moved_too_long() != (event is :too_long(_))
  })
    and (if @has_moved_too_long() { event is :signing })
    and (if event is :too_long(_) { before.has_moved_too_long() })

  // An attempt is `too_long` exactly if its movement is.
  moving = before.detector.ongoing else return is_foreseen
  is_told_apart = if event is :finished(_) | :too_long(_) {
    (event is :too_long(_)) == (moving.end - moving.start > @plan.longest_attempt)
  }

  // It has as much of its end as fits in a clip, and none of the attempt before. Only twitches are
  // left out since that one, unless the clip is full.
  keeps_its_end = if event is :too_long(attempt) {
    (clip_size, earliest) = (@plan.lead_in + @plan.longest_attempt, end_of(before.latest))
    attempt.span.start == max(moving.end - clip_size, earliest)
      and attempt.lead_in == max(moving.start - attempt.span.start, 0)
      and (@has_only_twitches(earliest, attempt.span.start + attempt.lead_in)
        or attempt.span.end - attempt.span.start == clip_size)
  }

  is_foreseen and is_told_apart and keeps_its_end
}
