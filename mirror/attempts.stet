// What becomes of a movement once it ends. It's a twitch, a whole attempt, or one that's too long.

part of mirror

fn keep_attempt(edit pool: Pool, moving: Span, earliest: Int, plan: setup.Plan) -> Attempt {
  proved require 0 <= earliest <= moving.start and moving.end <= pool.recorded
  proved require pool.oldest <= max(earliest, moving.end - plan.clip_size())

  attempt = Attempt.around(moving, earliest, plan)
  pool.keep(attempt.span)
  attempt
}

// The first frame that a later attempt could have.
fn end_of(latest: Attempt?) -> Int {
  claim result == if latest is some(attempt) { attempt.span.end } else { 0 }

  latest?.span.end else 0
}

// Whether the movement under way has already outlasted `longest_attempt`. The pause since its
// latest moving frame doesn't count.
pub fn Mirror.has_moved_too_long(self) -> Bool {
  // Two frames moved, too far apart for one attempt, and nothing has ended since the first.
  claim result == any first in 0..@pool.recorded {
    @detector.moved[first]
      and (every number in first..@pool.recorded { @detector.under_way[number] })
      and not is_still(@detector.moved, first + @plan.longest_attempt, @pool.recorded)
  }

  @detector.ongoing is some(moving) and moving.size() > @plan.longest_attempt
}

spec fn Mirror.is_in_twitch(self, number: Int) -> Bool {
  @detector.is_in_twitch(number, @plan.shortest_attempt)
}

spec fn Mirror.has_only_twitches(self, start: Int, end: Int) -> Bool {
  @detector.has_only_twitches(start, end, @plan.shortest_attempt)
}
