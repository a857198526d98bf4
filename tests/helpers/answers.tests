// Helpers that put what `record` answered in a form that a test can write out.

import mirror { Attempt, Event }

// An event, with an attempt's first frame, first movement and last frame in place of its handle.
pub type Answer = waiting | signing | too_short | finished(Int, Int, Int) | too_long(Int, Int, Int)

pub fn answer(event: Event) -> Answer {
  match event {
    :waiting => :waiting
    :signing => :signing
    :too_short => :too_short
    :finished(attempt) => {
      (first, first_movement, last) = frames_of(attempt)
      :finished(first, first_movement, last)
    }
    :too_long(attempt) => {
      (first, first_movement, last) = frames_of(attempt)
      :too_long(first, first_movement, last)
    }
  }
}

pub fn frames_of(attempt: Attempt) -> (Int, Int, Int) {
  first = attempt.frame(0)?.number else panic("an attempt has a frame")
  (first, first + attempt.lead_in, first + attempt.size() - 1)
}

// The answers that gave an attempt.
pub fn attempts(events: [Event]) -> List<Answer> {
  events.filter(event => event is :finished(_) | :too_long(_)).map(answer)
}

// The answers that ended a movement, each with its position among the events.
pub fn endings(events: [Event]) -> List<(Int, Answer)> {
  var found = List<(Int, Answer)>()
  for at, event in events {
    if event is not :waiting | :signing { found.push((at, answer(event))) }
  }

  found
}

// The answers to a movement that goes on for this many frames, and then ends.
pub fn signing_then(count: Size, ending: Answer) -> List<Answer> {
  List.filled(count, Answer.signing) + [ending]
}
