// The handles that callers are given. They're a few numbers each, and never hold pixels.

must only panic explicitly

import ./detector { Span }
import ./settings { Plan }

// Refers to one frame. A mirror numbers the camera's frames from 0, gives imported ones negative
// numbers, and never uses a number twice.
pub data Frame { number: Int }

// Refers to the frames of one attempt: its lead-in, and then all from its first movement to its
// last.
pub type Attempt {
  internal span: Span,

  // How many of its frames come before the first movement.
  pub readonly lead_in: Size,
} where lead_in < span.end - span.start

pub Attempt is Equal

// How many frames it has, including the lead-in.
pub fn Attempt.size(self) -> Int {
  claim result == @span.end - @span.start

  @span.size()
}

// Returns one of its frames, counting from 0, or none if it has no such frame.
pub fn Attempt.frame(self, index: Int) -> Frame? {
  claim (result is not none) == (0 <= index < @span.end - @span.start)
  claim if result is some(frame) { frame.number == @span.start + index }

  if 0 <= index < @size() { Frame { number: @span.start + index } } else { none }
}

// Whether it has no frames left, this many frames after its first movement.
internal fn Attempt.ends_by(self, offset: Int) -> Bool { offset >= @size() - @lead_in }

// The frame that's this many frames after its first movement. Before its beginning it waits on its
// first frame, and after its end it rests on its last.
internal fn Attempt.nearest_frame(self, offset: Int) -> Frame {
  Frame { number: @span.start + @lead_in + offset.clamp(-@lead_in, @size() - @lead_in - 1) }
}

internal fn Attempt.imported(span: Span, lead_in: Size) -> Attempt {
  proved require lead_in < span.size()

  Attempt { span, lead_in }
}

// Adds the lead-in to a stretch of movement. It doesn't reach back past `earliest`, and if the
// whole is too long for a clip, it's the beginning that's left out.
internal fn Attempt.around(moving: Span, earliest: Int, plan: Plan) -> Attempt {
  require 0 <= earliest <= moving.start

  start = max(earliest, max(moving.start - plan.lead_in, moving.end - plan.clip_size()))
  Attempt { span: Span { start, end: moving.end }, lead_in: max(moving.start - start, 0) }
}
