// A fixed set of frame buffers, in one table that has two parts:
//
//   slots[..kept]   the frames that are kept, in the order that they were recorded
//   slots[kept..]   the ring, where each new frame takes the place of the oldest
//
// Recording only writes to the ring. To keep some frames, or to release them, the table is rotated
// so that their slots change sides. That moves pointers, and the pixels stay where they are.

must only panic explicitly

import ./detector { Span }

// It's unique so that code that would copy a frame doesn't compile.
unique type Slot { number: Int, pixels: List<u8> }

pub unique type Pool {
  slots: List<Slot>,
  pub readonly kept: Size = 0,

  // The slot for the next frame. It never holds one, so a camera that fails halfway spoils nothing.
  head: Size = 0,

  // The ring has the frames from `oldest` up to `recorded`, in the slots that lead up to the head.
  pub readonly oldest: Int = 0,
  pub readonly recorded: Int = 0,
}
  where kept <= head < slots.size
    and 0 <= oldest <= recorded
    and recorded - oldest < slots.size - kept

pub fn Pool.new(capacity: Size, frame_size: Size) -> Pool {
  require capacity >= 1

  Pool {
    slots: List.filled_by(capacity, _ => Slot {
      number: 0,
      pixels: List.filled(frame_size, u8(0)),
    }),
  }
}

pub fn Pool.ring_size(self) -> Size { @slots.size - @kept }

// Has `fill` write the next frame straight into its buffer. If that fails, nothing is recorded.
pub fn Pool.record<E>(edit self, fill: fn(edit [u8]) fails E) fails E {
  fill(edit @slots[@head].pixels[..])
  @slots[@head].number = @recorded
  @head = if @head + 1 < @slots.size { @head + 1 } else { @kept }
  @recorded += 1
  @oldest = max(@oldest, @recorded - (@slots.size - @kept - 1))
}

// Lends a frame's pixels, or returns none if the pool no longer has it.
pub fn Pool.pixels(self, number: Int) -> [u8]? {
  if @oldest <= number < @recorded { return @slots[@ring_index(number)].pixels[..] }
  at = @kept_before(number)
  if at < @kept and @slots[at].number == number { @slots[at].pixels[..] } else { none }
}

// Takes some frames out of the ring, so that they aren't recorded over. The ring forgets the frames
// that came before them, so no frame is ever in two kept spans.
pub fn Pool.keep(edit self, span: Span) {
  require @oldest <= span.start, span.end <= @recorded

  start = @ring_index(span.start) - @kept
  @slots[@kept..].rotate_left(start)
  @head = @kept + (@recorded - span.start)
  @kept += span.size()
  @oldest = span.end
}

// Gives kept frames back to the ring. They go in at its head, so they're the first to be reused.
pub fn Pool.release(edit self, span: Span) {
  start = @kept_before(span.start)
  size = @kept_before(span.end) - start
  @slots[start..@head].rotate_left(size)
  @kept -= size
  @head -= size
}

fn Pool.ring_index(self, number: Int) -> Size {
  require @oldest <= number < @recorded

  at = @head - (@recorded - number)
  if at >= @kept { at } else { at + @ring_size() }
}

// How many of the kept frames were recorded before this one.
fn Pool.kept_before(self, number: Int) -> Size {
  @slots[..@kept].partition_point(slot => slot.number < number)
}
