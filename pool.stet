// A fixed set of frame buffers, in one table that has two parts:
//
//   slots[..kept]   the frames that are kept, in the order of their numbers
//   slots[kept..]   the ring, where each new frame takes the place of the oldest
//
// Recording only writes to the ring. To keep some frames, or to release them, the table is rotated
// so that their slots change sides. That moves pointers, and the pixels stay where they are.
//
// Imported frames are numbered downward from -1, so that they take none of the camera's numbers.
// They're written to the slots that the ring can spare, and then kept.

must only panic explicitly

import ./detector { Span }
import ./slot { Slot }

pub unique type Pool {
  pub readonly frame_size: Size,
  slots: List<Slot>,
  pub readonly kept: Size = 0,

  // The slot for the next frame. It never holds one, so a camera that fails halfway spoils nothing.
  head: Size = 0,

  // The ring has the frames from `oldest` up to `recorded`, in the slots that lead up to the head.
  pub readonly oldest: Int = 0,
  pub readonly recorded: Int = 0,

  // The lowest number that a frame has had.
  pub readonly lowest: Int = 0,

  // What the camera wrote for each frame so far, and what was imported for each from `lowest` up.
  pub readonly filmed: ProofOnly<List<List<u8>>> = proof_only([]),
  pub readonly imported: ProofOnly<List<List<u8>>> = proof_only([]),
}
  where kept <= head < slots.size
    and lowest <= 0 <= oldest <= recorded
    and recorded - oldest < slots.size - kept
  claim @filmed.size == @recorded and @imported.size == -@lowest
  claim every slot in @slots { slot.picture().size == @frame_size }

  // The kept frames are as they were filmed or imported, and in order.
  claim every i in 0..@kept {
    @lowest <= @slots[i].number < @oldest and @slots[i].picture() == @picture(@slots[i].number)
  }

  claim every j in 0..@kept {
    every i in 0..j { @slots[i].number < @slots[j].number }
  }

  // So are the frames in the ring.
  claim every i in @kept..@slots.size {
    number = @recorded - age(i, @head, @slots.size - @kept)
    if number >= @oldest {
      @slots[i].number == number and @slots[i].picture() == @filmed[number]
    }
  }

pub fn Pool.new(capacity: Size, frame_size: Size) -> Pool {
  require capacity >= 1

  claim result.capacity() == capacity and result.frame_size == frame_size
  claim result.kept == 0 and result.recorded == 0

  Pool { frame_size, slots: List.filled_by(capacity, _ => Slot.new(frame_size)) }
}

pub fn Pool.capacity(self) -> Size { @slots.size }

pub fn Pool.ring_size(self) -> Size { @slots.size - @kept }

// Has `fill` write the next frame straight into its buffer. If that fails, nothing is recorded.
pub fn Pool.record<E>(edit self, fill: fn(edit [u8]) fails E) fails E {
  claim @has_shape_of(old self) and @kept == old @kept
  claim every number: Int { @keeps(number) == (old self).keeps(number) }
  claim if succeeds {
    @recorded == old @recorded + 1
      and @filmed[..old @recorded] == old @filmed
      and @oldest == max(old @oldest, @recorded - (@capacity() - @kept - 1))
  } else {
    @filmed == old @filmed and @oldest == old @oldest
  }

  @slots[@head].fill(@recorded, fill)
  @filmed = proof_only(@filmed + [@slots[@head].picture()])
  @head = if @head + 1 < @slots.size { @head + 1 } else { @kept }
  @recorded += 1
  @oldest = max(@oldest, @recorded - (@slots.size - @kept - 1))
}

// Lends a frame's pixels, or returns none if the pool no longer has it.
pub fn Pool.pixels(self, number: Int) -> [u8]? {
  claim (result is not none) == (@oldest <= number < @recorded or @keeps(number))
  claim if result is some(pixels) {
    @lowest <= number < @recorded and pixels == @picture(number) and pixels.size == @frame_size
  }

  if @oldest <= number < @recorded { return @slots[@ring_index(number)].lend() }
  at = @kept_before(number)
  if at < @kept and @slots[at].number == number { @slots[at].lend() } else { none }
}

// Takes some frames out of the ring, so that they aren't recorded over. The ring forgets the frames
// that came before them, so no frame is ever in two kept spans.
pub fn Pool.keep(edit self, span: Span) {
  require @oldest <= span.start, span.end <= @recorded

  claim @has_shape_of(old self) and @filmed == old @filmed
  claim @kept == old @kept + span.size() and @oldest == span.end
  claim every number: Int {
    @keeps(number) == ((old self).keeps(number) or span.start <= number < span.end)
  }

  start = @ring_index(span.start) - @kept
  @slots[@kept..].rotate_left(start)
  @head = @kept + (@recorded - span.start)
  @kept += span.size()
  @oldest = span.end

  // The span's frames now follow those that were already kept.
  prove every number in span.start..span.end {
    @slots[old @kept + number - span.start].number == number and @keeps(number)
  }
}

// Gives kept frames back to the ring. They go in at its head, so they're the first to be reused.
pub fn Pool.release(edit self, span: Span) {
  proved require @keeps_all(span)

  claim @has_shape_of(old self) and @filmed == old @filmed
  claim @kept <= old @kept - span.size() and @oldest == old @oldest
  claim every number: Int {
    @keeps(number) == ((old self).keeps(number) and not span.start <= number < span.end)
  }

  start = @kept_before(span.start)
  size = @kept_before(span.end) - start
  proof needs_a_slot_each(self, span.start, span.end, start, start + size)
  @slots[start..@head].rotate_left(size)
  @kept -= size
  @head -= size

  // The later frames have closed the gap.
  prove every i in start..@kept { @slots[i].number == (old @slots)[i + size].number }
}

// Has the ring forget what's in the slots that it would reuse next, so that an import can have
// them. Returns the numbers for its frames.
pub fn Pool.make_spare(edit self, count: Size) -> Span {
  proved require 1 <= count < @ring_size()

  claim @has_shape_of(old self) and @kept == old @kept
  claim @oldest == max(old @oldest, @recorded - (@capacity() - @kept - count - 1))
  claim every number: Int { @keeps(number) == (old self).keeps(number) }
  claim result.size() == count and @has_spare(result, filled: 0)

  if @lowest <= Int.min_value() + count { panic("fewer than 2^63 frames are ever imported") }
  @slots[@kept..].rotate_left(@head - @kept)
  @head = @kept
  @oldest = max(@oldest, @recorded - (@ring_size() - count - 1))
  Span { start: @lowest - count, end: @lowest }
}

// Has `fill` write the next of those frames straight into its buffer. Nothing can find it yet, so
// an import that goes no further has nothing to undo.
pub fn Pool.fill_spare<E>(edit self, span: Span, index: Int, fill: fn(edit [u8]) fails E) fails E {
  require 0 <= index < span.size()
  proved require @has_spare(span, filled: index)

  claim @has_shape_of(old self)
  claim every number: Int { @keeps(number) == (old self).keeps(number) }
  claim if succeeds { @has_spare(span, filled: index + 1) }

  edit slot = @slots[@kept..].get(index) else panic("the ring has a spare slot for each frame")
  slot.fill(span.start + index, fill)
}

// Keeps those frames, once they've all been written.
pub fn Pool.keep_spare(edit self, span: Span) {
  proved require @has_spare(span, filled: span.size())

  claim @has_shape_of(old self) and @kept == old @kept + span.size() and @lowest == span.start
  claim @imported == (old self).spare_pictures(span.size()) + old @imported
  claim every number: Int {
    @keeps(number) == ((old self).keeps(number) or span.start <= number < span.end)
  }

  count = span.size()
  @imported = proof_only(@spare_pictures(count) + @imported)
  @slots[..@kept + count].rotate_left(@kept)
  @kept += count
  @head = @kept
  @lowest = span.start

  // The new frames now come before those that were already kept.
  prove every number in span.start..span.end {
    @slots[number - span.start].number == number and @keeps(number)
  }

  prove every i in 0..old @kept { @slots[i + count].number == (old @slots)[i].number }
}

fn Pool.ring_index(self, number: Int) -> Size {
  require @oldest <= number < @recorded

  at = @head - (@recorded - number)
  if at >= @kept { at } else { at + @ring_size() }
}

// How many of the kept frames were recorded before this one.
fn Pool.kept_before(self, number: Int) -> Size {
  claim result <= @kept
  claim every i in 0..@kept { (i < result) == (@slots[i].number < number) }

  @slots[..@kept].partition_point(slot => slot.number < number)
}

// The claims are written in terms of these definitions, which are never compiled.

// What a frame showed when it was filmed or imported.
pub spec fn Pool.picture(self, number: Int) -> [u8] {
  if number >= 0 { @filmed.get(number) else [] } else { @imported.get(number - @lowest) else [] }
}

// The same for the frames from `start` up to `end`, which are all of one kind.
pub spec fn Pool.pictures(self, start: Int, end: Int) -> [List<u8>] {
  if 0 <= start <= end <= @filmed.size { return @filmed[start..end] }
  if @lowest <= start <= end <= 0 { @imported[start - @lowest..end - @lowest] } else { [] }
}

pub spec fn Pool.keeps(self, number: Int) -> Bool {
  any i in 0..@kept { @slots[i].number == number }
}

pub spec fn Pool.keeps_all(self, span: Span) -> Bool {
  every number in span.start..span.end { @keeps(number) }
}

pub spec fn Pool.has_shape_of(self, other: Pool) -> Bool {
  @slots.size == other.slots.size and @frame_size == other.frame_size
}

// Whether the ring begins with spare slots for these frames, and this many have been written.
pub spec fn Pool.has_spare(self, span: Span, filled: Int) -> Bool {
  span.end == @lowest
    and @head == @kept
    and @recorded - @oldest < @slots.size - @kept - (span.end - span.start)
    and 0 <= filled <= span.end - span.start
    and every i in @kept..@kept + filled { @slots[i].number == span.start + i - @kept }
}

pub spec fn Pool.spare_pictures(self, count: Int) -> [List<u8>] {
  require 0 <= count <= @slots.size - @kept

  @slots[@kept..@kept + count].map(slot => slot.picture())
}

// How many frames ago a slot of the ring was last at the head.
spec fn age(at: Int, head: Int, ring_size: Int) -> Int {
  if at < head { head - at } else { head - at + ring_size }
}

// If the frames from `first` up to `end` are all kept between two slots, there are that many slots.
proof fn needs_a_slot_each(pool: Pool, first: Int, end: Int, low: Int, high: Int) {
  require 0 <= low <= high <= pool.kept
  require every number in first..end { pool.keeps(number) }
  require every i in 0..pool.kept {
    if first <= pool.slots[i].number < end { low <= i < high }
  }

  claim end - first <= high - low

  decreases high - low

  if first < end { needs_a_slot_each(pool, first, end - 1, low, high - 1) }
}
