// Movements that reach `longest_attempt` or outlast it: what's kept of them, and what an app is
// told while they go on.

import mirror { Event, Mirror, Settings }
import ./helpers/answers { endings, frames_of }
import ./helpers/filming { Unplugged, usual }
import ./helpers/letters { pictures, show, spelled, tiny }
import ./helpers/marks { contents, film, film_frame, small }
import ./helpers/signs { bring_in, exported }

test "an attempt of the longest length is whole" {
  var practice = Mirror.new(Settings { ..small, pool_frames: 28 })
  _ = film(edit practice, "...xxxxxx..")
  expect film_frame(edit practice, false) is :finished(attempt)
    and contents(practice, attempt) == [1, 2, 3, 4, 5, 6, 7, 8]
}

test "one that's longer than the pool isn't split, and its end is kept" {
  var practice = Mirror.new(small)
  expect film(edit practice, "." + "x..".repeat(33)).is_empty()
  expect film_frame(edit practice, false) is :too_long(attempt)
    and contents(practice, attempt) == [90, 91, 92, 93, 94, 95, 96, 97]
    and attempt.lead_in == 0
}

test "one that's a little too long loses its lead-in first, and has none of the attempt before" {
  var practice = Mirror.new(small)
  _ = film(edit practice, "...xxxxxxx..")
  expect film_frame(edit practice, false) is :too_long(attempt)
    and contents(practice, attempt) == [2, 3, 4, 5, 6, 7, 8, 9]
    and attempt.lead_in == 1

  // A clip could have 10 frames here, but frame 1 belongs to the first attempt.
  var hurried = Mirror.new(Settings { ..small, hold: 1s, lead_in: 4s })
  _ = film(edit hurried, ".x.xxxxxxx")
  expect film_frame(edit hurried, false) is :too_long(second)
    and contents(hurried, second) == [2, 3, 4, 5, 6, 7, 8, 9]
    and second.lead_in == 1
}

test "one that's too long can be saved, exported and imported" {
  var lesson = Mirror.new(tiny), home = Mirror.new(tiny)
  expect show(edit lesson, "AABABABBB")[8] == :too_long(3, 3, 6)
  attempt = try lesson.latest
  lesson.save(attempt)
  bytes = exported(lesson, attempt)
  expect bytes.size == 58 and bytes[46..54] == [10, 10, 50, 10, 10, 10, 50, 10]

  favorite = bring_in(edit home, bytes)
  expect frames_of(favorite) == (-4, -4, -1) and pictures(home, favorite) == spelled("ABAB")
}

// A mirror that films a plain wall with a light in its corner, and what it has said so far.
type Room {
  practice: Mirror,
  flips: List<Int>,
  events: List<Event> = [],

  // The frames after which it had moved too long.
  warned: List<Int> = [],
}

// The light goes on or off at each of these frames.
fn Room.new(flips: [Int]) -> Room { Room { practice: Mirror.new(usual), flips } }

fn Room.film_through(edit self, last: Int) {
  for number in @events.size..=last {
    is_lit = @flips.count(flip => flip <= number) % 2 == 1
    event = @practice.record((edit pixels) => {
      pixels.fill(100)
      for y in 0..5 {
        pixels[y * 160..y * 160 + 5].fill(if is_lit { 255 } else { 100 })
      }
    })

    @events.push(event)
    if @practice.has_moved_too_long() { @warned.push(number) }
  }
}

fn frames(first: Int, last: Int, step: Int = 1) -> List<Int> {
  List.filled_by((last - first) / step + 1, i => first + i * step)
}

test "a blinking light is known to have gone on too long, before it stops" {
  var room = Room.new(frames(15, 300, step: 15))
  expect not room.practice.has_moved_too_long()
  room.film_through(400)
  expect frames(0, 400).filter(number => room.events[number] == :signing) == frames(15, 323)
  expect endings(room.events) == [(324, :too_long(46, 46, 300))]
  expect room.warned == frames(255, 323)
}

test "the pause after the longest attempt doesn't make it too long" {
  var room = Room.new(frames(30, 269))
  room.film_through(400)
  expect room.warned.is_empty() and endings(room.events) == [(293, :finished(15, 30, 269))]
}

test "one more moving frame does" {
  var room = Room.new(frames(30, 270))
  room.film_through(400)
  expect room.warned == frames(270, 293) and endings(room.events) == [(294, :too_long(16, 30, 270))]
}

test "a failed frame, an import or a new hold leaves the answer as it was" {
  var lesson = Room.new(frames(20, 29))
  lesson.film_through(60)
  sign = exported(lesson.practice, try lesson.practice.latest)

  (last, answer) = each((254, false), (255, true))
  var room = Room.new(frames(15, 300, step: 15))
  room.film_through(last)
  expect room.practice.record((edit pixels) => {
    pixels.fill(0)
    fail Unplugged {}
  }) fails Unplugged {}

  expect room.practice.has_moved_too_long() == answer
  _ = bring_in(edit room.practice, sign)
  expect room.practice.has_moved_too_long() == answer
  for hold in [1ms, 10s, 800ms] {
    room.practice.set_hold(hold)
    expect room.practice.has_moved_too_long() == answer
  }

  room.film_through(400)
  expect room.warned == frames(255, 323) and endings(room.events) == [(324, :too_long(46, 46, 300))]
}
