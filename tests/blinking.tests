// A light that keeps blinking is a movement that never ends, and the app has to be able to tell.

import mirror { Mirror }
import ./helpers/filming { Unplugged, usual }
import ./helpers/signs { bring_in, exported }

// A mirror that films a plain wall with a light in its corner, and what it has said so far.
type Room {
  practice: Mirror,
  flips: List<Int>,

  // The frames that were answered with `signing`, and those after which it had moved too long.
  signing: List<Int> = [],
  warned: List<Int> = [],

  // The frame that ended each attempt, how it ended, and its first and last frames.
  endings: List<(Int, Text, Int, Int)> = [],
}

// The light goes on or off at each of these frames.
fn Room.new(flips: [Int]) -> Room { Room { practice: Mirror.new(usual), flips } }

fn Room.film_through(edit self, last: Int) {
  for number in (@practice.live()?.number else -1) + 1..=last {
    is_lit = @flips.count(flip => flip <= number) % 2 == 1
    event = @practice.record((edit pixels) => {
      pixels.fill(100)
      for y in 0..5 {
        pixels[y * 160..y * 160 + 5].fill(if is_lit { 255 } else { 100 })
      }
    })

    if event is :signing { @signing.push(number) }
    if @practice.has_moved_too_long() { @warned.push(number) }
    if event is :finished(attempt) | :too_long(attempt) {
      ending = if event is :too_long(_) { "too long" } else { "finished" }
      first = attempt.frame(0)?.number else panic("an attempt has a frame")
      @endings.push((number, ending, first, first + attempt.size() - 1))
    }
  }
}

fn frames(first: Int, last: Int, step: Int = 1) -> List<Int> {
  List.filled_by((last - first) / step + 1, i => first + i * step)
}

test "a blinking light is known to have gone on too long, before it stops" {
  var room = Room.new(frames(15, 300, step: 15))
  expect not room.practice.has_moved_too_long()
  room.film_through(400)
  expect room.signing == frames(15, 323) and room.endings == [(324, "too long", 46, 300)]
  expect room.warned == frames(255, 323)
}

test "the pause after the longest attempt doesn't make it too long" {
  var room = Room.new(frames(30, 269))
  room.film_through(400)
  expect room.warned.is_empty() and room.endings == [(293, "finished", 15, 269)]
}

test "one more moving frame does" {
  var room = Room.new(frames(30, 270))
  room.film_through(400)
  expect room.warned == frames(270, 293) and room.endings == [(294, "too long", 16, 270)]
}

test "a failed frame, an import or a new hold leaves the answer as it was" {
  var lesson = Room.new(frames(20, 29))
  lesson.film_through(60)
  sign = exported(lesson.practice, try lesson.practice.latest)

  (last, answer) = each((254, false), (255, true))
  var room = Room.new(frames(15, 300, step: 15))
  room.film_through(last)
  expect room.practice.record((edit pixels) => {
    pixels.fill(0)
    fail Unplugged {}
  }) fails Unplugged {}

  expect room.practice.has_moved_too_long() == answer
  _ = bring_in(edit room.practice, sign)
  expect room.practice.has_moved_too_long() == answer
  for hold in [1ms, 10s, 800ms] {
    room.practice.set_hold(hold)
    expect room.practice.has_moved_too_long() == answer
  }

  room.film_through(400)
  expect room.warned == frames(255, 323) and room.endings == [(324, "too long", 46, 300)]
}
