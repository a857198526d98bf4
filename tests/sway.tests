import math { tau }
import mirror { Event, Mirror, Settings }
import random
import ./helpers/answers { attempts, endings }
import ./helpers/filming { usual }
import ./helpers/marks { small }

// How much of the pixel at this place is covered by a stretch that begins at `start`.
fn covered(at: Int, start: F64, size: Int) -> F64 {
  (min(F64(at + 1), start + F64(size)) - max(F64(at), start)).clamp(0.0, 1.0)
}

// The shade of a pixel that the figure covers this much of.
fn figure(cover: F64) -> u8 { u8((24.0 + 112.0 * cover).round().to_int_clamped(0, 255)) }

// Films a bar that sways, and a square that moves in frames 90 to 113.
fn one_sign(settings: Settings) -> List<Event> {
  var practice = Mirror.new(settings)
  List.filled_by(600, n => {
    left = 64.0 + 0.75 * (tau * F64(n) / 120.0).sin()
    row = List.filled_by(160, x => figure(covered(x, left, 48)))
    top = 10 + 2 * (n - 89).clamp(0, 24)
    practice.record((edit pixels) => {
      for y in 0..120 { pixels[y * 160..y * 160 + 160].copy_from(row) }
      for y in top..top + 20 { pixels[y * 160 + 10..y * 160 + 30].fill(240) }
    })
  })
}

test "one sign by a learner who sways is one attempt" {
  expect endings(one_sign(usual)) == [(137, :finished(75, 90, 113))]
}

test "with no allowance for it, the sway is taken for eight more" {
  expect attempts(one_sign(Settings { ..usual, sway: 0 })).size == 9
}

// Films frames of 3 x 2 whose bottom left pixel is 30, while one pixel of the top row takes these
// shades. Returns the movement in each.
fn movements(column: Int, shades: [u8], sway: Int) -> List<Int> {
  var practice = Mirror.new(Settings { ..small, height: 2, noise: 10, sway })
  shades.map(shade => {
    _ = practice.record((edit pixels) => {
      pixels.copy_from([0, 0, 0, 30, 0, 0])
      pixels[column] = shade
    })

    practice.movement
  })
}

test "a pixel may drift as far as the shades within the sway of it" {
  shades: List<u8> = [0, 10, 20, 30, 40, 50]
  expect movements(column: 1, shades, sway: 1) == [0, 0, 0, 0, 0, 1]
  expect movements(column: 2, shades, sway: 1) == [0, 0, 1, 0, 1, 0]
  expect movements(column: 1, shades, sway: 0) == [0, 0, 1, 0, 1, 0]
}

test "a sudden change moves, even within the sway" {
  expect movements(column: 1, [0, 30], sway: 1) == [0, 1]
  expect movements(column: 1, [0, 0, 0, 30], sway: 1) == [0, 0, 0, 1]
}

type Sway = Int where 0 <= it <= 8

// A hill that rises over 8 pixels, stays level for 2 and falls over 8. It's from 0 to 32 high, and
// `start` is in quarters of a pixel.
fn hill(at: Int, start: Int) -> Int { (36 - (4 * at - start - 36).abs()).clamp(0, 32) }

// Wanders between 0 and the sway, in quarters of a pixel, by at most half a pixel in each frame.
fn wander(edit rng: random.Rng, sway: Sway, frames: Size) -> List<Int> {
  var path = List<Int>(), at = rng.below(4 * sway + 1), goal = at
  while path.size < frames {
    if at == goal { goal = rng.below(4 * sway + 1) }
    at += (goal - at).clamp(-2, 2)
    path.push(at)
  }

  path
}

test "no gentle sway within the setting starts an attempt, or keeps one from ending" (
  sway: Sway,
  seed: u32,
) {
  var rng = random.new(seed)
  var practice = Mirror.new(Settings { width: 32, height: 28, min_movement: 1, sway })
  (across, down) = (wander(edit rng, sway, 90), wander(edit rng, sway, 90))
  for n in 0..90 {
    event = practice.record((edit pixels) => {
      for i in 0..pixels.size {
        pixels[i] = u8(24 + 112 * hill(i % 32, 12 + across[n]) * hill(i / 32, 4 + down[n]) / 1024)
      }

      // The sign is a corner that flashes in frames 30 to 39.
      if 30 <= n < 40 and n % 2 == 0 { pixels[0] = 240 }
    })

    expect event == match n {
      30..=62 => Event.signing
      63 => Event.finished(try practice.latest)
      else => Event.waiting
    }
  }
}
