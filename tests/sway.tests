import math { tau }
import mirror { Mirror, Settings }

// How much of the pixel at this place is covered by a stretch that begins at `start`.
fn covered(at: Int, start: F64, size: Int) -> F64 {
  (min(F64(at + 1), start + F64(size)) - max(F64(at), start)).clamp(0.0, 1.0)
}

// The shade of a pixel that the figure covers this much of.
fn figure(cover: F64) -> u8 { u8((24.0 + 112.0 * cover).round().to_int_clamped(0, 255)) }

// Films a bar that sways, and a square that moves in frames 90 to 113. For each attempt, returns
// the frame that finished it, its first frame and its last.
fn one_sign(settings: Settings) -> List<(Int, Int, Int)> {
  var practice = Mirror.new(settings), found = List<(Int, Int, Int)>()
  for n in 0..600 {
    left = 64.0 + 0.75 * (tau * F64(n) / 120.0).sin()
    row = List.filled_by(160, x => figure(covered(x, left, 48)))
    top = 10 + 2 * (n - 89).clamp(0, 24)
    event = practice.record((edit pixels) => {
      for y in 0..120 { pixels[y * 160..y * 160 + 160].copy_from(row) }
      for y in top..top + 20 { pixels[y * 160 + 10..y * 160 + 30].fill(240) }
    })

    if event is :finished(attempt) | :too_long(attempt) {
      first = attempt.frame(0)?.number else panic("an attempt has a frame")
      found.push((n, first, first + attempt.size() - 1))
    }
  }

  found
}

test "one sign by a learner who sways is one attempt" {
  expect one_sign(Settings { width: 160, height: 120 }) == [(137, 75, 113)]
}
