// Helpers that film from marks such as "..xx.", where each x is a frame that moves. There's one
// frame a second, so that a test can count seconds as frames.

import mirror { Attempt, Event, Frame, Mirror, Settings }

// Live recording needs 3 * (2 + 6) + 3 + 1 = 28 of these frames, which leaves 10 for favorites.
pub const small = Settings {
  width: 3,
  height: 1,
  frames_per_second: 1,
  pool_frames: 38,
  hold: 3s,
  lead_in: 2s,
  longest_attempt: 6s,
  noise: 127,
  min_movement: 1,
}

// The first pixel flips if the frame moves. The other two spell its number, too faintly to count
// as movement.
pub fn film_frame(edit practice: Mirror, is_moving: Bool) -> Event {
  var number = 0, hand = u8(0)
  if practice.live() is some(frame) {
    number = frame.number + 1
    hand = (practice.pixels(frame) else panic("the live frame is in the pool"))[0]
  }

  practice.record((edit pixels) => {
    pixels.copy_from([if is_moving { ~hand } else { hand }, u8(number / 128), u8(number % 128)])
  })
}

// Each x is a frame that moves. Returns the attempts that finished.
pub fn film(edit practice: Mirror, script: Str) -> List<Attempt> {
  var attempts = List<Attempt>()
  for mark in script.bytes {
    match film_frame(edit practice, mark == 'x') {
      :finished(attempt) | :too_long(attempt) => attempts.push(attempt)
      :waiting | :signing | :too_short => {}
    }
  }

  attempts
}

// The number that a frame's pixels spell.
pub fn shown(practice: Mirror, frame: Frame) -> Int? {
  pixels = try practice.pixels(frame)
  Int(pixels[1]) * 128 + pixels[2]
}

// The numbers that an attempt's frames spell, for those that are still in the pool.
pub fn contents(practice: Mirror, attempt: Attempt) -> List<Int> {
  List.filled_by(attempt.size(), i => i).filter_map(i => shown(practice, try attempt.frame(i)))
}
