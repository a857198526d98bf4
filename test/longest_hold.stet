// The longest hold that the default pool allows, at full size. The longest attempt pauses for all
// but a frame of it while another is replayed, and then the hold is cut to one frame.

import mirror { Attempt, Mirror, Settings }

// Live recording needs 3 * 255 + 1 of the 1800 frames besides the hold.
const longest_hold = 1034

fn main() {
  var practice = Mirror.new(Settings { width: 160, height: 120 })
  if not is_refused(edit practice, longest_hold + 1) { panic("a hold took live recording's room") }

  for round in 0..5 {
    set_frames(edit practice, longest_hold)
    film(edit practice, frames: 15, is_moving: false)
    film(edit practice, frames: 240, is_moving: true)
    film(edit practice, frames: longest_hold - 1, is_moving: false)
    before = practice.latest
    set_frames(edit practice, 1)
    if practice.latest != before or practice.room_to_save() != 0 { panic("the pause was cut off") }

    film(edit practice, frames: 1, is_moving: false)
    attempt = practice.latest else panic("the still frame should end the attempt")
    verify(practice, attempt, first: round * (255 + longest_hold))
    if round == 0 { practice.replay(attempt) }
  }

  Console.print("5 attempts, and room to save {practice.room_to_save()} frames")
}

fn set_frames(edit practice: Mirror, frames: Int) { practice.set_hold(1s * frames / 30) }

fn is_refused(edit practice: Mirror, frames: Int) -> Bool {
  set_frames(edit practice, frames) catch :pool_too_small(_) { return true }
  false
}

// Every pixel flips in a frame that moves, except the first eight, which hold the frame's number.
fn film(edit practice: Mirror, frames: Size, is_moving: Bool) {
  for i in 0..frames {
    number = (practice.live()?.number else -1) + 1
    _ = practice.record((edit pixels) => {
      pixels.fill(if is_moving and i % 2 == 0 { 200 } else { 20 })
      pixels[..8].copy_from(u64(number).le_bytes())
    })
  }
}

fn verify(practice: Mirror, attempt: Attempt, first: Int) {
  for i in 0..255 {
    frame = attempt.frame(i) else panic("the attempt isn't whole")
    pixels = practice.pixels(frame) else panic("a frame of the attempt is gone")
    if pixels.le64(0) != u64(first + i) { panic("a frame of the attempt was overwritten") }
  }
}
