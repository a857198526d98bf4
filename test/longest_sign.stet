// The longest sign goes through a file to a second mirror, in mid-attempt, until that has no room
// for more. The attempt there is the longest too, and every frame of each has to be right.

import io
import mirror { Attempt, Mirror, Settings }

const settings: Settings = Settings { width: 320, height: 240 }
const clip_size = 255
const path = "tmp/longest.sign"

fn main() {
  var lesson = Mirror.new(settings), home = Mirror.new(settings)
  film(edit lesson, 0, 400, tint: 0)
  taught = lesson.latest else panic("the teacher's sign has finished")
  io.make_folders("tmp")
  io.save_with(path, fill: write => lesson.export_sign(taught, write))

  // Its ring has gone round by then, so the imports take slots that held frames.
  for _ in 0..2000 { _ = home.record((edit pixels) => pixels.fill(1)) }
  film(edit home, 0, 300, tint: 1)
  while home.room_to_save() >= clip_size { bring_in(edit home) }
  film(edit home, 300, 400, tint: 1)
  io.remove(path)

  if home.favorites.size != 3 { panic("there's room for three of the longest signs") }
  for favorite in home.favorites { verify(home, favorite, tint: 0) }
  verify(home, home.latest else panic("the learner's attempt has finished"), tint: 1)
  Console.print("{home.favorites.size} imports of {clip_size} frames")
}

fn bring_in(edit practice: Mirror) {
  file = io.open(path)
  var at = 0
  _ = practice.import_sign((edit buffer) => {
    count = file.read_at(at, edit buffer)
    at += count
    count == buffer.size
  })

  if at != file.size() { panic("the import didn't read the whole sign") }
}

fn film(edit practice: Mirror, start: Int, end: Int, tint: u8) {
  for tick in start..end {
    _ = practice.record((edit pixels) => pixels.fill(shade(tick, tint)))
  }
}

// The 240 frames from 65 on move.
fn shade(tick: Int, tint: u8) -> u8 { u8.wrap((tick.clamp(64, 304) - 64) * 37 + tint) }

fn verify(practice: Mirror, attempt: Attempt, tint: u8) {
  if attempt.size() != clip_size or attempt.lead_in != 15 { panic("a sign isn't whole") }
  for index in 0..clip_size {
    frame = attempt.frame(index) else panic("the attempt has this many frames")
    pixels = practice.pixels(frame) else panic("a kept frame is gone")
    if pixels.any(pixel => pixel != shade(50 + index, tint)) { panic("a frame has changed") }
  }
}
