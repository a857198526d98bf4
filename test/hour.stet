// An hour of practice at full size, with a pool that's kept full of favorites. Every frame that's
// replayed has to look as it did when it was recorded.

import mirror { Attempt, Frame, Mirror, Settings }
import random
import ../camera { Camera, Point, at_rest }

const frames_in_an_hour = 60 * 60 * 30

fn main() {
  var camera = Camera.new(160, 120), practice = Mirror.new(Settings { width: 160, height: 120 })
  var rng = random.new(1), signs = 0
  while camera.frames_left() < frames_in_an_hour {
    script_sign(edit camera, edit rng)
    signs += 1
  }

  var digests = List<u64>(), attempts = 0, views = 0, refusals = 0
  while camera.frames_left() > 0 {
    event = practice.record((edit pixels) => {
      camera.capture(edit pixels)
      digests.push(digest(pixels))
    })

    if event is :finished(attempt) {
      attempts += 1
      practice.stop_replay()
      while attempt.size() > practice.room_to_save() {
        if not is_refused(edit practice, attempt) { panic("a save took live recording's room") }
        refusals += 1
        practice.forget(practice.favorites[rng.below(practice.favorites.size)])
      }

      practice.replay(attempt, speed: 50 + rng.below(51), beside: practice.favorites.first())
      practice.save(attempt)
    }

    view = practice.next_view() else continue
    views += 1
    verify(practice, view.attempt, digests)
    if view.favorite is some(frame) { verify(practice, frame, digests) }
  }

  if attempts != signs { panic("the attempts aren't the signs that were made") }
  if refusals == 0 or views == 0 { panic("the pool was never full, or nothing was replayed") }
  Console.print("{digests.size} frames, {attempts} attempts, {views} views, {refusals} refusals")
}

// A few movements, with pauses between them of up to one frame less than the hold of 24.
fn script_sign(edit camera: Camera, edit rng: random.Rng) {
  camera.pause(1)
  for part in 0..1 + rng.below(5) {
    camera.move_hand(Point { x: 20 + part % 2 * 40 + rng.below(20), y: 20 + rng.below(30) }, 10)
    camera.pause(rng.below(24))
  }

  camera.move_hand(at_rest, 10)
  camera.pause(24 + rng.below(60))
}

fn is_refused(edit practice: Mirror, attempt: Attempt) -> Bool {
  practice.save(attempt) catch :no_room(_) { return true }
  false
}

fn verify(practice: Mirror, frame: Frame, digests: [u64]) {
  pixels = practice.pixels(frame) else panic("a replayed frame is gone")
  if digest(pixels) != digests[frame.number] { panic("a replayed frame was overwritten") }
}

fn digest(pixels: [u8]) -> u64 {
  var hash = u64(0)
  for at in 0..pixels.size by 8 {
    hash = (hash.rotate_left(5) ^ pixels.load_le64(at)) *% 0x9e37_79b9
  }

  hash
}
