// A slow hand changes few pixels, but with the usual settings its sign still has to be whole.

import math { tau }
import mirror { Mirror, Settings }
import ../camera { Camera, Point, at_rest }
import ./helpers/answers { Answer, attempts }
import ./helpers/filming { chin, film_script, usual }

const throat = Point { x: 55, y: 58 }

fn attempts_in(take camera: Camera, settings: Settings = usual) -> List<Answer> {
  var practice = Mirror.new(settings)
  attempts(film_script(edit practice, edit camera))
}

// The hand goes quickly to the throat, in frames 20 to 31.
fn raised_hand(settings: Settings = usual) -> Camera {
  var camera = Camera.new(settings.width, settings.height)
  camera.pause(20)
  camera.move_hand(throat, 12)
  camera
}

// The hand goes on slowly to the chin, pauses, and is lowered in 12 frames.
fn eased_sign(settings: Settings, slow_frames: Size, pause: Size) -> List<Answer> {
  var camera = raised_hand(settings)
  camera.move_hand(chin, slow_frames)
  camera.pause(pause)
  camera.move_hand(at_rest, 12)
  camera.pause(24)
  attempts_in(camera, settings)
}

test "slowing down doesn't split a sign at any size, even with a short pause after it" {
  (width, height) = each((80, 60), (160, 120), (320, 240))
  (slow_frames, pause) = (each(30, 60, 90), each(0, 10))
  expect eased_sign(Settings { width, height }, slow_frames, pause)
    == [:finished(5, 20, 43 + slow_frames + pause)]
}

test "a pause of 14 frames doesn't split a slow sign, unless min_movement is raised" {
  expect eased_sign(usual, slow_frames: 90, pause: 14) == [:finished(5, 20, 147)]
  expect eased_sign(Settings { ..usual, min_movement: 24 }, slow_frames: 90, pause: 14)
    == [:finished(5, 20, 111), :finished(121, 136, 147)]
}

test "a hand that eases there and back is one attempt" {
  (slow_frames, pause, last) = each((60, 12, 163), (90, 0, 211))
  var camera = raised_hand()
  camera.move_hand(chin, slow_frames)
  camera.pause(pause)
  camera.move_hand(throat, slow_frames)
  camera.pause(60)
  expect attempts_in(camera) == [:finished(5, 20, last)]
}

test "a sign that's slow from start to finish is found" {
  var camera = Camera.new(80, 60)
  camera.pause(20)
  camera.move_hand(chin, 60)
  camera.pause(24)

  // The hand moves in frames 20 to 79. It takes two of them to change enough pixels.
  expect attempts_in(camera, Settings { width: 80, height: 60 })
      is [:finished(_, first_movement, last)]
    and first_movement <= 21
    and 78 <= last <= 79
}

test "a hand that goes 9 pixels in 4s is noticed" {
  var camera = Camera.new(160, 120)
  camera.pause(30)
  camera.move_hand(Point { x: 40, y: 84 }, 120)
  camera.pause(60)
  expect attempts_in(camera) == [:finished(36, 51, 149)]
}

// A direction, as on a clock's face.
type Hour = Int where 1 <= it <= 12

// Up to 3s for a movement, and up to three quarters of the hold for a pause. The rest of the hold
// is left for the frames at a slow end or start, which change too few pixels to count.
type Easing = Int where 12 <= it <= 90
type Pause = Int where 0 <= it <= 18

// The place that's about 12 pixels from the throat.
fn toward(hour: Hour) -> Point {
  angle = tau * F64(hour) / 12.0
  Point {
    x: (F64(throat.x) + 7.5 * angle.sin()).round().to_int_clamped(0, 100),
    y: (F64(throat.y) - 10.0 * angle.cos()).round().to_int_clamped(0, 100),
  }
}

test "a slow sign with a pause in it is one whole attempt, whichever way it goes" (
  hour: Hour,
  out: Easing,
  pause: Pause,
  back: Easing,
  is_lowered: Bool,
) {
  var camera = raised_hand()
  camera.move_hand(toward(hour), out)
  camera.pause(pause)
  camera.move_hand(if is_lowered { at_rest } else { throat }, back)
  stopped = camera.frames_left() - 1
  camera.pause(24)
  expect attempts_in(camera) is [:finished(5, 20, last)] and stopped - 2 <= last <= stopped
}

test "a slow hand is noticed from a standstill, and replayed from where it set off" (
  hour: Hour,
  frames: Easing,
) {
  var camera = raised_hand()
  camera.pause(60)
  set_off = camera.frames_left()
  camera.move_hand(toward(hour), frames)
  stopped = camera.frames_left() - 1
  camera.pause(24)
  expect attempts_in(camera) is [:finished(5, 20, 31), :finished(first, _, last)]
    and first <= set_off
    and stopped - 2 <= last <= stopped
}

test "a hand that changes too few pixels adds to its pause, and a longer hold keeps it whole" {
  // It slides along its own arm, so only its ends change any.
  var camera = raised_hand()
  camera.move_hand(toward(7), 120)
  camera.pause(6)
  camera.move_hand(throat, 120)
  camera.pause(60)
  (hold, count) = each((800ms, 2), (1.5s, 1))
  expect attempts_in(camera, Settings { ..usual, hold, longest_attempt: 10s }).size == count
}
