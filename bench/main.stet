// Times an hour of recording and replay at each size. The frames are drawn beforehand, so the
// camera's part is one copy of each.

import mirror { Mirror, Settings }
import ../camera { Camera, Point, at_rest }

const frames_in_an_hour = 60 * 60 * 30

fn main() {
  for (width, height) in [(80, 60), (160, 120), (320, 240)] { time_an_hour(width, height) }
}

fn time_an_hour(width: Int, height: Int) {
  footage = one_sign(width, height)
  var practice = Mirror.new(Settings { width, height }), attempts = 0, finishing = 0s
  start = Clock.monotonic()
  for i in 0..frames_in_an_hour {
    before = Clock.monotonic()
    event = practice.record((edit pixels) => pixels.copy_from(footage[i % footage.size]))
    if event is :finished(attempt) {
      practice.replay(attempt, speed: 50, beside: practice.favorites.first())
      if attempts < 5 { practice.save(attempt) }
      attempts += 1
      finishing += Clock.monotonic() - before
    }

    _ = practice.next_view()
  }

  elapsed = Clock.monotonic() - start
  each_frame = (F64(elapsed.micros()) / F64(frames_in_an_hour)).to_fixed(1)
  Console.print("{width} x {height}: {each_frame} us a frame, and {elapsed} for the hour")
  Console.print(
    "  {(finishing / attempts).micros()} us for each of the {attempts} that end an attempt"
  )
}

fn one_sign(width: Int, height: Int) -> List<List<u8>> {
  var camera = Camera.new(width, height)
  camera.pause(20)
  camera.move_hand(Point { x: 55, y: 48 }, 15)
  camera.move_hand(at_rest, 15)
  camera.pause(40)
  List.filled_by(camera.frames_left(), _ => {
    var pixels = List.filled(width * height, u8(0))
    camera.capture(edit pixels)
    pixels
  })
}
