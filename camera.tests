import ./mirror { Mirror, Settings }
import ./tests/helpers/answers { Answer, attempts }
import ./tests/helpers/filming { chin, film_script }

// Films the whole script with the usual settings, in which the hold is 24 frames.
fn attempts_in(take camera: Camera) -> List<Answer> {
  var practice = Mirror.new(Settings { width: camera.width, height: camera.height })
  attempts(film_script(edit practice, edit camera))
}

test "grain alone isn't an attempt" {
  var camera = Camera.new(80, 60)
  camera.pause(60)
  expect attempts_in(camera).is_empty()
}

test "a sign is found where the script put it, and only a pause of the hold splits it" {
  pause = each(23, 24)
  var camera = Camera.new(80, 60)
  camera.pause(20)
  camera.move_hand(chin, 10)
  camera.pause(pause)
  camera.move_hand(at_rest, 10)
  camera.pause(24)
  expect attempts_in(camera)
    == if pause == 23 {
      [:finished(5, 20, 62)]
    } else {
      [:finished(5, 20, 29), :finished(39, 54, 63)]
    }
}

test "slowing down doesn't split a sign, even with a short pause after it" {
  (width, height) = each((80, 60), (160, 120))
  slow_frames = each(30, 60, 90)
  var camera = Camera.new(width, height)
  camera.pause(20)
  camera.move_hand(Point { x: 55, y: 58 }, 12)
  camera.move_hand(chin, slow_frames)
  camera.pause(each(0, 10))
  camera.move_hand(at_rest, 12)
  end = camera.frames_left()
  camera.pause(24)
  expect attempts_in(camera) == [:finished(5, 20, end - 1)]
}

test "a slow hand isn't taken for a sway, at any size" {
  (width, height) = each((80, 60), (160, 120), (320, 240))
  var camera = Camera.new(width, height)
  camera.pause(20)
  camera.move_hand(Point { x: 55, y: 58 }, 12)
  camera.move_hand(chin, 90)
  camera.pause(10)
  camera.move_hand(at_rest, 12)
  camera.pause(24)
  expect attempts_in(camera) == [:finished(5, 20, 143)]
}

test "a sign that's slow from start to finish is found" {
  var camera = Camera.new(80, 60)
  camera.pause(20)
  camera.move_hand(chin, 60)
  camera.pause(24)

  // The hand moves in frames 20 to 79. It takes two of them to change enough pixels.
  expect attempts_in(camera) is [:finished(_, first_movement, last)]
    and first_movement <= 21
    and 78 <= last <= 79
}

test "moving the hand in 0 frames does nothing" {
  var camera = Camera.new(80, 60)
  camera.pause(1)
  camera.move_hand(chin, 0)
  camera.pause(1)
  expect camera.frames_left() == 2 and camera.script[1] == camera.script[0]
}

test "any picture is written in full, whatever the buffer held" (width: u8, height: u8, to: Point) {
  (columns, rows) = (Int(width) % 40 + 1, Int(height) % 40 + 1)
  pictures = [u8(0), 255].map(stale => {
    var camera = Camera.new(columns, rows), pixels = List.filled(columns * rows, stale)
    camera.move_hand(to, 1)
    camera.capture(edit pixels)
    pixels
  })

  expect pictures[0] == pictures[1]
}
