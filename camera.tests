import ./mirror { Mirror, Settings }
import ./tests/helpers/answers { Answer, attempts }
import ./tests/helpers/filming { chin, film_script }

// Films the whole script with the usual settings, in which the hold is 24 frames.
fn attempts_in(take camera: Camera) -> List<Answer> {
  var practice = Mirror.new(Settings { width: camera.width, height: camera.height })
  attempts(film_script(edit practice, edit camera))
}

test "grain alone isn't an attempt" {
  var camera = Camera.new(80, 60)
  camera.pause(60)
  expect attempts_in(camera).is_empty()
}

test "a sign is found where the script put it, and only a pause of the hold splits it" {
  pause = each(23, 24)
  var camera = Camera.new(80, 60)
  camera.pause(20)
  camera.move_hand(chin, 10)
  camera.pause(pause)
  camera.move_hand(at_rest, 10)
  camera.pause(24)
  expect attempts_in(camera)
    == if pause == 23 {
      [:finished(5, 20, 62)]
    } else {
      [:finished(5, 20, 29), :finished(39, 54, 63)]
    }
}

test "moving the hand in 0 frames does nothing" {
  var camera = Camera.new(80, 60)
  camera.pause(1)
  camera.move_hand(chin, 0)
  camera.pause(1)
  expect camera.frames_left() == 2 and camera.script[1] == camera.script[0]
}

test "any picture is written in full, whatever the buffer held" (width: u8, height: u8, to: Point) {
  (columns, rows) = (Int(width) % 40 + 1, Int(height) % 40 + 1)
  pictures = [u8(0), 255].map(stale => {
    var camera = Camera.new(columns, rows), pixels = List.filled(columns * rows, stale)
    camera.move_hand(to, 1)
    camera.capture(edit pixels)
    pixels
  })

  expect pictures[0] == pictures[1]
}
