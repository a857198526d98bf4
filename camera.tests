import ./mirror { Attempt, Mirror, Settings }
import ./tests/helpers/filming { chin, film_script }

// Films the whole script with the usual settings, in which the hold is 24 frames.
fn attempts(edit camera: Camera) -> List<Attempt> {
  var practice = Mirror.new(Settings { width: camera.width, height: camera.height })
  film_script(edit practice, edit camera).filter_map(event => {
    if event is :finished(attempt) { attempt } else { none }
  })
}

test "grain alone isn't an attempt" {
  var camera = Camera.new(80, 60)
  camera.pause(60)
  expect attempts(edit camera).is_empty()
}

test "a sign is found where the script put it, and only a pause of the hold splits it" {
  pause = each(23, 24)
  var camera = Camera.new(80, 60)
  camera.pause(20)
  camera.move_hand(chin, 10)
  camera.pause(pause)
  camera.move_hand(at_rest, 10)
  camera.pause(24)
  found = attempts(edit camera).map(attempt => (attempt.frame(0)?.number else -1, attempt.size()))
  expect found == if pause == 23 { [(5, 58)] } else { [(5, 25), (39, 25)] }
}

test "slowing down doesn't split a sign, even with a short pause after it" {
  (width, height) = each((80, 60), (160, 120))
  slow_frames = each(30, 60, 90)
  var camera = Camera.new(width, height)
  camera.pause(20)
  camera.move_hand(Point { x: 55, y: 58 }, 12)
  camera.move_hand(chin, slow_frames)
  camera.pause(each(0, 10))
  camera.move_hand(at_rest, 12)
  end = camera.frames_left()
  camera.pause(24)
  expect attempts(edit camera).map(attempt => attempt.size()) == [end - 5]
}

test "a slow hand isn't taken for a sway, at any size" {
  (width, height) = each((80, 60), (160, 120), (320, 240))
  var camera = Camera.new(width, height)
  camera.pause(20)
  camera.move_hand(Point { x: 55, y: 58 }, 12)
  camera.move_hand(chin, 90)
  camera.pause(10)
  camera.move_hand(at_rest, 12)
  camera.pause(24)
  expect attempts(edit camera).map(attempt => (attempt.span.start, attempt.span.end - 1))
    == [(5, 143)]
}

test "a sign that's slow from start to finish is found" {
  var camera = Camera.new(80, 60)
  camera.pause(20)
  camera.move_hand(chin, 60)
  camera.pause(24)

  // The hand moves in frames 20 to 79. It takes two of them to change enough pixels.
  expect attempts(edit camera) is [attempt]
    and attempt.span.start + attempt.lead_in <= 21
    and 79 <= attempt.span.end <= 80
}

test "moving the hand in 0 frames does nothing" {
  var camera = Camera.new(80, 60)
  camera.pause(1)
  camera.move_hand(chin, 0)
  camera.pause(1)
  expect camera.frames_left() == 2 and camera.script[1] == camera.script[0]
}

test "any picture is written in full, whatever the buffer held" (width: u8, height: u8, to: Point) {
  (columns, rows) = (Int(width) % 40 + 1, Int(height) % 40 + 1)
  pictures = [u8(0), 255].map(stale => {
    var camera = Camera.new(columns, rows), pixels = List.filled(columns * rows, stale)
    camera.move_hand(to, 1)
    camera.capture(edit pixels)
    pixels
  })

  expect pictures[0] == pictures[1]
}
