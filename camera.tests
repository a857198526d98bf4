import ./mirror { Attempt, Mirror, Settings }

const chin = Point { x: 55, y: 48 }

// Films the whole script with the usual settings, in which the hold is 24 frames.
fn attempts(edit camera: Camera) -> List<Attempt> {
  var practice = Mirror.new(Settings { width: 80, height: 60 }), found = List<Attempt>()
  while camera.frames_left() > 0 {
    if practice.record((edit pixels) => camera.capture(edit pixels)) is :finished(attempt) {
      found.push(attempt)
    }
  }

  found
}

test "grain alone isn't an attempt" {
  var camera = Camera.new(80, 60)
  camera.pause(60)
  expect attempts(edit camera).is_empty()
}

test "a sign is found where the script put it, and only a pause of the hold splits it" {
  pause = each(23, 24)
  var camera = Camera.new(80, 60)
  camera.pause(20)
  camera.move_hand(chin, 10)
  camera.pause(pause)
  camera.move_hand(at_rest, 10)
  camera.pause(24)
  found = attempts(edit camera).map(attempt => (attempt.frame(0)?.number else -1, attempt.size()))
  expect found == if pause == 23 { [(5, 58)] } else { [(5, 25), (39, 25)] }
}

test "any picture is written in full, whatever the buffer held" (width: u8, height: u8, to: Point) {
  (columns, rows) = (Int(width) % 40 + 1, Int(height) % 40 + 1)
  pictures = [u8(0), 255].map(stale => {
    var camera = Camera.new(columns, rows), pixels = List.filled(columns * rows, stale)
    camera.move_hand(to, 1)
    camera.capture(edit pixels)
    pixels
  })

  expect pictures[0] == pictures[1]
}
