import mirror { Event, Mirror, Settings }
import ../camera { Camera, Point, at_rest }

test "a twitch doesn't throw away the sign before it" {
  var camera = Camera.new(160, 120), practice = Mirror.new(Settings { width: 160, height: 120 })
  camera.pause(30)
  camera.move_hand(Point { x: 55, y: 48 }, 12)
  camera.move_hand(at_rest, 12)
  camera.pause(40)
  camera.move_hand(Point { x: 36, y: 88 }, 1)
  camera.pause(40)
  var events = List<Event>()
  while camera.frames_left() > 0 {
    events.push(practice.record((edit pixels) => camera.capture(edit pixels)))
  }

  :finished(sign) = events[77] else panic("frame 77 should finish the sign")
  expect sign.frame(0)?.number == 15 and sign.frame(sign.size() - 1)?.number == 53
  practice.save(sign)
  expect practice.latest == sign
}
