// Changing the hold of a running mirror. hold_room.tests has the room that a hold takes.

import mirror { Event, Mirror, Settings }
import ../camera { Camera, at_rest }
import ./helpers/answers { Answer, endings, frames_of, signing_then }
import ./helpers/filming { chin, film_script, usual }
import ./helpers/letters { record_all, roomy, show, spelled, tiny }
import ./helpers/signs { bring_in, exported, unnamed }

// Films a sign that's held for a second.
fn sign_slowly(edit camera: Camera, edit practice: Mirror) -> List<Event> {
  camera.pause(30)
  camera.move_hand(chin, 12)
  camera.pause(30)
  camera.move_hand(at_rest, 12)
  camera.pause(60)
  film_script(edit practice, edit camera)
}

test "a longer hold mends a sign that was split, and the favorite stays" {
  var camera = Camera.new(160, 120), practice = Mirror.new(usual)
  split = sign_slowly(edit camera, edit practice)
  expect endings(split) == [(65, :finished(15, 30, 41)), (107, :finished(57, 72, 83))]
  down = try practice.latest
  practice.save(down)
  practice.set_name(down, "DOWN")
  bytes = exported(practice, down)

  practice.set_hold(1.5s)
  whole = sign_slowly(edit camera, edit practice)
  expect endings(split + whole)[2..] == [(272, :finished(159, 174, 227))]
  expect practice.favorite_named("DOWN") == down and frames_of(down) == (57, 72, 83)
  expect exported(practice, down) == bytes
}

test "a longer hold applies to a pause that has begun" {
  var practice = Mirror.new(roomy)
  _ = show(edit practice, "AABB")
  practice.set_hold(4s)
  (letters, signing, last) = each(("BBB", 2, 2), ("BBCCCCC", 6, 6))
  expect show(edit practice, letters) == signing_then(signing, :finished(1, 2, last))
}

test "a shorter hold ends nothing until the next still frame" {
  var practice = Mirror.new(roomy)
  practice.set_hold(5s)
  _ = show(edit practice, "AABBBB")
  practice.set_hold(2s)
  expect practice.latest is none
  (letters, signing, last) = each(("B", 0, 2), ("CCC", 2, 6))
  expect show(edit practice, letters) == signing_then(signing, :finished(1, 2, last))
}

test "a longer hold doesn't bring back a movement that has ended" {
  var practice = Mirror.new(roomy)
  expect show(edit practice, "AABBB")[4] == :finished(1, 2, 2)
  latest = practice.latest
  practice.set_hold(6s)
  expect show(edit practice, "BBBBBBBB") == List.filled(8, Answer.waiting)
  expect practice.latest == latest
}

test "nor does it join that movement to the next" {
  var practice = Mirror.new(roomy)
  _ = show(edit practice, "AABBB")
  practice.set_hold(6s)
  expect show(edit practice, "CCCCCCC") == signing_then(6, :finished(4, 5, 5))
}

test "a hold of 0 or less is refused, and the old one stays" {
  var practice = Mirror.new(roomy)
  for hold in [0s, -1s] { expect practice.set_hold(hold) fails :out_of_range("hold") }
  expect show(edit practice, "AABBB")[4] == :finished(1, 2, 2)
}

test "a new hold is rounded up to whole frames" {
  var practice = Mirror.new(roomy)
  practice.set_hold(2001ms)
  for hold in [0s, -1s] { expect practice.set_hold(hold) fails :out_of_range("hold") }
  expect show(edit practice, "AABBBB")[4..] == [:signing, :finished(1, 2, 2)]
}

test "the live picture, the replay and the favorite carry on" {
  var practice = Mirror.new(roomy)
  _ = show(edit practice, "AABBB")
  attempt = try practice.latest
  practice.save(attempt)
  bytes = exported(practice, attempt)
  practice.replay(attempt, speed: 50)
  _ = practice.next_view()

  for hold in [4s, 1s, 1s] { practice.set_hold(hold) }
  expect practice.live()?.number == 4 and exported(practice, attempt) == bytes
  var seen = List<List<u8>>()
  while practice.next_view() is some(view) { seen.push(try practice.pixels(view.attempt)) }
  expect seen == spelled("ABB")
}

// A slow change of light is measured over a whole hold, so a new hold mustn't make a sign of an old
// picture.

type Hold = Int where 1 <= it <= 20

// How much brighter a frame is than the one before. It's within the noise, so it only adds up.
type Brightening = Int where -10 <= it <= 10

fn with_hold(hold: Hold) -> Mirror {
  Mirror.new(Settings { ..tiny, hold: 1s * hold, pool_frames: 33 }) catch _ {
    panic("the pool has room for a hold of 20s")
  }
}

fn film_shades(edit practice: Mirror, shades: [u8]) -> List<Event> {
  record_all(edit practice, shades.map(shade => [shade, 0][..]))
}

fn is_quiet(events: [Event]) -> Bool { events.all(event => event == :waiting) }

fn shades_after(changes: [Brightening]) -> List<u8> {
  var shades: List<u8> = [128]
  for change in changes {
    shades.push(u8((change + shades[shades.size - 1]).clamp(0, 255)))
  }

  shades
}

test "light that has faded isn't taken for a sign when the hold is lengthened" {
  var practice = with_hold(2)
  expect is_quiet(film_shades(edit practice, [90, 87, 84, 81, 78, 75, 72, 69]))
  practice.set_hold(each(3s, 6s, 20s))
  expect is_quiet(film_shades(edit practice, List.filled(30, u8(69))))
}

test "a slow hand is judged by the new hold" {
  var patient = with_hold(2)
  expect is_quiet(film_shades(edit patient, [90, 87, 84, 81]))
  patient.set_hold(6s)
  expect film_shades(edit patient, [78, 75, 72]) == [:waiting, :waiting, :signing]

  var quick = with_hold(6)
  expect is_quiet(film_shades(edit quick, [90, 87, 84, 81]))
  quick.set_hold(2s)
  expect is_quiet(film_shades(edit quick, [78, 75, 72]))
}

test "a picture that stays as it is never starts a sign because of the hold" (
  first: Hold,
  changes: List<Brightening>,
  holds: List<Hold>,
) {
  var steady = with_hold(first), changed = with_hold(first)
  shades = shades_after(changes)
  _ = film_shades(edit steady, shades)
  _ = film_shades(edit changed, shades)
  same = shades.last_items(1)
  if not is_quiet(film_shades(edit steady, List.filled(20, same[0]))) { return }
  for hold in holds {
    changed.set_hold(1s * hold)
    expect is_quiet(film_shades(edit changed, same))
  }
}

test "only the last hold before a frame counts" (hold: Hold, frames: List<(Hold, Brightening)>) {
  var steady = with_hold(hold), changed = with_hold(hold)
  shades = shades_after(frames.map(frame => frame.1))
  for at, (passing, _) in frames {
    changed.set_hold(1s * passing)
    changed.set_hold(1s * hold)
    expect film_shades(edit changed, [shades[at]]) == film_shades(edit steady, [shades[at]])
    expect changed.movement == steady.movement
  }
}

test "a longer hold doesn't look back to frames that an import has had" {
  var practice = with_hold(20)
  _ = film_shades(edit practice, List.filled(40, u8(90)))
  practice.set_hold(1s)
  for _ in 0..6 { _ = bring_in(edit practice, unnamed()) }
  while practice.favorites.first() is some(favorite) { practice.forget(favorite) }
  practice.set_hold(20s)
  expect film_shades(edit practice, [90, 94, 98, 102]) == [:waiting, :waiting, :waiting, :signing]
}
