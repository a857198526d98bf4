import mirror { Event, Mirror, Settings }
import ../camera { Camera, at_rest }
import ./helpers/answers { Answer, endings, frames_of }
import ./helpers/filming { chin, film_script, usual }
import ./helpers/letters { pictures, show, spelled, tiny }
import ./helpers/signs { bring_in, exported, mum, unnamed }

// Live recording needs 3 * (1 + 6) + 2 + 1 = 24 of these frames, which leaves 16 for favorites.
const roomy = Settings { ..tiny, longest_attempt: 6s, pool_frames: 40 }

// The answers to a movement that goes on for this many frames, and then ends.
fn signing_then(count: Size, ending: Answer) -> List<Answer> {
  List.filled(count, Answer.signing) + [ending]
}

// Films a sign that's held for a second.
fn sign_slowly(edit camera: Camera, edit practice: Mirror) -> List<Event> {
  camera.pause(30)
  camera.move_hand(chin, 12)
  camera.pause(30)
  camera.move_hand(at_rest, 12)
  camera.pause(60)
  film_script(edit practice, edit camera)
}

test "a longer hold mends a sign that was split, and the favorite stays" {
  var camera = Camera.new(160, 120), practice = Mirror.new(usual)
  split = sign_slowly(edit camera, edit practice)
  expect endings(split) == [(65, :finished(15, 30, 41)), (107, :finished(57, 72, 83))]
  down = try practice.latest
  practice.save(down)
  practice.set_name(down, "DOWN")
  bytes = exported(practice, down)

  practice.set_hold(1.5s)
  whole = sign_slowly(edit camera, edit practice)
  expect endings(split + whole)[2..] == [(272, :finished(159, 174, 227))]
  expect practice.favorite_named("DOWN") == down and frames_of(down) == (57, 72, 83)
  expect exported(practice, down) == bytes
}

test "a longer hold applies to a pause that has begun" {
  var practice = Mirror.new(roomy)
  _ = show(edit practice, "AABB")
  practice.set_hold(4s)
  (letters, signing, last) = each(("BBB", 2, 2), ("BBCCCCC", 6, 6))
  expect show(edit practice, letters) == signing_then(signing, :finished(1, 2, last))
}

test "a shorter hold ends nothing until the next still frame" {
  var practice = Mirror.new(roomy)
  practice.set_hold(5s)
  _ = show(edit practice, "AABBBB")
  practice.set_hold(2s)
  expect practice.latest is none
  (letters, signing, last) = each(("B", 0, 2), ("CCC", 2, 6))
  expect show(edit practice, letters) == signing_then(signing, :finished(1, 2, last))
}

test "a longer hold doesn't bring back a movement that has ended" {
  var practice = Mirror.new(roomy)
  expect show(edit practice, "AABBB")[4] == :finished(1, 2, 2)
  latest = practice.latest
  practice.set_hold(6s)
  expect show(edit practice, "BBBBBBBB") == List.filled(8, Answer.waiting)
  expect practice.latest == latest
}

test "nor does it join that movement to the next" {
  var practice = Mirror.new(roomy)
  _ = show(edit practice, "AABBB")
  practice.set_hold(6s)
  expect show(edit practice, "CCCCCCC") == signing_then(6, :finished(4, 5, 5))
}

test "a hold of 0 or less is refused, and the old one stays" {
  var practice = Mirror.new(roomy)
  for hold in [0s, -1s] { expect practice.set_hold(hold) fails :out_of_range("hold") }
  expect show(edit practice, "AABBB")[4] == :finished(1, 2, 2)
}

test "a new hold is rounded up to whole frames" {
  var practice = Mirror.new(roomy)
  practice.set_hold(2001ms)
  for hold in [0s, -1s] { expect practice.set_hold(hold) fails :out_of_range("hold") }
  expect show(edit practice, "AABBBB")[4..] == [:signing, :finished(1, 2, 2)]
}

test "the live picture, the replay and the favorite carry on" {
  var practice = Mirror.new(roomy)
  _ = show(edit practice, "AABBB")
  attempt = try practice.latest
  practice.save(attempt)
  bytes = exported(practice, attempt)
  practice.replay(attempt, speed: 50)
  _ = practice.next_view()

  for hold in [4s, 1s, 1s] { practice.set_hold(hold) }
  expect practice.live()?.number == 4 and exported(practice, attempt) == bytes
  var seen = List<List<u8>>()
  while practice.next_view() is some(view) { seen.push(try practice.pixels(view.attempt)) }
  expect seen == spelled("ABB")
}

test "a longer hold may take the last spare frame, but not one more" {
  var practice = Mirror.new(roomy)
  _ = show(edit practice, "AABBB")
  favorite = try practice.latest
  practice.save(favorite)
  expect practice.set_hold(17s) fails :favorites_in_the_way(1)
  expect practice.set_hold(Duration.from_ms(Int.max_value())) fails :pool_too_small(_)
  expect practice.room_to_save() == 14

  practice.set_hold(16s)
  expect practice.room_to_save() == 0
  expect show(edit practice, "ABABA" + "C".repeat(17)) == signing_then(21, :finished(4, 5, 10))
  expect practice.save(try practice.latest) fails :no_room(7)
  practice.set_hold(9s)
  practice.save(try practice.latest)
  practice.forget(favorite)
  practice.set_hold(11s)
}

test "a pause that has outlasted a shorter hold keeps its room until the next frame" {
  var practice = Mirror.new(roomy)
  practice.set_hold(18s)
  _ = show(edit practice, "AABABABC" + "C".repeat(14))
  practice.set_hold(1s)
  expect practice.room_to_save() == 3
  _ = bring_in(edit practice, mum())
  expect bring_in(edit practice, unnamed()) fails :no_room(3)

  (letter, answer) = each(("C", Answer.finished(1, 2, 7)), ("A", Answer.signing))
  expect show(edit practice, letter) == [answer] and practice.room_to_save() == 14
}

test "imports after a shorter hold can't take the frames of the attempt that's about to end" {
  var practice = Mirror.new(roomy)
  practice.set_hold(18s)
  _ = show(edit practice, "AABABAB" + "C".repeat(19))
  practice.replay(try practice.latest)
  _ = show(edit practice, "CABABAB" + "B".repeat(18) + "BABABAC" + "C".repeat(17))
  practice.set_hold(1s)
  while practice.room_to_save() >= 3 { _ = bring_in(edit practice, unnamed()) }

  expect show(edit practice, "C") == [:finished(51, 52, 57)]
  expect pictures(practice, try practice.latest) == spelled("BABABAC")
}

// Live recording needs 790 of the 1800 frames, and these 37 favorites have 999.
fn crowded() -> Mirror {
  var camera = Camera.new(160, 120), practice = Mirror.new(usual)
  camera.pause(20)
  for sign in 0..37 {
    camera.move_hand(if sign % 2 == 0 { chin } else { at_rest }, 12)
    camera.pause(24)
    for event in film_script(edit practice, edit camera) {
      if event is :finished(attempt) { practice.save(attempt) }
    }
  }

  expect practice.favorites.map(favorite => favorite.size()) == List.filled(37, 27)
  practice
}

fn answer_to(edit practice: Mirror, hold: Duration) -> Text {
  practice.set_hold(hold) catch refusal { return "{refusal}" }
  "accepted"
}

test "a hold that only the favorites are in the way of says so" {
  var practice = crowded()
  expect answer_to(edit practice, 1.5s) == "that hold needs 10 frames that favorites are using"
  expect answer_to(edit practice, 1.2s) == "that hold needs 1 frame that favorites are using"
  expect practice.room_to_save() == 11
  expect answer_to(edit practice, 1160ms) == "accepted"
  practice.forget(practice.favorites[0])
  expect answer_to(edit practice, 1.5s) == "accepted"
}

test "one that wouldn't fit without them is refused as it is for a new mirror" {
  var practice = crowded(), empty = Mirror.new(usual)
  expect answer_to(edit practice, 34_460ms) == "that hold needs 999 frames that favorites are using"
  expect practice.set_hold(34_500ms) fails :pool_too_small(1801)
  expect empty.set_hold(34_500ms) fails :pool_too_small(1801)
  expect Mirror.new(Settings { ..usual, hold: 34_500ms }) fails :pool_too_small(1801)
}
