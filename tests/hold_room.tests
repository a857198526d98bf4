// The room that a hold takes from the favorites, and the refusals when there isn't enough.

import mirror { Mirror, Settings }
import ../camera { Camera, at_rest }
import ./helpers/answers { Answer, signing_then }
import ./helpers/filming { chin, film_script, usual }
import ./helpers/letters { pictures, roomy, show, spelled, tiny }
import ./helpers/signs { bring_in, four_frames, mum, unnamed }

test "a longer hold may take the last spare frame, but not one more" {
  var practice = Mirror.new(roomy)
  _ = show(edit practice, "AABBB")
  favorite = try practice.latest
  practice.save(favorite)
  expect practice.set_hold(17s) fails :favorites_in_the_way(1)
  expect practice.set_hold(Duration.from_ms(Int.max_value())) fails :pool_too_small(_)
  expect practice.room_to_save() == 14

  practice.set_hold(16s)
  expect practice.room_to_save() == 0
  expect show(edit practice, "ABABA" + "C".repeat(17)) == signing_then(21, :finished(4, 5, 10))
  expect practice.save(try practice.latest) fails :no_room(7)
  practice.set_hold(9s)
  practice.save(try practice.latest)
  practice.forget(favorite)
  practice.set_hold(11s)
}

test "a pause that has outlasted a shorter hold keeps its room until the next frame" {
  var practice = Mirror.new(roomy)
  practice.set_hold(18s)
  _ = show(edit practice, "AABABABC" + "C".repeat(14))
  practice.set_hold(1s)
  expect practice.room_to_save() == 3
  _ = bring_in(edit practice, mum())
  expect bring_in(edit practice, unnamed()) fails :no_room(3)

  (letter, answer) = each(("C", Answer.finished(1, 2, 7)), ("A", Answer.signing))
  expect show(edit practice, letter) == [answer] and practice.room_to_save() == 14
}

test "imports after a shorter hold can't take the frames of the attempt that's about to end" {
  var practice = Mirror.new(roomy)
  practice.set_hold(18s)
  _ = show(edit practice, "AABABAB" + "C".repeat(19))
  practice.replay(try practice.latest)
  _ = show(edit practice, "CABABAB" + "B".repeat(18) + "BABABAC" + "C".repeat(17))
  practice.set_hold(1s)
  while practice.room_to_save() >= 3 { _ = bring_in(edit practice, unnamed()) }

  expect show(edit practice, "C") == [:finished(51, 52, 57)]
  expect pictures(practice, try practice.latest) == spelled("BABABAC")
}

// Live recording needs 790 of the 1800 frames, and these 37 favorites have 999.
fn crowded() -> Mirror {
  var camera = Camera.new(160, 120), practice = Mirror.new(usual)
  camera.pause(20)
  for sign in 0..37 {
    camera.move_hand(if sign % 2 == 0 { chin } else { at_rest }, 12)
    camera.pause(24)
    for event in film_script(edit practice, edit camera) {
      if event is :finished(attempt) { practice.save(attempt) }
    }
  }

  expect practice.favorites.map(favorite => favorite.size()) == List.filled(37, 27)
  practice
}

fn answer_to(edit practice: Mirror, hold: Duration) -> Text {
  practice.set_hold(hold) catch refusal { return "{refusal}" }
  "accepted"
}

test "a hold that only the favorites are in the way of says so" {
  var practice = crowded()
  expect answer_to(edit practice, 1.5s) == "that hold needs 10 frames that favorites are using"
  expect answer_to(edit practice, 1.2s) == "that hold needs 1 frame that favorites are using"
  expect practice.room_to_save() == 11
  expect answer_to(edit practice, 1160ms) == "accepted"
  practice.forget(practice.favorites[0])
  expect answer_to(edit practice, 1.5s) == "accepted"
}

test "one that wouldn't fit without them is refused as it is for a new mirror" {
  var practice = crowded(), empty = Mirror.new(usual)
  expect answer_to(edit practice, 34_460ms) == "that hold needs 999 frames that favorites are using"
  expect practice.set_hold(34_500ms) fails :pool_too_small(1801)
  expect empty.set_hold(34_500ms) fails :pool_too_small(1801)
  expect Mirror.new(Settings { ..usual, hold: 34_500ms }) fails :pool_too_small(1801)
}

test "a shortfall of 1,000 frames or more has a comma, but a pool's size doesn't" {
  var practice = Mirror.new(Settings { ..tiny, pool_frames: 1021 })
  for _ in 0..251 { _ = bring_in(edit practice, four_frames()) }
  expect answer_to(edit practice, 1008s) == "that hold needs 1,004 frames that favorites are using"
  expect answer_to(edit practice, 1009s) == "live recording needs pool_frames to be at least 1022"
}
