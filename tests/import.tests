import mirror { Attempt, Mirror, Settings, View }
import ../camera { Camera, at_rest }
import ./helpers/filming { chin, film_script, usual }
import ./helpers/letters { pictures, record_all, tiny, tiny_film }
import ./helpers/signs { Tape, altered, bring_in, exported, mum, unnamed }

fn sign_mother(edit practice: Mirror, pause: Size, seed: Int) -> Attempt {
  var camera = Camera.new(160, 120, seed)
  camera.pause(pause)
  camera.move_hand(chin, 12)
  camera.move_hand(at_rest, 12)
  camera.pause(24)
  _ = film_script(edit practice, edit camera)
  practice.latest else panic("the pause ends the attempt")
}

test "a sign from the lesson plays beside one that's made at home" {
  var lesson = Mirror.new(usual)
  taught = sign_mother(edit lesson, pause: 30, seed: 0)
  lesson.save(taught)
  lesson.set_name(taught, "MOTHER")
  bytes = exported(lesson, taught)
  expect bytes.size == 748_856

  var home = Mirror.new(usual)
  mother = bring_in(edit home, bytes)
  expect home.room_to_save() == 971 and home.latest is none and home.live() is none
  expect exported(home, mother) == bytes

  attempt = sign_mother(edit home, pause: 5, seed: 1)
  expect attempt.frame(0)?.number == 0 and attempt.size() == 29
  home.replay(attempt, beside: home.favorite_named("MOTHER"))
  var views = List<View>()
  while home.next_view() is some(view) { views.push(view) }
  expect views.size == 39 and views[15].attempt.number == 5
  expect home.pixels(try views[15].favorite) == pictures(lesson, taught)[15][..]
}

test "imports in mid-sign take the favorites' room, and not the attempt's" {
  var practice = Mirror.new(tiny)
  _ = record_all(edit practice, tiny_film[..4])
  first = bring_in(edit practice, mum())
  second = bring_in(edit practice, mum(), "DAD")
  expect bring_in(edit practice, mum(), "BABY") fails :no_room(3)
  expect bring_in(edit practice, mum()) fails :name_taken
  expect practice.favorites == [first, second] and practice.name_of(second) == "DAD"
  expect practice.live()?.number == 3

  events = record_all(edit practice, tiny_film[4..])
  attempt = try practice.latest
  expect events == [:signing, :finished(attempt)]
  expect attempt.frame(0)?.number == 1 and pictures(practice, attempt) == tiny_film[1..4]
  expect practice.save(attempt) fails :no_room(3)
  expect exported(practice, attempt) == unnamed()
}

test "a sign has to match the mirror's width, height and rate" {
  var practice = Mirror.new(
    each(
      Settings { ..tiny, width: 1, height: 2 },
      Settings { ..tiny, width: 3 },
      Settings { ..tiny, height: 2 },
      Settings { ..tiny, frames_per_second: 2, pool_frames: 40 },
    )
  )

  expect bring_in(edit practice, mum()) fails :mismatched
}

test "a sign may be as long as the lead-in and the longest attempt together" {
  var shorter = Mirror.new(Settings { ..tiny, lead_in: 0s, longest_attempt: 2s })
  expect bring_in(edit shorter, mum()) fails :too_long

  // It has only two frames of movement, but the shortest attempt doesn't apply.
  var practice = Mirror.new(Settings { ..tiny, lead_in: 0s, shortest_attempt: each(200ms, 3s) })
  expect bring_in(edit practice, altered(mum(), 29, [0xff; 8])) fails :too_long
  expect bring_in(edit practice, mum()).lead_in == 1
}

test "an import may take the last spare frame, but not one more" {
  var smaller = Mirror.new(Settings { ..tiny, pool_frames: 17 })
  expect bring_in(edit smaller, mum()) fails :no_room(1)
  var practice = Mirror.new(Settings { ..tiny, pool_frames: 18 })
  _ = bring_in(edit practice, mum())
  expect practice.room_to_save() == 0
}

test "two signs are read from one run of bytes, and are named like any favorite" {
  var practice = Mirror.new(tiny), tape = Tape { bytes: mum() + unnamed() }
  first = practice.import_sign((edit buffer) => tape.read(edit buffer))
  expect tape.used == 59
  second = practice.import_sign((edit buffer) => tape.read(edit buffer))
  expect tape.used == 115 and practice.name_of(second) is none

  expect practice.set_name(second, "MUM") fails :name_taken
  expect practice.set_name(second, each("", "é".repeat(51))) fails :bad_name
  practice.set_name(second, "é".repeat(50))
  for _ in 0..2 { practice.set_name(second, "mum") }
  practice.forget(first)
  expect practice.favorite_named("MUM") is none
  practice.set_name(second, "MUM")
  expect practice.favorite_named("MUM") == second
}

test "a name of the greatest size comes back" {
  var lesson = Mirror.new(tiny), home = Mirror.new(tiny)
  taught = bring_in(edit lesson, unnamed(), "é".repeat(50))
  favorite = bring_in(edit home, exported(lesson, taught))
  expect home.name_of(favorite) == "é".repeat(50)
}

test "an imported sign that's forgotten plays on, and its handles never find another" {
  var practice = Mirror.new(tiny)
  watched = bring_in(edit practice, mum())
  practice.replay(watched, speed: 50)
  _ = practice.next_view()
  practice.forget(watched)

  others = [altered(mum(), 49, [1, 2, 3, 4, 5, 6]), altered(unnamed(), 46, [7, 8, 9, 7, 8, 9])]
  for other in others { _ = bring_in(edit practice, other) }
  for _ in 0..10 { _ = record_all(edit practice, tiny_film) }
  var seen = List<List<u8>>()
  while practice.next_view() is some(view) { seen.push(try practice.pixels(view.attempt)) }
  expect seen == [[10, 10], [50, 10], [50, 10], [50, 90], [50, 90]]
  expect exported(practice, try practice.replaying()) == unnamed()

  practice.stop_replay()
  expect exported(practice, watched) fails :not_kept
  for other in others[..] + [mum()] {
    practice.forget(practice.favorites[0])
    _ = bring_in(edit practice, other, "{practice.live()?.number else 0}")
    _ = record_all(edit practice, tiny_film)
    expect pictures(practice, watched).is_empty()
  }
}
