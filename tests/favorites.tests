import mirror { Attempt, Mirror, Settings }
import ./helpers/marks { contents, film, small }

// Films an attempt that has this many frames, with its lead-in.
fn attempt_of(edit practice: Mirror, size: Int) -> Attempt {
  film(edit practice, "..." + "x".repeat(size - 2) + "...")[0]
}

test "a favorite outlasts later attempts and replays" {
  var practice = Mirror.new(small)
  favorite = attempt_of(edit practice, 4)
  practice.save(favorite)
  for _ in 0..20 {
    attempt = attempt_of(edit practice, 8)
    practice.replay(attempt)
  }

  expect practice.favorites == [favorite] and contents(practice, favorite) == [1, 2, 3, 4]
  practice.replay(favorite)
  expect practice.next_view()?.attempt == favorite.frame(0)
}

test "the attempt that's being replayed can be saved after a newer one has finished" {
  var practice = Mirror.new(small)
  watched = attempt_of(edit practice, 3)
  practice.replay(watched)
  _ = attempt_of(edit practice, 3)
  practice.save(watched)
  practice.stop_replay()
  expect contents(practice, watched) == [1, 2, 3]
}

test "a save may take the last spare frame, but not one more" {
  var practice = Mirror.new(small)
  first = attempt_of(edit practice, 6)
  practice.save(first)
  too_big = attempt_of(edit practice, 5)
  expect practice.save(too_big) fails :no_room(1)
  expect practice.favorites == [first] and practice.room_to_save() == 4

  just_fits = attempt_of(edit practice, 4)
  practice.save(just_fits)
  expect practice.favorites == [first, just_fits] and practice.room_to_save() == 0
}

test "with no room left to save, the longest attempts are still recorded and replayed whole" {
  var practice = Mirror.new(Settings { ..small, pool_frames: 36 })
  favorite = attempt_of(edit practice, 8)
  practice.save(favorite)
  expect practice.room_to_save() == 0

  watched = attempt_of(edit practice, 8)
  practice.replay(watched)
  for _ in 0..10 {
    latest = attempt_of(edit practice, 8)
    expect [favorite, watched, latest].all(attempt => contents(practice, attempt).size == 8)
  }
}

test "saving twice takes room once, even when there's no more" {
  var practice = Mirror.new(small)
  attempt = attempt_of(edit practice, 8)
  practice.save(attempt)
  practice.save(attempt)
  expect practice.favorites == [attempt] and practice.room_to_save() == 2
}

test "forgetting a favorite gives its room back, and it can't be saved again" {
  var practice = Mirror.new(small)
  favorite = attempt_of(edit practice, 8)
  practice.save(favorite)
  _ = attempt_of(edit practice, 3)
  practice.forget(favorite)
  expect practice.room_to_save() == 10 and contents(practice, favorite).is_empty()
  expect practice.forget(favorite) fails :not_a_favorite
  expect practice.save(favorite) fails :not_kept
}

test "a forgotten favorite that's being replayed stays until the replay stops" {
  var practice = Mirror.new(small)
  favorite = attempt_of(edit practice, 3)
  practice.save(favorite)
  practice.replay(favorite)
  practice.forget(favorite)
  _ = film(edit practice, "xx...".repeat(20))
  expect contents(practice, favorite) == [1, 2, 3]
  practice.stop_replay()
  expect contents(practice, favorite).is_empty()
}
