import mirror { Attempt, Mirror }
import ./helpers/letters { show, tiny }
import ./helpers/marks { film, shown, small }
import ./helpers/signs { bring_in, four_frames }

// Films two attempts, and saves the first.
fn favorite_and_attempt(edit practice: Mirror, first: Str, second: Str) -> (Attempt, Attempt) {
  favorite = film(edit practice, first)[0]
  practice.save(favorite)
  (favorite, film(edit practice, second)[0])
}

// Plays the rest of the replay while more attempts are signed, and returns what each side showed.
fn watch(edit practice: Mirror) -> (List<Int>, List<Int>) {
  var left = List<Int>(), right = List<Int>()
  while practice.next_view() is some(view) {
    _ = film(edit practice, "xxxxxx...")
    favorite = view.favorite else panic("the replay is beside a favorite")
    left.push(shown(practice, view.attempt) else panic("the attempt was overwritten"))
    right.push(shown(practice, favorite) else panic("the favorite was overwritten"))
  }

  (left, right)
}

test "the first movements come together, and the shorter side rests on its last frame" {
  var practice = Mirror.new(small)

  // The favorite moves in frames 1 to 3, and has a shorter lead-in. The attempt moves in frame 9.
  (favorite, attempt) = favorite_and_attempt(edit practice, ".xxx...", "..x...")
  practice.replay(attempt, beside: favorite)
  expect watch(edit practice) == ([7, 8, 9, 9, 9], [0, 0, 1, 2, 3])
}

test "both sides are slowed together" {
  var practice = Mirror.new(small)
  (favorite, attempt) = favorite_and_attempt(edit practice, "..x...", "xx...")
  practice.replay(attempt, speed: 50, beside: favorite)
  expect watch(edit practice) == ([4, 4, 5, 5, 6, 6, 7, 7], [0, 0, 1, 1, 2, 2, 2, 2])
}

test "an attempt that has lost its first movement lines up by its first frame" {
  var practice = Mirror.new(small)
  (favorite, attempt) = favorite_and_attempt(edit practice, "..x...", "xxxxxxxxx...")
  practice.replay(attempt, beside: favorite)
  expect watch(edit practice)
    == ([7, 7, 7, 8, 9, 10, 11, 12, 13, 14], [0, 1, 2, 2, 2, 2, 2, 2, 2, 2])
}

// Plays the rest of the replay, and returns the numbers of each view's two frames.
fn view_numbers(edit practice: Mirror) -> List<(Int, Int)> {
  var numbers = List<(Int, Int)>()
  while practice.next_view() is some(view) {
    favorite = view.favorite else panic("the replay is beside a favorite")
    numbers.push((view.attempt.number, favorite.number))
  }

  numbers
}

test "a favorite can play beside itself" {
  var practice = Mirror.new(tiny)
  _ = show(edit practice, "AABCCC")
  attempt = try practice.latest
  practice.save(attempt)
  practice.replay(attempt, beside: attempt)
  expect view_numbers(edit practice) == [(1, 1), (2, 2), (3, 3)]
}

test "an attempt waits for an import whose lead-in is longer than this mirror's" {
  var practice = Mirror.new(tiny)
  favorite = bring_in(edit practice, four_frames())
  _ = show(edit practice, "AABCCC")
  practice.replay(try practice.latest, beside: favorite)
  expect view_numbers(edit practice) == [(1, -4), (1, -3), (1, -2), (2, -1), (3, -1)]
}

test "only a favorite can go beside an attempt" {
  var practice = Mirror.new(small)
  (favorite, attempt) = favorite_and_attempt(edit practice, "..x...", "x...")
  expect practice.replay(favorite, beside: attempt) fails :not_a_favorite
  expect practice.replaying() is none
  practice.replay(attempt)
  expect practice.next_view() is some(view) and view.favorite is none
}

test "a favorite can't be forgotten while it's beside a replay" {
  var practice = Mirror.new(small)
  (favorite, attempt) = favorite_and_attempt(edit practice, "..x...", "x...")
  practice.replay(attempt, beside: favorite)
  expect practice.forget(favorite) fails :beside_replay
  expect watch(edit practice) == ([4, 5, 6], [0, 1, 2])
  practice.stop_replay()
  practice.forget(favorite)
  expect practice.favorites.is_empty()
}
