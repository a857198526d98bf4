import mirror { Mirror, Settings, Speed }
import ./helpers/letters { show, tiny }
import ./helpers/marks { contents, film, shown, small }

// Plays the rest of the replay, while the camera records this script at each tick.
fn watch(edit practice: Mirror, meanwhile: Str = ".") -> List<Int> {
  var seen = List<Int>()
  while practice.next_view() is some(view) {
    _ = film(edit practice, meanwhile)
    seen.push(shown(practice, view.attempt) else panic("a replayed frame was overwritten"))
  }

  seen
}

test "a replay shows each frame once, or twice at half speed" {
  var practice = Mirror.new(small)
  expect practice.next_view() is none
  attempt = film(edit practice, "...xx...")[0]
  practice.replay(attempt)
  expect watch(edit practice) == [1, 2, 3, 4]
  practice.replay(attempt, speed: 50)
  expect watch(edit practice) == [1, 1, 2, 2, 3, 3, 4, 4]
}

test "at every speed it shows every frame in order, and takes the right time" {
  speed: Speed = each(1..=100)
  var practice = Mirror.new(small)
  attempt = film(edit practice, "...x.x...")[0]
  practice.replay(attempt, speed)
  var seen = watch(edit practice)
  expect seen.size == 500.ceil_div(speed)
  seen.dedup()
  expect seen == [1, 2, 3, 4, 5]
}

test "the speed can change partway" {
  var practice = Mirror.new(small)
  attempt = film(edit practice, "...xx...")[0]
  practice.replay(attempt)
  _ = practice.next_view()
  practice.set_speed(50)
  expect watch(edit practice) == [2, 2, 3, 3, 4, 4]
}

test "setting the speed does nothing before a replay, or once it's over" {
  var practice = Mirror.new(tiny)
  expect show(edit practice, "AABCCC")[5] == :finished(1, 2, 3)
  practice.set_speed(25)
  practice.stop_replay()
  expect practice.next_view() is none

  practice.replay(try practice.latest)
  for number in 1..=3 { expect practice.next_view()?.attempt.number == number }
  expect practice.next_view() is none
  practice.set_speed(50)
  expect practice.next_view() is none
}

test "in the smallest pool, a replay outlasts many of the longest attempts, which are all whole" {
  var practice = Mirror.new(Settings { ..small, pool_frames: 28 })
  attempt = film(edit practice, "...xxxxxx...")[0]
  practice.replay(attempt)
  expect watch(edit practice, meanwhile: "xxxxxx...") == [1, 2, 3, 4, 5, 6, 7, 8]
  expect contents(practice, try practice.latest) == [73, 74, 75, 76, 77, 78, 79, 80]

  // It's over, but can be watched again.
  practice.replay(attempt)
  expect watch(edit practice) == [1, 2, 3, 4, 5, 6, 7, 8]
}

test "stopping a replay lets its frames go, unless it's of the latest attempt" {
  var practice = Mirror.new(small)
  first = film(edit practice, "...x...")[0]
  practice.replay(first)
  second = film(edit practice, "x...")[0]
  practice.stop_replay()
  expect practice.next_view() is none and contents(practice, first).is_empty()

  practice.replay(second)
  practice.stop_replay()
  expect contents(practice, second) == [5, 6, 7]
}

test "an attempt that's gone can't be replayed, and asking doesn't disturb the replay" {
  var practice = Mirror.new(small)
  attempts = film(edit practice, "...x...x...")
  practice.replay(attempts[1])
  _ = practice.next_view()
  expect practice.replay(attempts[0]) fails :not_kept
  expect watch(edit practice) == [6, 7]
}
