import mirror { Event, Mirror, Settings }
import ../camera { Camera, Point, at_rest }
import ./helpers/answers { endings, frames_of }
import ./helpers/filming { chin, film_script, usual }
import ./helpers/marks { contents, film, shown, small }

test "a twitch doesn't throw away the sign before it" {
  var camera = Camera.new(160, 120), practice = Mirror.new(usual)
  camera.pause(30)
  camera.move_hand(chin, 12)
  camera.move_hand(at_rest, 12)
  camera.pause(40)
  camera.move_hand(Point { x: 36, y: 88 }, 1)
  camera.pause(40)
  events = film_script(edit practice, edit camera)

  :finished(sign) = events[77] else panic("frame 77 should finish the sign")
  expect frames_of(sign) == (15, 30, 53)
  practice.save(sign)
  expect practice.latest == sign
  expect events[93..120]
    == [Event.waiting] + List.filled(24, Event.signing) + [Event.too_short, Event.waiting]
}

const thumbnail = Settings { width: 16, height: 12 }

// Films 90 frames of one shade, which flips in these frames.
fn film_flips(edit practice: Mirror, flips: [Int]) -> List<Event> {
  List.filled_by(90, n => {
    shade: u8 = if flips.count(flip => flip <= n) % 2 == 0 { 100 } else { 120 }
    practice.record((edit pixels) => pixels.fill(shade))
  })
}

test "a movement that's one frame short isn't an attempt" {
  var practice = Mirror.new(thumbnail)
  expect endings(film_flips(edit practice, [30, 31, 32, 33, 34])) == [(58, :too_short)]
  expect practice.latest is none
}

test "one that's just long enough is, and its short pauses count" {
  var practice = Mirror.new(thumbnail)
  flips: List<Int> = each([30, 31, 32, 33, 34, 35], [30, 35])
  expect endings(film_flips(edit practice, flips)) == [(59, :finished(15, 30, 35))]
}

test "a lamp that's switched on is only an attempt if there's no shortest" {
  var practice = Mirror.new(thumbnail)
  expect endings(film_flips(edit practice, [30])) == [(54, :too_short)]

  var eager = Mirror.new(Settings { ..thumbnail, shortest_attempt: 0s })
  expect endings(film_flips(edit eager, [30])) == [(54, :finished(15, 30, 30))]
}

test "a twitch can be part of the next attempt's lead-in" {
  settings = Settings {
    ..thumbnail,
    frames_per_second: 1,
    hold: 2s,
    lead_in: 5s,
    shortest_attempt: 2s,
  }

  var practice = Mirror.new(settings)
  expect endings(film_flips(edit practice, [3, 6, 7])) == [(5, :too_short), (9, :finished(1, 6, 7))]
}

test "in a full pool, twitches leave the latest attempt, the replay and the favorites alone" {
  var practice = Mirror.new(Settings { ..small, pool_frames: 36, shortest_attempt: 2s })
  favorite = film(edit practice, "...xxxxxx...")[0]
  practice.save(favorite)
  watched = film(edit practice, "xxxxxx...")[0]
  practice.replay(watched, beside: favorite)
  _ = practice.next_view()
  latest = film(edit practice, "xxxxxx...")[0]

  expect film(edit practice, "x...".repeat(30)).is_empty()
  expect practice.favorites == [favorite] and practice.latest == latest
  expect contents(practice, latest) == [19, 20, 21, 22, 23, 24, 25, 26]
  expect practice.next_view() is some(view) and shown(practice, view.attempt) == 11
  next = film(edit practice, "xxxxxx...")[0]
  expect contents(practice, next).size == 8
}
