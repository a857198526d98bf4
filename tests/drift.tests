// A slow change is measured over a whole hold, so a new hold mustn't make a sign of an old picture.

import mirror { Event, Mirror, Settings }
import ./helpers/letters { record_all, tiny }
import ./helpers/signs { bring_in, unnamed }

type Hold = Int where 1 <= it <= 20

// How much brighter a frame is than the one before. It's within the noise, so it only adds up.
type Drift = Int where -10 <= it <= 10

fn with_hold(hold: Hold) -> Mirror {
  Mirror.new(Settings { ..tiny, hold: 1s * hold, pool_frames: 33 }) catch _ {
    panic("the pool has room for a hold of 20s")
  }
}

fn film(edit practice: Mirror, shades: [u8]) -> List<Event> {
  record_all(edit practice, shades.map(shade => [shade, 0][..]))
}

fn is_quiet(events: [Event]) -> Bool { events.all(event => event == :waiting) }

fn shades_after(drifts: [Drift]) -> List<u8> {
  var shades: List<u8> = [128]
  for drift in drifts {
    shades.push(u8((drift + shades[shades.size - 1]).clamp(0, 255)))
  }

  shades
}

test "light that has faded isn't taken for a sign when the hold is lengthened" {
  var practice = with_hold(2)
  expect is_quiet(film(edit practice, [90, 87, 84, 81, 78, 75, 72, 69]))
  practice.set_hold(each(3s, 6s, 20s))
  expect is_quiet(film(edit practice, List.filled(30, u8(69))))
}

test "a slow hand is judged by the new hold" {
  var patient = with_hold(2)
  expect is_quiet(film(edit patient, [90, 87, 84, 81]))
  patient.set_hold(6s)
  expect film(edit patient, [78, 75, 72]) == [:waiting, :waiting, :signing]

  var quick = with_hold(6)
  expect is_quiet(film(edit quick, [90, 87, 84, 81]))
  quick.set_hold(2s)
  expect is_quiet(film(edit quick, [78, 75, 72]))
}

test "a picture that stays as it is never starts a sign because of the hold" (
  first: Hold,
  drifts: List<Drift>,
  holds: List<Hold>,
) {
  var steady = with_hold(first), changed = with_hold(first)
  shades = shades_after(drifts)
  _ = film(edit steady, shades)
  _ = film(edit changed, shades)
  same = shades.last_items(1)
  if not is_quiet(film(edit steady, List.filled(20, same[0]))) { return }
  for hold in holds {
    changed.set_hold(1s * hold)
    expect is_quiet(film(edit changed, same))
  }
}

test "only the last hold before a frame counts" (hold: Hold, frames: List<(Hold, Drift)>) {
  var steady = with_hold(hold), changed = with_hold(hold)
  shades = shades_after(frames.map(frame => frame.1))
  for at, (passing, _) in frames {
    changed.set_hold(1s * passing)
    changed.set_hold(1s * hold)
    expect film(edit changed, [shades[at]]) == film(edit steady, [shades[at]])
    expect changed.movement == steady.movement
  }
}

test "a longer hold doesn't look back to frames that an import has had" {
  var practice = with_hold(20)
  _ = film(edit practice, List.filled(40, u8(90)))
  practice.set_hold(1s)
  for _ in 0..6 { _ = bring_in(edit practice, unnamed()) }
  while practice.favorites.first() is some(favorite) { practice.forget(favorite) }
  practice.set_hold(20s)
  expect film(edit practice, [90, 94, 98, 102]) == [:waiting, :waiting, :waiting, :signing]
}
