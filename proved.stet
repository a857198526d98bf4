// This file is only here for its proofs, and the package's users can't import it.

import ./detector { Span }
import ./mirror {
  Attempt, BadSettings, Event, Mirror, Refusal, Speed, View, total_frames, read_frames,
}
import ./pool { Pool }
import ./replay { Replay, first_movement, position, replay_length, shows_step }
import ./slot { Slot }
import ./stored { Reader, joined }

pub data Unplugged {}

// The claims on `record` are proved for the cameras that this package gives it. This one can write
// any picture, and fails partway if the picture is too short.
pub fn record_any(edit practice: Mirror, picture: [u8]) -> Event fails Unplugged {
  // On `record` itself, this would turn away any caller whose camera allocates.
  claim never allocates

  // The camera is lent one of the pool's buffers, and no other is written.
  claim Slot.fill.calls.size == 1

  // The mirror never turns a frame away, and what it calls filmed is what the camera wrote.
  claim fails == (picture.size < practice.frame_size())
  claim practice.filmed()
    == if succeeds {
      (old practice).filmed() + [picture[..practice.frame_size()]]
    } else {
      (old practice).filmed()
    }

  practice.record((edit pixels) => {
    for i in 0..pixels.size {
      invariant pixels[..i] == picture[..i] and i <= picture.size

      pixels[i] = picture.get(i) else fail Unplugged {}
    }
  })
}

// The same goes for the reader that `import_sign` is given. This one can give any bytes, and when
// they run out partway through a buffer, it either says so or fails.
pub fn import_any(edit practice: Mirror, bytes: [u8], is_unplugged: Bool, name: Str?) -> Attempt
    fails Refusal | Unplugged {
  claim identical(practice.playing, old practice.playing)

  var used: Size = 0
  practice.import_sign((edit buffer) => {
    for edit byte in buffer {
      byte = bytes.get(used) else if is_unplugged { fail Unplugged {} } else { return false }
      used += 1
    }

    true
  }, name)
}

// An import allocates for its name and its place among the favorites, but not for its frames.
pub fn frames_need_no_memory(edit pool: Pool, span: Span, bytes: [u8]) fails Refusal {
  proved require pool.has_spare(span, filled: 0)

  claim never allocates

  var reader = Reader.new()
  read_frames(edit pool, span, edit reader, (edit buffer) => {
    buffer.copy_from(bytes.slice(0, buffer.size) else return false)
    true
  })
}

// This writer takes any number of pieces, and then fails.
pub fn export_any(practice: Mirror, attempt: Attempt, pieces: Size) fails Refusal | Unplugged {
  claim never allocates

  // A kept attempt is never refused.
  claim (fails Refusal) == (not practice.is_kept(attempt))

  var left = pieces
  practice.export_sign(attempt, _ => {
    if left == 0 { fail Unplugged {} }
    left -= 1
  })
}

// Export writes a sign's stored form, and import only accepts the stored form of the sign that it
// adds. No two signs have the same form, so one that's exported can only come back as it was.
pub proof fn a_sign_comes_back_as_it_was(
  lesson: Mirror,
  taught: Attempt,
  home: Mirror,
  favorite: Attempt,
  stored_name: Str,
  bytes: [u8],
) {
  require lesson.is_kept(taught), home.is_kept(favorite)
  require lesson.sign(taught, lesson.name_of(taught) else "").is_stored_as(bytes)
  require home.sign(favorite, stored_name).is_stored_as(bytes)

  claim stored_name == (lesson.name_of(taught) else "")
  claim favorite.size() == taught.size() and favorite.lead_in == taught.lead_in
  claim every index in 0..taught.size() {
    home.picture(favorite.span.start + index) == lesson.picture(taught.span.start + index)
  }

  sent = lesson.sign(taught, lesson.name_of(taught) else "")
  received = home.sign(favorite, stored_name)
  prove lesson.frame_size() == home.frame_size()
  prove every index in 0..taught.size() { sent.pictures[index].size == lesson.frame_size() } by {
    handles_show_the_attempt(lesson, taught, index)
  }

  prove every index in 0..favorite.size() {
    received.pictures[index].size == home.frame_size()
  } by {
    handles_show_the_attempt(home, favorite, index)
  }

  prove sent.name + joined(sent.pictures) == stored_name.bytes + joined(received.pictures)
  prove sent.name == bytes[46..46 + sent.name.size] == stored_name.bytes
  prove joined(sent.pictures)
    == bytes[46 + sent.name.size..bytes.size - 4]
    == joined(received.pictures)
  splits_one_way(sent.pictures, received.pictures)
}

proof fn splits_one_way(a: [List<u8>], b: [List<u8>]) {
  require a.size == b.size and joined(a) == joined(b)
  require every i in 0..a.size { a[i].size == b[i].size }

  claim a == b

  decreases a.size

  if a.size > 0 { splits_one_way(a[1..], b[1..]) }
}

// A caller who goes through a kept attempt's handles sees each picture of it, in order.
pub proof fn handles_show_the_attempt(practice: Mirror, attempt: Attempt, index: Int) {
  require practice.is_kept(attempt), 0 <= index < attempt.size()

  claim attempt.frame(index) is some(frame)
    and practice.pixels(frame) is some(pixels)
    and pixels == practice.picture(attempt.span.start + index)
}

// Asks for a hold. If the favorites are in its way, forgets those of these that it can, and asks
// again. Returns how many frames it was short by, and whether it was then accepted.
pub fn make_room_for(edit practice: Mirror, hold: Duration, unwanted: [Attempt]) -> (Int, Bool)? {
  // The favorites have that many frames. Forgetting that many is enough, and fewer isn't.
  claim if result is some((short, is_accepted)) {
    1 <= short <= total_frames(old practice.favorites)
      and is_accepted
        == (total_frames(old practice.favorites) - total_frames(practice.favorites) >= short)
  }

  some(:favorites_in_the_way(short)) = refusal_of(edit practice, hold) else return none
  for favorite in unwanted {
    practice.forget(favorite) catch _ {}
  }

  (short, refusal_of(edit practice, hold) is none)
}

fn refusal_of(edit practice: Mirror, hold: Duration) -> BadSettings? {
  practice.set_hold(hold) catch refusal { return refusal }
  none
}

// What a caller might do between one view and the next.
pub type Action =
  | record(List<u8>)
  | set_speed(Speed)
  | set_hold(Duration)
  | save(Attempt)
  | forget(Attempt)
  | set_name(Attempt, Text)
  | import_sign(List<u8>, Bool, Text?)

// Starts a replay, and takes a view after each list of actions. Returns the numbers of the frames
// that one side showed, and whether the replay came to its end.
pub fn watch(
  edit practice: Mirror,
  attempt: Attempt,
  favorite: Attempt?,
  speed: Speed,
  is_favorite_side: Bool,
  ticks: [List<Action>],
) -> (List<Int>, Bool) {
  spec side = if is_favorite_side { favorite else attempt } else { attempt }

  claim succeeds == can_replay(old practice, attempt, favorite)

  // It begins with the first frame, never skips one or goes back, and only ends after the last.
  claim if succeeds { is_in_order(result.0, side) }
  claim if succeeds and result.1 { result.0.last() == side.span.end - 1 }

  practice.replay(attempt, speed, favorite)
  var shown = List<Int>()
  for actions in ticks {
    invariant is_in_order(shown, side)
    invariant practice.playing is some(replay)
      and replay.attempt == attempt
      and replay.beside == favorite
      and if shown.last() is some(last) {
        last == position(attempt, favorite, side, replay.step)
          or last == position(attempt, favorite, side, replay.step - 1)
      } else {
        replay.step == 0
      }

    act(edit practice, actions)
    view = practice.next_view() else return (shown, true)
    frame = if is_favorite_side { view.favorite else view.attempt } else { view.attempt }
    shown.push(frame.number)
  }

  (shown, false)
}

// Starts a replay, and takes a view after each list of actions until it ends. Returns the views.
pub fn play(
  edit practice: Mirror,
  attempt: Attempt,
  favorite: Attempt?,
  speed: Speed,
  ticks: [List<Action>],
) -> List<View> {
  spec length = replay_length(attempt, favorite)
  spec is_steady = every actions in ticks { keeps_speed(actions) }

  claim succeeds == can_replay(old practice, attempt, favorite)

  // However the speed is changed, it ends, and it's never faster than it was signed.
  claim if succeeds { min(ticks.size, length) <= result.size <= 100 * length }

  // At a steady speed, it takes 100 / speed times as long, and each frame has its share of that.
  claim if succeeds and is_steady {
    result.size == min(ticks.size, (100 * length).ceil_div(speed))
      and every tick, view in result { shows_step(view, attempt, favorite, tick * speed / 100) }
  }

  // Side by side, neither gets ahead of the other, and one view has both first movements.
  claim if succeeds and favorite is some(saved) {
    (every view in result { is_lined_up(view, attempt, saved) })
      and if result.size < ticks.size {
        any view in result { has_first_movements(view, attempt, saved) }
      }
  }

  practice.replay(attempt, speed, favorite)
  var views = List<View>()
  for done, actions in ticks {
    invariant views.size == done
    invariant practice.playing is some(replay)
      and replay.attempt == attempt
      and replay.beside == favorite
      and done <= replay.progress() <= 100 * done
      and done <= 100 * length
      and if is_steady {
        replay.speed == speed
          and replay.progress() == done * speed
          and (done - 1) * speed < 100 * length
      }

    invariant if is_steady {
      every tick, view in views { shows_step(view, attempt, favorite, tick * speed / 100) }
    }

    invariant if favorite is some(saved) {
      (every view in views { is_lined_up(view, attempt, saved) })
        and if (practice.playing?.step else 0) > max(attempt.lead_in, saved.lead_in) {
          any view in views { has_first_movements(view, attempt, saved) }
        }
    }

    act(edit practice, actions)
    views.push(practice.next_view() else break)
  }

  views
}

fn act(edit practice: Mirror, actions: [Action]) {
  claim is_at_same_place(practice.playing, old practice.playing)
  claim if keeps_speed(actions) { practice.playing?.speed == old practice.playing?.speed }

  for action in actions {
    match action {
      :record(picture) => _ = record_any(edit practice, picture) catch _ { continue }
      :set_speed(speed) => practice.set_speed(speed)
      :set_hold(hold) => practice.set_hold(hold) catch _ {}
      :save(attempt) => practice.save(attempt) catch _ {}
      :forget(attempt) => practice.forget(attempt) catch _ {}
      :set_name(favorite, name) => practice.set_name(favorite, name) catch _ {}
      :import_sign(bytes, is_unplugged, name) => _ = import_any(
        edit practice,
        bytes,
        is_unplugged,
        name,
      ) catch _ {
        continue
      }
    }
  }
}

spec fn can_replay(practice: Mirror, attempt: Attempt, favorite: Attempt?) -> Bool {
  practice.is_kept(attempt) and if favorite is some(saved) { practice.favorites.has(saved) }
}

spec fn is_in_order(shown: [Int], side: Attempt) -> Bool {
  (shown.is_empty() or shown[0] == side.span.start)
    and (every number in shown { number < side.span.end })
    and every i in 1..shown.size { shown[i] == shown[i - 1] or shown[i] == shown[i - 1] + 1 }
}

// Both sides are equally far from their first movements, unless the one that's ahead is waiting on
// its first frame, or the one that's behind is resting on its last.
spec fn is_lined_up(view: View, attempt: Attempt, favorite: Attempt) -> Bool {
  left = view.attempt.number
  right = view.favorite?.number else return false
  lead = (left - first_movement(attempt)) - (right - first_movement(favorite))
  lead == 0
    or (lead > 0 and (left == attempt.span.start or right == favorite.span.end - 1))
    or (lead < 0 and (right == favorite.span.start or left == attempt.span.end - 1))
}

spec fn has_first_movements(view: View, attempt: Attempt, favorite: Attempt) -> Bool {
  view.attempt.number == first_movement(attempt)
    and view.favorite is some(frame)
    and frame.number == first_movement(favorite)
}

spec fn is_at_same_place(a: Replay?, b: Replay?) -> Bool {
  a?.attempt == b?.attempt
    and a?.beside == b?.beside
    and a?.step == b?.step
    and a?.percent == b?.percent
}

spec fn keeps_speed(actions: [Action]) -> Bool {
  every action in actions { action is not :set_speed(_) }
}
