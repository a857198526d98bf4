// Proves what a whole replay shows, whatever else the app does between its views.

part of proved

// What a caller might do between one view and the next.
pub type Action =
  | record(List<u8>)
  | set_speed(Speed)
  | set_hold(Duration)
  | save(Attempt)
  | forget(Attempt)
  | set_name(Attempt, Text)
  | import_sign(List<u8>, Bool, Text?)

// Starts a replay, and takes a view after each list of actions. Returns the numbers of the frames
// that one side showed, and whether the replay came to its end.
pub fn replay_shows_every_frame_in_order(
  edit practice: Mirror,
  attempt: Attempt,
  favorite: Attempt?,
  speed: Speed,
  is_favorite_side: Bool,
  ticks: [List<Action>],
) -> (List<Int>, Bool) {
  spec side = if is_favorite_side { favorite else attempt } else { attempt }

  claim succeeds == can_replay(old practice, attempt, favorite)

  // It begins with the first frame, never skips one or goes back, and only ends after the last.
  claim if succeeds { is_in_order(result.0, side) }
  claim if succeeds and result.1 { result.0.last() == side.span.end - 1 }

  practice.replay(attempt, speed, favorite)
  var shown = List<Int>()
  for actions in ticks {
    invariant is_in_order(shown, side)
    invariant practice.playing is some(replay)
      and replay.attempt == attempt
      and replay.beside == favorite
      and if shown.last() is some(last) {
        last == position(attempt, favorite, side, replay.step)
          or last == position(attempt, favorite, side, replay.step - 1)
      } else {
        replay.step == 0
      }

    act(edit practice, actions)
    view = practice.next_view() else return (shown, true)
    frame = if is_favorite_side { view.favorite else view.attempt } else { view.attempt }
    shown.push(frame.number)
  }

  (shown, false)
}

// Starts a replay, and takes a view after each list of actions until it ends. Returns the views.
pub fn replay_ends_and_keeps_pace(
  edit practice: Mirror,
  attempt: Attempt,
  favorite: Attempt?,
  speed: Speed,
  ticks: [List<Action>],
) -> List<View> {
  spec length = replay_length(attempt, favorite)
  spec is_steady = every actions in ticks { keeps_speed(actions) }

  claim succeeds == can_replay(old practice, attempt, favorite)

  // However the speed is changed, it ends, and it's never faster than it was signed.
  claim if succeeds { min(ticks.size, length) <= result.size <= 100 * length }

  // At a steady speed, it takes 100 / speed times as long, and each frame has its share of that.
  claim if succeeds and is_steady {
    result.size == min(ticks.size, (100 * length).ceil_div(speed))
      and every tick, view in result { shows_step(view, attempt, favorite, tick * speed / 100) }
  }

  // Side by side, neither gets ahead of the other, and one view has both first movements.
  claim if succeeds and favorite is some(saved) {
    (every view in result { is_lined_up(view, attempt, saved) })
      and if result.size < ticks.size {
        any view in result { has_first_movements(view, attempt, saved) }
      }
  }

  practice.replay(attempt, speed, favorite)
  var views = List<View>()
  for done, actions in ticks {
    invariant views.size == done
    invariant practice.playing is some(replay)
      and replay.attempt == attempt
      and replay.beside == favorite
      and done <= replay.progress() <= 100 * done
      and done <= 100 * length
      and if is_steady {
        replay.speed == speed
          and replay.progress() == done * speed
          and (done - 1) * speed < 100 * length
      }

    invariant if is_steady {
      every tick, view in views { shows_step(view, attempt, favorite, tick * speed / 100) }
    }

    invariant if favorite is some(saved) {
      (every view in views { is_lined_up(view, attempt, saved) })
        and if (practice.playing?.step else 0) > max(attempt.lead_in, saved.lead_in) {
          any view in views { has_first_movements(view, attempt, saved) }
        }
    }

    act(edit practice, actions)
    views.push(practice.next_view() else break)
  }

  views
}

fn act(edit practice: Mirror, actions: [Action]) {
  claim is_at_same_place(practice.playing, old practice.playing)
  claim if keeps_speed(actions) { practice.playing?.speed == old practice.playing?.speed }

  for action in actions {
    match action {
      :record(picture) => _ = record_any(edit practice, picture) catch _ { continue }
      :set_speed(speed) => practice.set_speed(speed)
      :set_hold(hold) => practice.set_hold(hold) catch _ {}
      :save(attempt) => practice.save(attempt) catch _ {}
      :forget(attempt) => practice.forget(attempt) catch _ {}
      :set_name(favorite, name) => practice.set_name(favorite, name) catch _ {}
      :import_sign(bytes, is_unplugged, name) => _ = import_any(
        edit practice,
        bytes,
        is_unplugged,
        name,
      ) catch _ {
        continue
      }
    }
  }
}

spec fn can_replay(practice: Mirror, attempt: Attempt, favorite: Attempt?) -> Bool {
  practice.is_kept(attempt) and if favorite is some(saved) { practice.favorites.has(saved) }
}

spec fn is_in_order(shown: [Int], side: Attempt) -> Bool {
  (shown.is_empty() or shown[0] == side.span.start)
    and (every number in shown { number < side.span.end })
    and every i in 1..shown.size { shown[i] == shown[i - 1] or shown[i] == shown[i - 1] + 1 }
}

// Both sides are equally far from their first movements, unless the one that's ahead is waiting on
// its first frame, or the one that's behind is resting on its last.
spec fn is_lined_up(view: View, attempt: Attempt, favorite: Attempt) -> Bool {
  left = view.attempt.number
  right = view.favorite?.number else return false
  lead = (left - first_movement(attempt)) - (right - first_movement(favorite))
  lead == 0
    or (lead > 0 and (left == attempt.span.start or right == favorite.span.end - 1))
    or (lead < 0 and (right == favorite.span.start or left == attempt.span.end - 1))
}

spec fn has_first_movements(view: View, attempt: Attempt, favorite: Attempt) -> Bool {
  view.attempt.number == first_movement(attempt)
    and view.favorite is some(frame)
    and frame.number == first_movement(favorite)
}

spec fn is_at_same_place(a: Replay?, b: Replay?) -> Bool {
  a?.attempt == b?.attempt
    and a?.beside == b?.beside
    and a?.step == b?.step
    and a?.percent == b?.percent
}

spec fn keeps_speed(actions: [Action]) -> Bool {
  every action in actions { action is not :set_speed(_) }
}
