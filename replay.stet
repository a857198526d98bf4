// Says which frames a replay shows at each tick. A tick lasts as long as one frame of the camera's.

must only panic explicitly

import ./attempt { Attempt, Frame }

// A percentage of the speed at which the attempt was signed.
pub type Speed = Int where 1 <= it <= 100

// What to draw for one tick. It has a favorite's frame if the replay is beside one.
pub data View { attempt: Frame, favorite: Frame? }

internal type Replay {
  pub readonly attempt: Attempt,
  pub readonly beside: Attempt?,
  pub speed: Speed,

  // How many frames have had their time, and what percentage of its time the next one has had.
  pub readonly step: Int = 0,
  pub readonly percent: Size = 0,
} where step >= 0 and percent < 100

internal fn Replay.new(attempt: Attempt, beside: Attempt?, speed: Speed) -> Replay {
  Replay { attempt, beside, speed }
}

// Returns this tick's view, or none if the replay is over. A slow replay repeats frames.
internal fn Replay.next(edit self) -> View? {
  claim @attempt == old @attempt and @beside == old @beside and @speed == old @speed
  claim (result is none) == (old @step >= replay_length(@attempt, @beside))
  claim @progress() == (old self).progress() + if result is none { 0 } else { @speed }
  claim if result is some(view) { shows_step(view, @attempt, @beside, old @step) }

  // The two sides are lined up so that their first movements come together.
  other = @beside else @attempt
  offset = @step - max(@attempt.lead_in, other.lead_in)
  if @attempt.ends_by(offset) and other.ends_by(offset) { return none }

  progress = @percent + @speed
  if progress >= 100 { @step += 1 }
  @percent = progress % 100
  View {
    attempt: @attempt.nearest_frame(offset),
    favorite: if @beside is some(favorite) { favorite.nearest_frame(offset) } else { none },
  }
}

// How far it has got, in hundredths of a frame.
internal spec fn Replay.progress(self) -> Int { 100 * @step + @percent }

// How many ticks a replay takes at full speed: the longer lead-in, and then the longer movement.
internal spec fn replay_length(attempt: Attempt, beside: Attempt?) -> Int {
  favorite = beside else return attempt.span.end - attempt.span.start
  max(attempt.lead_in, favorite.lead_in)
    + max(attempt.span.end - first_movement(attempt), favorite.span.end - first_movement(favorite))
}

internal spec fn first_movement(attempt: Attempt) -> Int { attempt.span.start + attempt.lead_in }

// The frame that one side of a replay shows at this step.
internal spec fn position(attempt: Attempt, beside: Attempt?, side: Attempt, step: Int) -> Int {
  wait = max(attempt.lead_in, beside?.lead_in else 0) - side.lead_in
  min(side.span.start + max(step - wait, 0), side.span.end - 1)
}

internal spec fn shows_step(view: View, attempt: Attempt, beside: Attempt?, step: Int) -> Bool {
  view.attempt.number == position(attempt, beside, attempt, step)
    and if beside is some(favorite) {
      view.favorite is some(frame) and frame.number == position(attempt, beside, favorite, step)
    } else {
      view.favorite is none
    }
}
