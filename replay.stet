// Says which frames a replay shows at each tick. A tick lasts as long as one frame of the camera's.

must only panic explicitly

import ./attempt { Attempt, Frame }

// A percentage of the speed at which the attempt was signed.
pub type Speed = Int where 1 <= it <= 100

// What to draw for one tick. It has a favorite's frame if the replay is beside one.
pub data View { attempt: Frame, favorite: Frame? }

internal type Replay {
  pub readonly attempt: Attempt,
  pub readonly beside: Attempt?,
  pub speed: Speed,

  // How many frames have had their time, and what percentage of its time the next one has had.
  pub readonly step: Int = 0,
  pub readonly percent: Size = 0,
} where step >= 0 and percent < 100

internal fn Replay.new(attempt: Attempt, beside: Attempt?, speed: Speed) -> Replay {
  Replay { attempt, beside, speed }
}

// Returns this tick's view, or none if the replay is over. A slow replay repeats frames.
internal fn Replay.next(edit self) -> View? {
  // The two sides are lined up so that their first movements come together.
  other = @beside else @attempt
  offset = @step - max(@attempt.lead_in, other.lead_in)
  if @attempt.ends_by(offset) and other.ends_by(offset) { return none }

  progress = @percent + @speed
  if progress >= 100 { @step += 1 }
  @percent = progress % 100
  View {
    attempt: @attempt.nearest_frame(offset),
    favorite: if @beside is some(favorite) { favorite.nearest_frame(offset) } else { none },
  }
}
