// Says which frames a replay shows at each tick. A tick lasts as long as one frame of the camera's.

must only panic explicitly

import ./attempt { Attempt, Frame }

// A percentage of the speed at which the attempt was signed.
pub type Speed = Int where 1 <= it <= 100

// What to draw for one tick.
pub data View { attempt: Frame }

internal type Replay {
  pub readonly attempt: Attempt,
  pub speed: Speed,

  // How many frames have had their time, and what percentage of its time the next one has had.
  step: Size = 0,
  percent: Size = 0,
} where percent < 100

internal fn Replay.new(attempt: Attempt, speed: Speed) -> Replay { Replay { attempt, speed } }

// Returns this tick's view, or none if the replay is over. A slow replay repeats frames.
internal fn Replay.next(edit self) -> View? {
  view = View { attempt: try @attempt.frame(@step) }
  progress = @percent + @speed
  @step += progress / 100
  @percent = progress % 100
  view
}
