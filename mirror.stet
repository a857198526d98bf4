// A practice mirror for sign language. It finds each attempt from the movement in a camera's
// frames, and replays it while the camera keeps recording.

pub module

must only panic explicitly

import ./attempt as handles
import ./detector { Detector, Span }
import ./movement { changed_pixels }
import ./pool { Pool }
import ./settings as setup

pub type Attempt = handles.Attempt
pub type BadSettings = setup.BadSettings
pub type Frame = handles.Frame
pub type Settings = setup.Settings

// What the newest frame showed.
pub type Event =
  | waiting
  // An attempt is under way, or has paused for less than the hold.
  | signing
  | finished(Attempt)
  // It finished, but outlasted `longest_attempt`, so its beginning may be missing.
  | too_long(Attempt)

// Owns every frame. Use a handle only with the mirror that it came from.
pub unique type Mirror {
  plan: setup.Plan,
  pool: Pool,
  detector: Detector,

  // How many pixels changed in the newest frame. It can drive a meter for choosing `min_movement`.
  pub readonly movement: Int = 0,

  // The attempt that finished last. It's kept until the next one finishes.
  pub readonly latest: Attempt? = none,
}

// Allocates the whole pool.
pub fn Mirror.new(settings: Settings) -> Mirror fails BadSettings {
  plan = settings.plan()
  Mirror {
    plan,
    pool: Pool.new(plan.pool_frames, plan.frame_size),
    detector: Detector.new(plan.hold),
  }
}

// Records one frame. `capture` is lent a buffer from the pool, and has to write all of it. If that
// fails, its failure is passed on and nothing is recorded.
pub fn Mirror.record<E>(edit self, capture: fn(edit [u8]) fails E) -> Event fails E {
  claim never allocates

  @pool.record(capture)
  @movement = @newest_movement()
  match @detector.observe(@movement >= @plan.min_movement) {
    some(movement) => @finish_attempt(movement)
    none => if @detector.attempt is none { :waiting } else { :signing }
  }
}

// The newest frame, for a live picture.
pub fn Mirror.live(self) -> Frame? {
  if @pool.recorded > 0 { Frame { number: @pool.recorded - 1 } } else { none }
}

// Lends a frame's pixels without copying them, or returns none if the frame is no longer in the
// pool.
pub fn Mirror.pixels(self, frame: Frame) -> [u8]? { @pool.pixels(frame.number) }

fn Mirror.newest_movement(self) -> Int {
  if @pool.recorded < 2 { return 0 }
  before = @pool.pixels(@pool.recorded - 2) else panic("the ring has the last two frames")
  after = @pool.pixels(@pool.recorded - 1) else panic("the ring has the last two frames")
  changed_pixels(before, after, @plan.noise)
}

fn Mirror.finish_attempt(edit self, movement: Span) -> Event {
  attempt = Attempt.around(movement, @latest?.span.end else 0, @plan)
  @pool.keep(attempt.span)
  if replace(edit @latest, attempt) is some(previous) { @pool.release(previous.span) }
  if movement.size() > @plan.longest_attempt { :too_long(attempt) } else { :finished(attempt) }
}
